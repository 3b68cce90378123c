// A repair needs an open switch on every path to a source, and a blown fuse is never enough.
import server/scenarios
import ./helpers {
  frostford_drill, is_held, position_of, refused_behind_n5, repair_without_opening, reports_of,
  school_hill_drill, with_server,
}

const repair_hospital: [Str] = ["open N4", "patrol Hospital", "repair Hospital"]

// ## Beginning a repair

test "a repair doesn't begin behind a blown fuse" with scenarios {
  with_server(() => {
    drill = school_hill_drill()
    drill.order("Red", repair_without_opening)
    board = drill.skip_to(100)
    expect reports_of(board, "Red") == refused_behind_n5 and position_of(board, "N5") == "blown"
  })
}

test "a repair needs an open switch on the path to each source" with scenarios {
  with_server(() => {
    drill = frostford_drill([("Hospital", 90), ("Cannery Row", 30)])
    drill.order("Red", repair_hospital)
    drill.order("Blue", ["close T1"])
    board = drill.skip_to(100)
    expect reports_of(board, "Blue") == ["19 close T1: done"]
    expect reports_of(board, "Red").last() == "32 repair Hospital: not_isolated"
    expect position_of(board, "S1") == "blown"
  })
}

// ## Closing a switch while a section is held

test "the last open switch before a held section won't close, though it's dark" with scenarios {
  with_server(() => {
    drill = frostford_drill([("Hospital", 90)])
    drill.order("Red", repair_hospital)
    expect [31, 32, 40].map(minute => is_held(drill.skip_to(minute))) == [false, true, true]

    drill.order("Blue", ["close N4"])
    board = drill.skip_to(121)
    expect reports_of(board, "Blue") == ["65 close N4: held Hospital"]
    expect position_of(board, "N4") == "open" and position_of(board, "N1") == "blown"
    expect is_held(board) and not is_held(drill.skip_to(122))
  })
}

test "a blown switch may close while an open one guards the held section" with scenarios {
  with_server(() => {
    drill = frostford_drill([("Hospital", 90)])
    drill.order("Red", repair_hospital)
    _ = drill.skip_to(40)
    drill.order("Blue", ["close N1"])
    board = drill.skip_to(77)
    expect reports_of(board, "Blue") == ["77 close N1: done"]
    expect board.int_at("dark_customers") == 40 and board.int_at("dark_minutes") == 62_139
    expect reports_of(drill.skip_to(200), "Red").last() == "122 repair Hospital: done"
  })
}

test "either of two open switches may close, but not both" with scenarios {
  with_server(() => {
    drill = frostford_drill([("Hospital", 90)])
    drill.order("Red", ["open N3"])
    drill.order("Red", repair_hospital)
    expect [37, 38, 40].map(minute => is_held(drill.skip_to(minute))) == [false, true, true]

    drill.order("Blue", ["close N4", "close N3"])
    expect reports_of(drill.skip_to(100), "Blue")
      == ["65 close N4: done", "75 close N3: held Hospital"]
  })
}

test "a spare won't join a held section to another source's blown switch" with scenarios {
  with_server(() => {
    drill = frostford_drill([("Hospital", 90), ("Cannery Row", 30)])
    drill.order("Red", repair_hospital)
    expect [31, 32, 40].map(minute => is_held(drill.skip_to(minute))) == [false, true, true]

    drill.order("Blue", ["close T1"])
    expect reports_of(drill.skip_to(100), "Blue") == ["59 close T1: held Hospital"]
  })
}
