// Starting the server on data that an earlier version saved. README.md lists the versions.
import server/scenarios {
  Reply, anonymous, becomes_true, day, kill, move_clock, power_loss, start, wait, write_file,
}
import ../main
import ./helpers {
  TestDrill, as_dispatcher, expect_restored, expect_total, hamlet, is_held, item_with, log_in,
  path_of, position_of, refused_behind_n5, reports_of, times_of,
}

// Each folder was saved in a scene, by the version that it's named for. It has Ann's Frostford
// drills, each with a title that says how she left it. Those that are running were started in the
// scene's first second, at the pace of a real clock.

// Each drill has a break on School Hill or on Hospital.
const v1_one_break = embed "../../test/old_data/v1_one_break/"

// Each drill has 30-minute breaks on School Hill and Birch Heights, which blew N5 and S3. Red
// repairs the first from minute 23 to 53, without opening N5.
const v1_two_blown_fuses = embed "../../test/old_data/v1_two_blown_fuses/"

// Each drill has a break on School Hill.
const v2_without_history = embed "../../test/old_data/v2_without_history/"

// This is `v1_two_blown_fuses`, upgraded in the scene's 19th minute. Two members then joined under
// names with an @.
const v3_upgraded_with_addresses = embed "../../test/old_data/v3_upgraded_with_addresses/"

// Starts today's version on that data, once it's `age` old.
fn with_data(files: [(Str, [u8])], age: Duration, scene: fn()) {
  scenarios.run(main.main, autostart: false, () => {
    for (name, contents) in files { write_file("data/{name}", contents) }
    wait(age)
    start([])
    scene()
  })
}

fn old_drill(title: Str) -> TestDrill {
  ann = log_in("ann")
  listed = item_with(ann.get("/drills"), "drills", "title", title)
  TestDrill { trainer: ann, path: path_of(listed) }
}

fn n5_and_s3(board: Reply) -> Text { "{position_of(board, "N5")} {position_of(board, "S3")}" }

fn expect_no_history(drill: TestDrill) {
  for reply in [drill.debrief(), drill.ask_for_rematch(`{}`)] {
    expect reply.status() == 409 and reply.text_at("error") == "no_history"
  }
}

// ## From when a blown fuse counted as isolation

// Red had the jobs of `repair_without_opening`, and was paused at minute 25.
test "an old repair behind a blown fuse goes on to its end, and is protected" with scenarios {
  with_data(v1_one_break, 1s, () => {
    drill = old_drill("behind blown")
    board = drill.board()
    expect_total(board, 25, 1800)
    expect is_held(board) and position_of(board, "N5") == "open"

    drill.order("Blue", ["close T2"])
    kill()
    start([])
    end = drill.skip_to(100)
    expect reports_of(end, "Blue") == ["44 close T2: held School Hill"]
    expect reports_of(end, "Red")[1..] == ["53 repair School Hill: done", "62 close N5: done"]
    expect_restored(end, 62, 4464)
  })
}

// One had those same jobs at minute 10. In the other, Red had opened N4 and held Hospital.
test "other old drills keep their blown switches, and follow the new rule" with scenarios {
  with_data(v1_one_break, 1s, () => {
    board = old_drill("not begun").skip_to(100)
    expect reports_of(board, "Red") == refused_behind_n5 and position_of(board, "N5") == "blown"

    guarded = old_drill("behind open").skip_to(41)
    expect is_held(guarded) and position_of(guarded, "N1") == "blown"
  })
}

// This one was saved at minute 0, with those same jobs and its clock at the pace of a real one.
test "an old running drill keeps the repair that it began after its last save" with scenarios {
  with_data(v1_one_break, 25m + 30s, () => {
    drill = old_drill("running")
    board = drill.board()
    expect_total(board, 25, 1800)
    expect is_held(board) and position_of(board, "N5") == "open"

    wait(1h)
    expect_restored(drill.board(), 62, 4464)
  })
}

test "an old running drill keeps the score that it ended with" with scenarios {
  with_data(v1_one_break, day, () => {
    drill = old_drill("running")
    expect_restored(drill.board(), 62, 4464)
  })
}

test "the old rule ends at the first start, however often the server restarts" with scenarios {
  with_data(v1_one_break, 10m, () => {
    power_loss()
    wait(1h)
    start([])
    drill = old_drill("running")
    board = drill.board()
    expect reports_of(board, "Red") == refused_behind_n5 and position_of(board, "N5") == "blown"
  })
}

// It was saved at minute 0, with the jobs of `repair_without_opening`.
test "a drill that the second version left running isn't played by the old rule" with scenarios {
  with_data(v2_without_history, 25m + 30s, () => {
    drill = old_drill("running")
    board = drill.board()
    expect board.int_at("minute") == 25 and reports_of(board, "Red") == refused_behind_n5
  })
}

// ## Which switches an upgrade opens

test "a repair that ended before the upgrade opens no switch" with scenarios {
  with_data(v1_two_blown_fuses, 18m + 30s, () => {
    drill = old_drill("running from 50")
    for _ in 0..2 {
      board = drill.board()
      expect_total(board, 68, 12_036)
      expect n5_and_s3(board) == "blown blown"
      kill()
      start([])
    }

    drill.order("Blue", ["patrol Birch Heights", "repair Birch Heights"])
    expect reports_of(drill.skip_to(100), "Blue")
      == ["89 patrol Birch Heights: found_break", "90 repair Birch Heights: not_isolated"]
  })
}

test "blown switches open only if the repair is under way in the minute of the upgrade"
    with scenarios {
  (title, downtime, minute, positions) = each(
    ("running from 25", 27m, 52, "open open"),
    ("running from 25", 28m, 53, "blown blown"),
    ("running from 21", 18m, 39, "open open"),
    ("paused at 40", 1h, 40, "open open"),
  )

  with_data(v1_two_blown_fuses, downtime + 30s, () => {
    drill = old_drill(title)
    expect drill.board().int_at("minute") == minute and n5_and_s3(drill.board()) == positions

    kill()
    wait(30m)
    start([])
    later = drill.skip_to(100)
    expect reports_of(later, "Red").last() == "53 repair School Hill: done"
    expect n5_and_s3(later) == positions
  })
}

// At minute 30, Blue was told to patrol Birch Heights, open S3 and repair it. The clock ran
// from 50.
test "a repair that's under way behind an open switch opens no other" with scenarios {
  with_data(v1_two_blown_fuses, 18m + 30s, () => {
    drill = old_drill("both crews")
    expect drill.board().int_at("minute") == 68 and n5_and_s3(drill.board()) == "blown open"
    expect reports_of(drill.skip_to(100), "Blue").last() == "96 repair Birch Heights: done"
  })
}

test "whatever fails during an upgrade, it opens only the switches that a repair needs"
    with scenarios {
  set_time_limit(120s)
  scenarios.run(main.main, autostart: false, () => {
    for (name, contents) in v1_two_blown_fuses { write_file("data/{name}", contents) }
    move_clock(18m)
    simulate(() => {
      start([])
      wait(1s)
    })

    expect becomes_true(60s, () => anonymous().get("/healthz").end is :status(200))
    expect n5_and_s3(old_drill("running from 50").board()) == "blown blown"
    expect n5_and_s3(old_drill("running from 21").board()) == "open open"
  })
}

// The third version upgraded this one at minute 68, and opened both switches.
test "a drill that has already been upgraded stays as it is" with scenarios {
  with_data(v3_upgraded_with_addresses, 20m + 30s, () => {
    board = old_drill("running from 50").board()
    expect board.int_at("minute") == 70 and n5_and_s3(board) == "open open"
  })
}

// ## From before a drill kept its history

test "the first version's drills have no history, even once they've played on" with scenarios {
  with_data(v1_one_break, 10m, () => {
    for title in ["behind blown", "running"] {
      drill = old_drill(title)
      expect_no_history(drill)
      _ = drill.skip_to(30)
      expect_no_history(drill)
    }
  })
}

// Red had been told to patrol School Hill, open N5, repair it and close N5.
test "a drill that the second version paused at minute 40 plays on" with scenarios {
  with_data(v2_without_history, 1s, () => {
    drill = old_drill("paused")
    board = drill.board()
    expect_total(board, 40, 2880)
    expect_no_history(drill)
    expect_restored(drill.skip_to(100), 74, 5328)
  })
}

// ## Newer features on old data

test "the first version's drills show their times" with scenarios {
  with_data(v1_one_break, 1s, () => {
    expect times_of(old_drill("behind blown").board())
      == ["Red: until 53, ends 53 62, free 62", "Blue: free 25"]
    expect times_of(old_drill("not begun").board())[0] == "Red: until 12, ends 22 - -, free -"
  })
}

// That version didn't keep the storm's breaks, so the repair's minutes come from its finding.
test "the second version's drills show their times as their clocks run" with scenarios {
  with_data(v2_without_history, 22m + 30s, () => {
    expect times_of(old_drill("running").board())
      == ["Red: until 23, ends 53 62, free 62", "Blue: free 22"]
  })
}

test "an earlier member who's named by an address is seated, kept by a rematch and may leave"
    with scenarios {
  name = each("bo@north", "Bo @ Depot")
  with_data(v3_upgraded_with_addresses, 20m, () => {
    (ann, member) = (log_in("ann"), log_in(name))
    original = TestDrill(ann, hamlet())
    original.seat(name, as_dispatcher)

    rematch = original.rematch(`{"keep_players":true}`)
    for path in [original.path, rematch.path] {
      expect member.get(path).status() == 200
      expect member.delete("{path}/players/{name.percent_encode()}").status() == 204
      expect member.get(path).status() == 404
    }
  })
}
