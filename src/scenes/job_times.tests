// When the board says that each job should end, and that each crew is free.
import server/scenarios { kill, start }
import ./helpers {
  TestDrill, as_dispatcher, as_red_leader, expect_restored, reds_four_jobs, reports_of,
  school_hill_drill, sign_up, times_of, with_server,
}

// At minute 22, Red has found the break, and is told to open N5, repair it and close N5.
fn with_a_planned_repair() -> TestDrill {
  drill = school_hill_drill()
  drill.order("Red", ["patrol School Hill"])
  expect reports_of(drill.skip_to(22), "Red") == ["22 patrol School Hill: found_break"]
  drill.order("Red", ["open N5", "repair School Hill", "close N5"])
  drill
}

test "the board shows when each job should end, and a cancellation moves the rest up"
    with scenarios {
  with_server(() => {
    drill = school_hill_drill()
    drill.order("Red", ["patrol School Hill", "open N5", "patrol Quarry Road"])
    expect times_of(drill.board()) == ["Red: until 12, ends 22 31 49, free 49", "Blue: free 0"]
    expect times_of(drill.skip_to(15)) == ["Red: until 22, ends 22 31 49, free 49", "Blue: free 15"]

    drill.cancel(2)
    expect times_of(drill.board())[0] == "Red: until 22, ends 22 37, free 37"
    expect reports_of(drill.skip_to(50), "Red").last() == "37 patrol Quarry Road: found_nothing"
  })
}

test "a repair's time counts its break's minutes, and the jobs end as shown" with scenarios {
  with_server(() => {
    drill = with_a_planned_repair()
    expect times_of(drill.board())[0] == "Red: until 26, ends 31 65 74, free 74"
    expect times_of(drill.skip_to(33))[0] == "Red: until 35, ends 65 74, free 74"
    expect times_of(drill.skip_to(40))[0] == "Red: until 65, ends 65 74, free 74"

    end = drill.skip_to(100)
    expect reports_of(end, "Red")[1..]
      == ["31 open N5: done", "65 repair School Hill: done", "74 close N5: done"]
    expect_restored(end, 74, 5328)
  })
}

test "the times don't foresee a refusal" with scenarios {
  with_server(() => {
    drill = with_a_planned_repair()
    _ = drill.skip_to(24)
    drill.cancel(2)
    expect times_of(drill.board())[0] == "Red: until 25, ends 55 64, free 64"

    board = drill.skip_to(25)
    expect reports_of(board, "Red")[2..]
      == ["25 repair School Hill: not_isolated", "25 close N5: dropped"]
    expect times_of(board)[0] == "Red: free 25"
  })
}

test "a repair of a clear section has no time, and nor has any job behind it" with scenarios {
  with_server(() => {
    drill = school_hill_drill()
    drill.order("Blue", ["patrol Ferry Dock"])
    expect reports_of(drill.skip_to(12), "Blue") == ["12 patrol Ferry Dock: found_nothing"]
    drill.order("Blue", ["open N7", "repair Ferry Dock", "patrol Lighthouse"])
    expect times_of(drill.board())[1] == "Blue: until 35, ends 40 - -, free -"
    expect times_of(drill.skip_to(40))[1] == "Blue: until 63, ends - -, free -"

    board = drill.skip_to(63)
    expect reports_of(board, "Blue").last() == "63 repair Ferry Dock: not_isolated"
    expect times_of(board)[1] == "Blue: until 73, ends 83, free 83"
  })
}

test "a repair has no time until its break is found, even for the trainer" with scenarios {
  with_server(() => {
    drill = school_hill_drill()
    drill.order("Red", reds_four_jobs)
    expect times_of(drill.skip_to(21))[0] == "Red: until 22, ends 22 31 - -, free -"
    hidden = times_of(drill.board())
    expect times_of(drill.skip_to(22))[0] == "Red: until 26, ends 31 65 74, free 74"
    expect times_of(drill.rematch_from(21).board()) == hidden
  })
}

test "a second repair of a break counts in full, until the first has ended" with scenarios {
  with_server(() => {
    drill = with_a_planned_repair()
    _ = drill.skip_to(60)
    drill.order("Blue", ["repair School Hill"])
    expect times_of(drill.skip_to(64))[1] == "Blue: until 81, ends 111, free 111"
    expect times_of(drill.skip_to(65))[1] == "Blue: until 81, ends -, free -"
  })
}

test "a drill that's over shows no times" with scenarios {
  with_server(() => {
    drill = with_a_planned_repair()
    _ = drill.skip_to(70)
    drill.order("Blue", ["patrol Hospital"])
    expect times_of(drill.board())[1] == "Blue: until 88, ends 98, free 98"

    end = drill.skip_to(100)
    expect_restored(end, 74, 5328)
    expect times_of(end) == ["Red: free -", "Blue: until 88, ends -, free -"]
  })
}

test "every role sees a rematch's times, also after a restart" with scenarios {
  with_server(() => {
    original = with_a_planned_repair()
    expect_restored(original.skip_to(100), 74, 5328)
    rematch = original.rematch_from(40)
    players = [rematch.trainer, sign_up("bo"), sign_up("cy")]
    rematch.seat("bo", as_dispatcher)
    rematch.seat("cy", as_red_leader.replace("Red", "Blue"))

    times: List<Text> = ["Red: until 65, ends 65 74, free 74", "Blue: free 40"]
    for player in players { expect times_of(player.get(rematch.path)) == times }
    kill()
    start([])
    for player in players { expect times_of(player.get(rematch.path)) == times }
  })
}
