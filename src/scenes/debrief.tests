// The debrief, which says where a drill's total came from.
import server/scenarios { Reply, wait }
import ./helpers {
  Team, expect_restored, expect_total, frostford_drill, new_team, reds_four_jobs, reports_of,
  rows_of, school_hill_drill, with_a_canceled_repair, with_server,
}

fn curve_of(debrief: Reply) -> List<Text> {
  rows_of(debrief, "curve", ["minute", "dark_customers"])
}

// This leaves out the sections that have all zeros.
fn outages_of(debrief: Reply) -> List<Text> {
  rows_of(debrief, "sections", ["name", "minutes_out", "dark_minutes", "outages", "longest_outage"])
    .filter(row => not row.ends_with(" 0 0 0 0"))
}

fn crews_of(debrief: Reply) -> List<Text> {
  rows_of(debrief, "crews", ["name", "traveling", "working", "idle", "refusals", "blown_closes"])
}

test "a debrief shows where the total came from" with scenarios {
  with_server(() => {
    drill = school_hill_drill()
    expect curve_of(drill.debrief()) == ["0 72"] and outages_of(drill.debrief()) == []

    drill.order("Red", reds_four_jobs)
    debrief = drill.debrief_at(100)
    expect_restored(debrief, 74, 5328)
    expect curve_of(debrief) == ["0 72", "74 0"] and debrief.int_at("sections.size") == 12
    expect outages_of(debrief) == ["School Hill 74 4440 1 74", "Quarry Road 74 888 1 74"]
    expect debrief.json_at("breaks")
      == `[{"section":"School Hill","repair_minutes":30,"found_at":22,"repaired_at":65}]`
    expect crews_of(debrief) == ["Red 24 50 0 0 0", "Blue 0 0 74 0 0"]
  })
}

test "a debrief lists only the breaks that a patrol has found, even for the trainer"
    with scenarios {
  with_server(() => {
    drill = frostford_drill([("School Hill", 30), ("Quarry Road", 45)])
    drill.order("Red", reds_four_jobs)
    early = drill.debrief_at(21)
    expect early.json_at("breaks") == "[]" and crews_of(early)[0] == "Red 12 9 0 0 0"
    expect drill.debrief_at(40).json_at("breaks")
      == `[{"section":"School Hill","repair_minutes":30,"found_at":22}]`

    late = drill.debrief_at(80)
    expect rows_of(late, "breaks", ["section", "repaired_at"]) == ["School Hill 65"]
    expect crews_of(late)[0] == "Red 24 50 6 0 1" and curve_of(late) == ["0 72"]
    expect outages_of(late)[0] == "School Hill 80 4800 1 80"
  })
}

test "a crew's time counts even if the job is canceled or refused" with scenarios {
  with_server(() => {
    expect crews_of(with_a_canceled_repair().debrief_at(60))
      == ["Red 24 30 6 0 1", "Blue 2 0 58 1 0"]
  })
}

test "power that comes and goes within a minute doesn't end an outage" with scenarios {
  with_server(() => {
    drill = school_hill_drill()
    for crew in ["Red", "Blue"] { drill.order(crew, ["open N7"]) }
    for (minute, job) in [(23, "close N7"), (40, "close N7"), (50, "open N7")] {
      _ = drill.skip_to(minute)
      drill.order("Red", [job])
    }

    board = drill.skip_to(60)
    expect reports_of(board, "Red")[..2] == ["18 open N7: done", "29 close N7: done"]
    expect reports_of(board, "Blue") == ["29 open N7: done"]

    debrief = drill.debrief()
    expect debrief.int_at("dark_minutes") == 5120
    expect curve_of(debrief) == ["0 72", "18 97", "46 72", "56 97"]
    expect outages_of(debrief).last() == "Orchard Way 32 800 2 28"
  })
}

test "every player gets a running drill's debrief, as up to date as its board" with scenarios {
  with_server(() => {
    Team { path, trainer, dispatcher, leader } = new_team()
    expect trainer.put("{path}/clock", `{"seconds_per_minute":60}`).status() == 204
    wait(10m)
    for player in [trainer, dispatcher, leader] {
      debrief = player.get("{path}/debrief")
      expect_total(debrief, 10, 1200)
      expect outages_of(debrief) == ["Mill 10 1000 1 10", "Farm 10 200 1 10"]
    }
  })
}
