// Compares every field of the debrief's JSON with what the model's record of each minute says.
import ./model { Model }
import ./network { PlaceId }
import ./random_game

fn dark_in(model: Model, power: [Bool]) -> Int {
  var dark = 0
  for id, has_power in power {
    if not has_power { dark += model.town.places[id].customers }
  }

  dark
}

fn expected_curve(model: Model) -> List<Text> {
  counts = (model.past_power + [model.power()]).map(power => dark_in(model, power))
  List
    .filled_by(counts.size, minute => minute)
    .filter(minute => minute == 0 or counts[minute] != counts[minute - 1])
    .map(
      minute => json.object().put("minute", minute).put("dark_customers", counts[minute]).finish()
    )
}

// An outage is a run of dark minutes.
fn expected_section(model: Model, id: Int) -> Text {
  minutes = model.past_power.map(power => if power[id] { " " } else { "x" }).join("")
  outages = minutes.words().map(run => run.size)
  json.object()
    .put("name", "place {id}")
    .put("minutes_out", outages.sum())
    .put("dark_minutes", outages.sum() * model.town.places[id].customers)
    .put("outages", outages.size)
    .put("longest_outage", outages.max() else 0)
    .finish()
}

fn expected_break(model: Model, id: PlaceId) -> Text? {
  found = try model.found.get(id)
  fields = json.object()
    .put("section", "place {id}")
    .put("repair_minutes", found.repair_minutes)
    .put("found_at", found.minute)
  repaired_at = found.repaired_at else return fields.finish()
  fields.put("repaired_at", repaired_at).finish()
}

fn expected_crew(model: Model, id: Int) -> Text {
  var fields = json.object().put("name", "crew {id}")
  for doing in ["traveling", "working", "idle"] {
    fields = fields.put(doing, model.crews[id].past.count(did => did == doing))
  }

  outcomes = model.reports.filter(report => report.crew == id).map(report => report.outcome)
  fields
    .put("refusals", outcomes.count(outcome => outcome is :refused(_)))
    .put("blown_closes", outcomes.count(outcome => outcome == :blew_fuse))
    .finish()
}

fn expected_debrief(model: Model) -> Text {
  places = List.filled_by(model.town.places.size, id => id)
  sections = places.filter(id => not model.town.places[id].is_source)
  json.object()
    .put("minute", model.minute)
    .put("dark_minutes", model.total)
    .put("is_restored", model.is_over())
    .raw_list("curve", expected_curve(model))
    .raw_list("sections", sections.map(id => expected_section(model, id)))
    .raw_list("breaks", sections.filter_map(id => expected_break(model, id)))
    .raw_list("crews", List.filled_by(model.crews.size, id => expected_crew(model, id)))
    .finish()
}

fn debrief_in(game: Game) -> Debrief { debrief_of(game) else panic("a new game has a history") }

fn expect_same(game: Game, model: Model) {
  debrief = debrief_in(game)
  expect json.encode(debrief) == expected_debrief(model)
  expect debrief.sections.sum(section => section.dark_minutes) == game.dark_minutes
  expect debrief.crews.all(crew => crew.traveling + crew.working + crew.idle == game.minute)
}

test "a random game's debrief says just what the model does" (seed: u64) {
  _ = random_game.play(seed, expect_same)
}

test "those debriefs have repeated outages, outages without customers, and repairs" {
  debriefs = List.filled_by(12, seed => debrief_in(random_game.play(u64(seed), expect_same)))
  sections = debriefs.flat_map(debrief => debrief.sections)
  expect sections.any(section => section.outages > 1)
  expect sections.any(section => section.outages > 0 and section.dark_minutes == 0)
  expect debriefs.any(debrief => debrief.breaks.any(found => found.repaired_at is not none))
}
