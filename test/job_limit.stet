// Uses up a drill's 2,000 jobs with canceled ones, and gets more by a rematch from before them.
// This runs on the built server, since its 4,000 requests take minutes in a scene.
import json
import web
import /src/scenario { NewBreak, Scenario }
import ./run { DrillId, JobId, NewJob }

const frostford_json: [u8] = embed "../towns/frostford.json"
const patrol = NewJob { crew: "Red", task: "patrol", target: "School Hill" }

fn order_a_patrol(api: web.Client, id: Str) -> Int {
  reply = api.post("/drills/{id}/jobs", :json(json.encode(patrol)))
  if reply.status != 201 { panic("an order didn't get 201") }
  reply.parse_json<JobId>().id
}

fn check_no_jobs_are_left(api: web.Client, id: Str) {
  request = web.Request { method: "POST", body: :json(json.encode(patrol)) }
  :response(reply) = api.send("/drills/{id}/jobs", request) else panic("an order got no reply")
  if reply.status != 409 or reply.json().at("error").text() != "too_many_jobs" {
    panic("an order past the limit wasn't refused for that")
  }
}

fn rematch_from(api: web.Client, id: Str, minute: Int) -> Text {
  body = json.object().put("from_minute", minute).finish()
  api.post_json<DrillId>("/drills/{id}/rematch", body).id
}

fn main() {
  server = run.start()
  api = run.join()
  town = Scenario {
    ..json.decode<Scenario>(frostford_json),
    random_breaks: 0,
    breaks: [NewBreak { section: "School Hill", repair_minutes: 30 }],
  }

  id = api.post_json<DrillId>("/drills", json.encode(town)).id
  _ = api.post("/drills/{id}/skip", :json(`{"minutes":5}`))
  for _ in 0..2000 {
    job = order_a_patrol(api, id)
    _ = api.request("/drills/{id}/jobs/{job}", web.Request { method: "DELETE" })
  }

  check_no_jobs_are_left(api, id)

  _ = api.post("/drills/{id}/skip", :json(`{"minutes":1}`))
  check_no_jobs_are_left(api, rematch_from(api, id, 6))
  if order_a_patrol(api, rematch_from(api, id, 5)) != 1 { panic("the rematch has used some jobs") }
  run.stop(server)
}
