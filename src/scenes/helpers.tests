// What the scenes share. A scene runs the real server on a simulated network, disk and clock.
import json { Json }
import server/scenarios { Reply, TestClient, anonymous, as_user, start, wait }
import ../exercise { Plan }
import ../job { Job }
import ../main
import ../queue { Booking }
import ../samples { kettle_json, lamps_plan, loom_design }
import ../scorecard { ResultView }

// Servers

pub const lead_settings: List<Text> = ["LEAD_NAME=lead", "LEAD_PASSWORD=lead password"]

// A bench hour of one minute. Sessions are then still fresh after a few jobs, as `DELETE /me` needs
// if it has no password.
pub const fast_pace: List<Text> = ["BENCH_HOUR=1m"]

// Runs a server that has only a lead technician, whose name is `lead`.
pub fn with_server(settings: List<Text> = [], scene: fn()) {
  scenarios.run(main.main, settings: lead_settings + settings, scene)
}

// Runs one that also has both sample models and the sample exercise, `lamps`.
pub fn with_samples(settings: List<Text> = [], scene: fn()) {
  with_server(settings, () => {
    lead = log_in("lead")
    add_model(lead, kettle_json())
    add_model(lead, json.encode(loom_design()))
    expect set_lamps(lead).status() == 201
    scene()
  })
}

// Restarts the server with this `LEAD_NAME`.
pub fn restart_for(name: Str) { start(["LEAD_NAME={name}", "LEAD_PASSWORD={name} password"]) }

// People. Each one's password is their name and then " password".

pub fn sign_up(name: Str) -> TestClient {
  as_user(name).with_login(anonymous().post("/join", "name={name}&password={name}+password", :form))
}

pub fn log_in(name: Str) -> TestClient {
  as_user(name)
    .with_login(anonymous().post("/login", "name={name}&password={name}+password", :form))
}

// Signs up a volunteer, who takes in this many kettles.
pub fn join_with_kettles(name: Str, count: Int) -> TestClient {
  volunteer = sign_up(name)
  for _ in 0..count { expect take_kettle(volunteer).status() == 201 }
  volunteer
}

// Signs up a volunteer, who starts `lamps` and takes in its three kettles.
pub fn join_lamps(name: Str) -> TestClient {
  volunteer = sign_up(name)
  expect start_exercise(volunteer).status() == 201
  for _ in 0..3 { expect take_kettle(volunteer).status() == 201 }
  volunteer
}

// Signs up a volunteer, who takes in a kettle and runs it this many times. It needs `fast_pace`.
pub fn join_with_finished_jobs(name: Str, count: Int) -> TestClient {
  volunteer = join_with_kettles(name, 1)
  for done in 0..count by 100 {
    expect book(volunteer, List.filled(min(100, count - done), samples.run(1))).status() == 201
    wait(101m, jumps: 1)
  }

  expect volunteer.get("/workshop").int_at("tally.bench_hours") == count
  volunteer
}

// Requests

pub fn try_login(name: Str, password: Str, route: Str = "/login") -> Reply {
  anonymous().post(route, json.object().put("name", name).put("password", password).finish())
}

pub fn change_password(client: TestClient, password: Str, new_password: Str) -> Reply {
  body = json.object().put("password", password).put("new_password", new_password).finish()
  client.post("/me/password", body)
}

pub fn remove_lead(client: TestClient, name: Str, password: Str) -> Reply {
  body = json.object().put("password", password).finish()
  client.call("DELETE", "/leads/{name.percent_encode()}", body)
}

pub fn add_model(lead: TestClient, design: Str) {
  expect lead.post("/models", design).status() == 201
}

// Sets the sample exercise, under this name.
pub fn set_lamps(client: TestClient, name: Str = "lamps") -> Reply {
  client.post("/exercises", json.encode(Plan { ..lamps_plan(), name }))
}

pub fn start_exercise(client: TestClient, name: Str = "lamps") -> Reply {
  client.post("/exercises/{name}/start", "")
}

pub fn finish_attempt(client: TestClient) -> Reply { client.post("/attempt/finish", "") }

pub fn take_kettle(client: TestClient) -> Reply {
  client.post("/machines", `{"model":"fog-kettle"}`)
}

pub fn book(client: TestClient, jobs: List<Job>) -> Reply {
  client.post("/jobs", json.object().put("jobs", jobs).finish())
}

// Queues a first batch, at an hour for each bench hour, and returns when its work begins.
pub fn begin(client: TestClient, jobs: List<Job>) -> Moment {
  first = json.decode<Booking>(book(client, jobs).json_at("jobs.0"))
  first.finishes_at - 1h * first.hours
}

pub fn skip(client: TestClient, number: Int) -> Reply { client.post("/jobs/{number}/skip", "") }

// Replies

// Expects a 409, and returns its code.
pub fn conflict(reply: Reply) -> Text {
  expect reply.status() == 409
  reply.text_at("error")
}

pub fn is_wrong_password(reply: Reply) -> Bool {
  reply.status() == 403 and reply.text_at("error") == "bad_password"
}

// Returns the items on all of a list's pages, which it reads `limit` to a page.
pub fn read_pages<T: Json + Owned>(client: TestClient, path: Str, limit: Int) -> List<T> {
  var items = List<T>(), from = ""
  loop {
    page = client.get("{path}?limit={limit}&from={from}")
    items.append(json.decode<List<T>>(page.json_at("items")))
    from = json.parse(page.body).at("next").opt_text() else return items
  }
}

// Returns the names in an exercise's results, in order.
pub fn ranking(lead: TestClient, name: Str = "lamps", limit: Int = 2) -> List<Text> {
  read_pages<ResultView>(lead, "/exercises/{name}/results", limit).map(shown => shown.name)
}

// Returns the status, the score and the hours of the client's own result.
pub fn standing(client: TestClient, name: Str = "lamps") -> (Text, Int, Int) {
  reply = client.get("/exercises/{name}")
  (
    reply.text_at("result.status"),
    reply.int_at("result.score"),
    reply.int_at("result.tally.bench_hours"),
  )
}

// Models, as JSON

// The bell needs the cell, and neither is covered.
pub const doorbell = `{"name":"doorbell","parts":[{"name":"cell"},{"name":"bell","needs":["cell"],"symptom":"Silent."}]}`

pub const lid = `{"name":"lid","is_cover":true}`
pub const core = `{"name":"core","under":["lid"],"symptom":"Silent."}`

pub fn design_of(name: Str, parts: [Str]) -> Text {
  `{"name":"` + name + `","parts":[` + parts.join(",") + "]}"
}
