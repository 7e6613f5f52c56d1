// These tests run the real server on a simulated network, disk and clock.
import tasks
import server/scenarios { Reply, TestClient, anonymous, as_user, kill, start }
import ./samples { kettle_json }

const lead_settings: List<Text> = ["LEAD_NAME=lead", "LEAD_PASSWORD=lead password"]

fn with_server(scenario: fn()) { scenarios.run(main, settings: lead_settings, scenario) }

fn sign_up(name: Str) -> TestClient {
  as_user(name).with_login(anonymous().post("/join", "name={name}&password={name}+password", :form))
}

fn log_in(name: Str) -> TestClient {
  as_user(name)
    .with_login(anonymous().post("/login", "name={name}&password={name}+password", :form))
}

test "only a lead technician describes a model, and its name stays taken" with scenarios {
  with_server(() => {
    lead = log_in("lead")
    expect anonymous().post("/models", kettle_json()).status() == 401
    expect sign_up("ann").post("/models", kettle_json()).status() == 403
    expect lead.post("/models", kettle_json()).status() == 201

    kill()
    start([])
    expect lead.post("/models", kettle_json()).status() == 409
  })
}

test "a bad design is refused with the part that's at fault" with scenarios {
  with_server(() => {
    design = `{"name":"toy","parts":[{"name":"a"},{"name":"b","under":["b"]}]}`
    reply = log_in("lead").post("/models", design)
    expect reply.status() == 400
    expect reply.text_at("error") == "under_itself" and reply.text_at("field") == "parts[1]"
  })
}

test "a volunteer reads the catalog" with scenarios {
  with_server(() => {
    expect log_in("lead").post("/models", kettle_json()).status() == 201
    ann = sign_up("ann")
    expect ann.get("/models").json_at("models") == `["fog-kettle"]`
    expect ann.get("/models/fog-kettle").json_at("parts.5.under") == `["hood","drip-shield"]`
    expect ann.get("/models/toaster").status() == 404
  })
}

// Runs a server whose catalog has the fog kettle.
fn with_kettles(scenario: fn()) {
  with_server(() => {
    expect log_in("lead").post("/models", kettle_json()).status() == 201
    scenario()
  })
}

fn take_kettle(client: TestClient) -> Reply { client.post("/machines", `{"model":"fog-kettle"}`) }

test "a donated machine is shown only to its volunteer, and outlasts a crash" with scenarios {
  with_kettles(() => {
    (ann, bo) = (sign_up("ann"), sign_up("bo"))
    expect ann.post("/machines", `{"model":"toaster"}`).status() == 400
    donated = take_kettle(ann)
    expect donated.status() == 201 and donated.int_at("machine") == 1
    expect donated.json_at("parts.5") == `{"serial":6,"name":"ember-coil","under":[1,2]}`
    expect donated.int_at("suspects.size") == 7

    kill()
    start([])
    expect ann.get("/machines/1").body == donated.body
    expect ann.get("/workshop").int_at("machines.size") == 1
    expect bo.get("/machines/1").status() == 404
    expect bo.get("/workshop").int_at("machines.size") == 0
  })
}

test "requests at the same time can't overfill the rack" with scenarios {
  with_kettles(() => {
    ann = sign_up("ann")
    for _ in 0..3 { expect take_kettle(ann).status() == 201 }
    statuses = simulate(only: [], () => tasks.map_index(3, _ => take_kettle(ann).status()))
    expect statuses.sorted() == [201, 409, 409]
  })
}
