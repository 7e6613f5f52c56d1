// These tests run the real server on a simulated network, disk and clock.
import server/scenarios { TestClient, anonymous, as_user, kill, start }
import ./samples { kettle_json }

const lead_settings: List<Text> = ["LEAD_NAME=lead", "LEAD_PASSWORD=lead password"]

fn with_server(scenario: fn()) { scenarios.run(main, settings: lead_settings, scenario) }

fn sign_up(name: Str) -> TestClient {
  as_user(name).with_login(anonymous().post("/join", "name={name}&password={name}+password", :form))
}

fn log_in(name: Str) -> TestClient {
  as_user(name)
    .with_login(anonymous().post("/login", "name={name}&password={name}+password", :form))
}

test "only a lead technician describes a model, and its name stays taken" with scenarios {
  with_server(() => {
    lead = log_in("lead")
    expect anonymous().post("/models", kettle_json()).status() == 401
    expect sign_up("ann").post("/models", kettle_json()).status() == 403
    expect lead.post("/models", kettle_json()).status() == 201

    kill()
    start([])
    expect lead.post("/models", kettle_json()).status() == 409
  })
}

test "a bad design is refused with the part that's at fault" with scenarios {
  with_server(() => {
    design = `{"name":"toy","parts":[{"name":"a"},{"name":"b","under":["b"]}]}`
    reply = log_in("lead").post("/models", design)
    expect reply.status() == 400
    expect reply.text_at("error") == "under_itself" and reply.text_at("field") == "parts[1]"
  })
}

test "a volunteer reads the catalog" with scenarios {
  with_server(() => {
    expect log_in("lead").post("/models", kettle_json()).status() == 201
    ann = sign_up("ann")
    expect ann.get("/models").json_at("models") == `["fog-kettle"]`
    expect ann.get("/models/fog-kettle").json_at("parts.5.under") == `["hood","drip-shield"]`
    expect ann.get("/models/toaster").status() == 404
  })
}
