// Describing models, and reading them.
import server/scenarios { anonymous, kill, start }
import ../samples { kettle_json }
import ./helpers {
  add_model, conflict, core, design_of, doorbell, lid, log_in, sign_up, with_server,
}

test "only a lead technician describes a model, and its name stays taken" with scenarios {
  with_server(() => {
    lead = log_in("lead")
    expect anonymous().post("/models", kettle_json()).status() == 401
    expect sign_up("ann").post("/models", kettle_json()).status() == 403
    expect lead.post("/models", kettle_json()).status() == 201

    kill()
    start([])
    expect conflict(lead.post("/models", kettle_json())) == "taken"
  })
}

test "a volunteer reads the catalog" with scenarios {
  with_server(() => {
    add_model(log_in("lead"), kettle_json())
    ann = sign_up("ann")
    expect ann.get("/models").json_at("models") == `["fog-kettle"]`
    expect ann.get("/models/fog-kettle").json_at("parts.5.under") == `["hood","drip-shield"]`
    expect ann.get("/models/toaster").status() == 404
  })
}

test "a bad design is refused with the part that's at fault" with scenarios {
  with_server(() => {
    design = `{"name":"toy","parts":[{"name":"a"},{"name":"b","under":["b"]}]}`
    reply = log_in("lead").post("/models", design)
    expect reply.status() == 400
    expect reply.text_at("error") == "under_itself" and reply.text_at("field") == "parts[1]"
  })
}

test "a new model needs two working parts" with scenarios {
  with_server(() => {
    lead = log_in("lead")
    reply = lead.post("/models", design_of("box", [lid, core]))
    expect reply.status() == 400 and reply.text_at("error") == "too_few_parts"
    expect lead.get("/models").json_at("models") == "[]"
    expect lead.post("/models", design_of("box", [lid, core, `{"name":"coil"}`])).status() == 201
  })
}

test "any other refusal is given in place of too few parts" with scenarios {
  set_time_limit(2m)
  with_server(() => {
    lead = log_in("lead")
    add_model(lead, kettle_json())
    expect lead.post("/models", design_of("box", [lid])).text_at("error") == "no_symptom"
    expect lead.post("/models", design_of("box", [core])).text_at("error") == "unknown_name"
    expect conflict(lead.post("/models", design_of("fog-kettle", [lid, core]))) == "taken"

    for number in 1..1_000 {
      if number == 999 {
        expect lead.post("/models", design_of("box", [lid, core])).status() == 400
      }

      add_model(lead, doorbell.replace("doorbell", "{number}"))
    }

    reply = lead.post("/models", design_of("box", [lid, core]))
    expect conflict(reply) == "conflict" and reply.contains("The catalog is full.")
  })
}
