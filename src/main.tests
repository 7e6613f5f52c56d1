// These tests run the real server on a simulated network, disk and clock.
import json
import tasks
import server/scenarios { Reply, TestClient, anonymous, as_user, kill, start, wait }
import server/verbs { Verbs }
import ./job { Job }
import ./model { Design, Model, PartDesign }
import ./queue { Booking }
import ./scorecard { ResultView }
import ./views
import ./workshop { Entry }
import ./scenes/helpers {
  add_model, begin, book, change_password, conflict, core, design_of, doorbell, fast_pace,
  finish_attempt, is_wrong_password, join_lamps, join_with_finished_jobs, join_with_kettles,
  lead_settings, lid, log_in, ranking, read_pages, remove_lead, restart_for, set_lamps, sign_up,
  skip, standing, start_exercise, take_kettle, try_login, with_samples, with_server,
}
import ./samples {
  ember_coil, faults, mood_lamp, next_kettle, sigh_valve, spark_cell, whistle, bin, dew_pump, fit,
  hood, kettle_json, lamps_plan, loom_design, probe, remove, run, scrap, send, trade,
}

test "only a lead technician describes a model, and its name stays taken" with scenarios {
  with_server(() => {
    lead = log_in("lead")
    expect anonymous().post("/models", kettle_json()).status() == 401
    expect sign_up("ann").post("/models", kettle_json()).status() == 403
    expect lead.post("/models", kettle_json()).status() == 201

    kill()
    start([])
    expect conflict(lead.post("/models", kettle_json())) == "taken"
  })
}

test "a bad design is refused with the part that's at fault" with scenarios {
  with_server(() => {
    design = `{"name":"toy","parts":[{"name":"a"},{"name":"b","under":["b"]}]}`
    reply = log_in("lead").post("/models", design)
    expect reply.status() == 400
    expect reply.text_at("error") == "under_itself" and reply.text_at("field") == "parts[1]"
  })
}

test "a new model needs two working parts" with scenarios {
  with_server(() => {
    lead = log_in("lead")
    reply = lead.post("/models", design_of("box", [lid, core]))
    expect reply.status() == 400 and reply.text_at("error") == "too_few_parts"
    expect lead.get("/models").json_at("models") == "[]"
    expect lead.post("/models", design_of("box", [lid, core, `{"name":"coil"}`])).status() == 201
  })
}

test "any other refusal is given in place of too few parts" with scenarios {
  set_time_limit(2m)
  with_server(() => {
    lead = log_in("lead")
    add_model(lead, kettle_json())
    expect lead.post("/models", design_of("box", [lid])).text_at("error") == "no_symptom"
    expect lead.post("/models", design_of("box", [core])).text_at("error") == "unknown_name"
    expect conflict(lead.post("/models", design_of("fog-kettle", [lid, core]))) == "taken"

    for number in 1..1_000 {
      if number == 999 {
        expect lead.post("/models", design_of("box", [lid, core])).status() == 400
      }

      add_model(lead, doorbell.replace("doorbell", "{number}"))
    }

    reply = lead.post("/models", design_of("box", [lid, core]))
    expect conflict(reply) == "conflict" and reply.contains("The catalog is full.")
  })
}

// Stands in for a release that took a model with one working part.
fn older_main() {
  with saved_state.Store = database.open() {
    members.add_admin_from_env("LEAD_NAME", "LEAD_PASSWORD", database, role: lead_role)
    http.serve(
      "127.0.0.1",
      8090,
      http.Config { staff_role: lead_role },
      sign_in,
      http.coded_errors,
      router => {
        accounts.add_routes(edit router)
        router.write("POST /models", save_any_model)
      },
      store: database.upkeep(),
    )
  }
}

fn either_build() -> u8 {
  if Env.get("BUILD") != "old" { return main() }
  older_main() catch e { panic("the older server failed: {e}") }
  0
}

fn save_any_model(lead: http.Staff<Text>, request: http.Request, design: Design) -> http.Response {
  model = Model(design) catch _ { panic("the design is valid") }
  database.write(request, lead, (state, _) => {
    state.models.insert(model.name, model)
    http.empty(204)
  })
}

test "a model that was saved with one working part is still listed, and can be donated"
    with scenarios {
  scenarios.run(either_build, settings: lead_settings + ["BUILD=old"], () => {
    lead = log_in("lead")
    expect lead.post("/models", design_of("box", [lid, core])).status() == 204
    kill()
    start(["BUILD=new"])
    expect lead.get("/models").json_at("models") == `["box"]`
    expect lead.post("/machines", `{"model":"box"}`).json_at("suspects")
      == `[{"serial":2,"name":"core","could_be":["dead"],"is_certain":true,"clues":1}]`
  })
}

test "a volunteer reads the catalog" with scenarios {
  with_server(() => {
    add_model(log_in("lead"), kettle_json())
    ann = sign_up("ann")
    expect ann.get("/models").json_at("models") == `["fog-kettle"]`
    expect ann.get("/models/fog-kettle").json_at("parts.5.under") == `["hood","drip-shield"]`
    expect ann.get("/models/toaster").status() == 404
  })
}

test "a donated machine is shown only to its volunteer, and outlasts a crash" with scenarios {
  with_samples(() => {
    (ann, bo) = (sign_up("ann"), sign_up("bo"))
    expect ann.post("/machines", `{"model":"toaster"}`).status() == 400
    donated = take_kettle(ann)
    expect donated.status() == 201 and donated.int_at("machine") == 1
    expect donated.json_at("parts.5") == `{"serial":6,"name":"ember-coil","under":[1,2]}`
    expect donated.int_at("suspects.size") == 7

    kill()
    start([])
    expect ann.get("/machines/1").body == donated.body
    expect ann.get("/workshop").int_at("machines.size") == 1
    expect bo.get("/machines/1").status() == 404
    expect bo.get("/workshop").int_at("machines.size") == 0
  })
}

test "requests at the same time can't overfill the rack" with scenarios {
  with_samples(() => {
    ann = join_with_kettles("ann", 3)
    statuses = simulate(only: [], () => tasks.map_index(3, _ => take_kettle(ann).status()))
    expect statuses.sorted() == [201, 409, 409]
  })
}

test "jobs finish between visits, even across a restart" with scenarios {
  with_samples(() => {
    ann = join_with_kettles("ann", 1)
    jobs = `{"jobs":[{"do":"remove","part":1},{"do":"probe","part":5,"load":"soak"}]}`
    expect ann.post("/jobs", jobs).int_at("jobs.1.hours") == 6
    wait(59m)
    expect ann.get("/journal").int_at("items.size") == 0
    wait(2m)
    expect ann.get("/machines/1").json_at("missing") == `["hood"]`
    expect ann.get("/workshop").int_at("queue.0.number") == 2

    kill()
    wait(24h)
    start([])
    wait(1s)
    newest = ann.get("/journal?limit=1")
    expect newest.json_at("items.0.reading.parts") == "[3,5]"
    expect ann.get("/journal?from={newest.text_at("next")}").int_at("items.0.number") == 1
    expect ann.get("/workshop").text_at("shelf.parts.0.name") == "hood"
  })
}

test "a job that can't be done is named, and none of its batch is queued" with scenarios {
  with_samples(() => {
    ann = join_with_kettles("ann", 1)
    reply = book(ann, [run(1), probe(dew_pump)])
    expect conflict(reply) == "covered"
    expect reply.text_at("field") == "jobs[1]"
    expect book(ann, []).status() == 400
    expect ann.get("/workshop").int_at("queue.size") == 0
  })
}

test "a job can be canceled until it has finished" with scenarios {
  with_samples(() => {
    ann = join_with_kettles("ann", 1)
    expect book(ann, [run(1), remove(hood), remove(dew_pump)]).status() == 201
    wait(90m)
    expect ann.delete("/jobs/1").status() == 404 and ann.delete("/jobs/2").status() == 204
    wait(24h)
    expect ann.get("/journal").int_at("items.size") == 1
    expect ann.get("/machines/1").int_at("missing.size") == 0
  })
}

test "BENCH_HOUR sets the pace" with scenarios {
  with_samples(["BENCH_HOUR=10s"], () => {
    lead = log_in("lead")
    expect take_kettle(lead).status() == 201
    expect book(lead, [run(1, :soak), run(1)]).status() == 201
    wait(65s)
    expect lead.get("/journal").int_at("items.size") == 1
  })
}

test "a machine that's shipped as it came is back a day later, with its fault named"
    with scenarios {
  with_samples(() => {
    ann = join_with_kettles("ann", 2)
    expect book(ann, [send(1), scrap(2)]).status() == 201
    wait(24h + 59m)
    early = ann.get("/shipments")
    expect early.text_at("items.0.status") == "in_use" and early.int_at("items.0.faults.size") == 0
    expect ann.get("/workshop").int_at("tally.came_back") == 0

    wait(2m)
    late = ann.get("/shipments")
    expect late.text_at("items.0.status") == "came_back" and late.contains(`"condition":"dead"`)
    wait(100h)
    expect ann.get("/workshop").json_at("tally")
      == `{"bench_hours":7,"torn_down":1,"shipped":1,"came_back":1,"held_up":0}`
  })
}

// Tears down doorbells and soaks their parts, until the shelf has a cleared one of this name.
fn salvage(client: TestClient, name: Str) -> Int {
  loop {
    shelf = json.decode<views.WorkshopView>(client.get("/workshop").body).shelf
    for part in shelf.parts {
      is_cleared = shelf.suspects.all(suspect => suspect.serial != part.serial)
      if part.name == name and is_cleared { return part.serial }
    }

    donor = client.post("/machines", `{"model":"doorbell"}`)
    (cell, bell) = (donor.int_at("parts.0.serial"), donor.int_at("parts.1.serial"))
    jobs: List<Job> = [scrap(donor.int_at("machine")), probe(cell, :soak), probe(bell, :soak)]
    expect book(client, jobs).status() == 201
    wait(14h)
  }
}

test "a machine that's rebuilt from cleared parts has no suspects, and holds up" with scenarios {
  with_server(() => {
    add_model(log_in("lead"), doorbell)
    ann = sign_up("ann")
    expect ann.post("/machines", `{"model":"doorbell"}`).status() == 201
    expect book(ann, [trade(1, salvage(ann, "cell")), trade(2, salvage(ann, "bell"))]).status()
      == 201
    wait(5h)
    expect ann.get("/machines/1").int_at("suspects.size") == 0

    expect book(ann, [send(1)]).status() == 201
    wait(96h)
    expect ann.get("/shipments").text_at("items.0.status") == "in_use"
    wait(2h)
    expect ann.get("/shipments").text_at("items.0.status") == "held_up"
    expect ann.get("/workshop").int_at("tally.held_up") == 1
  })
}

test "a lead technician sees whose machines came back, until the volunteer leaves" with scenarios {
  with_samples(() => {
    ann = join_with_kettles("ann", 1)
    lead = log_in("lead")
    expect book(ann, [send(1)]).status() == 201
    wait(26h)
    standings = lead.get("/volunteers")
    expect standings.text_at("items.0.name") == "ann"
    expect standings.int_at("items.0.tally.came_back") == 1
    path = "/volunteers/{standings.text_at("items.0.id")}/shipments"
    expect lead.get(path).body == ann.get("/shipments").body
    expect ann.get("/volunteers").status() == 403 and ann.get(path).status() == 403

    expect take_kettle(ann).status() == 201 and book(ann, [send(2)]).status() == 201
    expect ann.call("DELETE", "/me", `{"password":"ann password"}`).status() == 204
    wait(26h)
    expect lead.get("/volunteers").int_at("items.size") == 0 and lead.get(path).status() == 404
  })
}

test "only a lead technician reads another's journal" with scenarios {
  with_samples(() => {
    ann = join_with_kettles("ann", 1)
    lead = log_in("lead")
    expect book(ann, [run(1), send(1)]).status() == 201
    wait(3h)
    path = "/volunteers/{lead.get("/volunteers").text_at("items.0.id")}/journal"
    expect lead.get(path).int_at("items.size") == 2
    expect lead.get("{path}?limit=1").body == ann.get("/journal?limit=1").body
    expect sign_up("bo").get(path).status() == 403
    expect lead.get("/volunteers/nobody/journal").status() == 404
  })
}

test "two requests at the same time can't put one part in two machines" with scenarios {
  with_samples(() => {
    ann = join_with_kettles("ann", 3)
    expect book(ann, [remove(3), remove(12), remove(21)]).status() == 201
    statuses =
      simulate(only: [], () => tasks.map_index(2, i => book(ann, [fit(3, i + 2)]).status()))
    expect statuses.sorted() == [201, 409]
    wait(6h)
    expect ann.get("/machines/2").int_at("missing.size")
        + ann.get("/machines/3").int_at("missing.size")
      == 1
  })
}

test "whatever fails, a job is queued once and done once" with scenarios {
  with_samples(() => {
    ann = join_with_kettles("ann", 1)
    retrying = ann.with_header("idempotency-key", "morning")
    jobs: List<Job> = [run(1), send(1)]
    first = simulate(() => book(retrying, jobs))
    if first.end is :status(201) { expect ann.get("/workshop").int_at("queue.size") == 2 }
    expect book(retrying, jobs).status() == 201
    wait(3h)
    expect ann.get("/journal").int_at("items.size") == 2
  })
}

test "whatever fails between visits, a machine ships once and comes back once" with scenarios {
  with_samples(() => {
    ann = join_with_kettles("ann", 1)
    expect book(ann, [run(1), send(1)]).status() == 201

    // The faults come as the run finishes, as the machine ships, or as it comes back.
    wait(each(1h, 2h, 26h) - 1s)
    simulate(() => wait(2s))
    wait(27h)
    expect ann.get("/journal").int_at("items.size") == 2
    expect ann.get("/shipments").int_at("items.size") == 1
    expect ann.get("/workshop").json_at("tally")
      == `{"bench_hours":2,"torn_down":0,"shipped":1,"came_back":1,"held_up":0}`
  })
}

test "only a lead technician sets an exercise, or sees its faults" with scenarios {
  with_samples(() => {
    lead = log_in("lead")
    ann = sign_up("ann")
    expect set_lamps(ann, "mine").status() == 403

    kill()
    start([])
    expect conflict(set_lamps(lead)) == "taken"
    expect ann.get("/exercises").json_at("exercises") == `["lamps"]`
    expect ann.get("/exercises/lamps").body
      == `{"name":"lamps","hours":10,"lot":[{"model":"fog-kettle"},{"model":"fog-kettle"},{"model":"fog-kettle"}]}`
    expect lead.get("/exercises/lamps").body == json.encode(lamps_plan())
    expect ann.get("/exercises/bells").status() == 404
  })
}

test "a bad exercise is refused with the field that's at fault" with scenarios {
  spare = `{"model":"echo-loom","faults":[{"part":"shuttle","condition":"dead"}]},`
  edits: List<(Text, Text, Text)> = [
    (`"lamps"`, `"Lamps"`, "name"),
    (`:10`, `:0`, "hours"),
    (`:10`, `:1001`, "hours"),
    (`"lot":[`, `"lot":[` + spare.repeat(10), "lot"),
    (json.encode(lamps_plan()).cut_text(`"lot":`).1 else panic("it has a lot"), "[]}", "lot"),
    (`fog-kettle`, `toaster`, "lot[0].model"),
    (`"spark-cell","condition":"dead"`, `"spark-cell","condition":"worn"`, "lot[2].faults"),
    (`{"part":"spark-cell","condition":"dead"}`, "", "lot[2].faults"),
    (`whistle`, `hood`, "lot[1].faults[1].part"),
    (`whistle`, `shuttle`, "lot[1].faults[1].part"),
    (`whistle`, `dew-pump`, "lot[1].faults[1].part"),
    (`worn`, `sound`, "lot[1].faults[1].condition"),
    (`worn`, `bent`, "lot[1].faults[1].condition"),
  ]

  with_samples(() => {
    lead = log_in("lead")
    plan = json.encode(lamps_plan())
    for (good, bad, field) in edits {
      reply = lead.post("/exercises", plan.replace(good, bad))
      expect reply.status() == 400 and reply.text_at("field") == field
    }

    largest =
      plan.replace(`"lamps","hours":10,"lot":[`, `"all","hours":1000,"lot":[` + spare.repeat(9))
    expect lead.post("/exercises", largest).status() == 201
    expect lead.get("/exercises").json_at("exercises") == `["all","lamps"]`
  })
}

test "a 1,001st exercise is refused" with scenarios {
  set_time_limit(2m)
  with_samples(() => {
    lead = log_in("lead")
    for number in 2..=1_000 { expect set_lamps(lead, "{number}").status() == 201 }
    expect conflict(set_lamps(lead, "more")) == "conflict"
    expect conflict(set_lamps(lead)) == "taken"
    expect lead.get("/exercises").int_at("exercises.size") == 1_000
  })
}

const lamp_is_dark = `["The lamp stays dark."]`

test "the lot's machines come in order, with the lead's faults" with scenarios {
  with_samples(() => {
    ann = join_lamps("ann")
    first = ann.get("/machines/1")
    expect first.json_at("last_run.symptoms") == lamp_is_dark
    expect first.json_at("suspects.0")
      == `{"serial":4,"name":"mood-lamp","could_be":["dead"],"is_certain":true,"clues":1}`
    second = ann.get("/machines/2")
    expect second.json_at("last_run.symptoms") == `["No fog comes out."]`
    expect second.contains(`"name":"whistle","could_be":["worn"],"is_certain":false`)
    expect ann.get("/machines/3").int_at("last_run.symptoms.size") == 3

    expect conflict(take_kettle(ann)) == "not_in_lot"
    expect conflict(ann.post("/machines", `{"model":"echo-loom"}`)) == "not_in_lot"
    expect ann.post("/machines", `{"model":"toaster"}`).status() == 400
    expect join_lamps("bo").get("/workshop").body == ann.get("/workshop").body
  })
}

test "an attempt keeps to its hours, and its result waits for its machines" with scenarios {
  with_samples(() => {
    ann = join_lamps("ann")
    expect book(ann, [trade(4, 13), send(1)]).status() == 201
    wait(5h + 1m)
    expect ann.get("/workshop").json_at("attempt")
      == `{"exercise":"lamps","hours_left":5,"lot_left":[]}`
    expect conflict(book(ann, [run(2, :soak)])) == "over_budget"
    expect conflict(book(ann, [run(9, :soak)])) == "no_such_machine"

    expect book(ann, List.filled(5, run(2))).status() == 201
    expect ann.get("/workshop").int_at("attempt.hours_left") == 0
    expect conflict(book(ann, [run(2)])) == "over_budget"
    expect conflict(finish_attempt(ann)) == "bench_busy"
    expect ann.delete("/jobs/3").status() == 204
    expect ann.get("/workshop").int_at("attempt.hours_left") == 5
    expect standing(ann) == ("open", 0, 5)

    expect finish_attempt(ann).body == ann.get("/exercises/lamps").json_at("result")
    cleared = ann.get("/workshop")
    expect cleared.int_at("machines.size") == 0 and cleared.int_at("shelf.parts.size") == 0
    expect not cleared.contains("attempt")
    wait(95h + 58m)
    expect standing(ann) == ("waiting", 0, 5)
    wait(2m)
    expect standing(ann) == ("done", 1, 5)
    expect conflict(start_exercise(ann)) == "already_tried"
    expect conflict(finish_attempt(ann)) == "no_attempt"
    expect start_exercise(ann, "bells").status() == 404
  })
}

test "a volunteer's own machines are set aside, and come back after a restart" with scenarios {
  with_samples(() => {
    bob = join_with_kettles("bob", 4)
    expect book(bob, [send(1), remove(10)]).status() == 201
    expect conflict(start_exercise(bob)) == "bench_busy"
    wait(3h)
    expect take_kettle(bob).status() == 201
    before = bob.get("/workshop")

    expect start_exercise(bob).body == bob.get("/workshop").json_at("attempt")
    expect bob.get("/workshop").json_at("machines") == "[]"
    expect bob.get("/workshop").json_at("shelf") == `{"parts":[],"suspects":[]}`
    expect bob.get("/machines/2").status() == 404
    expect conflict(book(bob, [run(2)])) == "no_such_machine"
    expect conflict(book(bob, [bin(10)])) == "no_such_part"
    first = take_kettle(bob)
    expect first.int_at("machine") == 6 and first.json_at("last_run.symptoms") == lamp_is_dark
    expect first.int_at("parts.0.serial") == 46 and first.int_at("parts.8.serial") == 54
    wait(24h)
    expect bob.get("/workshop").int_at("tally.came_back") == 1
    expect bob.get("/exercises/lamps").int_at("result.tally.came_back") == 0

    kill()
    start([])
    expect bob.get("/workshop").json_at("attempt")
      == `{"exercise":"lamps","hours_left":10,"lot_left":["fog-kettle","fog-kettle"]}`
    expect book(bob, [send(6)]).status() == 201
    wait(61m)
    expect finish_attempt(bob).status() == 200
    for field in ["machines", "shelf"] {
      expect bob.get("/workshop").json_at(field) == before.json_at(field)
    }

    wait(24h)
    expect book(bob, [scrap(5)]).status() == 201
    wait(7h)
    expect standing(bob) == ("done", -1, 1)
    expect take_kettle(bob).int_at("machine") == 7
  })
}

test "a machine counts for the attempt that shipped it, even during another" with scenarios {
  with_samples(() => {
    lead = log_in("lead")
    expect set_lamps(lead, "more-lamps").status() == 201
    ann = join_lamps("ann")
    expect book(ann, [send(1)]).status() == 201
    expect conflict(start_exercise(ann)) == "already_tried"
    expect conflict(start_exercise(ann, "more-lamps")) == "in_attempt"
    wait(2h)
    expect finish_attempt(ann).status() == 200 and start_exercise(ann, "more-lamps").status() == 201
    wait(24h)
    expect standing(ann) == ("done", -1, 1) and standing(ann, "more-lamps") == ("open", 0, 0)
    expect ann.get("/shipments").text_at("items.0.exercise") == "lamps"
  })
}

fn play_lamps(name: Str, jobs: List<Job>) -> TestClient {
  volunteer = join_lamps(name)
  for job in jobs { expect book(volunteer, [job]).status() == 201 }
  wait(7h, jumps: 4)
  expect finish_attempt(volunteer).status() == 200
  volunteer
}

test "a lead technician reads the results, and how a volunteer got there" with scenarios {
  with_samples(() => {
    lead = log_in("lead")
    ann = play_lamps("ann", [trade(4, 13), send(1)])
    _ = play_lamps("bob", [send(1)])
    cy = play_lamps("cy", [trade(4, 13), run(1), send(1)])
    _ = play_lamps("dee", [])
    expect start_exercise(sign_up("abe")).status() == 201
    wait(96h)
    expect ranking(lead) == ["ann", "cy", "abe", "dee", "bob"]
    results = lead.get("/exercises/lamps/results")
    expect List.filled_by(5, at => results.int_at("items.{at}.score")) == [1, 1, 0, 0, -1]
    expect results.json_at("items.0") == ann.get("/exercises/lamps").json_at("result")
    expect results.json_at("items.1.tally")
      == `{"bench_hours":6,"torn_down":0,"shipped":1,"came_back":0,"held_up":1}`
    expect results.text_at("items.2.status") == "open"

    journal = lead.get("/volunteers/{results.text_at("items.0.id")}/journal")
    expect journal.int_at("items.size") == 2
    for at, job in [send(1), trade(4, 13)] {
      expect journal.json_at("items.{at}.job") == json.encode(job)
      expect journal.text_at("items.{at}.exercise") == "lamps"
    }

    expect ann.get("/exercises/lamps/results").status() == 403
    expect ann.get("/volunteers/{results.text_at("items.3.id")}/journal").status() == 403
    expect lead.get("/exercises/bells/results").status() == 404
    expect cy.call("DELETE", "/me", `{"password":"cy password"}`).status() == 204
    expect ranking(lead) == ["ann", "abe", "dee", "bob"]
  })
}

test "the best score comes first, and then the most mended, finished or not" with scenarios {
  with_samples(() => {
    lead = log_in("lead")
    (abe, bea) = (sign_up("abe"), sign_up("bea"))
    expect start_exercise(abe).status() == 201
    expect start_exercise(bea).status() == 201 and finish_attempt(bea).status() == 200
    _ = play_lamps("cy", [send(1)])
    _ = play_lamps("dee", [trade(4, 13), send(1), send(3)])
    expect book(join_lamps("eve"), [trade(4, 13), send(1), trade(21, 12), send(3)]).status() == 201
    wait(107h)

    for is_restarted in [false, true] {
      if is_restarted { start([]) }
      expect ranking(lead, limit: 1) == ["eve", "dee", "abe", "bea", "cy"]
      results = lead.get("/exercises/lamps/results")
      shown = json.decode<List<ResultView>>(results.json_at("items"))
      expect shown.map(it => (it.score, it.tally.held_up, it.tally.bench_hours, it.status)) == [
        (2, 2, 10, :open),
        (0, 1, 6, :done),
        (0, 0, 0, :open),
        (0, 0, 0, :done),
        (-1, 0, 1, :done),
      ]
    }
  })
}

test "ties go by hours and then name, whatever their status, and exercises are kept apart"
    with scenarios {
  with_samples(() => {
    lead = log_in("lead")
    expect set_lamps(lead, "lamps-2").status() == 201
    expect start_exercise(lead, "lamps-2").status() == 201
    _ = play_lamps("eve", [run(1)])
    _ = play_lamps("Zed", [])
    _ = play_lamps("yan", [])
    _ = play_lamps("cal", [send(1)])
    _ = join_lamps("bea")
    _ = play_lamps("abe", [run(1), send(1)])
    expect ranking(lead) == ["bea", "yan", "Zed", "cal", "eve", "abe"]
    expect ranking(lead, "lamps-2") == ["lead"]
  })
}

test "requests at the same time share one attempt, one lot and one budget" with scenarios {
  with_samples(() => {
    lead = log_in("lead")
    expect set_lamps(lead, "more-lamps").status() == 201
    ann = sign_up("ann")
    names: List<Text> = ["lamps", "lamps", "more-lamps"]
    simulate(only: [], () => {
      expect tasks.map_index(3, i => start_exercise(ann, names[i]).status()).sorted()
        == [201, 409, 409]
      expect tasks.map_index(4, _ => take_kettle(ann).status()).sorted() == [201, 201, 201, 409]
      expect tasks.map_index(2, _ => book(ann, [run(1, :soak)]).status()).sorted() == [201, 409]
    })

    expect ann.get("/workshop").int_at("attempt.hours_left") == 4
  })
}

test "whatever fails, an attempt starts once and finishes once" with scenarios {
  fails_at_start = each(true, false)
  with_samples(() => {
    ann = join_with_kettles("ann", 1)
    before = ann.get("/workshop").body

    starting = ann.with_header("idempotency-key", "start")
    if fails_at_start { _ = simulate(() => start_exercise(starting)) }
    expect start_exercise(starting).status() == 201 and take_kettle(ann).int_at("machine") == 2

    finishing = ann.with_header("idempotency-key", "finish")
    if not fails_at_start { _ = simulate(() => finish_attempt(finishing)) }
    expect finish_attempt(finishing).status() == 200
    expect ann.get("/workshop").body == before and standing(ann) == ("done", 0, 0)
  })
}

// This drops the moments that the requests themselves took.
fn whole_minutes(time: Duration) -> Duration { time - time % 1m }

// Skips a job, and returns the numbers of those that are left, with how long after `began` each
// ends.
fn skip_and_list(client: TestClient, number: Int, began: Moment) -> List<(Int, Duration)> {
  reply = skip(client, number)
  expect reply.status() == 200 and reply.json_at("jobs") == client.get("/workshop").json_at("queue")
  left = json.decode<List<Booking>>(reply.json_at("jobs"))
  left.map(booking => (booking.number, whole_minutes(booking.finishes_at - began)))
}

fn finished_since(client: TestClient, began: Moment) -> List<(Int, Duration)> {
  entries = json.decode<List<Entry>>(client.get("/journal").json_at("items"))
  entries.map(entry => (entry.number, whole_minutes(entry.finished_at - began)))
}

test "a skipped job costs an attempt nothing, and the rest are done sooner" with scenarios {
  with_samples(() => {
    (ann, bob) = (join_lamps("ann"), sign_up("bob"))
    began = begin(ann, [run(3), run(2, :soak), probe(21), run(1)])
    expect ann.get("/workshop").int_at("attempt.hours_left") == 1
    wait(30m)
    expect skip_and_list(ann, 2, began) == [(1, 1h), (3, 2h), (4, 3h)]
    before = ann.get("/workshop")
    expect before.int_at("attempt.hours_left") == 7

    expect skip(ann, 2).status() == 404 and skip(ann, 99).status() == 404
    expect skip(bob, 3).status() == 404 and skip(anonymous(), 3).status() == 401
    expect ann.get("/workshop").body == before.body

    kill()
    start([])
    wait(3.5h)
    expect finished_since(ann, began) == [(4, 3h), (3, 2h), (1, 1h)]
    expect ann.get("/journal").json_at("items.1.reading.passed") == "false"
    expect ann.get("/workshop").int_at("tally.bench_hours") == 3
    expect ann.get("/machines/2").json_at("last_run")
      == `{"load":"quick","symptoms":["No fog comes out."]}`
    expect skip(ann, 1).status() == 404

    expect book(ann, [run(2), trade(4, 13), send(1)]).status() == 201
    wait(30m)
    expect skip_and_list(ann, 5, began) == [(6, 8.5h), (7, 9.5h)]
    expect ann.get("/workshop").int_at("attempt.hours_left") == 2
    wait(101h - 1m)
    expect finished_since(ann, began)[..2] == [(7, 9.5h), (6, 8.5h)]
    expect ann.get("/shipments").text_at("items.0.status") == "in_use"
    wait(2m)
    expect ann.get("/shipments").text_at("items.0.status") == "held_up"
    expect standing(ann) == ("open", 1, 8)
  })
}

test "the last, a middle or the only job can be skipped, and canceling still takes the rest"
    with scenarios {
  with_samples(() => {
    ann = join_with_kettles("ann", 1)
    began = begin(ann, List.filled(5, run(1)))
    wait(30m)
    expect skip_and_list(ann, 5, began) == [(1, 1h), (2, 2h), (3, 3h), (4, 4h)]
    expect skip_and_list(ann, 2, began) == [(1, 1h), (3, 2h), (4, 3h)]
    expect ann.delete("/jobs/3").status() == 204
    expect skip(ann, 1).body == `{"jobs":[]}`
    wait(6h)
    expect ann.get("/journal").int_at("items.size") == 0
    expect ann.get("/workshop").int_at("tally.bench_hours") == 0
    expect book(ann, [run(1)]).int_at("jobs.0.number") == 6
  })
}

test "a skip makes room in a full queue" with scenarios {
  with_samples(() => {
    ann = join_with_kettles("ann", 1)
    began = begin(ann, List.filled(100, run(1)))
    expect conflict(book(ann, [run(1)])) == "queue_full"
    expect skip(ann, 50).status() == 200
    added = json.decode<Booking>(book(ann, [run(1)]).json_at("jobs.0"))
    expect (added.number, added.finishes_at) == (101, began + 100h)
  })
}

test "a skip is refused if the jobs behind couldn't be done, or not in the hours left"
    with scenarios {
  with_samples(() => {
    ann = join_lamps("ann")
    jobs: List<Job> = [remove(hood), remove(4), probe(dew_pump, :soak), trade(4, 13)]
    expect book(ann, jobs).status() == 201
    before = ann.get("/workshop").body
    needed = skip(ann, 1)
    expect conflict(needed) == "needed_later" and needed.text_at("message").contains("job 3 ")
    expect conflict(skip(ann, 2)) == "over_budget"
    expect ann.get("/workshop").body == before
    wait(11h)
    expect standing(ann) == ("open", 0, 10)
  })
}

test "the jobs that move up take the server's current pace" with scenarios {
  with_samples(() => {
    ann = join_with_kettles("ann", 1)
    began = begin(ann, [run(1), run(1), run(1, :soak)])
    start(["BENCH_HOUR=1m"])
    expect skip_and_list(ann, 2, began) == [(1, 1h), (3, 1h + 6m)]
    wait(10m)
    expect skip_and_list(ann, 1, began) == [(3, 16m)]
    wait(7m)
    expect finished_since(ann, began) == [(3, 16m)]
  })
}

test "a job of no hours is done at once when the one in progress is skipped" with scenarios {
  with_samples(() => {
    ann = join_with_kettles("ann", 1)
    began = begin(ann, [remove(hood), run(1, :soak), bin(hood), run(1)])
    wait(2h)
    expect skip(ann, 2).int_at("jobs.size") == 2
    wait(1s)
    expect finished_since(ann, began) == [(3, 2h), (1, 1h)]
  })
}

test "requests at the same time can't skip a job twice, or strand one that needs it"
    with scenarios {
  with_samples(() => {
    ann = join_with_kettles("ann", 1)
    began = begin(ann, [run(1), run(1, :soak), remove(hood)])
    statuses = simulate(only: [], () => tasks.map_index(4, i => match i {
      0 | 1 => skip(ann, 2).status()
      2 => skip(ann, 3).status()
      else => book(ann, [probe(dew_pump)]).status()
    }))

    expect statuses[..2].sorted() == [200, 404]
    wait(4h)
    if statuses[2] == 200 {
      expect statuses[3] == 409 and finished_since(ann, began) == [(1, 1h)]
    } else {
      expect statuses[2..] == [409, 201]
        and finished_since(ann, began) == [(4, 3h), (3, 2h), (1, 1h)]
    }
  })
}

test "a skip and a booking that needs the skipped job are never both accepted" with scenarios {
  skipper = each(0, 1)
  with_samples(() => {
    ann = join_with_kettles("ann", 1)
    expect book(ann, [remove(hood)]).status() == 201
    statuses = simulate(only: [], () => tasks.map_index(2, i => {
      if i == skipper { skip(ann, 1).status() } else { book(ann, [probe(dew_pump)]).status() }
    }))

    expect statuses.sorted() is [200, 409] | [201, 409]
  })
}

test "whatever fails, a job is skipped once and the rest are done once" with scenarios {
  with_samples(() => {
    ann = join_with_kettles("ann", 1)
    began = begin(ann, [run(1), run(1, :soak), send(1)])
    retrying = ann.with_header("idempotency-key", "skip")
    first = simulate(() => skip(retrying, 2))
    if first.end is :status(200) { expect ann.get("/workshop").int_at("queue.size") == 2 }
    expect skip_and_list(retrying, 2, began) == [(1, 1h), (3, 2h)]
    wait(9h)
    expect finished_since(ann, began) == [(3, 2h), (1, 1h)]
  })
}

test "a new password ends every session, and a restart doesn't bring the old one back"
    with scenarios {
  with_samples(() => {
    lead = log_in("lead")
    sessions = [lead, log_in("lead")]
    expect is_wrong_password(change_password(lead, "a wrong guess", "a new secret"))
    expect change_password(lead, "lead password", "short").status() == 400
    for session in sessions { expect session.get("/workshop").status() == 200 }

    changed = change_password(lead, "lead password", "a new secret")
    expect changed.status() == 200
    for session in sessions { expect session.get("/workshop").status() == 401 }
    expect as_user("lead").with_login(changed).get("/exercises/lamps").body
      == json.encode(lamps_plan())

    start(lead_settings)
    expect try_login("lead", "lead password").status() == 401
    expect try_login("lead", "a new secret").status() == 200
  })
}

test "a volunteer's new password doesn't stop their queued job" with scenarios {
  with_samples(() => {
    ann = join_with_kettles("ann", 1)
    expect book(ann, [run(1)]).status() == 201
    changed = change_password(ann, "ann password", "a new secret")
    expect changed.status() == 200 and ann.get("/journal").status() == 401
    wait(61m)
    expect as_user("ann").with_login(changed).get("/journal").int_at("items.size") == 1
  })
}

test "a new password is refused just as it would be on joining" with scenarios {
  cases: List<(Text, Text, Int)> = [
    ("ann", "short", 400),
    ("bo", "", 400),
    ("cy", "iloveyou", 400),
    ("dee", "x".repeat(4_097), 400),
    ("eve", "x".repeat(4_096), 200),
    ("fay", "fay", 400),
    ("bartholomew", " Bartholomew\u{a0}", 400),
    ("Zoë Straße", "ZOE\u{308} STRASSE", 400),
    ("gwendolyn", "gwendolyn\u{0}", 200),
    ("henrietta@example.com", "henrietta@", 200),
  ]

  with_server(() => {
    for (name, password, status) in cases {
      member = as_user("member").with_login(try_login(name, "the first secret", "/join"))
      changed = change_password(member, "the first secret", password)
      expect changed.status() == status
      current = if status == 200 { member.with_login(changed) } else { member }
      expect current.delete("/me").status() == 204

      joined = try_login(name, password, "/join")
      expect joined.status() == status and (status == 200 or joined.body == changed.body)
    }
  })
}

test "a login or a change that races with a new password keeps no access" with scenarios {
  (owner, is_login) = (each(0, 1), each(true, false))
  with_server(() => {
    sessions = [log_in("lead"), log_in("lead")]
    replies = simulate(only: [], () => tasks.map_index(2, i => {
      if i != owner and is_login { return try_login("lead", "lead password") }
      change_password(sessions[i], "lead password", "secret number {i}")
    }))

    winners = [0, 1].filter(i => {
      replies[i].status() == 200
        and as_user("lead").with_login(replies[i]).get("/workshop").status() == 200
    })

    expect winners.size == 1 and try_login("lead", "secret number {winners[0]}").status() == 200
  })
}

test "whatever fails, a password and its sessions end together" with scenarios {
  with_server(() => {
    lead = log_in("lead")
    reply = simulate(() => change_password(lead, "lead password", "a new secret"))
    scenarios.power_loss()
    start([])
    statuses = [
      lead.get("/workshop").status(),
      try_login("lead", "lead password").status(),
      try_login("lead", "a new secret").status(),
    ]

    expect statuses == [401, 401, 200]
      or (statuses == [200, 200, 401] and reply.end is not :status(200))
  })
}

test "a removed lead is a volunteer from their next request, and keeps their work" with scenarios {
  with_samples(() => {
    lead = log_in("lead")
    expect start_exercise(lead).status() == 201 and finish_attempt(lead).status() == 200
    kettle = take_kettle(lead)
    restart_for("second")
    (second, ann) = (log_in("second"), sign_up("ann"))
    expect remove_lead(ann, "lead", "ann password").status() == 403
    expect is_wrong_password(remove_lead(second, "lead", "a wrong guess"))
    for name in ["ann", "nobody"] {
      expect remove_lead(second, name, "second password").status() == 404
    }

    expect conflict(remove_lead(second, "second", "second password")) == "own_account"
    expect ranking(lead) == ["lead"]
    expect remove_lead(second, "Lead", "second password").status() == 204
    expect remove_lead(second, "lead", "second password").status() == 404

    for is_restarted in [false, true] {
      if is_restarted { restart_for("lead") }
      expect lead.get("/machines/1").body == kettle.body
      lamps = lead.get("/exercises/lamps")
      expect lamps.int_at("lot.size") == 3 and not lamps.contains("faults")
      expect lead.get("/exercises/lamps/results").status() == 403
      expect lead.post("/models", doorbell).status() == 403
      expect ranking(second) == ["lead"] and second.get("/models").int_at("models.size") == 2
    }
  })
}

test "a lead is removed by just the names that they could log in with" with scenarios {
  (name, typed, is_match) = each(
    ("boss@example.com", "Boss@Example.com", true),
    ("Zoë Q", " ZOE\u{308} q ", true),
    ("Zoë Q", "Zoe Q", false),
  )
  with_server(() => {
    restart_for(name)
    expect try_login(typed, "{name} password").status() == if is_match { 200 } else { 401 }
    expect remove_lead(log_in("lead"), typed, "lead password").status()
      == if is_match { 204 } else { 404 }
  })
}

// Adds a second lead, and returns a session of each.
fn two_leads() -> (TestClient, TestClient) {
  restart_for("second")
  (log_in("lead"), log_in("second"))
}

test "a removed lead can't get back in by deleting their account, or by joining again"
    with scenarios {
  with_server(() => {
    (lead, second) = two_leads()
    expect remove_lead(second, "lead", "second password").status() == 204
    expect lead.delete("/me").status() == 204
    restart_for("lead")
    expect try_login("lead", "lead password").status() == 401
    joined = sign_up("lead")
    restart_for("lead")
    expect joined.get("/volunteers").status() == 403
  })
}

test "of two leads who remove each other at the same time, one stays" with scenarios {
  with_server(() => {
    (lead, second) = two_leads()
    both = [lead, second]
    statuses = simulate(only: [], () => tasks.map_index(2, i => {
      remove_lead(both[i], both[1 - i].name, "{both[i].name} password").status()
    }))

    expect statuses.sorted() == [204, 403]
    for i, client in both {
      expect client.get("/volunteers").status() == if statuses[i] == 204 { 200 } else { 403 }
    }
  })
}

test "whatever fails, a removal that was confirmed holds" with scenarios {
  with_server(() => {
    (lead, second) = two_leads()
    reply = simulate(() => remove_lead(second, "lead", "second password"))
    scenarios.power_loss()
    restart_for("lead")
    status = lead.get("/volunteers").status()
    expect status == 403 or (status == 200 and reply.end is not :status(204))
  })
}

type Person = lead | second | ann

type AccessStep =
  | log_in(Person)
  | change_password(Person, knows_it: Bool)
  | remove(by: Person, whom: Person, knows_it: Bool)
  | restart(lead_name: Person)

// What one person should have. The last of `passwords` is their own, and the others are old.
data Rights {
  is_lead: Bool,
  passwords: List<Text>,
  sessions: List<TestClient>,
  ended: List<TestClient> = [],
}

fn Rights.new(session: TestClient, is_lead: Bool) -> Rights {
  Rights { is_lead, passwords: ["{session.name} password"], sessions: [session] }
}

fn Rights.password(self, knows_it: Bool = true) -> Text {
  if knows_it { @passwords[@passwords.size - 1] } else { "a wrong guess" }
}

fn AccessStep.carry_out(self, edit people: Map<Person, Rights>) {
  match self {
    :log_in(person) => {
      reply = try_login(person.name, people[person].password())
      people[person].sessions.push(as_user(person.name).with_login(reply))
    }
    :change_password(person, knows_it) => {
      edit rights = people[person]
      chosen = "secret number {rights.passwords.size}"
      reply = change_password(rights.sessions[0], rights.password(knows_it), chosen)
      expect reply.status() == if knows_it { 200 } else { 403 }
      if not knows_it { return }
      rights.passwords.push(chosen)
      rights.ended.append(replace(edit rights.sessions, [as_user(person.name).with_login(reply)]))
    }
    :remove(by, whom, knows_it) => {
      status =
        remove_lead(people[by].sessions[0], whom.name, people[by].password(knows_it)).status()
      if not people[by].is_lead or not knows_it {
        expect status == 403
      } else if not people[whom].is_lead {
        expect status == 404
      } else if by == whom {
        expect status == 409
      } else {
        expect status == 204
        people[whom].is_lead = false
      }
    }
    :restart(person) => {
      scenarios.power_loss()
      restart_for(person.name)
    }
  }
}

test "whatever was taken away stays gone, and all other access is kept" (steps: [AccessStep; 10])
    with scenarios {
  set_time_limit(5m)
  with_server(() => {
    restart_for("second")
    var people = Map<Person, Rights>()
    people[:lead] = Rights(log_in("lead"), is_lead: true)
    people[:second] = Rights(log_in("second"), is_lead: true)
    people[:ann] = Rights(sign_up("ann"), is_lead: false)
    for step in steps {
      step.carry_out(edit people)
      for _, rights in people {
        for session in rights.ended { expect session.get("/workshop").status() == 401 }
        for session in rights.sessions {
          expect session.get("/volunteers").status() == if rights.is_lead { 200 } else { 403 }
        }
      }
    }

    for person, rights in people {
      for password in rights.passwords {
        expect try_login(person.name, password).status()
          == if password == rights.password() { 200 } else { 401 }
      }
    }
  })
}
