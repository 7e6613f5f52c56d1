// These tests run the real server on a simulated network, disk and clock.
import json
import tasks
import server/scenarios { Reply, TestClient, anonymous, as_user, kill, start, wait }
import server/verbs { Verbs }
import ./job { Job }
import ./model { Design, Model, PartDesign }
import ./queue { Booking }
import ./views
import ./workshop { Entry }
import ./scenes/helpers {
  add_model, begin, book, change_password, conflict, core, design_of, doorbell, fast_pace,
  finish_attempt, is_wrong_password, join_lamps, join_with_finished_jobs, join_with_kettles,
  lead_settings, lid, log_in, ranking, read_pages, remove_lead, restart_for, set_lamps, sign_up,
  skip, standing, start_exercise, take_kettle, try_login, with_samples, with_server,
}
import ./samples {
  ember_coil, faults, mood_lamp, next_kettle, sigh_valve, spark_cell, whistle, bin, dew_pump, fit,
  hood, kettle_json, lamps_plan, loom_design, probe, remove, run, scrap, send, trade,
}

// Stands in for a release that took a model with one working part.
fn older_main() {
  with saved_state.Store = database.open() {
    members.add_admin_from_env("LEAD_NAME", "LEAD_PASSWORD", database, role: lead_role)
    http.serve(
      "127.0.0.1",
      8090,
      http.Config { staff_role: lead_role },
      sign_in,
      http.coded_errors,
      router => {
        accounts.add_routes(edit router)
        router.write("POST /models", save_any_model)
      },
      store: database.upkeep(),
    )
  }
}

fn either_build() -> u8 {
  if Env.get("BUILD") != "old" { return main() }
  older_main() catch e { panic("the older server failed: {e}") }
  0
}

fn save_any_model(lead: http.Staff<Text>, request: http.Request, design: Design) -> http.Response {
  model = Model(design) catch _ { panic("the design is valid") }
  database.write(request, lead, (state, _) => {
    state.models.insert(model.name, model)
    http.empty(204)
  })
}

test "a model that was saved with one working part is still listed, and can be donated"
    with scenarios {
  scenarios.run(either_build, settings: lead_settings + ["BUILD=old"], () => {
    lead = log_in("lead")
    expect lead.post("/models", design_of("box", [lid, core])).status() == 204
    kill()
    start(["BUILD=new"])
    expect lead.get("/models").json_at("models") == `["box"]`
    expect lead.post("/machines", `{"model":"box"}`).json_at("suspects")
      == `[{"serial":2,"name":"core","could_be":["dead"],"is_certain":true,"clues":1}]`
  })
}

test "a donated machine is shown only to its volunteer, and outlasts a crash" with scenarios {
  with_samples(() => {
    (ann, bo) = (sign_up("ann"), sign_up("bo"))
    expect ann.post("/machines", `{"model":"toaster"}`).status() == 400
    donated = take_kettle(ann)
    expect donated.status() == 201 and donated.int_at("machine") == 1
    expect donated.json_at("parts.5") == `{"serial":6,"name":"ember-coil","under":[1,2]}`
    expect donated.int_at("suspects.size") == 7

    kill()
    start([])
    expect ann.get("/machines/1").body == donated.body
    expect ann.get("/workshop").int_at("machines.size") == 1
    expect bo.get("/machines/1").status() == 404
    expect bo.get("/workshop").int_at("machines.size") == 0
  })
}

test "requests at the same time can't overfill the rack" with scenarios {
  with_samples(() => {
    ann = join_with_kettles("ann", 3)
    statuses = simulate(only: [], () => tasks.map_index(3, _ => take_kettle(ann).status()))
    expect statuses.sorted() == [201, 409, 409]
  })
}

test "jobs finish between visits, even across a restart" with scenarios {
  with_samples(() => {
    ann = join_with_kettles("ann", 1)
    jobs = `{"jobs":[{"do":"remove","part":1},{"do":"probe","part":5,"load":"soak"}]}`
    expect ann.post("/jobs", jobs).int_at("jobs.1.hours") == 6
    wait(59m)
    expect ann.get("/journal").int_at("items.size") == 0
    wait(2m)
    expect ann.get("/machines/1").json_at("missing") == `["hood"]`
    expect ann.get("/workshop").int_at("queue.0.number") == 2

    kill()
    wait(24h)
    start([])
    wait(1s)
    newest = ann.get("/journal?limit=1")
    expect newest.json_at("items.0.reading.parts") == "[3,5]"
    expect ann.get("/journal?from={newest.text_at("next")}").int_at("items.0.number") == 1
    expect ann.get("/workshop").text_at("shelf.parts.0.name") == "hood"
  })
}

test "a job that can't be done is named, and none of its batch is queued" with scenarios {
  with_samples(() => {
    ann = join_with_kettles("ann", 1)
    reply = book(ann, [run(1), probe(dew_pump)])
    expect conflict(reply) == "covered"
    expect reply.text_at("field") == "jobs[1]"
    expect book(ann, []).status() == 400
    expect ann.get("/workshop").int_at("queue.size") == 0
  })
}

test "a job can be canceled until it has finished" with scenarios {
  with_samples(() => {
    ann = join_with_kettles("ann", 1)
    expect book(ann, [run(1), remove(hood), remove(dew_pump)]).status() == 201
    wait(90m)
    expect ann.delete("/jobs/1").status() == 404 and ann.delete("/jobs/2").status() == 204
    wait(24h)
    expect ann.get("/journal").int_at("items.size") == 1
    expect ann.get("/machines/1").int_at("missing.size") == 0
  })
}

test "BENCH_HOUR sets the pace" with scenarios {
  with_samples(["BENCH_HOUR=10s"], () => {
    lead = log_in("lead")
    expect take_kettle(lead).status() == 201
    expect book(lead, [run(1, :soak), run(1)]).status() == 201
    wait(65s)
    expect lead.get("/journal").int_at("items.size") == 1
  })
}

test "a machine that's shipped as it came is back a day later, with its fault named"
    with scenarios {
  with_samples(() => {
    ann = join_with_kettles("ann", 2)
    expect book(ann, [send(1), scrap(2)]).status() == 201
    wait(24h + 59m)
    early = ann.get("/shipments")
    expect early.text_at("items.0.status") == "in_use" and early.int_at("items.0.faults.size") == 0
    expect ann.get("/workshop").int_at("tally.came_back") == 0

    wait(2m)
    late = ann.get("/shipments")
    expect late.text_at("items.0.status") == "came_back" and late.contains(`"condition":"dead"`)
    wait(100h)
    expect ann.get("/workshop").json_at("tally")
      == `{"bench_hours":7,"torn_down":1,"shipped":1,"came_back":1,"held_up":0}`
  })
}

// Tears down doorbells and soaks their parts, until the shelf has a cleared one of this name.
fn salvage(client: TestClient, name: Str) -> Int {
  loop {
    shelf = json.decode<views.WorkshopView>(client.get("/workshop").body).shelf
    for part in shelf.parts {
      is_cleared = shelf.suspects.all(suspect => suspect.serial != part.serial)
      if part.name == name and is_cleared { return part.serial }
    }

    donor = client.post("/machines", `{"model":"doorbell"}`)
    (cell, bell) = (donor.int_at("parts.0.serial"), donor.int_at("parts.1.serial"))
    jobs: List<Job> = [scrap(donor.int_at("machine")), probe(cell, :soak), probe(bell, :soak)]
    expect book(client, jobs).status() == 201
    wait(14h)
  }
}

test "a machine that's rebuilt from cleared parts has no suspects, and holds up" with scenarios {
  with_server(() => {
    add_model(log_in("lead"), doorbell)
    ann = sign_up("ann")
    expect ann.post("/machines", `{"model":"doorbell"}`).status() == 201
    expect book(ann, [trade(1, salvage(ann, "cell")), trade(2, salvage(ann, "bell"))]).status()
      == 201
    wait(5h)
    expect ann.get("/machines/1").int_at("suspects.size") == 0

    expect book(ann, [send(1)]).status() == 201
    wait(96h)
    expect ann.get("/shipments").text_at("items.0.status") == "in_use"
    wait(2h)
    expect ann.get("/shipments").text_at("items.0.status") == "held_up"
    expect ann.get("/workshop").int_at("tally.held_up") == 1
  })
}

test "two requests at the same time can't put one part in two machines" with scenarios {
  with_samples(() => {
    ann = join_with_kettles("ann", 3)
    expect book(ann, [remove(3), remove(12), remove(21)]).status() == 201
    statuses =
      simulate(only: [], () => tasks.map_index(2, i => book(ann, [fit(3, i + 2)]).status()))
    expect statuses.sorted() == [201, 409]
    wait(6h)
    expect ann.get("/machines/2").int_at("missing.size")
        + ann.get("/machines/3").int_at("missing.size")
      == 1
  })
}

test "whatever fails, a job is queued once and done once" with scenarios {
  with_samples(() => {
    ann = join_with_kettles("ann", 1)
    retrying = ann.with_header("idempotency-key", "morning")
    jobs: List<Job> = [run(1), send(1)]
    first = simulate(() => book(retrying, jobs))
    if first.end is :status(201) { expect ann.get("/workshop").int_at("queue.size") == 2 }
    expect book(retrying, jobs).status() == 201
    wait(3h)
    expect ann.get("/journal").int_at("items.size") == 2
  })
}

test "whatever fails between visits, a machine ships once and comes back once" with scenarios {
  with_samples(() => {
    ann = join_with_kettles("ann", 1)
    expect book(ann, [run(1), send(1)]).status() == 201

    // The faults come as the run finishes, as the machine ships, or as it comes back.
    wait(each(1h, 2h, 26h) - 1s)
    simulate(() => wait(2s))
    wait(27h)
    expect ann.get("/journal").int_at("items.size") == 2
    expect ann.get("/shipments").int_at("items.size") == 1
    expect ann.get("/workshop").json_at("tally")
      == `{"bench_hours":2,"torn_down":0,"shipped":1,"came_back":1,"held_up":0}`
  })
}

// This drops the moments that the requests themselves took.
fn whole_minutes(time: Duration) -> Duration { time - time % 1m }

// Skips a job, and returns the numbers of those that are left, with how long after `began` each
// ends.
fn skip_and_list(client: TestClient, number: Int, began: Moment) -> List<(Int, Duration)> {
  reply = skip(client, number)
  expect reply.status() == 200 and reply.json_at("jobs") == client.get("/workshop").json_at("queue")
  left = json.decode<List<Booking>>(reply.json_at("jobs"))
  left.map(booking => (booking.number, whole_minutes(booking.finishes_at - began)))
}

fn finished_since(client: TestClient, began: Moment) -> List<(Int, Duration)> {
  entries = json.decode<List<Entry>>(client.get("/journal").json_at("items"))
  entries.map(entry => (entry.number, whole_minutes(entry.finished_at - began)))
}

test "a skipped job costs an attempt nothing, and the rest are done sooner" with scenarios {
  with_samples(() => {
    (ann, bob) = (join_lamps("ann"), sign_up("bob"))
    began = begin(ann, [run(3), run(2, :soak), probe(21), run(1)])
    expect ann.get("/workshop").int_at("attempt.hours_left") == 1
    wait(30m)
    expect skip_and_list(ann, 2, began) == [(1, 1h), (3, 2h), (4, 3h)]
    before = ann.get("/workshop")
    expect before.int_at("attempt.hours_left") == 7

    expect skip(ann, 2).status() == 404 and skip(ann, 99).status() == 404
    expect skip(bob, 3).status() == 404 and skip(anonymous(), 3).status() == 401
    expect ann.get("/workshop").body == before.body

    kill()
    start([])
    wait(3.5h)
    expect finished_since(ann, began) == [(4, 3h), (3, 2h), (1, 1h)]
    expect ann.get("/journal").json_at("items.1.reading.passed") == "false"
    expect ann.get("/workshop").int_at("tally.bench_hours") == 3
    expect ann.get("/machines/2").json_at("last_run")
      == `{"load":"quick","symptoms":["No fog comes out."]}`
    expect skip(ann, 1).status() == 404

    expect book(ann, [run(2), trade(4, 13), send(1)]).status() == 201
    wait(30m)
    expect skip_and_list(ann, 5, began) == [(6, 8.5h), (7, 9.5h)]
    expect ann.get("/workshop").int_at("attempt.hours_left") == 2
    wait(101h - 1m)
    expect finished_since(ann, began)[..2] == [(7, 9.5h), (6, 8.5h)]
    expect ann.get("/shipments").text_at("items.0.status") == "in_use"
    wait(2m)
    expect ann.get("/shipments").text_at("items.0.status") == "held_up"
    expect standing(ann) == ("open", 1, 8)
  })
}

test "the last, a middle or the only job can be skipped, and canceling still takes the rest"
    with scenarios {
  with_samples(() => {
    ann = join_with_kettles("ann", 1)
    began = begin(ann, List.filled(5, run(1)))
    wait(30m)
    expect skip_and_list(ann, 5, began) == [(1, 1h), (2, 2h), (3, 3h), (4, 4h)]
    expect skip_and_list(ann, 2, began) == [(1, 1h), (3, 2h), (4, 3h)]
    expect ann.delete("/jobs/3").status() == 204
    expect skip(ann, 1).body == `{"jobs":[]}`
    wait(6h)
    expect ann.get("/journal").int_at("items.size") == 0
    expect ann.get("/workshop").int_at("tally.bench_hours") == 0
    expect book(ann, [run(1)]).int_at("jobs.0.number") == 6
  })
}

test "a skip makes room in a full queue" with scenarios {
  with_samples(() => {
    ann = join_with_kettles("ann", 1)
    began = begin(ann, List.filled(100, run(1)))
    expect conflict(book(ann, [run(1)])) == "queue_full"
    expect skip(ann, 50).status() == 200
    added = json.decode<Booking>(book(ann, [run(1)]).json_at("jobs.0"))
    expect (added.number, added.finishes_at) == (101, began + 100h)
  })
}

test "a skip is refused if the jobs behind couldn't be done, or not in the hours left"
    with scenarios {
  with_samples(() => {
    ann = join_lamps("ann")
    jobs: List<Job> = [remove(hood), remove(4), probe(dew_pump, :soak), trade(4, 13)]
    expect book(ann, jobs).status() == 201
    before = ann.get("/workshop").body
    needed = skip(ann, 1)
    expect conflict(needed) == "needed_later" and needed.text_at("message").contains("job 3 ")
    expect conflict(skip(ann, 2)) == "over_budget"
    expect ann.get("/workshop").body == before
    wait(11h)
    expect standing(ann) == ("open", 0, 10)
  })
}

test "the jobs that move up take the server's current pace" with scenarios {
  with_samples(() => {
    ann = join_with_kettles("ann", 1)
    began = begin(ann, [run(1), run(1), run(1, :soak)])
    start(["BENCH_HOUR=1m"])
    expect skip_and_list(ann, 2, began) == [(1, 1h), (3, 1h + 6m)]
    wait(10m)
    expect skip_and_list(ann, 1, began) == [(3, 16m)]
    wait(7m)
    expect finished_since(ann, began) == [(3, 16m)]
  })
}

test "a job of no hours is done at once when the one in progress is skipped" with scenarios {
  with_samples(() => {
    ann = join_with_kettles("ann", 1)
    began = begin(ann, [remove(hood), run(1, :soak), bin(hood), run(1)])
    wait(2h)
    expect skip(ann, 2).int_at("jobs.size") == 2
    wait(1s)
    expect finished_since(ann, began) == [(3, 2h), (1, 1h)]
  })
}

test "requests at the same time can't skip a job twice, or strand one that needs it"
    with scenarios {
  with_samples(() => {
    ann = join_with_kettles("ann", 1)
    began = begin(ann, [run(1), run(1, :soak), remove(hood)])
    statuses = simulate(only: [], () => tasks.map_index(4, i => match i {
      0 | 1 => skip(ann, 2).status()
      2 => skip(ann, 3).status()
      else => book(ann, [probe(dew_pump)]).status()
    }))

    expect statuses[..2].sorted() == [200, 404]
    wait(4h)
    if statuses[2] == 200 {
      expect statuses[3] == 409 and finished_since(ann, began) == [(1, 1h)]
    } else {
      expect statuses[2..] == [409, 201]
        and finished_since(ann, began) == [(4, 3h), (3, 2h), (1, 1h)]
    }
  })
}

test "a skip and a booking that needs the skipped job are never both accepted" with scenarios {
  skipper = each(0, 1)
  with_samples(() => {
    ann = join_with_kettles("ann", 1)
    expect book(ann, [remove(hood)]).status() == 201
    statuses = simulate(only: [], () => tasks.map_index(2, i => {
      if i == skipper { skip(ann, 1).status() } else { book(ann, [probe(dew_pump)]).status() }
    }))

    expect statuses.sorted() is [200, 409] | [201, 409]
  })
}

test "whatever fails, a job is skipped once and the rest are done once" with scenarios {
  with_samples(() => {
    ann = join_with_kettles("ann", 1)
    began = begin(ann, [run(1), run(1, :soak), send(1)])
    retrying = ann.with_header("idempotency-key", "skip")
    first = simulate(() => skip(retrying, 2))
    if first.end is :status(200) { expect ann.get("/workshop").int_at("queue.size") == 2 }
    expect skip_and_list(retrying, 2, began) == [(1, 1h), (3, 2h)]
    wait(9h)
    expect finished_since(ann, began) == [(3, 2h), (1, 1h)]
  })
}
