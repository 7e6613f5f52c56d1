// The limits on a volunteer's jobs and clues.
import json
import tasks
import server/scenarios { TestClient, kill, start, wait }
import ../exercise { Fault, Plan, PlannedMachine }
import ../model { Design, PartDesign }
import ../samples { fit, lamps_plan, probe, remove, run, ship, swap }
import ../views
import ../workshop { Entry }
import ./helpers {
  add_model, book, conflict, fast_pace, finish_attempt, join_with_finished_jobs, join_with_kettles,
  log_in, ranking, read_pages, sign_up, skip, start_exercise, take_kettle, with_samples,
  with_server,
}

test "a volunteer has 5,000 jobs, finished or queued, and all else goes on at the limit"
    with scenarios {
  set_time_limit(5m)
  with_samples(fast_pace, () => {
    ann = join_with_finished_jobs("ann", 4_999)
    expect take_kettle(ann).status() == 201
    expect book(ann, [run(1)]).status() == 201 and ann.delete("/jobs/5000").status() == 204

    refused = book(ann, [run(1), run(1)])
    expect conflict(refused) == "journal_full"
    expect refused.text_at("message").contains("5000")
    expect ann.get("/workshop").int_at("queue.size") == 0

    // Of three at the same time, one is accepted.
    expect tasks.map_index(3, _ => book(ann, [run(1)]).status()).sorted() == [201, 409, 409]
    expect conflict(book(ann, [run(1)])) == "journal_full"
    expect ann.delete("/jobs/5001").status() == 204 and book(ann, [run(1)]).status() == 201

    expect ann.delete("/jobs/5002").status() == 204 and book(ann, [ship(2)]).status() == 201
    expect skip(ann, 5_003).status() == 200 and book(ann, [ship(2)]).status() == 201
    wait(24m + 30s)
    expect ann.get("/shipments").text_at("items.0.status") == "in_use"
    wait(1m)
    expect ann.get("/shipments").text_at("items.0.status") == "came_back"

    kill()
    start([])
    expect read_pages<Entry>(ann, "/journal", limit: 200).size == 5_000
    expect conflict(book(ann, [run(1)])) == "journal_full"
    expect conflict(book(ann, [ship(2)])) == "no_such_machine"
    expect take_kettle(ann).status() == 201

    bo = join_with_kettles("bo", 1)
    expect book(bo, [run(1)]).status() == 201
  })
}

test "an exercise can't be started with fewer jobs left than it has hours" with scenarios {
  set_time_limit(5m)
  with_samples(fast_pace, () => {
    (ann, lead) = (join_with_finished_jobs("ann", 4_991), log_in("lead"))
    before = ann.get("/workshop").body
    expect conflict(start_exercise(ann)) == "journal_full"
    expect ann.get("/workshop").body == before
    expect not ann.get("/exercises/lamps").contains("result") and ranking(lead) == []

    expect book(ann, [run(1)]).status() == 201
    expect conflict(start_exercise(ann)) == "bench_busy"
    expect ann.delete("/jobs/4992").status() == 204
    shorter = Plan { ..lamps_plan(), name: "shorter", hours: 9 }
    expect lead.post("/exercises", json.encode(shorter)).status() == 201
    expect start_exercise(ann, "shorter").status() == 201
    expect conflict(start_exercise(ann)) == "in_attempt"
  })
}

test "with just a job left for each hour, an exercise can be played to its end" with scenarios {
  set_time_limit(5m)
  with_samples(fast_pace, () => {
    bob = join_with_finished_jobs("bob", 4_990)
    expect start_exercise(bob).status() == 201 and take_kettle(bob).status() == 201
    expect book(bob, List.filled(10, run(2))).status() == 201
    wait(11m)
    expect finish_attempt(bob).status() == 200
    expect conflict(start_exercise(bob)) == "already_tried"
  })
}

// A core and 10 relays, and then 29 lamps that each need all of those.
fn panel_design() -> Design {
  var parts: List<PartDesign> = [PartDesign { name: "core" }]
  for n in 1..=10 { parts.push(PartDesign { name: "relay-{n}" }) }
  needs = parts.map(part => part.name)
  for n in 1..=29 {
    parts.push(PartDesign { name: "lamp-{n}", needs, symptom: "Lamp {n} is dark." })
  }

  Design { name: "panel", parts }
}

// Signs up Bo, who runs two panels whose cores are dead, with many different relays.
fn join_with_too_many_clues() -> TestClient {
  (lead, bo) = (log_in("lead"), sign_up("bo"))
  add_model(lead, json.encode(panel_design()))
  panel = PlannedMachine { model: "panel", faults: [Fault { part: "core", condition: :dead }] }
  plan = Plan { name: "panels", hours: 1_000, lot: [panel, panel] }
  expect lead.post("/exercises", json.encode(plan)).status() == 201
  expect start_exercise(bo, "panels").status() == 201
  for _ in 0..2 {
    expect bo.post("/machines", `{"model":"panel"}`).status() == 201
  }

  for relay in [1, 2, 1, 3, 1, 2, 1, 4, 1, 2, 1, 3, 1, 2, 1, 5, 1] {
    expect book(bo, [swap(1 + relay, 41 + relay), run(1), run(2)]).status() == 201
    wait(6h + 1m, jumps: 4)
  }

  shown = json.decode<views.WorkshopView>(bo.get("/workshop").body)
  expect Set.of(shown.machines.flat_map(machine => machine.clues)).size == 1_046
  expect shown.attempt?.hours_left == 898
  bo
}

test "with too many clues, a part can still be probed alone, and that explains them"
    with scenarios {
  set_time_limit(2m)
  with_server(() => {
    bo = join_with_too_many_clues()
    refused = book(bo, [run(1)])
    expect conflict(refused) == "too_many_clues"
    expect conflict(book(bo, [probe(12)])) == "too_many_clues"
    expect conflict(book(bo, [probe(1), run(1)])) == "too_many_clues"

    expect book(bo, [remove(12), probe(12), fit(12, 1)]).status() == 201
    wait(4h)
    expect bo.get("/journal").json_at("items.1.reading") == `{"parts":[12],"passed":true}`
    expect conflict(book(bo, [remove(12), fit(12, 1), probe(12)])) == "too_many_clues"
    expect conflict(book(bo, [run(1)])) == "too_many_clues"
    expect refused.text_at("message").contains("probe a part on the shelf")

    expect book(bo, [probe(1)]).status() == 201
    wait(2h)
    expect bo.get("/journal").json_at("items.0.reading") == `{"parts":[1],"passed":false}`
    expect bo.get("/machines/1").json_at("suspects.0")
      == `{"serial":1,"name":"core","could_be":["dead"],"is_certain":true,"clues":1}`
    expect book(bo, [run(1)]).status() == 201
    expect bo.get("/workshop").int_at("attempt.hours_left") == 893
  })
}
