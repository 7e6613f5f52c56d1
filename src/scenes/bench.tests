// Taking in machines, and queueing and canceling jobs.
import tasks
import server/scenarios { kill, start, wait }
import ../job { Job }
import ../samples { dew_pump, fit, hood, probe, remove, run, ship }
import ./helpers { book, conflict, join_with_kettles, sign_up, take_kettle, with_samples }

test "a donated machine is shown only to its volunteer, and outlasts a crash" with scenarios {
  with_samples(() => {
    (ann, bo) = (sign_up("ann"), sign_up("bo"))
    expect ann.post("/machines", `{"model":"toaster"}`).status() == 400
    donated = take_kettle(ann)
    expect donated.status() == 201 and donated.int_at("machine") == 1
    expect donated.json_at("parts.5") == `{"serial":6,"name":"ember-coil","under":[1,2]}`
    expect donated.int_at("suspects.size") == 7

    kill()
    start([])
    expect ann.get("/machines/1").body == donated.body
    expect ann.get("/workshop").int_at("machines.size") == 1
    expect bo.get("/machines/1").status() == 404
    expect bo.get("/workshop").int_at("machines.size") == 0
  })
}

test "requests at the same time can't overfill the rack" with scenarios {
  with_samples(() => {
    ann = join_with_kettles("ann", 3)
    statuses = simulate(only: [], () => tasks.map_index(3, _ => take_kettle(ann).status()))
    expect statuses.sorted() == [201, 409, 409]
  })
}

test "jobs finish between visits, even across a restart" with scenarios {
  with_samples(() => {
    ann = join_with_kettles("ann", 1)
    jobs = `{"jobs":[{"do":"remove","part":1},{"do":"probe","part":5,"load":"soak"}]}`
    expect ann.post("/jobs", jobs).int_at("jobs.1.hours") == 6
    wait(59m)
    expect ann.get("/journal").int_at("items.size") == 0
    wait(2m)
    expect ann.get("/machines/1").json_at("missing") == `["hood"]`
    expect ann.get("/workshop").int_at("queue.0.number") == 2

    kill()
    wait(24h)
    start([])
    wait(1s)
    newest = ann.get("/journal?limit=1")
    expect newest.json_at("items.0.reading.parts") == "[3,5]"
    expect ann.get("/journal?from={newest.text_at("next")}").int_at("items.0.number") == 1
    expect ann.get("/workshop").text_at("shelf.parts.0.name") == "hood"
  })
}

test "a job that can't be done is named, and none of its batch is queued" with scenarios {
  with_samples(() => {
    ann = join_with_kettles("ann", 1)
    reply = book(ann, [run(1), probe(dew_pump)])
    expect conflict(reply) == "covered"
    expect reply.text_at("field") == "jobs[1]"
    expect book(ann, []).status() == 400
    expect ann.get("/workshop").int_at("queue.size") == 0
  })
}

test "a job can be canceled until it has finished" with scenarios {
  with_samples(() => {
    ann = join_with_kettles("ann", 1)
    expect book(ann, [run(1), remove(hood), remove(dew_pump)]).status() == 201
    wait(90m)
    expect ann.delete("/jobs/1").status() == 404 and ann.delete("/jobs/2").status() == 204
    wait(24h)
    expect ann.get("/journal").int_at("items.size") == 1
    expect ann.get("/machines/1").int_at("missing.size") == 0
  })
}

test "two requests at the same time can't put one part in two machines" with scenarios {
  with_samples(() => {
    ann = join_with_kettles("ann", 3)
    expect book(ann, [remove(3), remove(12), remove(21)]).status() == 201
    statuses =
      simulate(only: [], () => tasks.map_index(2, i => book(ann, [fit(3, i + 2)]).status()))
    expect statuses.sorted() == [201, 409]
    wait(6h)
    expect ann.get("/machines/2").int_at("missing.size")
        + ann.get("/machines/3").int_at("missing.size")
      == 1
  })
}

test "whatever fails, a job is queued once and done once" with scenarios {
  with_samples(() => {
    ann = join_with_kettles("ann", 1)
    retrying = ann.with_header("idempotency-key", "morning")
    jobs: List<Job> = [run(1), ship(1)]
    first = simulate(() => book(retrying, jobs))
    if first.end is :status(201) { expect ann.get("/workshop").int_at("queue.size") == 2 }
    expect book(retrying, jobs).status() == 201
    wait(3h)
    expect ann.get("/journal").int_at("items.size") == 2
  })
}
