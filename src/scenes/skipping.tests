// Skipping a job.
import json
import tasks
import server/scenarios { TestClient, anonymous, kill, start, wait }
import ../job { Job }
import ../queue { Booking }
import ../samples { bin, dew_pump, fit, hood, probe, remove, run, ship, swap }
import ../workshop { Entry }
import ./helpers {
  begin, book, conflict, join_lamps, join_with_kettles, sign_up, skip, standing, with_samples,
}

// This drops the moments that the requests themselves took.
fn whole_minutes(time: Duration) -> Duration { time - time % 1m }

// Skips a job, and returns the numbers of those that are left, with how long after `began` each
// ends.
fn skip_and_list(client: TestClient, number: Int, began: Moment) -> List<(Int, Duration)> {
  reply = skip(client, number)
  expect reply.status() == 200 and reply.json_at("jobs") == client.get("/workshop").json_at("queue")
  left = json.decode<List<Booking>>(reply.json_at("jobs"))
  left.map(booking => (booking.number, whole_minutes(booking.finishes_at - began)))
}

fn finished_since(client: TestClient, began: Moment) -> List<(Int, Duration)> {
  entries = json.decode<List<Entry>>(client.get("/journal").json_at("items"))
  entries.map(entry => (entry.number, whole_minutes(entry.finished_at - began)))
}

test "a skipped job costs an attempt nothing, and the rest are done sooner" with scenarios {
  with_samples(() => {
    (ann, bob) = (join_lamps("ann"), sign_up("bob"))
    began = begin(ann, [run(3), run(2, :soak), probe(21), run(1)])
    expect ann.get("/workshop").int_at("attempt.hours_left") == 1
    wait(30m)
    expect skip_and_list(ann, 2, began) == [(1, 1h), (3, 2h), (4, 3h)]
    before = ann.get("/workshop")
    expect before.int_at("attempt.hours_left") == 7

    expect skip(ann, 2).status() == 404 and skip(ann, 99).status() == 404
    expect skip(bob, 3).status() == 404 and skip(anonymous(), 3).status() == 401
    expect ann.get("/workshop").body == before.body

    kill()
    start([])
    wait(3.5h)
    expect finished_since(ann, began) == [(4, 3h), (3, 2h), (1, 1h)]
    expect ann.get("/journal").json_at("items.1.reading.passed") == "false"
    expect ann.get("/workshop").int_at("tally.bench_hours") == 3
    expect ann.get("/machines/2").json_at("last_run")
      == `{"load":"quick","symptoms":["No fog comes out."]}`
    expect skip(ann, 1).status() == 404

    expect book(ann, [run(2), swap(4, 13), ship(1)]).status() == 201
    wait(30m)
    expect skip_and_list(ann, 5, began) == [(6, 8.5h), (7, 9.5h)]
    expect ann.get("/workshop").int_at("attempt.hours_left") == 2
    wait(101h - 1m)
    expect finished_since(ann, began)[..2] == [(7, 9.5h), (6, 8.5h)]
    expect ann.get("/shipments").text_at("items.0.status") == "in_use"
    wait(2m)
    expect ann.get("/shipments").text_at("items.0.status") == "held_up"
    expect standing(ann) == ("open", 1, 8)
  })
}

test "the last, a middle or the only job can be skipped, and canceling still takes the rest"
    with scenarios {
  with_samples(() => {
    ann = join_with_kettles("ann", 1)
    began = begin(ann, List.filled(5, run(1)))
    wait(30m)
    expect skip_and_list(ann, 5, began) == [(1, 1h), (2, 2h), (3, 3h), (4, 4h)]
    expect skip_and_list(ann, 2, began) == [(1, 1h), (3, 2h), (4, 3h)]
    expect ann.delete("/jobs/3").status() == 204
    expect skip(ann, 1).body == `{"jobs":[]}`
    wait(6h)
    expect ann.get("/journal").int_at("items.size") == 0
    expect ann.get("/workshop").int_at("tally.bench_hours") == 0
    expect book(ann, [run(1)]).int_at("jobs.0.number") == 6
  })
}

test "a skip makes room in a full queue" with scenarios {
  with_samples(() => {
    ann = join_with_kettles("ann", 1)
    began = begin(ann, List.filled(100, run(1)))
    expect conflict(book(ann, [run(1)])) == "queue_full"
    expect skip(ann, 50).status() == 200
    added = json.decode<Booking>(book(ann, [run(1)]).json_at("jobs.0"))
    expect (added.number, added.finishes_at) == (101, began + 100h)
  })
}

test "a skip is refused if the jobs behind couldn't be done, or not in the hours left"
    with scenarios {
  with_samples(() => {
    ann = join_lamps("ann")
    jobs: List<Job> = [remove(hood), remove(4), probe(dew_pump, :soak), swap(4, 13)]
    expect book(ann, jobs).status() == 201
    before = ann.get("/workshop").body
    needed = skip(ann, 1)
    expect conflict(needed) == "needed_later" and needed.text_at("message").contains("job 3 ")
    expect conflict(skip(ann, 2)) == "over_budget"
    expect ann.get("/workshop").body == before
    wait(11h)
    expect standing(ann) == ("open", 0, 10)
  })
}

test "skipping a repair doesn't stop the shipping behind it" with scenarios {
  with_samples(() => {
    ann = join_lamps("ann")
    began = begin(ann, [swap(4, 13), ship(1)])
    expect skip_and_list(ann, 1, began) == [(2, 1h)]
    wait(26h)
    shipments = ann.get("/shipments")
    expect shipments.int_at("items.0.machine") == 1
    expect shipments.text_at("items.0.status") == "came_back"
    expect shipments.json_at("items.0.faults")
      == `[{"serial":4,"name":"mood-lamp","condition":"dead"}]`
    expect standing(ann) == ("open", -1, 1)
  })
}

test "a cover's removal and refitting can be skipped only from the back" with scenarios {
  with_samples(() => {
    bo = join_lamps("bo")
    expect book(bo, [remove(hood), probe(dew_pump), fit(hood, 1), ship(1)]).status() == 201
    expect skip(bo, 2).status() == 200
    for (number, needed_by) in [(1, 3), (3, 4)] {
      refused = skip(bo, number)
      expect conflict(refused) == "needed_later"
      expect refused.text_at("message").contains("job {needed_by} ")
    }

    for number in [4, 3, 1] { expect skip(bo, number).status() == 200 }
    expect bo.get("/workshop").int_at("attempt.hours_left") == 10
  })
}

test "the jobs that move up take the server's current pace" with scenarios {
  with_samples(() => {
    ann = join_with_kettles("ann", 1)
    began = begin(ann, [run(1), run(1), run(1, :soak)])
    start(["BENCH_HOUR=1m"])
    expect skip_and_list(ann, 2, began) == [(1, 1h), (3, 1h + 6m)]
    wait(10m)
    expect skip_and_list(ann, 1, began) == [(3, 16m)]
    wait(7m)
    expect finished_since(ann, began) == [(3, 16m)]
  })
}

test "a job of no hours is done at once when the one in progress is skipped" with scenarios {
  with_samples(() => {
    ann = join_with_kettles("ann", 1)
    began = begin(ann, [remove(hood), run(1, :soak), bin(hood), run(1)])
    wait(2h)
    expect skip(ann, 2).int_at("jobs.size") == 2
    wait(1s)
    expect finished_since(ann, began) == [(3, 2h), (1, 1h)]
  })
}

test "requests at the same time can't skip a job twice, or strand one that needs it"
    with scenarios {
  with_samples(() => {
    ann = join_with_kettles("ann", 1)
    began = begin(ann, [run(1), run(1, :soak), remove(hood)])
    statuses = simulate(only: [], () => tasks.map_index(4, i => match i {
      0 | 1 => skip(ann, 2).status()
      2 => skip(ann, 3).status()
      else => book(ann, [probe(dew_pump)]).status()
    }))

    expect statuses[..2].sorted() == [200, 404]
    wait(4h)
    if statuses[2] == 200 {
      expect statuses[3] == 409 and finished_since(ann, began) == [(1, 1h)]
    } else {
      expect statuses[2..] == [409, 201]
        and finished_since(ann, began) == [(4, 3h), (3, 2h), (1, 1h)]
    }
  })
}

test "a skip and a booking that needs the skipped job are never both accepted" with scenarios {
  skipper = each(0, 1)
  with_samples(() => {
    ann = join_with_kettles("ann", 1)
    expect book(ann, [remove(hood)]).status() == 201
    statuses = simulate(only: [], () => tasks.map_index(2, i => {
      if i == skipper { skip(ann, 1).status() } else { book(ann, [probe(dew_pump)]).status() }
    }))

    expect statuses.sorted() is [200, 409] | [201, 409]
  })
}

test "whatever fails, a job is skipped once and the rest are done once" with scenarios {
  with_samples(() => {
    ann = join_with_kettles("ann", 1)
    began = begin(ann, [run(1), run(1, :soak), ship(1)])
    retrying = ann.with_header("idempotency-key", "skip")
    first = simulate(() => skip(retrying, 2))
    if first.end is :status(200) { expect ann.get("/workshop").int_at("queue.size") == 2 }
    expect skip_and_list(retrying, 2, began) == [(1, 1h), (3, 2h)]
    wait(9h)
    expect finished_since(ann, began) == [(3, 2h), (1, 1h)]
  })
}
