// These tests find each route by themselves, and try it as each kind of caller.
import json
import server/access_test { Customer }
import server/request_search
import server/scenarios { anonymous, wait }
import server/two_worlds
import ../job { Job }
import ../samples {
  bin, dew_pump, fit, hood, mood_lamp, next_kettle, probe, remove, run, ship, swap, tear_down,
}
import ./helpers {
  book, change_password, conflict, fast_pace, finish_attempt, log_in, sign_up, start_exercise,
  take_kettle, with_samples,
}

fn with_fast_samples(scene: fn()) { with_samples(fast_pace, scene) }

const lead_routes: List<Text> = [
  "POST /models",
  "POST /exercises",
  "GET /exercises/:name/results",
  "/volunteers/*",
  "DELETE /leads/:name",
]

// A volunteer with a result, a shipment, a part on the shelf and a job in the queue.
fn set_up_customer(name: Str) -> Customer {
  expect change_password(sign_up(name), "{name} password", "{name} password").status() == 200
  (volunteer, spare, lead) = (log_in(name), log_in(name), log_in("lead"))
  expect start_exercise(volunteer).status() == 201 and finish_attempt(volunteer).status() == 200
  expect take_kettle(volunteer).status() == 201 and take_kettle(volunteer).status() == 201
  expect book(volunteer, [ship(2), remove(hood)]).status() == 201
  wait(121s)
  expect take_kettle(volunteer).status() == 201
  jobs: List<Job> = [
    run(1, :soak),
    tear_down(3),
    probe(dew_pump),
    swap(dew_pump, 23),
    bin(19),
    fit(hood, 1),
  ]
  for job in jobs { expect book(volunteer, [job]).status() == 201 }
  Customer {
    people: [volunteer],
    staff: [lead],
    staff_only: lead_routes,
    leavers: [(spare, spare.new_request("POST", "/logout", ""))],
  }
}

test "each route keeps volunteers apart" with scenarios {
  set_time_limit(5m)
  access_test.run(with_fast_samples, set_up_customer, [
    :shared("GET /models/:name"),
    :shared_input("/exercises/*", "name"),
  ])
}

// The test above notes that a case of POST /jobs never works. It makes each case by changing one
// number at a time in a request of the set-up's, and those seldom name a part that's there, let
// alone the two that agree for a fit or a swap. So this one tries all eight.
test "each kind of job works, and only in its volunteer's own workshop" with scenarios {
  job = each(
    run(1),
    probe(dew_pump),
    remove(dew_pump),
    fit(hood, 1),
    swap(mood_lamp, mood_lamp + next_kettle),
    tear_down(1),
    bin(hood),
    ship(2),
  )
  with_samples(() => {
    (ann, bo, cy) = (sign_up("ann"), sign_up("bo"), sign_up("cy"))
    for volunteer in [ann, bo] {
      expect take_kettle(volunteer).status() == 201 and take_kettle(volunteer).status() == 201
      expect book(volunteer, [remove(hood)]).status() == 201
    }

    wait(2h, jumps: 4)
    paths: List<Text> = ["/workshop", "/journal", "/shipments"]
    before = paths.map(path => ann.get(path).body)

    // Bo has parts with the same numbers as Ann's, and Cy has none.
    expect conflict(book(cy, [job])) is "no_such_machine" | "no_such_part"
    expect book(bo, [job]).status() == 201
    wait(8h, jumps: 4)
    expect bo.get("/journal").json_at("items.0.job") == json.encode(job)
    expect paths.map(path => ann.get(path).body) == before
    expect book(ann, [job]).status() == 201
  })
}

test "no other volunteer can tell what Ann has queued" with scenarios {
  set_time_limit(2m)
  two_worlds.run(with_fast_samples, worlds => {
    (ann, bo) = (set_up_customer("ann").people[0], set_up_customer("bo").people[0])
    _ = worlds.secretly(owner: ann, outsiders: [bo, anonymous()], () => book(ann, [tear_down(1)]))
  })
}

test "no sequence of requests breaks a rule or causes a panic" (seed: request_search.Seed)
    with scenarios {
  set_time_limit(5m)
  request_search.run(with_fast_samples, seed, set_up_customer)
}

// A volunteer in the middle of an attempt, with a machine set aside.
fn set_up_attempt(name: Str) -> Customer {
  (volunteer, lead) = (sign_up(name), log_in("lead"))
  expect take_kettle(volunteer).status() == 201 and start_exercise(volunteer).status() == 201
  expect take_kettle(volunteer).status() == 201 and take_kettle(volunteer).status() == 201
  expect book(volunteer, [ship(2), run(3, :soak)]).status() == 201
  wait(61s)
  Customer { people: [volunteer], staff: [lead], staff_only: lead_routes }
}

test "no sequence of requests in an attempt breaks a rule or causes a panic" (
  seed: request_search.Seed,
) with scenarios {
  set_time_limit(5m)
  request_search.run(with_fast_samples, seed, set_up_attempt)
}
