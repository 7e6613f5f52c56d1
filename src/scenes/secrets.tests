// No reply gives away a hidden condition, a fate that's still to come, or an exercise's faults. The
// server runs in two worlds that differ only in those.
import json
import server/scenarios { Reply, TestClient, wait }
import server/two_worlds
import ../evidence { Condition }
import ../job { Job }
import ../main
import ../samples {
  dew_pump, ember_coil, faults, fit, hood, kettle_json, lamps_plan, mood_lamp, next_kettle, probe,
  remove, run, ship, sigh_valve, spark_cell, swap, whistle,
}
import ./helpers {
  add_model, book, conflict, finish_attempt, lead_settings, log_in, sign_up, start_exercise,
  take_kettle, with_server,
}

// The rolls that donation.stet will get, which decide the faults of the next kettles.
port Rolls {
  add(roll: Int)
  next() -> Int?
}

shared type RollQueue { rolls: Deque<Int> = Deque() }

RollQueue is Rolls {
  fn add(edit self, roll: Int) { @rolls.push_back(roll) }
  fn next(edit self) -> Int? { @rolls.pop_front() }
}

data LoadedDice {}

LoadedDice is Random {
  forward bytes

  // A kettle has 7 working parts, and nothing else rolls dice of these sizes.
  fn below(self, n: Int) -> Int {
    if n is 7 | 42 and Rolls.next() is some(roll) { roll } else { Random.below(n) }
  }
}

fn load_dice(conditions: [Condition]) {
  working = conditions[2..]
  chosen = working.find(:dead) else panic("a donation has a dead part")
  Rolls.add(chosen)
  for at, condition in working {
    if at != chosen { Rolls.add([0, 1, 41][Int(condition)]) }
  }
}

fn with_loaded_dice(scene: fn()) {
  scenarios.run(() => with Random = LoadedDice {} { main.main() }, settings: lead_settings, () => {
    add_model(log_in("lead"), kettle_json())
    scene()
  })
}

fn take_loaded_kettle(client: TestClient, conditions: [Condition]) -> Reply {
  load_dice(conditions)
  take_kettle(client)
}

// Gives Ann a kettle that's in one of two conditions, and fails if she or the lead technician can
// tell which, during `play` or by any request after it. Bo is there to show that the dice work,
// since the lamp of his kettle is dark in just one world.
fn expect_no_telling(
  one: List<Condition>,
  other: List<Condition>,
  play: concurrent fn(TestClient),
) {
  two_worlds.run(with_loaded_dice, worlds => {
    (ann, bo, lead) = (sign_up("ann"), sign_up("bo"), log_in("lead"))
    _ = worlds.secretly_either(
      owner: bo,
      outsiders: [ann, lead],
      () => {
        reply = take_loaded_kettle(bo, faults([mood_lamp]))
        load_dice(one)
        reply
      },
      () => {
        reply = take_loaded_kettle(bo, faults([whistle]))
        load_dice(other)
        reply
      },
    )

    expect take_kettle(ann).status() == 201
    play(ann)
  })
}

test "no reply tells what no finished test has shown" with scenarios, Rolls = RollQueue {} {
  set_time_limit(5m)

  // Neither whistles or makes fog. Only a soak, or a probe under the shield, could tell them apart.
  one = faults([ember_coil])
  other = faults([ember_coil, whistle, sigh_valve], worn: [spark_cell, mood_lamp, dew_pump])
  expect_no_telling(one, other, ann => {
    jobs: List<Job> = [
      remove(hood),
      probe(dew_pump),
      remove(whistle),
      fit(whistle, 1),
      run(1),
      run(1, :soak),
    ]
    expect book(ann, jobs).status() == 201
    expect conflict(book(ann, [probe(sigh_valve)])) == "covered"
    wait(10h)
    expect ann.get("/workshop").json_at("queue.0.job") == json.encode(run(1, :soak))
  })
}

// Ann mends kettle 2 with the lamp from kettle 1, and ships it at hour 5. That's back at 77 if the
// lamp was worn, and has held up at 101 if it wasn't. Kettle 1 is due back between those times.
fn ship_with_donor_lamp(ann: TestClient) {
  expect take_loaded_kettle(ann, faults([mood_lamp])).status() == 201
  expect book(ann, [swap(mood_lamp, mood_lamp + next_kettle), ship(2)]).status() == 201
  wait(60h)
  expect book(ann, [ship(1)]).status() == 201
  wait(16h)
}

test "no reply tells the fate of a machine that's still in use"
    with scenarios, Rolls = RollQueue {} {
  set_time_limit(5m)
  expect_no_telling(faults([whistle]), faults([whistle], worn: [mood_lamp]), ann => {
    ship_with_donor_lamp(ann)
    expect ann.get("/shipments").text_at("items.0.status") == "in_use"
  })
}

test "in those two worlds, the machine does meet different fates"
    with scenarios, Rolls = RollQueue {} {
  is_worn = each(false, true)
  with_loaded_dice(() => {
    ann = sign_up("ann")
    worn: List<Int> = if is_worn { [mood_lamp] } else { [] }
    expect take_loaded_kettle(ann, faults([whistle], worn)).status() == 201
    ship_with_donor_lamp(ann)
    wait(if is_worn { 2h } else { 26h })
    expect ann.get("/shipments").text_at("items.0.status")
      == if is_worn { "came_back" } else { "held_up" }
  })
}

test "a volunteer can't tell the faults that no test has shown, in an attempt or after it"
    with scenarios {
  set_time_limit(5m)
  is_finished = each(false, true)

  // Only a soak would show the second kettle's worn part, and the third's dead cell hides its coil.
  one = json.encode(lamps_plan())
  other = one
    .replace("whistle", "sigh-valve")
    .replace(
      `{"part":"spark-cell"`,
      `{"part":"ember-coil","condition":"dead"},{"part":"spark-cell"`,
    )
  two_worlds.run(
    scene => with_server(scene),
    worlds => {
      (ann, lead) = (sign_up("ann"), log_in("lead"))
      add_model(lead, kettle_json())
      _ = worlds.secretly_either(
        owner: lead,
        outsiders: [ann],
        () => lead.post("/exercises", one),
        () => lead.post("/exercises", other),
      )

      expect start_exercise(ann).status() == 201
      expect take_kettle(ann).status() == 201 and take_kettle(ann).status() == 201
      expect book(ann, [run(2), ship(2)]).status() == 201
      wait(3h)
      if is_finished { expect finish_attempt(ann).status() == 200 }
    },
  )
}
