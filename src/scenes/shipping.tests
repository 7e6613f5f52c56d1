// Shipping a machine, and what becomes of it.
import json
import server/scenarios { TestClient, send_sigterm, start, wait }
import ../exercise { Fault, Plan, PlannedMachine }
import ../job { Job }
import ../samples { probe, run, ship, swap, tear_down }
import ../shipment { Report }
import ../views
import ./helpers {
  add_model, begin, book, doorbell, fast_pace, join_lamps, join_with_kettles, log_in, read_pages,
  sign_up, start_exercise, with_samples, with_server,
}

test "a machine that's shipped as it came is back a day later, with its fault named"
    with scenarios {
  with_samples(() => {
    ann = join_with_kettles("ann", 2)
    expect book(ann, [ship(1), tear_down(2)]).status() == 201
    wait(24h + 59m)
    early = ann.get("/shipments")
    expect early.text_at("items.0.status") == "in_use" and early.int_at("items.0.faults.size") == 0
    expect ann.get("/workshop").int_at("tally.came_back") == 0

    wait(2m)
    late = ann.get("/shipments")
    expect late.text_at("items.0.status") == "came_back" and late.contains(`"condition":"dead"`)
    wait(100h)
    expect ann.get("/workshop").json_at("tally")
      == `{"bench_hours":7,"torn_down":1,"shipped":1,"came_back":1,"held_up":0}`
  })
}

// Tears down doorbells and soaks their parts, until the shelf has a cleared one of this name.
fn salvage(client: TestClient, name: Str) -> Int {
  loop {
    shelf = json.decode<views.WorkshopView>(client.get("/workshop").body).shelf
    for part in shelf.parts {
      is_cleared = shelf.suspects.all(suspect => suspect.serial != part.serial)
      if part.name == name and is_cleared { return part.serial }
    }

    donor = client.post("/machines", `{"model":"doorbell"}`)
    (cell, bell) = (donor.int_at("parts.0.serial"), donor.int_at("parts.1.serial"))
    jobs: List<Job> = [tear_down(donor.int_at("machine")), probe(cell, :soak), probe(bell, :soak)]
    expect book(client, jobs).status() == 201
    wait(14h)
  }
}

test "a machine that's rebuilt from cleared parts has no suspects, and holds up" with scenarios {
  with_server(() => {
    add_model(log_in("lead"), doorbell)
    ann = sign_up("ann")
    expect ann.post("/machines", `{"model":"doorbell"}`).status() == 201
    expect book(ann, [swap(1, salvage(ann, "cell")), swap(2, salvage(ann, "bell"))]).status() == 201
    wait(5h)
    expect ann.get("/machines/1").int_at("suspects.size") == 0

    expect book(ann, [ship(1)]).status() == 201
    wait(96h)
    expect ann.get("/shipments").text_at("items.0.status") == "in_use"
    wait(2h)
    expect ann.get("/shipments").text_at("items.0.status") == "held_up"
    expect ann.get("/workshop").int_at("tally.held_up") == 1
  })
}

test "a part that's shipped takes its clues with it, even if its machine holds up" with scenarios {
  lot = ["bell", "cell"].map(part => PlannedMachine {
    model: "doorbell",
    faults: [Fault { part, condition: :dead }],
  })

  with_samples(() => {
    (lead, cy) = (log_in("lead"), sign_up("cy"))
    add_model(lead, doorbell)
    expect lead.post("/exercises", json.encode(Plan { name: "bells", hours: 10, lot })).status()
      == 201
    expect start_exercise(cy, "bells").status() == 201
    for _ in 0..2 {
      expect cy.post("/machines", `{"model":"doorbell"}`).status() == 201
    }

    expect cy.get("/machines/1").json_at("clues") == `[{"load":"quick","parts":[1,2]}]`

    expect book(cy, [swap(1, 3), ship(2)]).status() == 201
    wait(102h)
    expect cy.get("/shipments").text_at("items.0.status") == "held_up"
    left = json.decode<views.MachineView>(cy.get("/machines/1").body)
    expect left.clues == [] and left.suspects.map(suspect => suspect.serial) == [2, 3]
    for suspect in left.suspects {
      expect suspect.could_be == [:dead, :worn] and not suspect.is_certain and suspect.clues == 0
    }
  })
}

test "a machine that leaves while the server is down is timed at the new pace" with scenarios {
  with_samples(() => {
    eve = join_lamps("eve")
    began = begin(eve, [ship(1), run(2, :soak), ship(3)])
    wait(1.5h)
    send_sigterm()
    wait(7.5h)
    start(fast_pace)
    wait(17h)
    reports = read_pages<Report>(eve, "/shipments", limit: 2)
    expect reports.all(report => report.status is :came_back)
    expect reports.map(report => (report.machine, report.shipped_at, report.settled_at))
      == [(3, began + 8h, some(began + 8h + 24m)), (1, began + 1h, some(began + 25h))]
  })
}

test "whatever fails between visits, a machine ships once and comes back once" with scenarios {
  with_samples(() => {
    ann = join_with_kettles("ann", 1)
    expect book(ann, [run(1), ship(1)]).status() == 201

    // The faults come as the run finishes, as the machine ships, or as it comes back.
    wait(each(1h, 2h, 26h) - 1s)
    simulate(() => wait(2s))
    wait(27h)
    expect ann.get("/journal").int_at("items.size") == 2
    expect ann.get("/shipments").int_at("items.size") == 1
    expect ann.get("/workshop").json_at("tally")
      == `{"bench_hours":2,"torn_down":0,"shipped":1,"came_back":1,"held_up":0}`
  })
}
