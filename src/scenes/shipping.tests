// Shipping a machine, and what becomes of it.
import json
import server/scenarios { TestClient, wait }
import ../job { Job }
import ../samples { probe, run, scrap, send, trade }
import ../views
import ./helpers {
  add_model, book, doorbell, join_with_kettles, log_in, sign_up, with_samples, with_server,
}

test "a machine that's shipped as it came is back a day later, with its fault named"
    with scenarios {
  with_samples(() => {
    ann = join_with_kettles("ann", 2)
    expect book(ann, [send(1), scrap(2)]).status() == 201
    wait(24h + 59m)
    early = ann.get("/shipments")
    expect early.text_at("items.0.status") == "in_use" and early.int_at("items.0.faults.size") == 0
    expect ann.get("/workshop").int_at("tally.came_back") == 0

    wait(2m)
    late = ann.get("/shipments")
    expect late.text_at("items.0.status") == "came_back" and late.contains(`"condition":"dead"`)
    wait(100h)
    expect ann.get("/workshop").json_at("tally")
      == `{"bench_hours":7,"torn_down":1,"shipped":1,"came_back":1,"held_up":0}`
  })
}

// Tears down doorbells and soaks their parts, until the shelf has a cleared one of this name.
fn salvage(client: TestClient, name: Str) -> Int {
  loop {
    shelf = json.decode<views.WorkshopView>(client.get("/workshop").body).shelf
    for part in shelf.parts {
      is_cleared = shelf.suspects.all(suspect => suspect.serial != part.serial)
      if part.name == name and is_cleared { return part.serial }
    }

    donor = client.post("/machines", `{"model":"doorbell"}`)
    (cell, bell) = (donor.int_at("parts.0.serial"), donor.int_at("parts.1.serial"))
    jobs: List<Job> = [scrap(donor.int_at("machine")), probe(cell, :soak), probe(bell, :soak)]
    expect book(client, jobs).status() == 201
    wait(14h)
  }
}

test "a machine that's rebuilt from cleared parts has no suspects, and holds up" with scenarios {
  with_server(() => {
    add_model(log_in("lead"), doorbell)
    ann = sign_up("ann")
    expect ann.post("/machines", `{"model":"doorbell"}`).status() == 201
    expect book(ann, [trade(1, salvage(ann, "cell")), trade(2, salvage(ann, "bell"))]).status()
      == 201
    wait(5h)
    expect ann.get("/machines/1").int_at("suspects.size") == 0

    expect book(ann, [send(1)]).status() == 201
    wait(96h)
    expect ann.get("/shipments").text_at("items.0.status") == "in_use"
    wait(2h)
    expect ann.get("/shipments").text_at("items.0.status") == "held_up"
    expect ann.get("/workshop").int_at("tally.held_up") == 1
  })
}

test "whatever fails between visits, a machine ships once and comes back once" with scenarios {
  with_samples(() => {
    ann = join_with_kettles("ann", 1)
    expect book(ann, [run(1), send(1)]).status() == 201

    // The faults come as the run finishes, as the machine ships, or as it comes back.
    wait(each(1h, 2h, 26h) - 1s)
    simulate(() => wait(2s))
    wait(27h)
    expect ann.get("/journal").int_at("items.size") == 2
    expect ann.get("/shipments").int_at("items.size") == 1
    expect ann.get("/workshop").json_at("tally")
      == `{"bench_hours":2,"torn_down":0,"shipped":1,"came_back":1,"held_up":0}`
  })
}
