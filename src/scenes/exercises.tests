// Setting an exercise, and attempting it.
import json
import tasks
import server/scenarios { kill, start, wait }
import ../samples { bin, lamps_plan, remove, run, ship, swap, tear_down }
import ./helpers {
  book, conflict, finish_attempt, join_lamps, join_with_kettles, log_in, set_lamps, sign_up,
  standing, start_exercise, take_kettle, with_samples,
}

test "only a lead technician sets an exercise, or sees its faults" with scenarios {
  with_samples(() => {
    lead = log_in("lead")
    ann = sign_up("ann")
    expect set_lamps(ann, "mine").status() == 403

    kill()
    start([])
    expect conflict(set_lamps(lead)) == "taken"
    expect ann.get("/exercises").json_at("exercises") == `["lamps"]`
    expect ann.get("/exercises/lamps").body
      == `{"name":"lamps","hours":10,"lot":[{"model":"fog-kettle"},{"model":"fog-kettle"},{"model":"fog-kettle"}]}`
    expect lead.get("/exercises/lamps").body == json.encode(lamps_plan())
    expect ann.get("/exercises/bells").status() == 404
  })
}

test "a bad exercise is refused with the field that's at fault" with scenarios {
  spare = `{"model":"echo-loom","faults":[{"part":"shuttle","condition":"dead"}]},`
  edits: List<(Text, Text, Text)> = [
    (`"lamps"`, `"Lamps"`, "name"),
    (`:10`, `:0`, "hours"),
    (`:10`, `:1001`, "hours"),
    (`"lot":[`, `"lot":[` + spare.repeat(10), "lot"),
    (json.encode(lamps_plan()).cut_text(`"lot":`).1 else panic("it has a lot"), "[]}", "lot"),
    (`fog-kettle`, `toaster`, "lot[0].model"),
    (`"spark-cell","condition":"dead"`, `"spark-cell","condition":"worn"`, "lot[2].faults"),
    (`{"part":"spark-cell","condition":"dead"}`, "", "lot[2].faults"),
    (`whistle`, `hood`, "lot[1].faults[1].part"),
    (`whistle`, `shuttle`, "lot[1].faults[1].part"),
    (`whistle`, `dew-pump`, "lot[1].faults[1].part"),
    (`worn`, `sound`, "lot[1].faults[1].condition"),
    (`worn`, `bent`, "lot[1].faults[1].condition"),
  ]

  with_samples(() => {
    lead = log_in("lead")
    plan = json.encode(lamps_plan())
    for (good, bad, field) in edits {
      reply = lead.post("/exercises", plan.replace(good, bad))
      expect reply.status() == 400 and reply.text_at("field") == field
    }

    largest =
      plan.replace(`"lamps","hours":10,"lot":[`, `"all","hours":1000,"lot":[` + spare.repeat(9))
    expect lead.post("/exercises", largest).status() == 201
    expect lead.get("/exercises").json_at("exercises") == `["all","lamps"]`
  })
}

test "a 1,001st exercise is refused" with scenarios {
  set_time_limit(2m)
  with_samples(() => {
    lead = log_in("lead")
    for number in 2..=1_000 { expect set_lamps(lead, "{number}").status() == 201 }
    expect conflict(set_lamps(lead, "more")) == "conflict"
    expect conflict(set_lamps(lead)) == "taken"
    expect lead.get("/exercises").int_at("exercises.size") == 1_000
  })
}

const lamp_is_dark = `["The lamp stays dark."]`

test "the lot's machines come in order, with the lead's faults" with scenarios {
  with_samples(() => {
    ann = join_lamps("ann")
    first = ann.get("/machines/1")
    expect first.json_at("last_run.symptoms") == lamp_is_dark
    expect first.json_at("suspects.0")
      == `{"serial":4,"name":"mood-lamp","could_be":["dead"],"is_certain":true,"clues":1}`
    second = ann.get("/machines/2")
    expect second.json_at("last_run.symptoms") == `["No fog comes out."]`
    expect second.contains(`"name":"whistle","could_be":["worn"],"is_certain":false`)
    expect ann.get("/machines/3").int_at("last_run.symptoms.size") == 3

    expect conflict(take_kettle(ann)) == "not_in_lot"
    expect conflict(ann.post("/machines", `{"model":"echo-loom"}`)) == "not_in_lot"
    expect ann.post("/machines", `{"model":"toaster"}`).status() == 400
    expect join_lamps("bo").get("/workshop").body == ann.get("/workshop").body
  })
}

test "an attempt keeps to its hours, and its result waits for its machines" with scenarios {
  with_samples(() => {
    ann = join_lamps("ann")
    expect book(ann, [swap(4, 13), ship(1)]).status() == 201
    wait(5h + 1m)
    expect ann.get("/workshop").json_at("attempt")
      == `{"exercise":"lamps","hours_left":5,"lot_left":[]}`
    expect conflict(book(ann, [run(2, :soak)])) == "over_budget"
    expect conflict(book(ann, [run(9, :soak)])) == "no_such_machine"

    expect book(ann, List.filled(5, run(2))).status() == 201
    expect ann.get("/workshop").int_at("attempt.hours_left") == 0
    expect conflict(book(ann, [run(2)])) == "over_budget"
    expect conflict(finish_attempt(ann)) == "bench_busy"
    expect ann.delete("/jobs/3").status() == 204
    expect ann.get("/workshop").int_at("attempt.hours_left") == 5
    expect standing(ann) == ("open", 0, 5)

    expect finish_attempt(ann).body == ann.get("/exercises/lamps").json_at("result")
    cleared = ann.get("/workshop")
    expect cleared.int_at("machines.size") == 0 and cleared.int_at("shelf.parts.size") == 0
    expect not cleared.contains("attempt")
    wait(95h + 58m)
    expect standing(ann) == ("waiting", 0, 5)
    wait(2m)
    expect standing(ann) == ("done", 1, 5)
    expect conflict(start_exercise(ann)) == "already_tried"
    expect conflict(finish_attempt(ann)) == "no_attempt"
    expect start_exercise(ann, "bells").status() == 404
  })
}

test "a volunteer's own machines are set aside, and come back after a restart" with scenarios {
  with_samples(() => {
    bob = join_with_kettles("bob", 4)
    expect book(bob, [ship(1), remove(10)]).status() == 201
    expect conflict(start_exercise(bob)) == "bench_busy"
    wait(3h)
    expect take_kettle(bob).status() == 201
    before = bob.get("/workshop")

    expect start_exercise(bob).body == bob.get("/workshop").json_at("attempt")
    expect bob.get("/workshop").json_at("machines") == "[]"
    expect bob.get("/workshop").json_at("shelf") == `{"parts":[],"suspects":[]}`
    expect bob.get("/machines/2").status() == 404
    expect conflict(book(bob, [run(2)])) == "no_such_machine"
    expect conflict(book(bob, [bin(10)])) == "no_such_part"
    first = take_kettle(bob)
    expect first.int_at("machine") == 6 and first.json_at("last_run.symptoms") == lamp_is_dark
    expect first.int_at("parts.0.serial") == 46 and first.int_at("parts.8.serial") == 54
    wait(24h)
    expect bob.get("/workshop").int_at("tally.came_back") == 1
    expect bob.get("/exercises/lamps").int_at("result.tally.came_back") == 0

    kill()
    start([])
    expect bob.get("/workshop").json_at("attempt")
      == `{"exercise":"lamps","hours_left":10,"lot_left":["fog-kettle","fog-kettle"]}`
    expect book(bob, [ship(6)]).status() == 201
    wait(61m)
    expect finish_attempt(bob).status() == 200
    for field in ["machines", "shelf"] {
      expect bob.get("/workshop").json_at(field) == before.json_at(field)
    }

    wait(24h)
    expect book(bob, [tear_down(5)]).status() == 201
    wait(7h)
    expect standing(bob) == ("done", -1, 1)
    expect take_kettle(bob).int_at("machine") == 7
  })
}

test "a machine counts for the attempt that shipped it, even during another" with scenarios {
  with_samples(() => {
    lead = log_in("lead")
    expect set_lamps(lead, "more-lamps").status() == 201
    ann = join_lamps("ann")
    expect book(ann, [ship(1)]).status() == 201
    expect conflict(start_exercise(ann)) == "already_tried"
    expect conflict(start_exercise(ann, "more-lamps")) == "in_attempt"
    wait(2h)
    expect finish_attempt(ann).status() == 200 and start_exercise(ann, "more-lamps").status() == 201
    wait(24h)
    expect standing(ann) == ("done", -1, 1) and standing(ann, "more-lamps") == ("open", 0, 0)
    expect ann.get("/shipments").text_at("items.0.exercise") == "lamps"
  })
}

test "requests at the same time share one attempt, one lot and one budget" with scenarios {
  with_samples(() => {
    lead = log_in("lead")
    expect set_lamps(lead, "more-lamps").status() == 201
    ann = sign_up("ann")
    names: List<Text> = ["lamps", "lamps", "more-lamps"]
    simulate(only: [], () => {
      expect tasks.map_index(3, i => start_exercise(ann, names[i]).status()).sorted()
        == [201, 409, 409]
      expect tasks.map_index(4, _ => take_kettle(ann).status()).sorted() == [201, 201, 201, 409]
      expect tasks.map_index(2, _ => book(ann, [run(1, :soak)]).status()).sorted() == [201, 409]
    })

    expect ann.get("/workshop").int_at("attempt.hours_left") == 4
  })
}

test "whatever fails, an attempt starts once and finishes once" with scenarios {
  fails_at_start = each(true, false)
  with_samples(() => {
    ann = join_with_kettles("ann", 1)
    before = ann.get("/workshop").body

    starting = ann.with_header("idempotency-key", "start")
    if fails_at_start { _ = simulate(() => start_exercise(starting)) }
    expect start_exercise(starting).status() == 201 and take_kettle(ann).int_at("machine") == 2

    finishing = ann.with_header("idempotency-key", "finish")
    if not fails_at_start { _ = simulate(() => finish_attempt(finishing)) }
    expect finish_attempt(finishing).status() == 200
    expect ann.get("/workshop").body == before and standing(ann) == ("done", 0, 0)
  })
}
