// Reading journals, shipments and results.
import json
import server/scenarios { TestClient, start, wait }
import ../job { Job }
import ../samples { run, ship, swap }
import ../scorecard { ResultView }
import ../workshop { Entry }
import ./helpers {
  book, finish_attempt, join_lamps, join_with_kettles, log_in, ranking, set_lamps, sign_up,
  start_exercise, take_kettle, with_samples,
}

test "the journal comes newest first, in pages of 50 unless a limit is given" with scenarios {
  with_samples(() => {
    dee = join_with_kettles("dee", 1)
    expect book(dee, List.filled(51, run(1))).status() == 201
    wait(52h)
    first = dee.get("/journal")
    expect json.decode<List<Entry>>(first.json_at("items")).map(entry => entry.number)
      == List.filled_by(50, at => 51 - at)

    last = dee.get("/journal?from={first.text_at("next")}")
    expect last.int_at("items.size") == 1 and last.int_at("items.0.number") == 1
    expect json.parse(last.body).at("next").opt_text() is none
    expect [0, 200, 201].map(limit => dee.get("/journal?limit={limit}").status()) == [400, 200, 400]
  })
}

test "only a lead technician reads another's journal" with scenarios {
  with_samples(() => {
    ann = join_with_kettles("ann", 1)
    lead = log_in("lead")
    expect book(ann, [run(1), ship(1)]).status() == 201
    wait(3h)
    path = "/volunteers/{lead.get("/volunteers").text_at("items.0.id")}/journal"
    expect lead.get(path).int_at("items.size") == 2
    expect lead.get("{path}?limit=1").body == ann.get("/journal?limit=1").body
    expect sign_up("bo").get(path).status() == 403
    expect lead.get("/volunteers/nobody/journal").status() == 404
  })
}

test "a lead technician sees whose machines came back, until the volunteer leaves" with scenarios {
  with_samples(() => {
    ann = join_with_kettles("ann", 1)
    lead = log_in("lead")
    expect book(ann, [ship(1)]).status() == 201
    wait(26h)
    standings = lead.get("/volunteers")
    expect standings.text_at("items.0.name") == "ann"
    expect standings.int_at("items.0.tally.came_back") == 1
    path = "/volunteers/{standings.text_at("items.0.id")}/shipments"
    expect lead.get(path).body == ann.get("/shipments").body
    expect ann.get("/volunteers").status() == 403 and ann.get(path).status() == 403

    expect take_kettle(ann).status() == 201 and book(ann, [ship(2)]).status() == 201
    expect ann.call("DELETE", "/me", `{"password":"ann password"}`).status() == 204
    wait(26h)
    expect lead.get("/volunteers").int_at("items.size") == 0 and lead.get(path).status() == 404
  })
}

fn play_lamps(name: Str, jobs: List<Job>) -> TestClient {
  volunteer = join_lamps(name)
  for job in jobs { expect book(volunteer, [job]).status() == 201 }
  wait(7h, jumps: 4)
  expect finish_attempt(volunteer).status() == 200
  volunteer
}

test "a lead technician reads the results, and how a volunteer got there" with scenarios {
  with_samples(() => {
    lead = log_in("lead")
    ann = play_lamps("ann", [swap(4, 13), ship(1)])
    _ = play_lamps("bob", [ship(1)])
    cy = play_lamps("cy", [swap(4, 13), run(1), ship(1)])
    _ = play_lamps("dee", [])
    expect start_exercise(sign_up("abe")).status() == 201
    wait(96h)
    expect ranking(lead) == ["ann", "cy", "abe", "dee", "bob"]
    results = lead.get("/exercises/lamps/results")
    expect List.filled_by(5, at => results.int_at("items.{at}.score")) == [1, 1, 0, 0, -1]
    expect results.json_at("items.0") == ann.get("/exercises/lamps").json_at("result")
    expect results.json_at("items.1.tally")
      == `{"bench_hours":6,"torn_down":0,"shipped":1,"came_back":0,"held_up":1}`
    expect results.text_at("items.2.status") == "open"

    journal = lead.get("/volunteers/{results.text_at("items.0.id")}/journal")
    expect journal.int_at("items.size") == 2
    for at, job in [ship(1), swap(4, 13)] {
      expect journal.json_at("items.{at}.job") == json.encode(job)
      expect journal.text_at("items.{at}.exercise") == "lamps"
    }

    expect ann.get("/exercises/lamps/results").status() == 403
    expect ann.get("/volunteers/{results.text_at("items.3.id")}/journal").status() == 403
    expect lead.get("/exercises/bells/results").status() == 404
    expect cy.call("DELETE", "/me", `{"password":"cy password"}`).status() == 204
    expect ranking(lead) == ["ann", "abe", "dee", "bob"]
  })
}

test "the best score comes first, and then the most mended, finished or not" with scenarios {
  with_samples(() => {
    lead = log_in("lead")
    (abe, bea) = (sign_up("abe"), sign_up("bea"))
    expect start_exercise(abe).status() == 201
    expect start_exercise(bea).status() == 201 and finish_attempt(bea).status() == 200
    _ = play_lamps("cy", [ship(1)])
    _ = play_lamps("dee", [swap(4, 13), ship(1), ship(3)])
    expect book(join_lamps("eve"), [swap(4, 13), ship(1), swap(21, 12), ship(3)]).status() == 201
    wait(107h)

    for is_restarted in [false, true] {
      if is_restarted { start([]) }
      expect ranking(lead, limit: 1) == ["eve", "dee", "abe", "bea", "cy"]
      results = lead.get("/exercises/lamps/results")
      shown = json.decode<List<ResultView>>(results.json_at("items"))
      expect shown.map(it => (it.score, it.tally.held_up, it.tally.bench_hours, it.status)) == [
        (2, 2, 10, :open),
        (0, 1, 6, :done),
        (0, 0, 0, :open),
        (0, 0, 0, :done),
        (-1, 0, 1, :done),
      ]
    }
  })
}

test "ties go by hours and then name, whatever their status, and exercises are kept apart"
    with scenarios {
  with_samples(() => {
    lead = log_in("lead")
    expect set_lamps(lead, "lamps-2").status() == 201
    expect start_exercise(lead, "lamps-2").status() == 201
    _ = play_lamps("eve", [run(1)])
    _ = play_lamps("Zed", [])
    _ = play_lamps("yan", [])
    _ = play_lamps("cal", [ship(1)])
    _ = join_lamps("bea")
    _ = play_lamps("abe", [run(1), ship(1)])
    expect ranking(lead) == ["bea", "yan", "Zed", "cal", "eve", "abe"]
    expect ranking(lead, "lamps-2") == ["lead"]
  })
}
