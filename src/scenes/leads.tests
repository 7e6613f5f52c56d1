// Adding and removing lead technicians, and who has access afterward.
import json
import tasks
import server/scenarios { TestClient, as_user, start }
import ../samples { lamps_plan, remove }
import ./helpers {
  change_password, conflict, doorbell, finish_attempt, is_wrong_password, join_lamps, log_in,
  ranking, remove_lead, restart_for, sign_up, start_exercise, take_kettle, try_login, with_samples,
  with_server,
}

// Adds a second lead, and returns a session of each.
fn two_leads() -> (TestClient, TestClient) {
  restart_for("second")
  (log_in("lead"), log_in("second"))
}

test "a removed lead is a volunteer from their next request, and keeps their work" with scenarios {
  with_samples(() => {
    lead = log_in("lead")
    expect start_exercise(lead).status() == 201 and finish_attempt(lead).status() == 200
    kettle = take_kettle(lead)
    restart_for("second")
    (second, ann) = (log_in("second"), sign_up("ann"))
    expect remove_lead(ann, "lead", "ann password").status() == 403
    expect is_wrong_password(remove_lead(second, "lead", "a wrong guess"))
    for name in ["ann", "nobody"] {
      expect remove_lead(second, name, "second password").status() == 404
    }

    expect conflict(remove_lead(second, "second", "second password")) == "own_account"
    expect ranking(lead) == ["lead"]
    expect remove_lead(second, "Lead", "second password").status() == 204
    expect remove_lead(second, "lead", "second password").status() == 404

    for is_restarted in [false, true] {
      if is_restarted { restart_for("lead") }
      expect lead.get("/machines/1").body == kettle.body
      lamps = lead.get("/exercises/lamps")
      expect lamps.int_at("lot.size") == 3 and not lamps.contains("faults")
      expect lead.get("/exercises/lamps/results").status() == 403
      expect lead.post("/models", doorbell).status() == 403
      expect ranking(second) == ["lead"] and second.get("/models").int_at("models.size") == 2
    }
  })
}

test "a lead is removed by just the names that they could log in with" with scenarios {
  (name, typed, is_match) = each(
    ("boss@example.com", "Boss@Example.com", true),
    ("Zoë Q", " ZOE\u{308} q ", true),
    ("Zoë Q", "Zoe Q", false),
  )
  with_server(() => {
    restart_for(name)
    expect try_login(typed, "{name} password").status() == if is_match { 200 } else { 401 }
    expect remove_lead(log_in("lead"), typed, "lead password").status()
      == if is_match { 204 } else { 404 }
  })
}

test "a removed lead can't get back in by deleting their account, or by joining again"
    with scenarios {
  with_server(() => {
    (lead, second) = two_leads()
    expect remove_lead(second, "lead", "second password").status() == 204
    expect lead.delete("/me").status() == 204
    restart_for("lead")
    expect try_login("lead", "lead password").status() == 401
    joined = sign_up("lead")
    restart_for("lead")
    expect joined.get("/volunteers").status() == 403
  })
}

test "the only lead can leave, and the game goes on until there's a new one" with scenarios {
  with_samples(() => {
    expect log_in("lead").delete("/me").status() == 204
    start([])
    expect try_login("lead", "lead password").status() == 401
    _ = join_lamps("eve")

    restart_for("second")
    second = log_in("second")
    expect second.get("/exercises/lamps").body == json.encode(lamps_plan())
    expect ranking(second) == ["eve"]
  })
}

test "of two leads who remove each other at the same time, one stays" with scenarios {
  with_server(() => {
    (lead, second) = two_leads()
    both = [lead, second]
    statuses = simulate(only: [], () => tasks.map_index(2, i => {
      remove_lead(both[i], both[1 - i].name, "{both[i].name} password").status()
    }))

    expect statuses.sorted() == [204, 403]
    for i, client in both {
      expect client.get("/volunteers").status() == if statuses[i] == 204 { 200 } else { 403 }
    }
  })
}

test "whatever fails, a removal that was confirmed holds" with scenarios {
  with_server(() => {
    (lead, second) = two_leads()
    reply = simulate(() => remove_lead(second, "lead", "second password"))
    scenarios.power_loss()
    restart_for("lead")
    status = lead.get("/volunteers").status()
    expect status == 403 or (status == 200 and reply.end is not :status(204))
  })
}

type Person = lead | second | ann

type AccessStep =
  | log_in(Person)
  | change_password(Person, knows_it: Bool)
  | remove(by: Person, whom: Person, knows_it: Bool)
  | restart(lead_name: Person)

// What one person should have. The last of `passwords` is their own, and the others are old.
data Rights {
  is_lead: Bool,
  passwords: List<Text>,
  sessions: List<TestClient>,
  ended: List<TestClient> = [],
}

fn Rights.new(session: TestClient, is_lead: Bool) -> Rights {
  Rights { is_lead, passwords: ["{session.name} password"], sessions: [session] }
}

fn Rights.password(self, knows_it: Bool = true) -> Text {
  if knows_it { @passwords[@passwords.size - 1] } else { "a wrong guess" }
}

fn AccessStep.carry_out(self, edit people: Map<Person, Rights>) {
  match self {
    :log_in(person) => {
      reply = try_login(person.name, people[person].password())
      people[person].sessions.push(as_user(person.name).with_login(reply))
    }
    :change_password(person, knows_it) => {
      edit rights = people[person]
      chosen = "secret number {rights.passwords.size}"
      reply = change_password(rights.sessions[0], rights.password(knows_it), chosen)
      expect reply.status() == if knows_it { 200 } else { 403 }
      if not knows_it { return }
      rights.passwords.push(chosen)
      rights.ended.append(replace(edit rights.sessions, [as_user(person.name).with_login(reply)]))
    }
    :remove(by, whom, knows_it) => {
      status =
        remove_lead(people[by].sessions[0], whom.name, people[by].password(knows_it)).status()
      if not people[by].is_lead or not knows_it {
        expect status == 403
      } else if not people[whom].is_lead {
        expect status == 404
      } else if by == whom {
        expect status == 409
      } else {
        expect status == 204
        people[whom].is_lead = false
      }
    }
    :restart(person) => {
      scenarios.power_loss()
      restart_for(person.name)
    }
  }
}

test "whatever was taken away stays gone, and all other access is kept" (steps: [AccessStep; 10])
    with scenarios {
  set_time_limit(5m)
  with_server(() => {
    restart_for("second")
    var people = Map<Person, Rights>()
    people[:lead] = Rights(log_in("lead"), is_lead: true)
    people[:second] = Rights(log_in("second"), is_lead: true)
    people[:ann] = Rights(sign_up("ann"), is_lead: false)
    for step in steps {
      step.carry_out(edit people)
      for _, rights in people {
        for session in rights.ended { expect session.get("/workshop").status() == 401 }
        for session in rights.sessions {
          expect session.get("/volunteers").status() == if rights.is_lead { 200 } else { 403 }
        }
      }
    }

    for person, rights in people {
      for password in rights.passwords {
        expect try_login(person.name, password).status()
          == if password == rights.password() { 200 } else { 401 }
      }
    }
  })
}
