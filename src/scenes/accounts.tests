// Sessions, passwords and leaving.
import json
import tasks
import server/scenarios { as_user, start, wait }
import ../samples { lamps_plan, run }
import ./helpers {
  book, change_password, is_wrong_password, join_with_kettles, lead_settings, log_in, sign_up,
  try_login, with_samples, with_server,
}

test "logging out ends one session, and a request that's badly formed ends none" with scenarios {
  with_samples(() => {
    (ended, dee) = (sign_up("dee"), log_in("dee"))
    expect ended.post("/logout", "").status() == 204
    expect ended.get("/workshop").status() == 401 and dee.get("/workshop").status() == 200

    expect change_password(dee, "a wrong guess", "short").status() == 400
    expect dee.post("/me/password", `{"new_password":"a new secret"}`).status() == 400
    expect log_in("lead").call("DELETE", "/leads/dee", `{}`).status() == 400
    expect dee.get("/workshop").status() == 200
  })
}

test "a new password ends every session, and a restart doesn't bring the old one back"
    with scenarios {
  with_samples(() => {
    lead = log_in("lead")
    sessions = [lead, log_in("lead")]
    expect is_wrong_password(change_password(lead, "a wrong guess", "a new secret"))
    expect change_password(lead, "lead password", "short").status() == 400
    for session in sessions { expect session.get("/workshop").status() == 200 }

    changed = change_password(lead, "lead password", "a new secret")
    expect changed.status() == 200
    for session in sessions { expect session.get("/workshop").status() == 401 }
    expect as_user("lead").with_login(changed).get("/exercises/lamps").body
      == json.encode(lamps_plan())

    start(lead_settings)
    expect try_login("lead", "lead password").status() == 401
    expect try_login("lead", "a new secret").status() == 200
  })
}

test "a volunteer's new password doesn't stop their queued job" with scenarios {
  with_samples(() => {
    ann = join_with_kettles("ann", 1)
    expect book(ann, [run(1)]).status() == 201
    changed = change_password(ann, "ann password", "a new secret")
    expect changed.status() == 200 and ann.get("/journal").status() == 401
    wait(61m)
    expect as_user("ann").with_login(changed).get("/journal").int_at("items.size") == 1
  })
}

test "a new password is refused just as it would be on joining" with scenarios {
  cases: List<(Text, Text, Int)> = [
    ("ann", "short", 400),
    ("bo", "", 400),
    ("cy", "iloveyou", 400),
    ("dee", "x".repeat(4_097), 400),
    ("eve", "x".repeat(4_096), 200),
    ("fay", "fay", 400),
    ("bartholomew", " Bartholomew\u{a0}", 400),
    ("Zoë Straße", "ZOE\u{308} STRASSE", 400),
    ("gwendolyn", "gwendolyn\u{0}", 200),
    ("henrietta@example.com", "henrietta@", 200),
  ]

  with_server(() => {
    for (name, password, status) in cases {
      member = as_user("member").with_login(try_login(name, "the first secret", "/join"))
      changed = change_password(member, "the first secret", password)
      expect changed.status() == status
      current = if status == 200 { member.with_login(changed) } else { member }
      expect current.delete("/me").status() == 204

      joined = try_login(name, password, "/join")
      expect joined.status() == status and (status == 200 or joined.body == changed.body)
    }
  })
}

test "a login or a change that races with a new password keeps no access" with scenarios {
  (owner, is_login) = (each(0, 1), each(true, false))
  with_server(() => {
    sessions = [log_in("lead"), log_in("lead")]
    replies = simulate(only: [], () => tasks.map_index(2, i => {
      if i != owner and is_login { return try_login("lead", "lead password") }
      change_password(sessions[i], "lead password", "secret number {i}")
    }))

    winners = [0, 1].filter(i => {
      replies[i].status() == 200
        and as_user("lead").with_login(replies[i]).get("/workshop").status() == 200
    })

    expect winners.size == 1 and try_login("lead", "secret number {winners[0]}").status() == 200
  })
}

test "whatever fails, a password and its sessions end together" with scenarios {
  with_server(() => {
    lead = log_in("lead")
    reply = simulate(() => change_password(lead, "lead password", "a new secret"))
    scenarios.power_loss()
    start([])
    statuses = [
      lead.get("/workshop").status(),
      try_login("lead", "lead password").status(),
      try_login("lead", "a new secret").status(),
    ]

    expect statuses == [401, 401, 200]
      or (statuses == [200, 200, 401] and reply.end is not :status(200))
  })
}

test "deleting an account needs its password from ten minutes after logging in" with scenarios {
  with_server(() => {
    (ann, bo) = (sign_up("ann"), sign_up("bo"))
    wait(9m + 50s)
    expect ann.delete("/me").status() == 204
    wait(20s)
    expect is_wrong_password(bo.delete("/me"))
    expect bo.call("DELETE", "/me", `{"password":"bo password"}`).status() == 204
  })
}
