// Signing up, logging in, taking access away and leaving.
import error
import unicode
import server/account
import server/http { Anyone, NoLimit, Request, Response, SignedIn, Staff }
import server/members
import server/verbs { Verbs }
import ./state { database, lead_role, State }

pub fn add_routes(edit router: http.Router<Text>) {
  router.write("POST /logout", log_out)

  // These hash a password, so they get a longer time limit.
  router.with(members.slow, group => {
    group.write("POST /join", join)
    group.write("POST /login", log_in)
    group.write("POST /me/password", set_password)
    group.write("DELETE /me", leave)
    group.write("DELETE /leads/:name", remove_lead)
  })

  database.background(edit router, operator => {
    members.clean_up_removed(operator, database, State.remove_member)
  })
}

// server/members limits the rate of these two itself.
fn join(_: Anyone<NoLimit>, request: Request) -> Response {
  members.sign_up_by_name(request, database)
}

fn log_in(_: Anyone<NoLimit>, request: Request) -> Response {
  members.log_in_by_name(request, database)
}

fn log_out(caller: SignedIn<Text>, request: Request) -> Response {
  members.log_out(request, caller, database)
}

fn set_password(caller: SignedIn<Text>, request: Request) -> Response {
  current = account.password_in(request)
  chosen = account.password_in(request, "new_password")

  // The library applies joining's other rules to a new password, but not this one.
  if has_chosen_name(request, error.found(database.members().get(caller.id)).name) {
    fail error.bad_request(
      "the password can't be the name that you sign in with",
      code: "bad_password",
    )
  }

  members.new_password(
    request,
    caller,
    current,
    chosen,
    database,
    (_, member) => member.to_response(),
  )
}

fn has_chosen_name(request: Request, name: Str) -> Bool {
  // This fails for a NUL, which a password may have and a name can't.
  chosen = account.text_in(request, "new_password") catch _ { return false }
  unicode.name_key(chosen) == unicode.name_key(name)
}

// Ten minutes after logging in, a member has to send their password to do this.
fn leave(caller: SignedIn<Text>, request: Request) -> Response {
  password = account.password_if_sent(request)
  members.delete_account(request, caller, password, database, password_grace: 600s)
}

// Makes another lead technician a volunteer.
fn remove_lead(lead: Staff<Text>, request: Request, name: Str) -> Response {
  password = account.password_in(request)
  members.confirm_password(request, http.caller_of_staff(lead), password, database)
  database.write(request, lead, (_, tx) => {
    named = error.found(tx.members.by_name(name))
    if named.role < lead_role { fail error.not_found() }
    if named.id == tx.user_id {
      fail error.conflict("only another lead can remove you", code: "own_account")
    }

    // `as_staff` doesn't cover a member whose role is the caller's own.
    members.set_role(edit tx, named.id, 0, members.allowed_by_app(), database)
    http.empty(204)
  })
}
