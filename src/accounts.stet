// Signing up, logging in, leaving, and appointing staff.
import error
import json { Json }
import server/account
import server/http { Anyone, NoLimit, Request, Response, SignedIn, Staff }
import server/members
import server/saved_state { Tx }
import server/verbs { Verbs }
import ./access { Role }
import ./labels { Serial }
import ./state { database, Machine, State }

pub fn add_routes(edit router: http.Router<Text>) {
  router.write("POST /logout", log_out)
  router.write("PUT /members/:name/role", appoint)

  // These hash a password, so they get a longer time limit.
  router.with(members.slow, group => {
    group.write("POST /join", join)
    group.write("POST /login", log_in)
    group.write("DELETE /me", leave)
  })

  members.on_removed(edit router, database, remove_member)
}

// server/members limits the rate of these two itself.
fn join(_: Anyone<NoLimit>, request: Request) -> Response {
  // The library takes such a name for an email address, and won't look it up until it's confirmed.
  if members.login_in(request, "name").name.has('@') {
    fail error.bad_request(
      "A name can't have an @, since we can't check whose email address it is.",
      code: "bad_name",
    )
  }

  members.sign_up_by_name(request, database)
}

fn log_in(_: Anyone<NoLimit>, request: Request) -> Response {
  members.log_in_by_name(request, database)
}

fn log_out(caller: SignedIn<Text>, request: Request) -> Response {
  members.log_out(request, caller, database)
}

// Ten minutes after logging in, a member has to send their password to do this.
fn leave(caller: SignedIn<Text>, request: Request) -> Response {
  password = account.password_if_sent(request)
  members.delete_account(request, caller, password, database, password_grace: 600s)
}

// A member's machines stay in the register after they leave, with no owner. The library calls this
// as that member.
fn remove_member(edit state: State, edit tx: Tx, _member_id: Str) {
  claim identical(state, State { ..old state, machines: state.machines })
  claim only_disowns(old state, state, tx.user_id)

  for serial in state.machines.all_with_key(it => it.owner, tx.user_id).keys() {
    invariant only_disowns(old state, state, tx.user_id)

    _ = state.machines.update(serial, machine => { machine.owner = none })
  }
}

spec fn only_disowns(before: State, after: State, member: Text) -> Bool {
  every serial: Serial {
    after.machines.row(serial) == before.machines.row(serial)
      or (before.machines.row(serial) is some(was)
        and was.owner == some(member)
        and after.machines.row(serial) == some(Machine { ..was, owner: none }))
  }
}

data Appointment is Json { role: Role }

fn appoint(caller: Staff<Text>, request: Request, name: Str, wanted: Appointment) -> Response {
  database.write(request, caller, (_, tx) => {
    access.permit(tx.role, :appoint)

    // An admin can't dismiss another, so one who was appointed by mistake would stay for good.
    error.check(wanted.role is not :admin, "An admin is added only in the server's settings.")
    member = error.found(tx.members.by_name(name))
    members.set_role(edit tx, member.id, wanted.role.rank, members.as_staff(caller), database)
    tx.withhold_stored_responses(member.id)
    http.empty(204)
  })
}
