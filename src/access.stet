// Who may do what. Handlers ask here, and don't test the caller themselves.
import error
import server/http { SignedIn }
import ./labels { Code, Serial }
import ./state { Machine, State, Swap }

// Each role has one job, and a higher rank doesn't include the lower ones. Ranks are saved with the
// accounts, so they mustn't be renumbered.
pub table Role | rank: Int {
  customer     | 0
  shop         | 1
  engineer     | 2
  registrar    | 3
  admin        | 4
}

pub type Action = appoint | keep_register | add_spare | swap_parts | keep_remedies | publish

table may(role: Role, action: Action) -> Bool {
  :admin     | :appoint                     => true
  :registrar | :keep_register or :add_spare => true
  :shop      | :swap_parts or :add_spare    => true
  :shop      | :keep_remedies               => true
  :engineer  | :publish                     => true
  _          | _                            => false
}

// Fails with 403 unless a member of this rank may take the action.
pub fn permit(rank: Int, action: Action) {
  if not Role.all.any(role => role.rank == rank and may(role, action)) {
    fail error.forbidden("Your role doesn't allow that.", code: "not_allowed")
  }
}

// Who claims mean by a customer and by staff. A new member's rank is 0. These don't go by `Role` or
// `is_staff`, so that a slip in either can't change the claims too.
pub spec fn ranks_as_customer(caller: SignedIn<Text>) -> Bool { caller.role == 0 }
spec fn ranks_as_staff(caller: SignedIn<Text>) -> Bool { caller.role > 0 }

// Returns a machine to its owner or to staff. Any other customer gets 404, as if it didn't exist.
pub fn machine(state: State, caller: SignedIn<Text>, serial: Serial) -> Machine {
  claim if succeeds { ranks_as_staff(caller) or result.owner == some(caller.id) }
  claim if succeeds { state.machines.row(serial) == some(result) }
  claim if state.machines.row(serial) is some(row)
      and (ranks_as_staff(caller) or row.owner == some(caller.id)) {
    succeeds
  }

  found = error.found(state.machines.get(serial))
  if not may_see(caller, found) { fail error.not_found() }
  found
}

pub fn is_staff(caller: SignedIn<Text>) -> Bool { caller.role >= Role.shop.rank }

fn may_see(caller: SignedIn<Text>, machine: Machine) -> Bool {
  is_staff(caller) or machine.owner == some(caller.id)
}

// Returns a swap of the machine `serial` as the caller may read it. If its other machine is hidden
// from them, they get just this one's side, as if the part had been a spare or had become one.
pub fn swap(state: State, caller: SignedIn<Text>, serial: Serial, take recorded: Swap) -> Swap {
  proved require recorded.machine == serial or recorded.donor == some(serial)

  // Nothing that happened to this machine is hidden, and nothing is made up.
  claim result.at == recorded.at and result.recorded_by == recorded.recorded_by
  claim if recorded.donor != some(recorded.machine) {
    put_into(result, serial) == put_into(recorded, serial)
      and taken_from(result, serial) == taken_from(recorded, serial)
  }

  claim if names_only_own(state, caller.id, recorded) { result == recorded }

  // An owner is told of no one else's machine. Without one, the swap names only the parts that went
  // into theirs or came out of it.
  claim if ranks_as_customer(caller) and owns(state, caller.id, serial) {
    names_only_own(state, caller.id, result)
      and (result == recorded or (result.machine == serial and result.donor is none))
  }

  donor = recorded.donor else return recorded
  other = if serial == donor { recorded.machine } else { donor }
  if state.machines.get(other) is some(found) and may_see(caller, found) { return recorded }
  if serial != donor { return Swap { ..recorded, donor: none } }
  Swap { ..recorded, machine: serial, removed: recorded.installed, installed: none, donor: none }
}

spec fn put_into(swap: Swap, serial: Serial) -> Code? {
  if swap.machine == serial { swap.installed } else { none }
}

spec fn taken_from(swap: Swap, serial: Serial) -> Code? {
  if swap.machine == serial { return swap.removed }
  if swap.donor == some(serial) { swap.installed } else { none }
}

pub spec fn owns(state: State, member: Text, serial: Serial) -> Bool {
  state.machines.row(serial)?.owner == some(member)
}

spec fn names_only_own(state: State, member: Text, swap: Swap) -> Bool {
  owns(state, member, swap.machine) and if swap.donor is some(donor) { owns(state, member, donor) }
}

type Lookup = found(Machine) | refused(error.Error)

fn look_up(state: State, caller: SignedIn<Text>, serial: Serial) -> Lookup {
  :found(machine(state, caller, serial) catch refusal { return :refused(refusal) })
}

// Registering, selling or correcting a machine makes no difference to any lookup, or its refusal,
// for a customer who owns that machine neither before nor after. This is only here to be proved.
pub fn lookups_hide_other_machines(
  edit state: State,
  caller: SignedIn<Text>,
  asked: Serial,
  hidden: Serial,
  take changed: Machine,
) -> ProofOnly<Bool> fails nothing {
  claim if ranks_as_customer(caller) { result }

  was_theirs = state.machines.get(hidden)?.owner == some(caller.id)
  if was_theirs or changed.owner == some(caller.id) { return proof_only(true) }

  before = look_up(state, caller, asked)
  state.machines.put(hidden, changed)
  after = look_up(state, caller, asked)
  proof_only(identical(before, after))
}
