// The stored data, and the rules that every change to it follows.
import error
import server/saved_state { Tx }
import server/store
import ./access { Role }
import ./hardware { FittedMachine, Part }
import ./labels { Code, Serial }
import ./targets { Target }

// `owner` is a member's id.
pub data Machine { model: Code, owner: Text? }
pub data MachineIndexes { owner: store.Index<Text> }

pub MachineIndexes is store.Indexes<Serial, Machine> {
  fn add_keys(edit self, _serial: Serial, machine: Machine) {
    if machine.owner is some(id) { @owner.add(id) }
  }
}

// Where a part is fitted is recorded here alone, so it can't be in two machines. A spare, or a part
// that has been taken out, is in none.
pub data PartRecord { kind: Code, batch: Code, machine: Serial? }
pub data PartIndexes { machine: store.Index<Serial> }

pub PartIndexes is store.Indexes<Code, PartRecord> {
  fn add_keys(edit self, _id: Code, part: PartRecord) {
    if part.machine is some(serial) { @machine.add(serial) }
  }
}

// One repair of `machine`. `recorded_by` is the id of the shop's member.
pub data Swap {
  machine: Serial,
  removed: Code?,
  installed: Code?,
  donor: Serial?,
  recorded_by: Text,
  at: Moment,
}

pub data SwapIndexes { machine: store.Index<Serial>, part: store.Index<Code> }

pub SwapIndexes is store.Indexes<Text, Swap> {
  fn add_keys(edit self, _id: Text, swap: Swap) {
    @machine.add(swap.machine)
    if swap.donor is some(serial) { @machine.add(serial) }
    if swap.removed is some(id) { @part.add(id) }
    if swap.installed is some(id) { @part.add(id) }
  }
}

pub type Title = Text
  where not it.is_blank() and it.char_count() <= 200, "must have 1 to 200 characters"

pub type Prose = Text
  where not it.is_blank() and it.char_count() <= 20_000, "must have 1 to 20,000 characters"

pub type Targets = List<Target> where 1 <= it.size <= 1_000
pub type Replaced = List<Int> where it.size <= 100

// Bulletins are numbered from 1, in the order that they're published. One is aimed at each machine
// that any of its targets hits. `published_by` is a member's id.
pub data Bulletin {
  title: Title,
  fault: Prose,
  remedy: Prose,
  targets: Targets,
  replaces: Replaced,
  published_by: Text,
  published_at: Moment,
  withdrawn_at: Moment? = none,
}

pub data BulletinIndexes { replaces: store.Index<Int> }

pub BulletinIndexes is store.Indexes<Int, Bulletin> {
  fn add_keys(edit self, _number: Int, bulletin: Bulletin) {
    claim every older: Int {
      @replaces.has(older) == ((old @replaces).has(older) or bulletin.replaces.has(older))
    }

    for older in bulletin.replaces { @replaces.add(older) }
  }
}

pub type State {
  pub machines: store.Table<Serial, Machine, store.InMemory, MachineIndexes> = store.Table(),
  pub parts: store.Table<Code, PartRecord, store.InMemory, PartIndexes> = store.Table(),
  pub swaps: store.Table<Text, Swap, store.InMemory, SwapIndexes> = store.Table(),
  pub bulletins: store.Table<Int, Bulletin, store.InMemory, BulletinIndexes> = store.Table(),
}

pub State is store.Tables

pub const database = saved_state.Database<State>.new()

// `fitted` has all the parts that are now recorded in the machine, and no others.
spec fn is_fitted_as(
  state: State,
  serial: Serial,
  machine: Machine,
  fitted: FittedMachine,
) -> Bool {
  fitted.serial == serial
    and fitted.model == machine.model
    and (every part in fitted.parts {
      state.parts.row(part.id) is some(record)
        and record.machine == some(serial)
        and record.kind == part.kind
        and record.batch == part.batch
    })
    and (every id: Code {
      if state.parts.row(id) is some(record) and record.machine == some(serial) {
        any part in fitted.parts { part.id == id }
      }
    })
}

pub fn State.fitted(self, serial: Serial, machine: Machine) -> FittedMachine {
  claim is_fitted_as(self, serial, machine, result)

  records = @parts.all_with_key(it => it.machine, serial).to_list()
  parts = records.map(((id, record)) => Part { id, kind: record.kind, batch: record.batch })
  FittedMachine { serial, model: machine.model, parts }
}

pub fn State.owned_by(self, owner: Str) -> List<FittedMachine> {
  claim every fitted in result {
    @machines.row(fitted.serial) is some(machine)
      and machine.owner is some(id)
      and id == owner
      and is_fitted_as(self, fitted.serial, machine, fitted)
  }

  claim every serial: Serial {
    if @machines.row(serial) is some(machine) and machine.owner is some(id) and id == owner {
      any fitted in result { fitted.serial == serial }
    }
  }

  owned = @machines.all_with_key(it => it.owner, owner).to_list()
  owned.map(((serial, machine)) => @fitted(serial, machine))
}

pub fn State.add_part(edit self, part: Part, take machine: Serial?) -> PartRecord {
  if @parts.has(part.id) {
    fail error.conflict("A part with that id is already registered.", code: "part_taken")
  }

  record = PartRecord { kind: part.kind, batch: part.batch, machine }
  @parts.insert(part.id, record)
  record
}

// A member's machines stay in the register after they leave, with no owner. The library calls this
// as that member.
pub fn State.remove_member(edit self, edit tx: Tx, _member_id: Str) {
  for serial in @machines.all_with_key(it => it.owner, tx.user_id).keys() {
    _ = @machines.update(serial, machine => { machine.owner = none })
  }
}

pub State is saved_state.Stored {
  keeps_members = true

  fn rules(before: State, after: State, edit tx: Tx) {
    // A new table won't compile until it's listed here.
    State { machines: _, parts: _, swaps: _, bulletins: _ } = after

    machine_rules(before, after, edit tx)
    part_rules(before, after, edit tx)
    swap_rules(before, after, edit tx)
    bulletin_rules(before, after, edit tx)
  }
}

fn machine_rules(before: State, after: State, edit tx: Tx) {
  machines = after.machines
  machines_stay = machines.all_changes(before.machines, (_, _, machine) => machine is not none)
  tx.guard_rule("a machine is never removed", machines_stay)

  by_registrar = machines.all_changes(before.machines, (_, was, now) => {
    is_given_up = was?.owner == some(tx.user_id) and now?.owner is none and now?.model == was?.model
    tx.role == Role.registrar.rank or is_given_up
  })

  tx.guard_rule("only a registrar changes a machine, though its owner may give it up", by_registrar)

  fleets_fit = machines.all_new_values(
    before.machines,
    machine => machine.owner,
    owner => {
      machines.count_by(it => it.owner, owner else return true) <= 10_000
    },
  )

  tx.guard_rule(
    "a member owns at most 10,000 machines",
    fleets_fit,
    message: "That member already owns 10,000 machines.",
  )
}

fn part_rules(before: State, after: State, edit tx: Tx) {
  parts = after.parts
  parts_stay = parts.all_changes(before.parts, (_, _, part) => part is not none)
  tx.guard_rule("a part is never removed", parts_stay)

  by_right_role = parts.all_changes(before.parts, (_, was, now) => {
    is_new_spare = was is none and now?.machine is none
    is_same_part = was?.kind == now?.kind and was?.batch == now?.batch
    is_same_part or tx.role == Role.registrar.rank or (tx.role == Role.shop.rank and is_new_spare)
  })

  tx.guard_rule("only a registrar describes a part, though a shop may add a spare", by_right_role)

  machine_exists = parts.all_new_values(
    before.parts,
    part => part.machine,
    serial => { after.machines.has(serial else return true) },
  )

  tx.guard_rule("a part is fitted only in a registered machine", machine_exists)

  parts_fit = parts.all_new_values(
    before.parts,
    part => part.machine,
    serial => {
      parts.count_by(it => it.machine, serial else return true) <= 100
    },
  )

  tx.guard_rule(
    "a machine has at most 100 parts",
    parts_fit,
    message: "A machine can't have more than 100 parts.",
  )
}

fn swap_rules(before: State, after: State, edit tx: Tx) {
  moves_are_recorded = after.parts.all_changes(before.parts, (id, was, now) => {
    is_recorded = after.swaps.count_by(it => it.part, id) > before.swaps.count_by(it => it.part, id)
    was is none or was?.machine == now?.machine or is_recorded
  })

  tx.guard_rule("a part moves only by a swap", moves_are_recorded)

  only_added =
    after.swaps.all_changes(before.swaps, (_, was, _) => was is none and tx.role == Role.shop.rank)
  tx.guard_rule("only a shop records a swap, and it's never changed", only_added)
}

fn bulletin_rules(before: State, after: State, edit tx: Tx) {
  bulletins = after.bulletins
  by_engineer = bulletins.all_changes(before.bulletins, (_, _, _) => tx.role == Role.engineer.rank)
  tx.guard_rule("only an engineer publishes", by_engineer)

  replaces_older = bulletins.all_changes(before.bulletins, (number, was, now) => {
    new = now else return true
    was is not none or new.replaces.all(older => older < number and bulletins.has(older))
  })

  tx.guard_rule("a bulletin replaces only older ones", replaces_older)

  is_fixed = bulletins.all_changes(before.bulletins, (_, was, now) => {
    published = was else return true
    edited = now else return false
    published.withdrawn_at is none and Bulletin { ..edited, withdrawn_at: none } == published
  })

  tx.guard_rule("a published bulletin is never changed, except to withdraw it for good", is_fixed)
}
