// The data that's saved. Its indexes are in indexes.stet, and the rules that every change to it
// follows are in state_rules.stet.
part indexes, state_rules

import error
import server/saved_state { Tx }
import server/store
import ./changes
import ./fleet { are_in_order }
import ./hardware { FittedMachine, FittedPart, NewPart, Part }
import ./labels { Code, Serial }
import ./reading_proofs { comes_after }
import ./replacements { has_all_replaced }
import ./targets { Target }

// `owner` is a member's id.
pub data Machine { model: Code, owner: Text? }

// Where a part is fitted is recorded here alone, so it can't be in two machines. A spare, or a part
// that has been taken out, is in none. `fitted_after` is the number of the last remedy that the
// machine had before the part went in. No remedy up to that one counts for it.
pub data PartRecord { kind: Code, batch: Code, machine: Serial?, fitted_after: Int = 0 }

pub fn PartRecord.as_part(self, id: Code) -> Part { Part { id, kind: @kind, batch: @batch } }

// One repair of `machine`. `recorded_by` is the id of the shop's member.
pub data Swap {
  machine: Serial,
  removed: Code?,
  installed: Code?,
  donor: Serial?,
  recorded_by: Text,
  at: Moment,
}

pub type Title = Text
  where not it.is_blank() and it.char_count() <= 200, "must have 1 to 200 characters"

pub type Prose = Text
  where not it.is_blank() and it.char_count() <= 20_000, "must have 1 to 20,000 characters"

pub type Targets = List<Target> where 1 <= it.size <= 1_000
pub type Replaced = List<Int> where it.size <= 100

// Bulletins are numbered from 1, in the order that they're published. One is aimed at each machine
// that any of its targets hits. `published_by` is a member's id, and `edition` is the one that
// published it or, once it's withdrawn, withdrew it.
pub data Bulletin {
  title: Title,
  fault: Prose,
  remedy: Prose,
  targets: Targets,
  replaces: Replaced,
  published_by: Text,
  published_at: Moment,
  withdrawn_at: Moment? = none,
  edition: Int = 0,
}

// A bulletin's remedy, as a shop carried it out. Its key is its machine and its number there.
// `model` and `parts` are the machine's model and suspect parts at that moment.
pub data RemedyRecord {
  bulletin: Int,
  model: Code,
  parts: List<Code>,
  recorded_by: Text,
  at: Moment,
  undone_at: Moment? = none,
}

// Random bytes that tell an edition from another with the same number, which there can be once a
// backup has been restored. An id from `tx.new_id()` would also count other people's swaps.
pub type Stamp = List<u8>

pub type State {
  pub machines: store.Table<Serial, Machine, store.InMemory, MachineIndexes> = store.Table(),
  pub parts: store.Table<Code, PartRecord, store.InMemory, PartIndexes> = store.Table(),
  pub swaps: store.Table<Text, Swap, store.InMemory, SwapIndexes> = store.Table(),
  pub bulletins: store.Table<Int, Bulletin, store.InMemory, BulletinIndexes> = store.Table(),
  pub remedies: store.Table<(Serial, Int), RemedyRecord, store.InMemory, RemedyIndexes> =
    store.Table(),

  // Goes up each time that a bulletin is published or withdrawn.
  pub edition: Int = 0,
  pub stamps: store.Table<Int, Stamp> = store.Table(),
}

pub State is store.Tables

pub const database = saved_state.Database<State>.new()

// `fitted` has all the parts that are now recorded in the machine, and no others.
pub spec fn is_fitted_as(
  state: State,
  serial: Serial,
  machine: Machine,
  fitted: FittedMachine,
) -> Bool {
  fitted.serial == serial
    and fitted.model == machine.model
    and (every one in fitted.parts {
      state.parts.row(one.part.id) is some(record)
        and record.machine == some(serial)
        and record.kind == one.part.kind
        and record.batch == one.part.batch
        and record.fitted_after == one.fitted_after
    })
    and (every id: Code {
      if state.parts.row(id) is some(record) and record.machine == some(serial) {
        any one in fitted.parts { one.part.id == id }
      }
    })
}

pub fn State.parts_in(self, serial: Serial) -> List<(Code, PartRecord)> {
  claim are_its_parts(self, serial, result)

  @parts.all_with_key(it => it.machine, serial).to_list()
}

pub fn State.fitted(self, serial: Serial, machine: Machine) -> FittedMachine {
  claim is_fitted_as(self, serial, machine, result)

  parts = @parts_in(serial).map(((id, record)) => FittedPart {
    part: record.as_part(id),
    fitted_after: record.fitted_after,
  })

  FittedMachine { serial, model: machine.model, parts }
}

spec fn are_its_parts(state: State, serial: Serial, rows: [(Code, PartRecord)]) -> Bool {
  (every (id, part) in rows {
    state.parts.row(id) == some(part) and part.machine == some(serial)
  })
    and (every id: Code {
      if state.parts.row(id)?.machine == some(serial) {
        any row in rows { row.0 == id }
      }
    })
}

pub fn State.owned_by(self, owner: Str) -> List<FittedMachine> {
  claim every fitted in result {
    @machines.row(fitted.serial) is some(machine)
      and machine.owner is some(id)
      and id == owner
      and is_fitted_as(self, fitted.serial, machine, fitted)
  }

  claim every serial: Serial {
    if @machines.row(serial) is some(machine) and machine.owner is some(id) and id == owner {
      any fitted in result { fitted.serial == serial }
    }
  }

  claim result.all_distinct(fitted => fitted.serial)
  claim are_in_order(result)

  owned = @machines.all_with_key(it => it.owner, owner).to_list()
  prove every i in 0..owned.size {
    every j in 0..i { owned[j].0 < owned[i].0 }
  }

  owned.map(((serial, machine)) => @fitted(serial, machine))
}

// Up to `count` machines, from `first` on.
pub fn State.fitted_from(self, first: Serial, count: Int) -> List<FittedMachine> {
  claim every fitted in result {
    @machines.row(fitted.serial) is some(machine)
      and is_fitted_as(self, fitted.serial, machine, fitted)
  }

  claim result.all_distinct(fitted => fitted.serial)
  claim are_in_order(result)

  rows = @machines.all().from(first).limit(count).to_list()
  prove every i in 0..rows.size {
    every j in 0..i { rows[j].0 < rows[i].0 }
  }

  rows.map(((serial, machine)) => @fitted(serial, machine))
}

// The number of the machine's latest remedy, or 0 if it has had none.
pub fn State.last_remedy(self, serial: Serial) -> Int {
  claim every number: Int {
    if @remedies.row((serial, number)) is not none { number <= result }
  }

  for row in @remedies.all().under(serial).reversed() { return row.key().1 }
  0
}

pub fn State.new_edition(edit self) -> Int {
  @edition += 1
  @stamp_edition()
  @edition
}

pub fn State.is_stamped(self) -> Bool { @stamps.has(@edition) }

pub fn State.stamp_edition(edit self) {
  if not @is_stamped() { @stamps.insert(@edition, Random.bytes(16)) }
}

// Registers new parts, in a machine or as spares.
pub fn State.add_parts(edit self, new: [NewPart], machine: Serial?) {
  claim identical(self, State { ..old self, parts: @parts })
  claim only_adds_parts(old self, self, machine)
  claim if succeeds { adds_just(old self, self, new, machine) }

  // It's refused only if an id is taken, or is given twice.
  claim succeeds == are_new(old self, new)

  for part in new {
    if @parts.has(part.id) {
      fail error.conflict("A part with that id is already registered.", code: "part_taken")
    }

    @parts.insert(part.id, PartRecord { kind: part.kind, batch: part.batch, machine })
  }
}

spec fn only_adds_parts(before: State, after: State, machine: Serial?) -> Bool {
  every id: Code {
    after.parts.row(id) == before.parts.row(id)
      or (before.parts.row(id) is none
        and after.parts.row(id) is some(added)
        and added.machine == machine)
  }
}

// Each of the parts is saved with its own kind and batch, and no other row changes.
spec fn adds_just(before: State, after: State, parts: [Part], machine: Serial?) -> Bool {
  (every part in parts {
    after.parts.row(part.id) == some(PartRecord { kind: part.kind, batch: part.batch, machine })
  })
    and (every id: Code {
      after.parts.row(id) == before.parts.row(id) or any part in parts { part.id == id }
    })
}

spec fn are_new(state: State, parts: [Part]) -> Bool {
  every i in 0..parts.size {
    state.parts.row(parts[i].id) is none and every j in 0..i { parts[j].id != parts[i].id }
  }
}

// A member's machines stay in the register after they leave, with no owner. The library calls this
// as that member.
pub fn State.remove_member(edit self, edit tx: Tx, _member_id: Str) {
  claim identical(self, State { ..old self, machines: @machines })
  claim only_disowns(old self, self, tx.user_id)

  for serial in @machines.all_with_key(it => it.owner, tx.user_id).keys() {
    invariant only_disowns(old self, self, tx.user_id)

    _ = @machines.update(serial, machine => { machine.owner = none })
  }
}

spec fn only_disowns(before: State, after: State, member: Text) -> Bool {
  every serial: Serial {
    after.machines.row(serial) == before.machines.row(serial)
      or (before.machines.row(serial) is some(was)
        and was.owner == some(member)
        and after.machines.row(serial) == some(Machine { ..was, owner: none }))
  }
}
