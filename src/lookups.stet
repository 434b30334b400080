// Puts saved rows together: a machine with its parts, an owner's machines, and so on.
import ./fleet { are_in_order }
import ./hardware { FittedMachine, FittedPart }
import ./labels { Code, Serial }
import ./state { Machine, PartRecord, State }

// `fitted` has all the parts that are now recorded in the machine, and no others.
pub spec fn is_fitted_as(
  state: State,
  serial: Serial,
  machine: Machine,
  fitted: FittedMachine,
) -> Bool {
  fitted.serial == serial
    and fitted.model == machine.model
    and (every one in fitted.parts {
      state.parts.row(one.part.id) is some(record)
        and record.machine == some(serial)
        and record.kind == one.part.kind
        and record.batch == one.part.batch
        and record.fitted_after == one.fitted_after
    })
    and (every id: Code {
      if state.parts.row(id) is some(record) and record.machine == some(serial) {
        any one in fitted.parts { one.part.id == id }
      }
    })
}

pub fn parts_in(state: State, serial: Serial) -> List<(Code, PartRecord)> {
  claim are_its_parts(state, serial, result)

  state.parts.all_with_key(it => it.machine, serial).to_list()
}

pub fn fitted_machine(state: State, serial: Serial, machine: Machine) -> FittedMachine {
  claim is_fitted_as(state, serial, machine, result)

  parts = parts_in(state, serial).map(((id, record)) => FittedPart {
    part: record.as_part(id),
    fitted_after: record.fitted_after,
  })

  FittedMachine { serial, model: machine.model, parts }
}

spec fn are_its_parts(state: State, serial: Serial, rows: [(Code, PartRecord)]) -> Bool {
  (every (id, part) in rows {
    state.parts.row(id) == some(part) and part.machine == some(serial)
  })
    and (every id: Code {
      if state.parts.row(id)?.machine == some(serial) {
        any row in rows { row.0 == id }
      }
    })
}

pub fn owned_by(state: State, owner: Str) -> List<FittedMachine> {
  claim every fitted in result {
    state.machines.row(fitted.serial) is some(machine)
      and machine.owner is some(id)
      and id == owner
      and is_fitted_as(state, fitted.serial, machine, fitted)
  }

  claim every serial: Serial {
    if state.machines.row(serial) is some(machine) and machine.owner is some(id) and id == owner {
      any fitted in result { fitted.serial == serial }
    }
  }

  claim result.all_distinct(fitted => fitted.serial)
  claim are_in_order(result)

  owned = state.machines.all_with_key(it => it.owner, owner).to_list()
  prove every i in 0..owned.size {
    every j in 0..i { owned[j].0 < owned[i].0 }
  }

  owned.map(((serial, machine)) => fitted_machine(state, serial, machine))
}

// Up to `count` machines, from `first` on.
pub fn fitted_from(state: State, first: Serial, count: Int) -> List<FittedMachine> {
  claim every fitted in result {
    state.machines.row(fitted.serial) is some(machine)
      and is_fitted_as(state, fitted.serial, machine, fitted)
  }

  claim result.all_distinct(fitted => fitted.serial)
  claim are_in_order(result)

  rows = state.machines.all().from(first).limit(count).to_list()
  prove every i in 0..rows.size {
    every j in 0..i { rows[j].0 < rows[i].0 }
  }

  rows.map(((serial, machine)) => fitted_machine(state, serial, machine))
}

// The number of the machine's latest remedy, or 0 if it has had none.
pub fn last_remedy(state: State, serial: Serial) -> Int {
  claim every number: Int {
    if state.remedies.row((serial, number)) is not none { number <= result }
  }

  for row in state.remedies.all().under(serial).reversed() { return row.key().1 }
  0
}
