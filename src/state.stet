// The stored data, and the rules that every change to it follows.
import server/saved_state { Tx }
import server/store
import ./access { Role }
import ./labels { Code, Serial }

// `owner` is a member's id.
pub data Machine { model: Code, owner: Text? }
pub data MachineIndexes { owner: store.Index<Text> }

pub MachineIndexes is store.Indexes<Serial, Machine> {
  fn add_keys(edit self, _serial: Serial, machine: Machine) {
    if machine.owner is some(id) { @owner.add(id) }
  }
}

pub type State {
  pub machines: store.Table<Serial, Machine, store.InMemory, MachineIndexes> = store.Table(),
}

pub State is store.Tables

pub const database = saved_state.Database<State>.new()

// A member's machines stay in the register after they leave, with no owner. The library calls this
// as that member.
pub fn State.remove_member(edit self, edit tx: Tx, _member_id: Str) {
  for serial in @machines.all_with_key(it => it.owner, tx.user_id).keys() {
    _ = @machines.update(serial, machine => { machine.owner = none })
  }
}

pub State is saved_state.Stored {
  keeps_members = true

  fn rules(before: State, after: State, edit tx: Tx) {
    // A new table won't compile until it's listed here.
    State { machines } = after

    machines_stay = machines.all_changes(before.machines, (_, _, machine) => machine is not none)
    tx.guard_rule("a machine is never removed", machines_stay)

    by_registrar = machines.all_changes(before.machines, (_, was, now) => {
      is_given_up =
        was?.owner == some(tx.user_id) and now?.owner is none and now?.model == was?.model
      tx.role == Role.registrar.rank or is_given_up
    })

    tx.guard_rule(
      "only a registrar changes a machine, though its owner may give it up",
      by_registrar,
    )

    fleets_fit = machines.all_new_values(
      before.machines,
      machine => machine.owner,
      owner => {
        machines.count_by(it => it.owner, owner else return true) <= 10_000
      },
    )

    tx.guard_rule(
      "a member owns at most 10,000 machines",
      fleets_fit,
      message: "That member already owns 10,000 machines.",
    )
  }
}
