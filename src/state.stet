// The stored data, and the rules that every change to it follows.
import server/saved_state { Tx }
import server/store
import ./access { Role }
import ./labels { Code, Serial }

pub data Machine { model: Code }

pub type State { pub machines: store.Table<Serial, Machine> = store.Table() }
pub State is store.Tables

pub const database = saved_state.Database<State>.new()

pub State is saved_state.Stored {
  keeps_members = true

  fn rules(before: State, after: State, edit tx: Tx) {
    // A new table won't compile until it's listed here.
    State { machines } = after

    machines_stay = machines.all_changes(before.machines, (_, _, machine) => machine is not none)
    tx.guard_rule("a machine is never removed", machines_stay)

    by_registrar =
      machines.all_changes(before.machines, (_, _, _) => tx.role == Role.registrar.rank)
    tx.guard_rule("only a registrar changes a machine", by_registrar)
  }
}
