// Builds large registers with long histories, for the tests of what an answer costs.
import ./editions
import ./labels { Code }
import ./lookups
import ./samples { bulletin, code, serial }
import ./state { Bulletin, Machine, PartRecord, RemedyRecord, State }

pub const disks = `[{"part":{"kind":"DISK","batch":"B7"}}]`

fn disk_id(machine: Int, at: Int) -> Code { code("DISK-{machine.zero_pad(6)}-{at.zero_pad(3)}") }

// Ann owns ARIAs from SN-0 on. Their disks take the batches in turn.
pub fn register(count: Int, batches: [Text] = ["B7"], disks_each: Int = 100) -> State {
  var state = State {}
  for n in 0..count {
    machine = serial("SN-{n}")
    state.machines.insert(machine, Machine { model: code("ARIA"), owner: "ann" })
    for at in 0..disks_each {
      batch = code(batches[(n * disks_each + at) % batches.size])
      state.parts.insert(disk_id(n, at), PartRecord { kind: code("DISK"), batch, machine })
    }
  }

  state
}

// Returns the bulletin's number.
pub fn publish(edit state: State, targets: Str, replaces: [Int] = []) -> ignorable Int {
  (number, edition) = (state.bulletins.size() + 1, editions.new_edition(edit state))
  state.bulletins.insert(number, Bulletin { ..bulletin(targets, replaces), edition })
  number
}

// Records the bulletin's remedy on every machine, for all of its parts.
pub fn remedy_all(edit state: State, number: Int, undone_at: Moment? = none) {
  for machine in state.machines.all().keys() {
    remedy = RemedyRecord {
      bulletin: number,
      model: code("ARIA"),
      parts: state.parts.all_with_key(it => it.machine, machine).keys(),
      recorded_by: "sam",
      at: Moment.epoch(),
      undone_at,
    }

    state.remedies.insert((machine, lookups.last_remedy(state, machine) + 1), remedy)
  }
}

// The ways in which a machine's remedies can pile up.
pub type Remedies = for_many_bulletins | for_one_bulletin | undone | for_parts_since_replaced

// Gives each machine this many remedies, each for 100 suspect disks. That leaves no bulletin open.
pub fn add_remedies(edit state: State, kind: Remedies, count: Int) {
  for round in 0..count {
    if round == 0 or kind is not :for_one_bulletin { publish(edit state, disks) }
    number = state.bulletins.size()
    if kind is :undone { remedy_all(edit state, number, undone_at: Moment.epoch()) }
    remedy_all(edit state, number)
  }

  if kind is :for_parts_since_replaced {
    for (id, part) in state.parts.all().to_list() {
      state.parts.put(id, PartRecord { ..part, machine: none })
      state.parts.insert(code("{id}-NEW"), PartRecord {
        ..part,
        batch: code("B8"),
        fitted_after: count,
      })
    }
  }
}

pub type Revisions = each_of_the_last | all_of_the_first

// Publishes a bulletin and this many revisions, and remedies the last on every machine. Each
// revision has 100 targets of its own, which all hit every machine.
pub fn add_revisions(edit state: State, kind: Revisions, count: Int) {
  target = `{"serials":{"from":"0","to":"#"},"part":{"kind":"DISK","batch":"B7"}}`
  first = publish(edit state, disks)
  for round in 0..count {
    targets = List.filled_by(100, n => target.replace("#", "{10_000 + 100 * round + n}"))
    older = if kind is :all_of_the_first { first } else { state.bulletins.size() }
    publish(edit state, "[{targets.join(",")}]", [older])
  }

  remedy_all(edit state, state.bulletins.size())
}
