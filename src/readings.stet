// A reading is the first page of a list of bulletins, and the pages that `next` leads to from it.
// It goes on only while the list is what it was at that first page. Nothing is saved for a reading,
// since its cursor has all that it takes to tell. reading_proofs.stet shows that that's enough.
import bytes { Bytes }
import codec
import error
import sha256 { Sha256 }
import ./fleet { Fleet }
import ./hardware { FittedMachine, Part }
import ./labels { Code, Serial }
import ./state { Stamp, State }
import ./targets { is_hit }

// What a reading's first page was worked out from. `machines` is a hash of just the list's own, so
// a cursor says nothing of anyone else's. A cursor from before there were stamps has none.
pub data Start { edition: Size, machines: [u8; 32], stamp: Stamp? = none }
Start is Bytes

// `last` is the number of the last bulletin that the reading has given.
pub data Cursor { last: Int, start: Start }

pub Cursor is Shown, FromText {
  fn text(self) -> Text { codec.hex(bytes.encode((@last, @start))) }

  fn read(text: Str) -> Cursor? {
    (last, start) = try bytes.try_decode<(Int, Start)>(try codec.from_hex(text))
    Cursor { last, start }
  }
}

// Returns none for the first page.
pub fn cursor_in(from: Str) -> Cursor? {
  if from.is_empty() { return none }
  error.check_field("from", Cursor.read(from), "must be the `next` of the page before")
}

// Begins a reading, or goes on with the cursor's. Fails with 409 if its list may have changed.
pub fn start_of(state: State, fleet: Fleet, from: Cursor?) -> Start {
  claim succeeds == may_go_on(state, fleet.machines, from)
  claim if succeeds { result == start_at(state, fleet.machines, from) }

  machines = fingerprint(state, fleet.machines)
  start = from?.start
    else return Start { edition: state.edition, machines, stamp: state.stamps.get(state.edition) }

  // If a backup has been restored, the cursor's edition may be lost, and another have its number.
  if start.machines != machines
      or start.edition > state.edition
      or start.stamp is none
      or start.stamp != state.stamps.get(start.edition)
      or has_news(state, fleet, start.edition) {
    fail error.conflict(
      "The list has changed since its first page. Start again without `from`.",
      code: "list_changed",
    )
  }

  start
}

pub spec fn start_at(state: State, machines: [FittedMachine], from: Cursor?) -> Start {
  from?.start else Start {
    edition: state.edition,
    machines: fingerprint(state, machines),
    stamp: state.stamps.row(state.edition),
  }
}

pub spec fn may_go_on(state: State, machines: [FittedMachine], from: Cursor?) -> Bool {
  start = from?.start else return true
  start.machines == fingerprint(state, machines)
    and start.edition <= state.edition
    and has_stamp(state, start.edition, start.stamp)
    and has_no_news(state, machines, start.edition)
}

pub spec fn has_stamp(state: State, edition: Int, stamp: Stamp?) -> Bool {
  stamp is not none and state.stamps.row(edition) == stamp
}

// What's hashed of a machine. It leaves out when each part was fitted, because a part that goes out
// and back changes a list only if a remedy counted for it, which `add_remedies` covers. Changing
// these bytes, even by renaming a field, would end every reading that's under way.
data HashedMachine is Bytes { serial: Serial, model: Code, parts: List<HashedPart> }
data HashedPart { id: Str, kind: Str, batch: Str }

fn hashed(part: Part) -> HashedPart {
  HashedPart { id: Str(part.id), kind: Str(part.kind), batch: Str(part.batch) }
}

fn fingerprint(state: State, machines: [FittedMachine]) -> [u8; 32] {
  var hash = Sha256.new()
  for machine in machines {
    parts = machine.parts.map(fitted => hashed(fitted.part))
    hash.add(bytes.encode(HashedMachine { serial: machine.serial, model: machine.model, parts }))
    add_remedies(edit hash, state, machine)
  }

  hash.digest()
}

// Adds each of the machine's remedies, and which of its present parts that one still counts for.
fn add_remedies(edit hash: Sha256, state: State, machine: FittedMachine) {
  if state.remedies.count_under(machine.serial) == 0 { return }

  var positions = Map<Code, Int>()
  for at, fitted in machine.parts { positions[fitted.part.id] = at }
  for row in state.remedies.all().under(machine.serial) {
    recorded = row.key().1
    summary = row.read(remedy => {
      var counted = List.filled(machine.parts.size, false)
      if remedy.undone_at is not none { return none }
      for id in remedy.parts {
        if positions.get(id) is some(at) {
          counted[at] = machine.parts[at].has_stayed_since(recorded)
        }
      }

      some((remedy.bulletin, copy remedy.model, counted))
    })

    hash.add(bytes.encode((recorded, summary)))
  }
}

// Whether a bulletin that's aimed at one of the machines has been published or withdrawn since this
// edition.
fn has_news(state: State, fleet: Fleet, edition: Size) -> Bool {
  claim result != has_no_news(state, fleet.machines, edition)

  for earlier in edition..state.edition {
    invariant every number: Int {
      if is_news(state, number, fleet.machines, edition) {
        state.bulletins.row(number) is some(bulletin) and bulletin.edition > earlier
      }
    }

    issued = state.bulletins.all_with_key(it => it.edition, earlier + 1).to_list()
    if issued.any(((_, bulletin)) => fleet.is_hit_by(bulletin.targets)) { return true }
  }

  false
}

pub spec fn has_no_news(state: State, machines: [FittedMachine], edition: Int) -> Bool {
  every number: Int { not is_news(state, number, machines, edition) }
}

spec fn is_news(state: State, number: Int, machines: [FittedMachine], edition: Int) -> Bool {
  state.bulletins.row(number) is some(bulletin)
    and edition < bulletin.edition <= state.edition
    and any machine in machines {
      any target in bulletin.targets { is_hit(machine, target) }
    }
}
