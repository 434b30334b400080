// A reading is the first page of a list of bulletins, and the pages that `next` leads to from it.
// It goes on only while the list is what it was at that first page. Nothing is saved for a reading,
// since its cursor has all that it takes to tell.
import bytes { Bytes }
import codec
import error
import sha256 { Sha256 }
import ./fleet { Fleet }
import ./hardware { FittedMachine }
import ./state { State }

// What a reading's first page was worked out from. `machines` is a hash of just the list's own, so
// a cursor says nothing of anyone else's.
pub data Start { edition: Int, machines: [u8; 32] }
Start is Bytes

// `last` is the number of the last bulletin that the reading has given.
pub data Cursor { last: Int, start: Start }

pub Cursor is Shown, FromText {
  fn text(self) -> Text { codec.hex(bytes.encode((@last, @start))) }

  fn read(text: Str) -> Cursor? {
    (last, start) = try bytes.try_decode<(Int, Start)>(try codec.from_hex(text))
    Cursor { last, start }
  }
}

// Returns none for the first page.
pub fn cursor_in(from: Str) -> Cursor? {
  if from.is_empty() { return none }
  error.check_field("from", Cursor.read(from), "must be the `next` of the page before")
}

// Begins a reading, or goes on with the cursor's. Fails with 409 if its list may have changed.
pub fn start_of(state: State, fleet: Fleet, from: Cursor?) -> Start {
  machines = fingerprint(fleet.machines)
  start = from?.start else return Start { edition: state.edition, machines }

  // A cursor can be from a later edition if the data has been restored from a backup.
  if start.machines != machines
      or start.edition > state.edition
      or has_news(state, fleet, start.edition) {
    fail error.conflict(
      "The list has changed since its first page. Start again without `from`.",
      code: "list_changed",
    )
  }

  start
}

fn fingerprint(machines: [FittedMachine]) -> [u8; 32] {
  var hash = Sha256.new()
  for machine in machines { hash.add(bytes.encode(machine)) }
  hash.digest()
}

// Whether a bulletin that's aimed at one of the machines has been published or withdrawn since this
// edition.
fn has_news(state: State, fleet: Fleet, edition: Int) -> Bool {
  for row in state.bulletins.all_by(it => it.edition).after(edition) {
    if row.value().targets.any(target => not fleet.hit_by(target).is_empty()) { return true }
  }

  false
}
