// Each publication or withdrawal makes a new edition of the bulletins, with its own stamp. A
// reading uses those to tell what has changed since its first page.
import ./state { State }

pub fn new_edition(edit state: State) -> Int {
  state.edition += 1
  stamp_edition(edit state)
  state.edition
}

pub fn is_stamped(state: State) -> Bool { state.stamps.has(state.edition) }

pub fn stamp_edition(edit state: State) {
  if not is_stamped(state) { state.stamps.insert(state.edition, Random.bytes(16)) }
}
