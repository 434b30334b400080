// Which bulletins replace which, directly or through others. None of this depends on a machine, and
// coverage.stet says what it means for one.
import ./state { State }

pub spec fn replaces(state: State, newer: Int, older: Int) -> Bool {
  newer > older and state.bulletins.row(newer) is some(bulletin) and bulletin.replaces.has(older)
}

// `newer` is `older`, or replaces it, directly or through others.
pub spec fn descends(state: State, newer: Int, older: Int) -> Bool {
  decreases newer - older

  newer == older or any between: Int {
    between <= newer and replaces(state, between, older) and descends(state, newer, between)
  }
}

// The bulletin and all that it descends from. Each is visited once, however many ways lead to it.
pub fn lineage(state: State, number: Int) -> List<Int> {
  claim every older: Int { result.has(older) == descends(state, number, older) }

  var found = Set.of([number]), waiting: List<Int> = [number]
  while waiting.pop() is some(newer) {
    invariant found.has(number) and every one in waiting { found.has(one) }
    invariant every one: Int {
      if found.has(one) { one <= number and descends(state, number, one) }
    }

    invariant every one: Int {
      if found.has(one) and not waiting.has(one) { has_replaced_by(found, state, one) }
    }

    replaced = state.bulletins.read(newer, bulletin => copy bulletin.replaces) else continue
    for done, older in replaced {
      invariant found.has(number) and found.has(newer) and every one in waiting { found.has(one) }
      invariant every one: Int {
        if found.has(one) { one <= number and descends(state, number, one) }
      }

      invariant every one: Int {
        if found.has(one) and not waiting.has(one) and one != newer {
          has_replaced_by(found, state, one)
        }
      }

      invariant every one in replaced[..done] { one >= newer or found.has(one) }

      if older < newer and found.add(older) {
        prove replaces(state, newer, older)
        waiting.push(older)
      }
    }
  }

  prove every older: Int {
    if descends(state, number, older) { found.has(older) }
  } by {
    none_is_missed(found, state, number, older)
  }

  found.keys()
}

spec fn has_replaced_by(found: Set<Int>, state: State, newer: Int) -> Bool {
  every older: Int {
    if replaces(state, newer, older) { found.has(older) }
  }
}

proof fn none_is_missed(found: Set<Int>, state: State, number: Int, older: Int) {
  require found.has(number)
  require every one: Int {
    if found.has(one) { has_replaced_by(found, state, one) }
  }

  decreases number - older
  claim if descends(state, number, older) { found.has(older) }

  prove every between: Int {
    if older < between <= number and descends(state, number, between) { found.has(between) }
  } by {
    none_is_missed(found, state, number, between)
  }
}

// Whatever a bulletin replaces exists. `State.rules` proves that each change keeps this true.
pub spec fn has_all_replaced(state: State) -> Bool {
  every newer: Int {
    every older: Int {
      if replaces(state, newer, older) { state.bulletins.row(older) is not none }
    }
  }
}

pub proof fn a_new_server_has_all_replaced() { claim has_all_replaced(State {}) }
