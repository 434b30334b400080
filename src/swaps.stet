// The routes by which repair shops record part swaps, and owners and staff read them.
import error
import json { Json }
import server/http { Created, Reply, Request, Response, SignedIn, Staff }
import server/verbs { Verbs }
import ./access
import ./labels { Code, Serial }
import ./lookups
import ./paging { Paging }
import ./state { database, State, Swap }

pub fn add_routes(edit router: http.Router<Text>) {
  router.write("POST /machines/:serial/swaps", record)
  router.read("GET /machines/:serial/swaps", list)
}

// `donor` is the machine that the installed part was taken from, if it wasn't a spare.
data NewSwap { removed: Code?, installed: Code?, donor: Serial? }
  where removed != installed, "must remove a part, install another, or both"

NewSwap is Json

data SwapResponse {
  machine: Serial,
  removed: Code?,
  installed: Code?,
  donor: Serial?,
  recorded_by: Text,
  at: Moment,
}

SwapResponse is Json { writes_null = true }

fn describe(swap: Swap) -> SwapResponse {
  Swap { machine, removed, installed, donor, recorded_by, at } = swap
  SwapResponse { machine, removed, installed, donor, recorded_by, at }
}

fn record(caller: Staff<Text>, request: Request, serial: Serial, new: NewSwap) -> Response {
  database.write(request, caller, (state, tx) => {
    access.permit(tx.role, :swap_parts)
    if not state.machines.has(serial) { fail error.not_found() }
    error.check(new.donor is none or new.installed is not none, "A donor needs an installed part.")
    error.check(new.donor != some(serial), "A machine can't be its own donor.")

    NewSwap { removed, installed, donor } = new
    swap = Swap { machine: serial, removed, installed, donor, recorded_by: tx.user_id, at: tx.now }
    move_parts(edit state, swap)
    state.swaps.insert(tx.new_id(), swap)
    Created(describe(swap)).respond()
  })
}

// The shop has to say where each part was. Otherwise a mistyped id would take a suspect part, and
// its bulletin, away from a stranger's machine.
fn move_parts(edit state: State, swap: Swap) {
  require swap.removed != swap.installed

  // Each part ends up where the swap says, and no other part moves.
  claim if succeeds {
    every id: Code {
      state.parts.row(id)?.machine
        == if swap.installed == some(id) {
          some(swap.machine)
        } else if swap.removed == some(id) {
          none
        } else {
          (old state).parts.row(id)?.machine
        }
    }
  }

  // A part is from the same batch wherever it goes.
  claim every id: Code {
    state.parts.row(id)?.kind == (old state).parts.row(id)?.kind
      and state.parts.row(id)?.batch == (old state).parts.row(id)?.batch
  }

  // A swap is refused only if a part isn't where the shop says.
  claim succeeds
    == (is_in(old state, swap.removed, swap.machine)
      and is_in(old state, swap.installed, swap.donor))

  if swap.removed is some(id) and not move_part(edit state, id, swap.machine, none) {
    fail error.conflict("The removed part isn't recorded as in this machine.", code: "not_fitted")
  }

  if swap.installed is some(id) and not move_part(edit state, id, swap.donor, swap.machine) {
    fail error.conflict(
      "The installed part must be in the donor, or be a registered spare if there's no donor.",
      code: "not_available",
    )
  }
}

spec fn is_in(state: State, part: Code?, place: Serial?) -> Bool {
  id = part else return true
  state.parts.row(id) is some(row) and row.machine == place
}

// Returns false if there's no such part at `source`.
fn move_part(edit state: State, id: Code, source: Serial?, destination: Serial?) -> Bool {
  var part = state.parts.get(id) else return false
  if part.machine != source { return false }
  part.machine = destination
  part.fitted_after = if destination is some(serial) {
    lookups.last_remedy(state, serial)
  } else {
    0
  }

  state.parts.put(id, part)
  true
}

data SwapsResponse { swaps: List<SwapResponse>, next: Text? }
SwapsResponse is Json { writes_null = true }

fn list(caller: SignedIn<Text>, request: Request, serial: Serial, wanted: Paging) -> SwapsResponse {
  database.read(request, state => {
    _ = access.machine(state, caller, serial)
    if not access.is_staff(caller) { return owners_page(state, caller, serial, wanted) }

    newest_first = state.swaps.all_with_key(it => it.machine, serial).reversed()
    page = newest_first.page(wanted.from, wanted.limit, (_, swap) => describe(swap))
    SwapsResponse { swaps: page.items, next: page.next }
  })
}

// The store's cursor shows a swap's id, which counts other machines' swaps in the same millisecond.
// So this one is the serial number and how many of its swaps are unread. Those are the oldest, so a
// new swap doesn't shift them. As with the store's, any other `from` gets the first page.
fn owners_page(
  state: State,
  caller: SignedIn<Text>,
  serial: Serial,
  wanted: Paging,
) -> SwapsResponse {
  proved require access.owns(state, caller.id, serial)

  // No page names a machine that isn't the customer's.
  claim if access.ranks_as_customer(caller) {
    every swap in result.swaps {
      access.owns(state, caller.id, swap.machine)
        and if swap.donor is some(donor) { access.owns(state, caller.id, donor) }
    }
  }

  total = state.swaps.count_by(it => it.machine, serial)
  asked = wanted.from.strip_prefix("{serial}.")?.to_int()
  unread = if asked is some(count) and 0 < count < total { count } else { total }

  var swaps = List<SwapResponse>(), to_skip = total - unread
  for row in state.swaps.all_with_key(it => it.machine, serial).reversed() {
    if to_skip > 0 {
      to_skip -= 1
    } else if swaps.size < wanted.limit {
      swaps.push(describe(access.swap(state, caller, serial, row.value())))
    } else {
      return SwapsResponse { swaps, next: "{serial}.{unread - wanted.limit}" }
    }
  }

  SwapsResponse { swaps, next: none }
}
