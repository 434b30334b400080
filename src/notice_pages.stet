// Cuts a list of notices into pages. The store's own `page` would do, but a proof can't tell that
// it leaves out no row, and here a row that's left out is a warning that an owner never gets.
// reading_proofs.stet goes on from what's claimed of one page here.
part of notices

// There's a `next` if older bulletins follow.
pub data Page { bulletins: List<Notice>, next: Cursor? }
Page is Json { writes_null = true }

// A page ends before its notices take more memory than this, though it always has room for one.
// Each page has to go through all of the fleet's parts and remedies, so a fleet that has many gets
// larger pages. Otherwise a long list would spend most of its time on those, over and over.
fn max_page_bytes(state: State, fleet: Fleet) -> Int {
  rows = fleet.machines.sum(one => one.parts.size + state.remedies.count_under(one.serial))
  (256 * rows).clamp(1 << 20, 256 << 20)
}

fn page_of(state: State, fleet: Fleet, from: Cursor?, limit: PageSize) -> Page {
  claim succeeds == may_go_on(state, fleet.machines, from)
  claim if succeeds { is_page(result, state, fleet.machines, from) }
  claim if succeeds and result.next is some(next) {
    next.start == start_at(state, fleet.machines, from)
  }

  claim if succeeds { result.bulletins.size <= limit }

  start = readings.start_of(state, fleet, from)
  max_bytes = max_page_bytes(state, fleet)
  var bulletins = List<Notice>(), bytes = 0
  for row in state.bulletins.all().before(from?.last).reversed() {
    invariant are_listed(bulletins, state, fleet.machines, from)
    invariant bulletins.size <= limit
    invariant every shown in bulletins {
      every number: Int {
        if _rest.rows_left().has(number) { number < shown.number }
      }
    }

    invariant every number: Int {
      if concerns(state, number, fleet.machines) and follows(number, from) {
        _rest.rows_left().has(number) or any shown in bulletins { shown.number == number }
      }
    }

    found = notice(state, row.key(), fleet) else continue
    prove follows(found.number, from)
    prove every shown in bulletins { shown.number > found.number }
    bytes += found.rough_bytes()
    if bulletins.last() is some(last) and (bulletins.size == limit or bytes > max_bytes) {
      return Page { bulletins, next: Cursor { last: last.number, start } }
    }

    bulletins.push(found)
  }

  Page { bulletins, next: none }
}

// A machine's fields take about 256 bytes, and `matched` about twice as much as its wording.
fn Notice.rough_bytes(self) -> Int {
  @title.size
    + @fault.size
    + @remedy.size
    + @machines.sum(affected => 256 + 3 * affected.reason.size)
}

// The bulletin comes after the cursor, in a list that has the newest first.
spec fn follows(number: Int, from: Cursor?) -> Bool {
  if from is some(cursor) { number < cursor.last } else { true }
}

// The notices are right, open, past the cursor and newest first.
spec fn are_listed(
  listed: [Notice],
  state: State,
  machines: [FittedMachine],
  from: Cursor?,
) -> Bool {
  (every shown in listed {
    is_right(shown, state, machines)
      and concerns(state, shown.number, machines)
      and follows(shown.number, from)
  })
    and (every i in 0..listed.size {
      every j in 0..i { listed[j].number > listed[i].number }
    })
}

// The page has just the open bulletins from one cursor to the next, or to the end of the list.
pub spec fn is_page(page: Page, state: State, machines: [FittedMachine], from: Cursor?) -> Bool {
  are_listed(page.bulletins, state, machines, from)
    and (if page.next is some(next) {
      page.bulletins.last() is some(last) and next.last == last.number
    } else {
      true
    })
    and (every number: Int {
      if concerns(state, number, machines) and follows(number, from) {
        leaves(page, number) or any shown in page.bulletins { shown.number == number }
      }
    })
}

// The page leaves this bulletin for a later one.
pub spec fn leaves(page: Page, number: Int) -> Bool {
  page.next is some(next) and follows(number, next)
}
