// Cuts a list of notices into pages. The store's own `page` would do, but a proof can't tell that
// it leaves out no row, and here a row that's left out is a warning that an owner never gets.
part of notices

// There's a `next` if older bulletins follow.
pub data Page { bulletins: List<Notice>, next: Cursor? }
Page is Json { writes_null = true }

// A page ends before its notices take more memory than this, though it always has room for one.
// Each page has to go through all of the fleet's parts and remedies, so a fleet that has many gets
// larger pages. Otherwise a long list would spend most of its time on those, over and over.
fn max_page_bytes(state: State, fleet: Fleet) -> Int {
  rows = fleet.machines.sum(one => one.parts.size + state.remedies.count_under(one.serial))
  (256 * rows).clamp(1 << 20, 256 << 20)
}

fn page_of(state: State, fleet: Fleet, from: Cursor?, limit: PageSize) -> Page {
  claim succeeds == may_go_on(state, fleet.machines, from)
  claim if succeeds { is_page(result, state, fleet.machines, from) }
  claim if succeeds and result.next is some(next) {
    next.start == start_at(state, fleet.machines, from)
  }

  claim if succeeds { result.bulletins.size <= limit }

  start = readings.start_of(state, fleet, from)
  max_bytes = max_page_bytes(state, fleet)
  var bulletins = List<Notice>(), bytes = 0
  for row in state.bulletins.all().before(from?.last).reversed() {
    invariant are_listed(bulletins, state, fleet.machines, from)
    invariant bulletins.size <= limit
    invariant every shown in bulletins {
      every number: Int {
        if _rest.rows_left().has(number) { number < shown.number }
      }
    }

    invariant every number: Int {
      if concerns(state, number, fleet.machines) and follows(number, from) {
        _rest.rows_left().has(number) or any shown in bulletins { shown.number == number }
      }
    }

    found = notice(state, row.key(), fleet) else continue
    prove follows(found.number, from)
    prove every shown in bulletins { shown.number > found.number }
    bytes += found.rough_bytes()
    if bulletins.last() is some(last) and (bulletins.size == limit or bytes > max_bytes) {
      return Page { bulletins, next: Cursor { last: last.number, start } }
    }

    bulletins.push(found)
  }

  Page { bulletins, next: none }
}

// A machine's fields take about 256 bytes, and `matched` about twice as much as its wording.
fn Notice.rough_bytes(self) -> Int {
  @title.size
    + @fault.size
    + @remedy.size
    + @machines.sum(affected => 256 + 3 * affected.reason.size)
}

// The bulletin comes after the cursor, in a list that has the newest first.
spec fn follows(number: Int, from: Cursor?) -> Bool {
  if from is some(cursor) { number < cursor.last } else { true }
}

// The notices are right, open, past the cursor and newest first.
spec fn are_listed(
  listed: [Notice],
  state: State,
  machines: [FittedMachine],
  from: Cursor?,
) -> Bool {
  (every shown in listed {
    is_right(shown, state, machines)
      and concerns(state, shown.number, machines)
      and follows(shown.number, from)
  })
    and (every i in 0..listed.size {
      every j in 0..i { listed[j].number > listed[i].number }
    })
}

// The page has just the open bulletins from one cursor to the next, or to the end of the list.
pub spec fn is_page(page: Page, state: State, machines: [FittedMachine], from: Cursor?) -> Bool {
  are_listed(page.bulletins, state, machines, from)
    and (if page.next is some(next) {
      page.bulletins.last() is some(last) and next.last == last.number
    } else {
      true
    })
    and (every number: Int {
      if concerns(state, number, machines) and follows(number, from) {
        leaves(page, number) or any shown in page.bulletins { shown.number == number }
      }
    })
}

// The page leaves this bulletin for a later one.
spec fn leaves(page: Page, number: Int) -> Bool {
  page.next is some(next) and follows(number, next)
}

// The first page was asked for with no cursor, and each other with the `next` of the one before.
pub spec fn are_read_in_turn(pages: [Page], state: State, machines: [FittedMachine]) -> Bool {
  pages.size > 0 and is_page(pages[0], state, machines, none) and every i in 1..pages.size {
    pages[i - 1].next is some(from) and is_page(pages[i], state, machines, from)
  }
}

spec fn times_on(page: Page, number: Int) -> Int {
  page.bulletins.count(shown => shown.number == number)
}

// Whatever their limits, the pages together give each open bulletin once, and no other.
pub proof fn pages_give_each_bulletin_once(
  pages: [Page],
  state: State,
  machines: [FittedMachine],
  number: Int,
) {
  require are_read_in_turn(pages, state, machines), pages[pages.size - 1].next is none
  claim pages.sum(page => times_on(page, number))
    == if concerns(state, number, machines) { 1 } else { 0 }

  counted_so_far(pages, pages.size, state, machines, number)
}

proof fn counted_so_far(
  pages: [Page],
  done: Int,
  state: State,
  machines: [FittedMachine],
  number: Int,
) {
  require are_read_in_turn(pages, state, machines), 1 <= done <= pages.size
  decreases done
  claim pages[..done].sum(page => times_on(page, number))
    == if concerns(state, number, machines) and not leaves(pages[done - 1], number) { 1 } else { 0 }

  if done > 1 { counted_so_far(pages, done - 1, state, machines, number) }
  counted_once(pages[done - 1].bulletins, number)
}

proof fn counted_once(listed: [Notice], number: Int) {
  require listed.all_distinct(shown => shown.number)
  claim listed.count(shown => shown.number == number)
    == if (any shown in listed { shown.number == number }) { 1 } else { 0 }

  if listed.size > 0 { counted_once(listed[..listed.size - 1], number) }
}

// `page_of` gave this page, by its claims.
spec fn is_given(page: Page, state: State, machines: [FittedMachine], from: Cursor?) -> Bool {
  may_go_on(state, machines, from)
    and is_page(page, state, machines, from)
    and (if page.next is some(next) { next.start == start_at(state, machines, from) } else { true })
}

spec fn are_as_they_were(
  later: State,
  now: [FittedMachine],
  first: State,
  were: [FittedMachine],
) -> Bool {
  now.size == were.size
    and every at in 0..now.size { is_as_it_was(later, now[at], first, were[at]) }
}

// Each page was given from its own state and machines, and none was refused. Any backup may have
// been restored in between. It takes for granted that no other machines have the same hash, and
// that no stamp is drawn twice, so that a state which has the first page's has come from that
// edition.
pub spec fn is_reading(pages: [Page], states: [State], fleets: [List<FittedMachine>]) -> Bool {
  pages.size == states.size > 0
    and fleets.size == pages.size
    and is_given(pages[0], states[0], fleets[0], none)
    and every i in 1..pages.size {
      (if has_stamp(states[i], states[0].edition, states[0].stamps.row(states[0].edition)) {
        comes_after(states[i], states[0])
      } else {
        true
      })
        and are_as_they_were(states[i], fleets[i], states[0], fleets[0])
        and pages[i - 1].next is some(from)
        and is_given(pages[i], states[i], fleets[i], from)
    }
}

// Whatever is published, withdrawn or restored meanwhile, a reading gives the list as it stood at
// its first page.
pub proof fn a_reading_is_of_one_moment(
  pages: [Page],
  states: [State],
  fleets: [List<FittedMachine>],
) {
  require is_reading(pages, states, fleets), has_all_replaced(states[0])
  claim are_read_in_turn(pages, states[0], fleets[0])

  prove every i in 1..pages.size {
    pages[i - 1].next is some(from) and is_page(pages[i], states[0], fleets[0], from)
  } by {
    start_is_kept(pages, states, fleets, i - 1)
    page_is_as_it_was(pages[i], states[0], states[i], fleets[0], fleets[i], pages[i - 1].next)
  }
}

proof fn start_is_kept(pages: [Page], states: [State], fleets: [List<FittedMachine>], at: Int) {
  require is_reading(pages, states, fleets), 0 <= at < pages.size
  decreases at
  claim if pages[at].next is some(next) { next.start == start_at(states[0], fleets[0], none) }

  if at > 0 { start_is_kept(pages, states, fleets, at - 1) }
}

proof fn page_is_as_it_was(
  page: Page,
  first: State,
  later: State,
  were: [FittedMachine],
  now: [FittedMachine],
  from: Cursor?,
) {
  require comes_after(later, first), has_no_news(later, now, first.edition)
  require are_as_they_were(later, now, first, were)
  require has_all_replaced(first), is_page(page, later, now, from)
  claim is_page(page, first, were, from)

  prove every number: Int {
    every at in 0..now.size {
      is_open(later, number, now[at]) == is_open(first, number, were[at])
    }
  } by {
    readings.stays_open(first, later, now, now[at], were[at], number)
  }

  prove every number: Int {
    concerns(later, number, now) == concerns(first, number, were)
  }

  prove every shown in page.bulletins { is_right(shown, first, were) } by {
    prove targets_of(later, shown.number) == targets_of(first, shown.number)
    prove every at in 0..now.size {
      every affected in shown.machines {
        explains(affected.matched, now[at], targets_of(later, shown.number))
          == explains(affected.matched, were[at], targets_of(first, shown.number))
      }
    }

    unfold is_right(shown, first, were)
    unfold is_right(shown, later, now)
  }
}
