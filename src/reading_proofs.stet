// Proves that a reading gives its list as it stood at the first page. Nothing here runs. It starts
// from what `page_of` claims of one page, and has three steps:
// 1. Pages of a list that doesn't change give each bulletin once (`pages_give_each_bulletin_once`).
// 2. Changes that don't end a reading leave the same bulletins open (`stays_open`).
// 3. So each later page is also a page of the first one's list (`a_reading_is_of_one_moment`).
import ./coverage { is_in_force, targets_of }
import ./hardware { FittedMachine, Part }
import ./notices { concerns, is_page, is_right, leaves, Notice, Page }
import ./readings { Cursor, cursor_in, has_no_news, has_stamp, may_go_on, start_at }
import ./reasons { explains }
import ./replacements { descends, has_all_replaced }
import ./state { State }
import ./status { counts_for, is_done_by, is_open, is_remedy_for }
import ./suspects { is_suspect_for }
import ./targets { is_hit, Target }

pub proof fn a_next_reads_back(next: Cursor) { claim cursor_in(next.text()) == some(next) }

// The first page was asked for with no cursor, and each other with the `next` of the one before.
pub spec fn are_read_in_turn(pages: [Page], state: State, machines: [FittedMachine]) -> Bool {
  pages.size > 0 and is_page(pages[0], state, machines, none) and every i in 1..pages.size {
    pages[i - 1].next is some(from) and is_page(pages[i], state, machines, from)
  }
}

spec fn times_on(page: Page, number: Int) -> Int {
  page.bulletins.count(shown => shown.number == number)
}

// Whatever their limits, the pages together give each open bulletin once, and no other.
pub proof fn pages_give_each_bulletin_once(
  pages: [Page],
  state: State,
  machines: [FittedMachine],
  number: Int,
) {
  require are_read_in_turn(pages, state, machines), pages[pages.size - 1].next is none
  claim pages.sum(page => times_on(page, number))
    == if concerns(state, number, machines) { 1 } else { 0 }

  counted_so_far(pages, pages.size, state, machines, number)
}

proof fn counted_so_far(
  pages: [Page],
  done: Int,
  state: State,
  machines: [FittedMachine],
  number: Int,
) {
  require are_read_in_turn(pages, state, machines), 1 <= done <= pages.size
  decreases done
  claim pages[..done].sum(page => times_on(page, number))
    == if concerns(state, number, machines) and not leaves(pages[done - 1], number) { 1 } else { 0 }

  if done > 1 { counted_so_far(pages, done - 1, state, machines, number) }
  counted_once(pages[done - 1].bulletins, number)
}

proof fn counted_once(listed: [Notice], number: Int) {
  require listed.all_distinct(shown => shown.number)
  claim listed.count(shown => shown.number == number)
    == if (any shown in listed { shown.number == number }) { 1 } else { 0 }

  if listed.size > 0 { counted_once(listed[..listed.size - 1], number) }
}

// Each bulletin that's been published or withdrawn since `first` has a later edition.
pub spec fn comes_after(later: State, first: State) -> Bool {
  later.edition >= first.edition and every number: Int {
    later.bulletins.row(number) == first.bulletins.row(number)
      or (later.bulletins.row(number) is some(now)
        and first.edition < now.edition <= later.edition
        and (if first.bulletins.row(number) is some(was) {
          was.targets == now.targets and was.replaces == now.replaces
        } else {
          true
        }))
  }
}

// `State.rules` proves that of each change, so it holds after any number of them.
pub proof fn changes_add_up(first: State, before: State, after: State) {
  require comes_after(before, first), comes_after(after, before)
  claim comes_after(after, first)
}

// The machine has the same model and parts in both states, and its remedies count for the same.
// That's what `fingerprint` is there to notice.
spec fn is_as_it_was(later: State, now: FittedMachine, first: State, was: FittedMachine) -> Bool {
  now.serial == was.serial
    and now.model == was.model
    and now.parts.size == was.parts.size
    and (every at, fitted in now.parts { fitted.part == was.parts[at].part })
    and every recorded: Int {
      (every number: Int {
        is_remedy_for(later, number, now, recorded) == is_remedy_for(first, number, was, recorded)
      })
        and (every at: Int {
          counts_for(later, now, recorded, at) == counts_for(first, was, recorded, at)
        })
    }
}

// News that's aimed at none of the machines opens and closes nothing for them.
pub proof fn stays_open(
  first: State,
  later: State,
  machines: [FittedMachine],
  now: FittedMachine,
  was: FittedMachine,
  number: Int,
) {
  require has_all_replaced(first), comes_after(later, first), is_as_it_was(later, now, first, was)
  require has_no_news(later, machines, first.edition), machines.has(now)
  claim is_open(later, number, now) == is_open(first, number, was)

  prove every target: Target { is_hit(now, target) == is_hit(was, target) }
  prove is_in_force(later, number, now) == is_in_force(first, number, was)

  if is_in_force(first, number, was) {
    prove every older: Int {
      descends(later, number, older) == descends(first, number, older)
    } by {
      lineage_is_fixed(first, later, number, older)
    }

    prove every part: Part {
      is_suspect_for(later, number, now, part) == is_suspect_for(first, number, was, part)
    }

    prove every recorded: Int {
      is_done_by(later, number, now, recorded) == is_done_by(first, number, was, recorded)
    }
  }
}

proof fn lineage_is_fixed(first: State, later: State, number: Int, older: Int) {
  require has_all_replaced(first), comes_after(later, first)
  require first.bulletins.row(number) is not none
  decreases number - older
  claim descends(later, number, older) == descends(first, number, older)
  claim if descends(first, number, older) { first.bulletins.row(older) is not none }

  prove every between: Int {
    if older < between <= number {
      descends(later, number, between) == descends(first, number, between)
        and if descends(first, number, between) {
          first.bulletins.row(between) is not none
        } else {
          true
        }
    }
  } by {
    lineage_is_fixed(first, later, number, between)
  }
}

// `page_of` gave this page, by its claims.
spec fn is_given(page: Page, state: State, machines: [FittedMachine], from: Cursor?) -> Bool {
  may_go_on(state, machines, from)
    and is_page(page, state, machines, from)
    and (if page.next is some(next) { next.start == start_at(state, machines, from) } else { true })
}

spec fn are_as_they_were(
  later: State,
  now: [FittedMachine],
  first: State,
  were: [FittedMachine],
) -> Bool {
  now.size == were.size
    and every at in 0..now.size { is_as_it_was(later, now[at], first, were[at]) }
}

// Each page was given from its own state and machines, and none was refused. Any backup may have
// been restored in between. It takes for granted that no other machines have the same hash, and
// that no stamp is drawn twice, so that a state which has the first page's has come from that
// edition.
pub spec fn is_reading(pages: [Page], states: [State], fleets: [List<FittedMachine>]) -> Bool {
  pages.size == states.size > 0
    and fleets.size == pages.size
    and is_given(pages[0], states[0], fleets[0], none)
    and every i in 1..pages.size {
      (if has_stamp(states[i], states[0].edition, states[0].stamps.row(states[0].edition)) {
        comes_after(states[i], states[0])
      } else {
        true
      })
        and are_as_they_were(states[i], fleets[i], states[0], fleets[0])
        and pages[i - 1].next is some(from)
        and is_given(pages[i], states[i], fleets[i], from)
    }
}

// Whatever is published, withdrawn or restored meanwhile, a reading gives the list as it stood at
// its first page.
pub proof fn a_reading_is_of_one_moment(
  pages: [Page],
  states: [State],
  fleets: [List<FittedMachine>],
) {
  require is_reading(pages, states, fleets), has_all_replaced(states[0])
  claim are_read_in_turn(pages, states[0], fleets[0])

  prove every i in 1..pages.size {
    pages[i - 1].next is some(from) and is_page(pages[i], states[0], fleets[0], from)
  } by {
    start_is_kept(pages, states, fleets, i - 1)
    page_is_as_it_was(pages[i], states[0], states[i], fleets[0], fleets[i], pages[i - 1].next)
  }
}

proof fn start_is_kept(pages: [Page], states: [State], fleets: [List<FittedMachine>], at: Int) {
  require is_reading(pages, states, fleets), 0 <= at < pages.size
  decreases at
  claim if pages[at].next is some(next) { next.start == start_at(states[0], fleets[0], none) }

  if at > 0 { start_is_kept(pages, states, fleets, at - 1) }
}

proof fn page_is_as_it_was(
  page: Page,
  first: State,
  later: State,
  were: [FittedMachine],
  now: [FittedMachine],
  from: Cursor?,
) {
  require comes_after(later, first), has_no_news(later, now, first.edition)
  require are_as_they_were(later, now, first, were)
  require has_all_replaced(first), is_page(page, later, now, from)
  claim is_page(page, first, were, from)

  prove every number: Int {
    every at in 0..now.size {
      is_open(later, number, now[at]) == is_open(first, number, were[at])
    }
  } by {
    stays_open(first, later, now, now[at], were[at], number)
  }

  prove every number: Int {
    concerns(later, number, now) == concerns(first, number, were)
  }

  prove every shown in page.bulletins { is_right(shown, first, were) } by {
    prove targets_of(later, shown.number) == targets_of(first, shown.number)
    prove every at in 0..now.size {
      every affected in shown.machines {
        explains(affected.matched, now[at], targets_of(later, shown.number))
          == explains(affected.matched, were[at], targets_of(first, shown.number))
      }
    }

    unfold is_right(shown, first, were)
    unfold is_right(shown, later, now)
  }
}
