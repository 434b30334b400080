// The tests that `State.rules` puts to every change. Each looks only at the rows that differ
// between `before` and `after`.
import ./access { Role }
import ./labels { Code, Serial }
import ./lookups
import ./state { Bulletin, RemedyRecord, State }

pub fn remove_nothing(before: State, after: State) -> Bool {
  after.machines.all_changes(before.machines, (_, _, machine) => machine is not none)
    and after.parts.all_changes(before.parts, (_, _, part) => part is not none)
}

pub fn may_edit_machines(before: State, after: State, member: Str, rank: Int) -> Bool {
  after.machines.all_changes(before.machines, (_, was, now) => {
    was_theirs = was?.owner is some(owner) and owner == member
    is_given_up = was_theirs and now?.owner is none and now?.model == was?.model
    rank == Role.registrar.rank or is_given_up
  })
}

pub fn may_describe_parts(before: State, after: State, rank: Int) -> Bool {
  after.parts.all_changes(before.parts, (_, was, now) => {
    is_new_spare = was is none and now?.machine is none
    is_same_part = was?.kind == now?.kind and was?.batch == now?.batch
    is_same_part or rank == Role.registrar.rank or (rank == Role.shop.rank and is_new_spare)
  })
}

pub fn fit_known_machines(before: State, after: State) -> Bool {
  after.parts.all_new_values(
    before.parts,
    part => part.machine,
    serial => { after.machines.has(serial else return true) },
  )
}

pub fn record_moves(before: State, after: State) -> Bool {
  after.parts.all_changes(before.parts, (id, was, now) => {
    was is none
      or was?.machine == now?.machine
      or adds_swap_for(before, after, id, was?.machine, now?.machine)
  })
}

// Whether a new swap says that this part went from `source` to `destination`.
fn adds_swap_for(
  before: State,
  after: State,
  id: Code,
  source: Serial?,
  destination: Serial?,
) -> Bool {
  not after.swaps.all_changes(before.swaps, (_, was, now) => {
    swap = now else return true
    removes = swap.removed == some(id) and source == some(swap.machine) and destination is none
    installs =
      swap.installed == some(id) and source == swap.donor and destination == some(swap.machine)
    was is not none or not (removes or installs)
  })
}

pub fn carry_out_swaps(before: State, after: State) -> Bool {
  after.swaps.all_changes(before.swaps, (_, was, now) => {
    swap = now else return true
    was is not none
      or ((swap.installed is not none or (swap.removed is not none and swap.donor is none))
        and has_moved(before, after, swap.removed, swap.machine, none)
        and has_moved(before, after, swap.installed, swap.donor, swap.machine))
  })
}

// This is true if no part is given.
fn has_moved(
  before: State,
  after: State,
  part: Code?,
  source: Serial?,
  destination: Serial?,
) -> Bool {
  id = part else return true
  was = before.parts.get(id) else return false
  now = after.parts.get(id) else return false
  source != destination and was.machine == source and now.machine == destination
}

pub fn may_add_swaps(before: State, after: State, rank: Int) -> Bool {
  after.swaps.all_changes(before.swaps, (_, was, _) => was is none and rank == Role.shop.rank)
}

pub fn may_publish(before: State, after: State, rank: Int) -> Bool {
  after.bulletins.all_changes(before.bulletins, (_, _, _) => rank == Role.engineer.rank)
}

pub fn replace_only_older(before: State, after: State) -> Bool {
  after.bulletins.all_changes(before.bulletins, (number, was, now) => {
    new = now else return true
    was is not none or new.replaces.all(older => older < number and after.bulletins.has(older))
  })
}

pub fn keep_bulletins(before: State, after: State) -> Bool {
  after.bulletins.all_changes(before.bulletins, (_, was, now) => {
    published = was else return true
    edited = now else return false
    published.withdrawn_at is none
      and Bulletin { ..edited, withdrawn_at: none, edition: published.edition } == published
  })
}

pub fn mark_editions(before: State, after: State) -> Bool {
  after.edition >= before.edition and after.bulletins.all_changes(before.bulletins, (_, _, now) => {
    bulletin = now else return true
    before.edition < bulletin.edition <= after.edition
  })
}

pub fn stamp_editions(before: State, after: State) -> Bool {
  after.stamps.all_old_rows(before.stamps, _ => false)
    and (after.edition == before.edition or after.stamps.has(after.edition))
}

pub fn may_edit_remedies(before: State, after: State, rank: Int) -> Bool {
  after.remedies.all_changes(before.remedies, (_, _, _) => rank == Role.shop.rank)
}

pub fn keep_remedies(before: State, after: State) -> Bool {
  after.remedies.all_changes(before.remedies, (_, was, now) => {
    recorded = was else return true
    edited = now else return false
    RemedyRecord { ..edited, undone_at: none } == recorded
  })
}

// A part that's new to the register needs no mark, since no remedy has its id.
pub fn mark_fittings(before: State, after: State) -> Bool {
  after.parts.all_changes(before.parts, (_, was, now) => {
    earlier = was else return true
    part = now else return true
    serial = part.machine else return true
    if earlier.machine == part.machine { return part.fitted_after == earlier.fitted_after }
    part.fitted_after == lookups.last_remedy(after, serial)
  })
}

pub fn fit_fleet_quota(before: State, after: State) -> Bool {
  after.machines.all_new_values(
    before.machines,
    machine => machine.owner,
    owner => {
      after.machines.count_by(it => it.owner, owner else return true) <= 10_000
    },
  )
}

pub fn fit_part_quota(before: State, after: State) -> Bool {
  after.parts.all_new_values(
    before.parts,
    part => part.machine,
    serial => {
      after.parts.count_by(it => it.machine, serial else return true) <= 100
    },
  )
}
