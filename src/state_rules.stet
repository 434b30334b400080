// The rules that every change to the data follows, whichever route makes it. changes.stet has the
// test for each one.
part of state

pub State is saved_state.Stored {
  keeps_members = true

  fn rules(before: State, after: State, edit tx: Tx) {
    // A new table won't compile until it's listed here.
    State { machines: _, parts: _, swaps: _, bulletins: _, remedies: _, edition: _, stamps: _ } =
      after

    nothing_removed =
      tx.keeps_rule("a machine or a part is never removed", changes.remove_nothing(before, after))
    proved require nothing_removed

    machine_rights = tx.keeps_rule(
      "only a registrar changes a machine, though its owner may give it up",
      changes.may_edit_machines(before, after, tx.user_id, tx.role),
    )
    proved require machine_rights

    part_rights = tx.keeps_rule(
      "only a registrar describes a part, though a shop may add a spare",
      changes.may_describe_parts(before, after, tx.role),
    )
    proved require part_rights

    places_exist = tx.keeps_rule(
      "a part is fitted only in a registered machine",
      changes.fit_known_machines(before, after),
    )
    proved require places_exist

    moves_recorded =
      tx.keeps_rule("a part moves only as a new swap says", changes.record_moves(before, after))
    proved require moves_recorded

    swaps_carried_out = tx.keeps_rule(
      "a new swap moves each part that it names",
      changes.carry_out_swaps(before, after),
    )
    proved require swaps_carried_out

    swap_rights = tx.keeps_rule(
      "only a shop records a swap, and it's never changed",
      changes.may_add_swaps(before, after, tx.role),
    )
    proved require swap_rights

    bulletin_rights =
      tx.keeps_rule("only an engineer publishes", changes.may_publish(before, after, tx.role))
    proved require bulletin_rights

    replaces_older = tx.keeps_rule(
      "a bulletin replaces only older ones",
      changes.replace_only_older(before, after),
    )
    proved require replaces_older

    bulletins_fixed = tx.keeps_rule(
      "a published bulletin is never changed, except to withdraw it for good",
      changes.keep_bulletins(before, after),
    )
    proved require bulletins_fixed

    editions_marked = tx.keeps_rule(
      "a bulletin is published or withdrawn only in a new edition",
      changes.mark_editions(before, after),
    )
    proved require editions_marked

    // The proofs about readings rest on these two. They speak of every bulletin, so they're only
    // proved, and never tested. `keeps_rule` lets off the tests that break a rule on purpose, which
    // skip the proofs, and this `if` does the same. No route skips them.
    if not tx.skips_proof {
      proved require comes_after(after, before)
      proved require if has_all_replaced(before) { has_all_replaced(after) }
    }

    editions_stamped = tx.keeps_rule(
      "a new edition has a stamp, and no stamp is ever changed",
      changes.stamp_editions(before, after),
    )
    proved require editions_stamped

    remedy_rights = tx.keeps_rule(
      "only a shop records or undoes a remedy",
      changes.may_edit_remedies(before, after, tx.role),
    )
    proved require remedy_rights

    remedies_fixed = tx.keeps_rule(
      "a remedy is never removed or changed, except to undo it for good",
      changes.keep_remedies(before, after),
    )
    proved require remedies_fixed

    fittings_marked = tx.keeps_rule(
      "a part that's fitted comes after its machine's remedies, and stays there",
      changes.mark_fittings(before, after),
    )
    proved require fittings_marked

    // A request may go over a quota, and then gets 409 with the message.
    tx.guard_rule(
      "a member owns at most 10,000 machines",
      changes.fit_fleet_quota(before, after),
      message: "That member already owns 10,000 machines.",
    )
    tx.guard_rule(
      "a machine has at most 100 parts",
      changes.fit_part_quota(before, after),
      message: "A machine can't have more than 100 parts.",
    )
  }
}
