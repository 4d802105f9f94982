// The rules that every change to the tables has to follow. invariants.stet has the test for each.
part of state

pub State is saved_state.Stored {
  keeps_members = true

  fn add_to_change(before: State, edit after: State, edit tx: Tx) {
    versions.renew(before, edit after, edit tx)
  }

  // This runs after every change, whichever route made it. If a rule is broken, nothing is saved.
  fn rules(before: State, after: State, edit tx: Tx) {
    // A new table won't compile until it's listed here.
    State {
      roles: _,
      roads: _,
      places: _,
      signs,
      orders: _,
      items: _,
      drops_and_handovers: _,
      map_version: _,
    } = after

    tx.guard_rule(
      "only the administrator appoints people",
      invariants.admin_appoints(before, after, tx),
    )

    by_clerk = tx.keeps_rule(
      "only a clerk changes the map or the signs",
      invariants.clerk_changes_layout(before, after, tx),
    )
    proved require by_clerk

    township_decides = tx.keeps_rule(
      "only a road's township decides on its signs",
      invariants.township_decides(before, after, tx),
    )
    proved require township_decides

    clerk_edits =
      tx.keeps_rule("only a clerk edits orders", invariants.clerk_edits_orders(before, after, tx))
    proved require clerk_edits

    change_cancels = tx.keeps_rule(
      "a changed sign has a new revision and no approval",
      invariants.change_cancels_approval(before, after),
    )
    proved require change_cancels

    move_cancels = tx.keeps_rule(
      "a sign that the map moves has a new revision and no approval",
      invariants.move_cancels_approval(before, after),
    )
    proved require move_cancels

    works_cancel = tx.keeps_rule(
      "changed works give each item a new revision and no approval",
      invariants.changed_works_cancel_approvals(before, after),
    )
    proved require works_cancel

    loss_cancels = tx.keeps_rule(
      "a removal that loses a replacement has a new revision and no approval",
      invariants.lost_replacement_cancels_approval(before, after),
    )
    proved require loss_cancels

    is_approved =
      tx.keeps_rule("a release needs every approval", invariants.release_is_approved(before, after))
    proved require is_approved

    is_final =
      tx.keeps_rule("a released order never changes", invariants.release_is_final(before, after))
    proved require is_final

    tx.guard_rule("an order is released whole", invariants.release_is_whole(before, after))
    tx.guard_rule(
      "a released sign comes down only by an order",
      invariants.removal_is_ordered(before, after),
    )
    tx.guard_rule(
      "a release removes only the signs that it lists",
      invariants.release_removes_only_listed(before, after),
    )
    tx.guard_rule(
      "released signs lead to their places",
      invariants.released_signs_lead_there(before, after),
    )

    signs_stay =
      tx.keeps_rule("a carried sign stays put", invariants.standing_signs_stay_put(before, after))
    proved require signs_stay

    items_stay = tx.keeps_rule("a carried sign stays put", invariants.items_stay_put(before, after))
    proved require items_stay

    tx.guard_rule("no standing sign leaves the map", invariants.signs_stay_on_map(before, after))

    works_wait = tx.keeps_rule(
      "works reach the map only at their release, and undo no later change",
      invariants.works_wait_for_release(before, after),
    )
    proved require works_wait

    // Running this would follow every sign once more, while other writers wait. So it's proved
    // instead, and only runs on a change that skips the proofs, as those in the tests do.
    if tx.skips_proof {
      tx.guard_rule("a release adds no problem", invariants.release_adds_no_problem(before, after))
    } else {
      // The release was checked before `add_to_change` renewed the versions.
      proved require invariants.release_adds_no_problem(before, State {
        ..after,
        drops_and_handovers: before.drops_and_handovers,
        map_version: before.map_version,
      })
    }

    // A check follows every sign, so this bounds how long one takes.
    tx.guard_rule(
      "the signs are limited",
      signs.size() <= 2_000,
      message: "There can be up to 2,000 signs.",
    )
  }
}
