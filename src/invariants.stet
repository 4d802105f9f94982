// The tests behind `State.rules`. Each compares the state before a change with the state after it.
// Those about orders read the rows themselves, so that a slip in a route's helper isn't repeated.
import server/saved_state { Tx }
import ./names { Name }
import ./order { Item, Order }
import ./road_map { Direction, Position }
import ./sign { Sign }
import ./state { admin_role, Standing, State }
import ./works { Works }

pub fn admin_appoints(before: State, after: State, tx: Tx) -> Bool {
  tx.role >= admin_role or after.roles.all_changes(before.roles, (_, _, _) => false)
}

pub fn clerk_changes_layout(before: State, after: State, tx: Tx) -> Bool {
  before.roles.get(tx.user_id) is some(:clerk) or has_same_layout(before, after)
}

// Others can change only an item's decision.
pub fn clerk_edits_orders(before: State, after: State, tx: Tx) -> Bool {
  if before.roles.get(tx.user_id) is some(:clerk) { return true }
  after.orders.all_changes(before.orders, (_, _, _) => false)
    and after.items.all_changes(before.items, (_, was, now) => {
      (some(earlier), some(item)) = (was, now) else return false
      item.sign == earlier.sign
        and item.removes == earlier.removes
        and item.revision == earlier.revision
    })
}

fn has_same_layout(before: State, after: State) -> Bool {
  after.roads.all_changes(before.roads, (_, _, _) => false)
    and after.places.all_changes(before.places, (_, _, _) => false)
    and after.signs.all_changes(before.signs, (_, _, _) => false)
}

// Taking a decision away is deciding too, unless it goes because the sign has changed or moved, the
// order's works have changed, or a removal has lost a replacement.
pub fn township_decides(before: State, after: State, tx: Tx) -> Bool {
  after.items.all_changes(before.items, ((order_id, _), was, now) => {
    item = now else return true
    if item.decision == was?.decision { return true }
    if item.decision is none and item.sign != was?.sign { return true }
    if item.decision is none and is_moved(before, after, order_id, item) { return true }
    if item.decision is none and changes_works(before, after, order_id) { return true }
    if item.decision is none and loses_replacement(before, after, order_id, item) { return true }
    before.roles.get(tx.user_id) is some(:official(official))
      and township_of(before, order_id, item) == official.township
      and (item.decision is none or item.decision?.township == official.township)
  })
}

// A new sign's road is the one in its order's works, if they name it.
fn township_of(state: State, order_id: Str, item: Item) -> Name? {
  name = item.sign.position.road
  if item.removes is none and state.orders.get(order_id) is some(order) {
    if order.works.roads.get(name) is some(road) { return road.township }
    if order.works.close.has(name) { return none }
  }

  state.roads.get(name)?.township
}

pub fn change_cancels_approval(before: State, after: State) -> Bool {
  after.items.all_changes(before.items, (_, was, now) => {
    (some(earlier), some(item)) = (was, now) else return true
    if item.revision == earlier.revision {
      item.sign == earlier.sign and item.removes == earlier.removes
    } else {
      item.revision > earlier.revision and item.decision is none
    }
  })
}

// A position is only two names, so a new map can move a sign without changing its item. An order
// that's being released takes its removals down before its own works move them.
pub fn move_cancels_approval(before: State, after: State) -> Bool {
  if after.roads.all_changes(before.roads, (_, _, _) => false) { return true }
  before.orders.all().to_list().all(((order_id, order)) => {
    order.released_at is not none
      or after.orders.get(order_id)?.released_at is not none
      or revises_moved_items(before, after, order_id)
  })
}

fn revises_moved_items(before: State, after: State, order_id: Str) -> Bool {
  claim result == every key: (Text, Text) {
    if key.0 == order_id
        and before.items.row(key) is some(earlier)
        and after.items.row(key) is some(item)
        and is_moved(before, after, order_id, earlier) {
      item.revision > earlier.revision and item.decision is none
    }
  }

  before.items.all().under(order_id).to_list().all(((key, earlier)) => {
    item = after.items.get(key) else return true
    not is_moved(before, after, order_id, earlier)
      or (item.revision > earlier.revision and item.decision is none)
  })
}

fn is_moved(before: State, after: State, order_id: Str, item: Item) -> Bool {
  side_of(after, order_id, item) != side_of(before, order_id, item)
}

fn side_of(state: State, order_id: Str, item: Item) -> Direction? {
  if item.removes is none and state.orders.get(order_id) is some(order) {
    return state.side_of(item.sign.position, order.works.value)
  }

  state.side_of(item.sign.position)
}

pub fn changed_works_cancel_approvals(before: State, after: State) -> Bool {
  after.orders.all_changes(before.orders, (order_id, _, _) => {
    not changes_works(before, after, order_id)
      or before.items.all().under(order_id).to_list().all(((key, earlier)) => {
        item = after.items.get(key) else return true
        item.revision > earlier.revision and item.decision is none
      })
  })
}

fn changes_works(before: State, after: State, order_id: Str) -> Bool {
  before.orders.get(order_id) is some(earlier)
    and after.orders.get(order_id) is some(order)
    and order.works != earlier.works
}

// Rule 9 of NOTES.md, for the standing signs. `release_removes_only_listed` keeps a release's new
// signs from taking an old one's id.
pub fn standing_signs_stay_put(before: State, after: State) -> Bool {
  after.signs.all_changes(before.signs, (_, was, now) => {
    (some(_), some(standing)) = (was, now) else return true
    is_same_standing(before, after, was, now)
      or (standing.order_id is some(order_id)
        and before.orders.get(order_id)?.released_at is none
        and after.orders.get(order_id)?.released_at is not none)
  })
}

// The same for the items, in a change to the map, the standing signs or their order's works.
pub fn items_stay_put(before: State, after: State) -> Bool {
  is_same_layout = has_same_layout(before, after)
  after.items.all_changes(before.items, ((order_id, _), was, now) => {
    (some(earlier), some(item)) = (was, now) else return true
    item.sign == earlier.sign
      or is_carried(
        earlier.sign,
        side_of(before, order_id, earlier),
        item.sign,
        side_of(after, order_id, item),
      )
      or (is_same_layout and not changes_works(before, after, order_id))
  })
}

// Rule 12 of NOTES.md. The check can't see a sign that's off the map, but drivers still do.
pub fn signs_stay_on_map(before: State, after: State) -> Bool {
  if after.roads.all_changes(before.roads, (_, _, _) => false) { return true }
  after.signs.all().to_list().all(((id, standing)) => {
    earlier = before.signs.get(id) else return true
    before.side_of(earlier.sign.position) is none
      or after.side_of(standing.sign.position) is not none
  })
}

// Whether a standing sign is still there, and has only been carried.
fn is_same_standing(before: State, after: State, was: Standing?, now: Standing?) -> Bool {
  (some(earlier), some(standing)) = (was, now) else return false
  standing.order_id == earlier.order_id
    and is_carried(
      earlier.sign,
      before.side_of(earlier.sign.position),
      standing.sign,
      after.side_of(standing.sign.position),
    )
}

fn is_carried(earlier: Sign, earlier_side: Direction?, sign: Sign, side: Direction?) -> Bool {
  sign.lines == earlier.lines
    and sign.position.junction == earlier.position.junction
    and side is not none
    and side == earlier_side
}

// Rule 7 of NOTES.md. A township approves a removal along with its replacements.
pub fn lost_replacement_cancels_approval(before: State, after: State) -> Bool {
  after.items.all_changes(before.items, (key, _, _) => {
    position = abandoned_position(before, after, key) else return true
    revises_removals_at(before, after, key.0, position)
  })
}

fn revises_removals_at(before: State, after: State, order_id: Str, position: Position) -> Bool {
  claim result == every key: (Text, Text) {
    if key.0 == order_id
        and before.items.row(key) is some(earlier)
        and after.items.row(key) is some(item)
        and is_replaced_at(before, order_id, earlier, position) {
      item.revision > earlier.revision and item.decision is none
    }
  }

  after.items.all().under(order_id).to_list().all(((key, item)) => {
    earlier = before.items.get(key) else return true
    not is_replaced_at(before, order_id, earlier, position)
      or (item.revision > earlier.revision and item.decision is none)
  })
}

fn loses_replacement(before: State, after: State, order_id: Str, item: Item) -> Bool {
  claim every key: (Text, Text) {
    if key.0 == order_id
        and abandoned_position(before, after, key) is some(position)
        and is_replaced_at(before, order_id, item, position) {
      result
    }
  }

  item.removes is not none and before.items.all().under(order_id).keys().any(key => {
    abandoned_position(before, after, key) is some(position)
      and is_replaced_at(before, order_id, item, position)
  })
}

// Whether this item is a removal, and a sign that its order makes at `position` would replace it.
fn is_replaced_at(state: State, order_id: Str, item: Item, position: Position) -> Bool {
  has_works = state.orders.get(order_id) is some(order) and not order.works.is_empty()
  item.removes is not none
    and item.sign.position.junction == position.junction
    and (has_works or item.sign.position.road == position.road)
}

// Returns the position where an item was to make a sign, if it no longer is. A sign that's carried
// only takes another road's name.
fn abandoned_position(before: State, after: State, key: (Text, Text)) -> Position? {
  earlier = try before.items.get(key)
  if earlier.removes is not none { return none }
  position = earlier.sign.position
  item = after.items.get(key) else return position
  is_kept = item.removes is none
    and item.sign.position.junction == position.junction
    and (item.sign.position.road == position.road or is_moved(before, after, key.0, earlier))
  if is_kept { none } else { position }
}

pub fn release_is_approved(before: State, after: State) -> Bool {
  after.orders.all_changes(before.orders, (order_id, _, now) => {
    now?.released_at is none or has_every_approval(before, after, order_id)
  })
}

fn has_every_approval(before: State, after: State, order_id: Str) -> Bool {
  claim result == every key: (Text, Text) {
    if key.0 == order_id and after.items.row(key) is some(item) {
      is_approved(before, order_id, item)
    }
  }

  after.items.all()
    .under(order_id)
    .to_list()
    .all(((_, item)) => is_approved(before, order_id, item))
}

fn is_approved(state: State, order_id: Str, item: Item) -> Bool {
  item.decision is some(decision)
    and decision.verdict is :approved
    and township_of(state, order_id, item) == decision.township
}

pub fn release_is_final(before: State, after: State) -> Bool {
  after.orders.all_old_rows(before.orders, order => order.released_at is none)
    and after.items.all_changes(before.items, ((order_id, _), _, _) => {
      after.orders.get(order_id)?.released_at is none
    })
}

// A release carries out each of its items, and no other sign can pass for a released one. A removal
// is approved by the item's copy of the sign, so that has to be the sign that comes down.
pub fn release_is_whole(before: State, after: State) -> Bool {
  all_carried_out = after.orders.all_changes(before.orders, (order_id, _, now) => {
    now?.released_at is none
      or after.items.all().under(order_id).to_list().all((((_, item_id), item)) => {
        match item.removes {
          some(sign_id) => {
            before.signs.get(sign_id)?.sign == item.sign and not after.signs.has(sign_id)
          }
          none => after.signs.get(item_id) == Standing { sign: item.sign, order_id }
        }
      })
  })

  all_carried_out and after.signs.all_changes(before.signs, (sign_id, was, now) => {
    order_id = now?.order_id else return true
    if is_same_standing(before, after, was, now) { return true }
    after.orders.get(order_id)?.released_at is not none
      and after.items.get((order_id, sign_id))?.sign == now?.sign
  })
}

// Rule 10 of NOTES.md. Saving works leaves the map alone, and notes their baseline. A release does
// just those works, and only while the map is still at that baseline.
pub fn works_wait_for_release(before: State, after: State) -> Bool {
  after.orders.all_changes(before.orders, (_, was, now) => {
    order = now else return true
    if order.released_at is none {
      return has_same_layout(before, after)
        and is_at_baseline(before, order)
        and notes_junctions(order)
    }

    was is some(earlier)
      and order.works == earlier.works
      and is_at_baseline(before, earlier)
      and does_works(before, after, earlier.works.value)
  })
}

fn is_at_baseline(state: State, order: Order) -> Bool {
  Order { works, baseline, .. } = order
  works.roads.all((name, _) => state.roads.get(name) == baseline.roads.get(name))
    and works.close.all(name => state.roads.get(name) == baseline.roads.get(name))
    and works.places.all((place, _) => state.places.get(place) == baseline.places.get(place))
    and baseline.junctions.all((junction, was_on_map) => state.has_junction(junction) == was_on_map)
}

fn notes_junctions(order: Order) -> Bool {
  works = order.works
  junctions = order.baseline.junctions
  works.roads.all(
    (_, road) => junctions.has(road.from.junction) and junctions.has(road.to.junction)
  ) and works.places.all((_, junction) => junctions.has(junction))
}

fn does_works(before: State, after: State, works: Works) -> Bool {
  works.roads.all((name, road) => after.roads.get(name) == road)
    and works.close.all(name => not after.roads.has(name))
    and works.places.all((place, junction) => after.places.get(place) == junction)
    and after.roads.all_changes(
      before.roads,
      (name, _, _) => works.roads.has(name) or works.close.has(name),
    )
    and after.places.all_changes(before.places, (place, _, _) => works.places.has(place))
}

pub fn removal_is_ordered(before: State, after: State) -> Bool {
  after.signs.all_changes(before.signs, (sign_id, was, now) => {
    was?.order_id is none
      or is_same_standing(before, after, was, now)
      or releases_removal_of(before, after, sign_id)
  })
}

pub fn release_removes_only_listed(before: State, after: State) -> Bool {
  not is_release(before, after) or after.signs.all_changes(before.signs, (sign_id, was, now) => {
    was is none
      or is_same_standing(before, after, was, now)
      or releases_removal_of(before, after, sign_id)
  })
}

// Rule 3 of NOTES.md.
pub fn release_adds_no_problem(before: State, after: State) -> Bool {
  claim if result and is_release(before, after) {
    after.layout().world().is_no_worse_than(before.layout().world())
  }

  not is_release(before, after) or not after.has_new_problems(before)
}

fn is_release(before: State, after: State) -> Bool {
  not after.orders.all_changes(before.orders, (_, _, now) => now?.released_at is none)
}

fn releases_removal_of(before: State, after: State, sign_id: Str) -> Bool {
  not after.orders.all_changes(before.orders, (order_id, _, now) => {
    now?.released_at is none
      or after.items.all().under(order_id).values().all(item => item.removes != sign_id)
  })
}

pub fn released_signs_lead_there(before: State, after: State) -> Bool {
  has_same_layout(before, after) or after.broken_trips().is_empty()
}
