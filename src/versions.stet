// The versions by which a client says which map, or which order, it was looking at. These keep
// rules 5 and 13 of NOTES.md.
//
// The map's version is stored, and is a new id after each change to its roads or places.
//
// An order's is worked out from its items: which it has, the revision of each, and whose each is to
// decide. Decisions are left out, so that townships don't hold each other up. Ids are never reused
// and revisions only rise, so just two changes could be undone without a trace. One is a drop,
// which takes an item out of the order. The other is a handover, in which a new map passes an item
// to another township. A count of those is part of the version, so it never comes back.
import codec
import json
import sha256
import server/saved_state { Tx }
import server/store
import ./order_views { ItemView }
import ./state { State }

pub fn of_order(state: State, order_id: Str, items: [ItemView]) -> Text {
  to_decide = items.map(item => (item.id, item.revision, item.township))
  count = drops_and_handovers(state, order_id)

  // An order that was stored before there was a count keeps the version that it had.
  hashed = if count == 0 { json.encode(to_decide) } else { json.encode((to_decide, count)) }
  codec.hex(sha256.sha256(hashed))
}

fn drops_and_handovers(state: State, order_id: Str) -> Int {
  state.drops_and_handovers.get(order_id) else 0
}

// This runs after every change, so no route can forget it. The route's reply has been made by then.
pub fn renew(before: State, edit after: State, edit tx: Tx) {
  has_same_roads = after.roads.all_changes(before.roads, (_, _, _) => false)
  has_same_map = has_same_roads and after.places.all_changes(before.places, (_, _, _) => false)
  if not has_same_map { after.map_version = tx.new_id() }

  var to_count = Set.of(removed_keys(before.items, after.items).map(((order_id, _)) => order_id))
  if not has_same_roads {
    to_count.extend(after.orders.all().keys().filter(id => has_handover(before, after, id)))
  }

  for order_id in to_count {
    after.drops_and_handovers.put(order_id, drops_and_handovers(before, order_id) + 1)
  }

  // A canceled order has dropped all of its items, and needs no count.
  for order_id in removed_keys(before.orders, after.orders) {
    after.drops_and_handovers.remove(order_id)
  }
}

fn has_handover(before: State, after: State, order_id: Str) -> Bool {
  after.orders.get(order_id)?.released_at is none
    and before.items.all().under(order_id).values().any(item => {
      after.township_of(order_id, item) != before.township_of(order_id, item)
    })
}

// `all_changes` is meant for testing a rule. It's used as a loop here because it visits just the
// rows that differ. This runs at every change, so it mustn't go through the whole table.
fn removed_keys<K: store.SavedKey, V: Copy + Owned + Equal>(
  before: store.Table<K, V>,
  after: store.Table<K, V>,
) -> List<K> {
  var removed = List<K>()
  _ = after.all_changes(before, (key, _, now) => {
    if now is none { removed.push(key) }
    true
  })

  removed
}
