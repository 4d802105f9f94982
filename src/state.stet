// The stored tables, and the simplest ways to read them. Each part in state/ has one subject.
part state/planned_map, state/carrying, state/saved_works, state/replacements
part state/checking, state/release, state/rules, proofs/state

import error
import json { Json }
import server/saved_state { Tx }
import server/store
import ./audit { Layout }
import ./driving
import ./invariants
import ./map_checks
import ./names { Name }
import ./order { Item, Order, Status }
import ./refusals
import ./road_map { Direction, Position, Road, RoadEnd, RoadMap }
import ./sign { Sign }
import ./versions
import ./works { Baseline, Works, no_works }

// The administrator's role in server/members. It lets them appoint people, and nothing else.
pub const admin_role = 1

pub data Official { township: Name }
pub Official is Json

pub type Role = clerk | official(Official)
pub Role is Json { tag = :member("role") }

// A sign that drivers see. `order_id` is the order that released it, or none if it was only
// recorded.
pub data Standing { sign: Sign, order_id: Text? = none }

// A road is also found by either of its ends: the junction, and the way that it leaves it.
pub data RoadIndexes { end: store.Index<(Text, Text)> }

pub RoadIndexes is store.Indexes<Name, Road> {
  fn add_keys(edit self, _name: Name, road: Road) {
    @end.add((road.from.junction, road.from.leaves.name))
    @end.add((road.to.junction, road.to.leaves.name))
  }
}

pub type State {
  pub roles: store.Table<Text, Role> = store.Table(),  // by member id
  pub roads: store.Table<Name, Road, store.InMemory, RoadIndexes> = store.Table(),
  pub places: store.Table<Name, Name> = store.Table(),  // the junction that each is at
  pub signs: store.Table<Text, Standing> = store.Table(),
  pub orders: store.Table<Text, Order> = store.Table(),
  pub items: store.Table<(Text, Text), Item> = store.Table(),  // by order id and item id

  // Only versions.stet changes these two.
  pub drops_and_handovers: store.Table<Text, Int> = store.Table(),  // a count, by order id
  pub map_version: Text = "first",
}

pub State is store.Tables { drops_and_handovers as "turnovers" }

pub const database = saved_state.Database<State>.new()

pub fn State.road_map(self) -> RoadMap {
  RoadMap { roads: @roads.all().to_map(), places: @places.all().to_map() }
}

// Returns an order's items with their ids, oldest first.
pub fn State.items_of(self, order_id: Str) -> List<(Text, Item)> {
  @items.all().under(order_id).to_list().map((((_, item_id), item)) => (item_id, item))
}

pub fn State.require_open(self, order_id: Str) {
  if error.found(@orders.get(order_id)).released_at is not none {
    fail error.conflict("The order has been released.", code: "released")
  }
}

// Returns an item that can still be changed.
pub fn State.open_item(self, order_id: Str, item_id: Str) -> Item {
  @require_open(order_id)
  error.found(@items.get((order_id, item_id)))
}

// A decision counts only while the road belongs to the township that made it.
pub fn State.status_of(self, order_id: Str, item: Item) -> Status {
  township = @township_of(order_id, item) else return :obsolete
  if item.removes is some(sign_id) and not @signs.has(sign_id) { return :obsolete }
  decision = item.decision else return :pending
  if decision.township != township { return :pending }
  if decision.verdict is :approved { :approved } else { :rejected }
}
