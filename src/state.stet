// The stored data, and the rules that every change to it has to follow.
part proofs/state

import error
import json { Json }
import server/saved_state { Tx }
import server/store
import ./audit { Layout }
import ./driving
import ./invariants
import ./map_checks
import ./names { Name }
import ./order { Item, Order, Status }
import ./road_map { Direction, Position, Road, RoadEnd, RoadMap }
import ./sign { Sign }
import ./works { Works, no_works }

// The administrator's role in server/members. It lets them appoint people, and nothing else.
pub const admin_role = 1

pub data Official { township: Name }
pub Official is Json

pub type Role = clerk | official(Official)
pub Role is Json { tag = :member("role") }

// A sign that drivers see. `order_id` is the order that released it, or none if it was only
// recorded.
pub data Standing { sign: Sign, order_id: Text? = none }

// A road is also found by either of its ends: the junction, and the way that it leaves it.
pub data RoadIndexes { end: store.Index<(Text, Text)> }

pub RoadIndexes is store.Indexes<Name, Road> {
  fn add_keys(edit self, _name: Name, road: Road) {
    @end.add((road.from.junction, road.from.leaves.name))
    @end.add((road.to.junction, road.to.leaves.name))
  }
}

pub type State {
  pub roles: store.Table<Text, Role> = store.Table(),  // by member id
  pub roads: store.Table<Name, Road, store.InMemory, RoadIndexes> = store.Table(),
  pub places: store.Table<Name, Name> = store.Table(),  // the junction that each is at
  pub signs: store.Table<Text, Standing> = store.Table(),
  pub orders: store.Table<Text, Order> = store.Table(),
  pub items: store.Table<(Text, Text), Item> = store.Table(),  // by order id and item id
  pub turnovers: store.Table<Text, Int> = store.Table(),  // by order id, from `count_turnovers`
  pub map_version: Text = "first",  // `add_to_change` renews this
}

pub State is store.Tables

pub const database = saved_state.Database<State>.new()

pub fn State.road_map(self) -> RoadMap {
  RoadMap { roads: @roads.all().to_map(), places: @places.all().to_map() }
}

fn State.has_map_of(self, before: State) -> Bool {
  @roads.all_changes(before.roads, (_, _, _) => false)
    and @places.all_changes(before.places, (_, _, _) => false)
}

pub fn State.replace_map(edit self, map: RoadMap) {
  before = copy self
  @redraw(map)
  @revise_moved_items(before)
}

// Replaces the map and carries the standing signs, but leaves the orders as they are.
fn State.redraw(edit self, map: RoadMap) {
  claim every name: Name { @roads.row(name) == map.roads.get(name) }
  claim every place: Name { @places.row(place) == map.places.get(place) }
  claim every id: Text {
    @keeps_standing(old self, (old @signs).row(id), @signs.row(id))
  }

  before = copy self
  _ = @roads.remove_range(:all)
  _ = @places.remove_range(:all)
  for name, road in map.roads { @roads.put(name, road) }
  for place, junction in map.places { @places.put(place, junction) }
  @carry_signs(before)
}

fn State.carry_signs(edit self, before: State) {
  claim every id: Text {
    @keeps_standing(before, (old @signs).row(id), @signs.row(id))
  }

  for id in @signs.all().keys() {
    var standing = @signs.get(id) else panic("the key is from this table")
    position = @carried_from(before, standing.sign.position)
    if position == standing.sign.position { continue }
    standing.sign.position = position
    @signs.put(id, standing)
  }
}

pub fn State.carried_from(self, before: State, position: Position) -> Position {
  @carried(position, before.side_of(position))
}

// Returns where a sign stands now, if the last map had it at `position`, on this side of its
// junction. It stays on its road while that's at the junction, or if no other takes its place.
fn State.carried(self, position: Position, side: Direction?, works: Works = no_works) -> Position {
  claim result == position or @can_carry(position, side, works, result)
  claim every to: Position {
    not @can_carry(position, side, works, to) or result != position
  }

  if @side_of(position, works) is not none { return position }
  end = RoadEnd { junction: position.junction, leaves: side else return position }
  Position { ..position, road: @road_at(end, works) else position.road }
}

fn State.road_at(self, end: RoadEnd, works: Works) -> Name? {
  claim if result is some(name) { @road(name, works)?.side_at(end.junction) == end.leaves }
  claim every name: Name {
    result is not none or @road(name, works)?.side_at(end.junction) != end.leaves
  }

  for name in @roads.all_with_key(it => it.end, (end.junction, end.leaves.name)).keys() {
    if @road(name, works)?.side_at(end.junction) == end.leaves { return name }
  }

  works.road_at(end)
}

// A sign that's now on another side of its junction, or on another road, isn't where its township
// saw it.
fn State.revise_moved_items(edit self, before: State) {
  claim every key: (Text, Text) {
    (old self).follows_map(before, key.0, (old @items).row(key), @items.row(key))
  }

  keys = @items.all().keys()
  for done, key in keys {
    invariant every other: (Text, Text) {
      if keys[..done].has(other) {
        (old self).follows_map(before, other.0, (old @items).row(other), @items.row(other))
      } else {
        @items.row(other) == (old @items).row(other)
      }
    }

    if @orders.get(key.0)?.released_at is not none { continue }
    var item = @items.get(key) else panic("the key is from this table")
    works = @works_under(key.0, item)
    side = before.side_of(item.sign.position, works.value)
    if @side_of(item.sign.position, works.value) == side { continue }
    item.sign.position = @carried(item.sign.position, side, works.value)
    item.revise()
    @items.put(key, item)
  }
}

// Returns the works that an item stands on. A new sign is on its order's planned map, and a removal
// is on the current one.
pub fn State.works_under(self, order_id: Str, item: Item) -> Frozen<Works> {
  if item.removes is none and @orders.get(order_id) is some(order) { return order.works }
  Frozen.of(Works {})
}

// Returns the road that has this name once `works` are done. That needs no whole planned map, and
// has an answer even if they're outdated.
pub fn State.road(self, name: Name, works: Works) -> Road? {
  if works.names_road(name) { works.roads.get(name) } else { @roads.get(name) }
}

// Returns the township that decides on this item, or none if it isn't on its map.
pub fn State.township_of(self, order_id: Str, item: Item) -> Name? {
  position = item.sign.position
  road = try @road(position.road, @works_under(order_id, item).value)
  if road.side_at(position.junction) is none { none } else { road.township }
}

// Returns the side of its junction that this position is on, or none if it isn't on the map.
pub fn State.side_of(self, position: Position, works: Works = no_works) -> Direction? {
  claim every map: RoadMap {
    if map.roads.get(position.road) == @road(position.road, works) {
      result == driving.end_ahead(map, position)?.leaves
    }
  }

  @road(position.road, works)?.side_at(position.junction)
}

pub fn State.has_junction(self, junction: Name) -> Bool {
  claim result == any name: Name { @roads.row(name)?.side_at(junction) is not none }

  nearby = @roads.all_by(it => it.end).under(junction).values()
  nearby.any(road => road.side_at(junction) is not none)
}

pub fn State.require_on_map(self, position: Position, works: Works = no_works) {
  error.check(
    @side_of(position, works) is not none,
    "The map has no such road at that junction.",
    code: "off_map",
  )
}

pub fn State.layout(self) -> Layout {
  // What's proved of a layout is proved of the stored rows.
  claim every name: Name { result.map.roads.get(name) == @roads.row(name) }
  claim every name: Name { result.map.places.get(name) == @places.row(name) }
  claim every id: Text { result.signs.get(id) == @signs.row(id)?.sign }

  signs = Map.of(@signs.all().to_list(), ((id, standing)) => (id, standing.sign))
  Layout(@road_map(), signs) catch _ { panic("a map is checked before it's saved") }
}

// The ways in which released signs would lead drivers astray. A saved state has none.
pub fn State.broken_trips(self) -> List<audit.Problem> {
  claim result.is_empty() == @guides_drivers()

  released = @signs.all().to_list().filter(((_, standing)) => standing.order_id is not none)
  if released.is_empty() { return [] }
  ids = Set.of(released.map(((id, _)) => id))
  prove every id: Text { ids.has(id) == (@signs.row(id)?.order_id is not none) }
  @layout().broken_trips(ids)
}

// Returns the ids of the standing signs that were on `before`'s map and aren't on this one.
pub fn State.signs_taken_off(self, before: State) -> List<Text> {
  claim every id: Text {
    result.has(id)
      == (before.signs.row(id) is some(earlier)
        and @signs.row(id) is some(standing)
        and before.side_of(earlier.sign.position) is not none
        and @side_of(standing.sign.position) is none)
  }

  @signs.all().keys().filter(id => {
    (some(earlier), some(standing)) = (before.signs.get(id), @signs.get(id)) else return false
    @side_of(standing.sign.position) is none and before.side_of(earlier.sign.position) is not none
  })
}

// Rules 1 and 2 of NOTES.md.
pub spec fn State.guides_drivers(self) -> Bool {
  every id: Text {
    if @signs.row(id) is some(standing) and standing.order_id is not none {
      @layout().world().all_lead_there(standing.sign.position, standing.sign.lines)
    }
  }
}

// Returns an order's items with their ids, oldest first.
pub fn State.items_of(self, order_id: Str) -> List<(Text, Item)> {
  @items.all().under(order_id).to_list().map((((_, item_id), item)) => (item_id, item))
}

// An open order has a turnover when it loses an item, or a new map passes one to another township.
// Only those changes can be undone without a trace, since ids are never reused and revisions only
// rise. So with this count in it, an order's version never comes back.
fn State.count_turnovers(edit self, before: State) {
  var order_ids = Set<Text>()
  _ = @items.all_changes(before.items, ((order_id, _), _, now) => {
    if now is none { order_ids.add(order_id) }
    true
  })

  if not @roads.all_changes(before.roads, (_, _, _) => false) {
    order_ids.extend(@orders.all().keys().filter(order_id => @passes_item(before, order_id)))
  }

  for order_id in order_ids {
    if @orders.has(order_id) { @turnovers.put(order_id, before.turnovers_of(order_id) + 1) }
  }
}

fn State.passes_item(self, before: State, order_id: Str) -> Bool {
  @orders.get(order_id)?.released_at is none
    and before.items.all().under(order_id).values().any(item => {
      @township_of(order_id, item) != before.township_of(order_id, item)
    })
}

pub fn State.turnovers_of(self, order_id: Str) -> Int { @turnovers.get(order_id) else 0 }

pub fn State.require_open(self, order_id: Str) {
  if error.found(@orders.get(order_id)).released_at is not none {
    fail error.conflict("The order has been released.", code: "released")
  }
}

// Returns an item that can still be changed.
pub fn State.open_item(self, order_id: Str, item_id: Str) -> Item {
  @require_open(order_id)
  error.found(@items.get((order_id, item_id)))
}

pub fn State.save_works(edit self, order_id: Str, works: Works) {
  @require_open(order_id)
  map = @road_map()
  map_checks.require_good_works(works, map)
  earlier = error.found(@orders.get(order_id)).works
  if works != earlier.value { @revise_for_works(order_id, earlier.value, works) }
  junctions = @junctions_on_map(works)
  _ = @orders.update(order_id, order => {
    order.works = Frozen.of(works)
    order.site = Frozen.of(works.site_on(map))
    order.junctions = Frozen.of(junctions)
  })
}

fn State.junctions_on_map(self, works: Works) -> Map<Name, Bool> {
  claim every junction, is_on_map in result { is_on_map == @has_junction(junction) }
  claim every _, road in works.roads {
    result.has(road.from.junction) and result.has(road.to.junction)
  }

  claim every _, junction in works.places { result.has(junction) }

  var found = Map<Name, Bool>()
  for junction in works.junctions() { found[junction] = @has_junction(junction) }
  found
}

// The townships decided on the items along with the earlier works.
fn State.revise_for_works(edit self, order_id: Str, earlier: Works, works: Works) {
  claim every key: (Text, Text) {
    if key.0 == order_id {
      (old self).follows_works(earlier, works, (old @items).row(key), @items.row(key))
    } else {
      @items.row(key) == (old @items).row(key)
    }
  }

  keys = @items.all().under(order_id).keys()
  for done, key in keys {
    invariant every other: (Text, Text) {
      if keys[..done].has(other) {
        (old self).follows_works(earlier, works, (old @items).row(other), @items.row(other))
      } else {
        @items.row(other) == (old @items).row(other)
      }
    }

    var item = @items.get(key) else panic("the key is from this table")
    if item.removes is none {
      item.sign.position =
        @carried(item.sign.position, @side_of(item.sign.position, earlier), works)
    }

    item.revise()
    @items.put(key, item)
  }
}

pub fn State.require_current_works(self, order_id: Str) {
  claim if succeeds {
    @orders.row(order_id) is some(order)
      and @matches_site(order)
      and every name in order.works.close { not order.works.roads.has(name) }
  }

  Order { works, site, junctions, .. } = error.found(@orders.get(order_id))
  for junction, was_on_map in junctions.value {
    if @has_junction(junction) != was_on_map { fail outdated_by(junction, was_on_map) }
  }

  if works.is_empty() { return }
  map = @road_map()
  if works.site_on(map) != site.value { fail outdated() }
  map_checks.require_good_works(works.value, map) catch _ { fail outdated() }
}

fn outdated() -> error.Error {
  error.conflict(
    "The map has changed under the order's works. Look at them, and save them again.",
    code: "works_outdated",
  )
}

fn outdated_by(junction: Name, was_on_map: Bool) -> error.Error {
  error.with_sentence(
    outdated(),
    `The junction {junction} has {moved} the map. Look at the order's works, and save them again.`,
    [("moved", if was_on_map { "left" } else { "come onto" }), ("junction", junction)],
  )
}

// Whether a sign that the order makes at `new` replaces one that it removes from `worn`. Works can
// realign any road at a junction, so then the road doesn't matter.
fn State.replaces(self, order_id: Str, new: Position, worn: Position) -> Bool {
  has_works = @orders.get(order_id) is some(order) and not order.works.is_empty()
  if has_works { new.junction == worn.junction } else { new == worn }
}

// The order has lost a sign that it was to make here, so the township has to look again at the
// removal of any that it was to replace.
pub fn State.revise_removals_at(edit self, order_id: Str, position: Position) {
  claim every key: (Text, Text) {
    if (old @items).row(key) is some(earlier)
        and key.0 == order_id
        and earlier.removes is not none
        and (old self).replaces(order_id, position, earlier.sign.position) {
      @items.row(key) is some(later) and later.is_revision_of(earlier)
    } else {
      @items.row(key) == (old @items).row(key)
    }
  }

  keys = @items.all().under(order_id).keys()
  for done, key in keys {
    invariant every other: (Text, Text) {
      if (old @items).row(other) is some(earlier)
          and keys[..done].has(other)
          and earlier.removes is not none
          and (old self).replaces(order_id, position, earlier.sign.position) {
        @items.row(other) is some(later) and later.is_revision_of(earlier)
      } else {
        @items.row(other) == (old @items).row(other)
      }
    }

    var item = @items.get(key) else panic("the key is from this table")
    if item.removes is none or not @replaces(order_id, position, item.sign.position) { continue }
    item.revise()
    @items.put(key, item)
  }
}

// Does the order's works, takes down its old signs, and puts up its new ones, each under its item's
// id. Those are already on the planned map, so they go up after the others are carried.
fn State.carry_out(edit self, order_id: Str) {
  claim if @orders.row(order_id) is some(order) { @has_works_done(old self, order.works.value) }
  claim @keeps_other_signs(old self, order_id)

  if @orders.get(order_id) is some(order) and not order.works.is_empty() {
    @redraw(order.works.done_on(@road_map()))
  }

  spec carried = @signs
  for (item_id, item) in @items_of(order_id) {
    invariant every id: Text {
      @signs.row(id) is none
        or @signs.row(id) == carried.row(id)
        or @signs.row(id)?.order_id == order_id
    }

    match item.removes {
      some(sign_id) => @signs.remove(sign_id)
      none => @signs.put(item_id, Standing { sign: item.sign, order_id })
    }
  }
}

// The map and the signs as they'd be if this order were released now, and no other. Its works
// mustn't be outdated.
pub fn State.dry_run(self, order_id: Str) -> State {
  var after = copy self
  after.carry_out(order_id)
  after
}

pub fn State.has_new_problems(self, before: State) -> Bool {
  claim result or @layout().world().is_no_worse_than(before.layout().world())

  not @layout().problems_since(before.layout(), at => @carried_from(before, at)).is_empty()
}

pub fn State.require_no_new_problems(self, before: State) {
  if @has_new_problems(before) {
    fail error.conflict("The order's problems have to be corrected first.", code: "has_problems")
  }
}

// A decision counts only while the road belongs to the township that made it.
pub fn State.status_of(self, order_id: Str, item: Item) -> Status {
  township = @township_of(order_id, item) else return :obsolete
  if item.removes is some(sign_id) and not @signs.has(sign_id) { return :obsolete }
  decision = item.decision else return :pending
  if decision.township != township { return :pending }
  if decision.verdict is :approved { :approved } else { :rejected }
}

pub fn State.release(edit self, order_id: Str, now: Moment) {
  @require_open(order_id)
  @require_current_works(order_id)
  @require_approvals(order_id)
  before = copy self
  @put_into_effect(order_id, now)

  // The map or the other signs may have changed since the townships approved. A failure undoes the
  // release.
  @require_no_new_problems(before)
}

fn State.require_approvals(self, order_id: Str) {
  claim every key: (Text, Text) {
    if succeeds and key.0 == order_id and @items.row(key) is some(item) {
      @status_of(order_id, item) is :approved
    }
  }

  items = @items.all().under(order_id).values()
  if items.is_empty() {
    fail error.conflict("The order has no items.", code: "empty_order")
  }

  if not items.all(item => @status_of(order_id, item) is :approved) {
    fail error.conflict("Every item has to be approved first.", code: "not_approved")
  }
}

// The order is marked as released before the open ones take its map, so it keeps the old names.
fn State.put_into_effect(edit self, order_id: Str, now: Moment) {
  claim @orders.differs_only_at(old @orders, order_id)
  claim if (old @orders).row(order_id) is some(order) {
    @orders.row(order_id) is some(released)
      and identical(released, Order { ..order, released_at: now })
      and @has_works_done(old self, order.works.value)
  }

  claim every key: (Text, Text) {
    @follows_map(old self, key.0, (old @items).row(key), @items.row(key))
  }

  claim @keeps_other_signs(old self, order_id)

  before = copy self
  order = @orders.get(order_id) else panic("the order was found")
  @carry_out(order_id)
  @orders.put(order_id, Order { ..order, released_at: now })
  if not order.works.is_empty() { @revise_moved_items(before) }
}

pub State is saved_state.Stored {
  keeps_members = true

  // This also runs after every change, so no route can forget to renew a version.
  fn add_to_change(before: State, edit after: State, edit tx: Tx) {
    if not after.has_map_of(before) { after.map_version = tx.new_id() }
    after.count_turnovers(before)
  }

  // This runs after every change, whichever route made it. If a rule is broken, nothing is saved.
  fn rules(before: State, after: State, edit tx: Tx) {
    // A new table won't compile until it's listed here.
    State {
      roles: _,
      roads: _,
      places: _,
      signs,
      orders: _,
      items: _,
      turnovers: _,
      map_version: _,
    } = after

    tx.guard_rule(
      "only the administrator appoints people",
      invariants.admin_appoints(before, after, tx),
    )

    by_clerk = tx.keeps_rule(
      "only a clerk changes the map or the signs",
      invariants.clerk_changes_layout(before, after, tx),
    )
    proved require by_clerk

    township_decides = tx.keeps_rule(
      "only a road's township decides on its signs",
      invariants.township_decides(before, after, tx),
    )
    proved require township_decides

    clerk_edits =
      tx.keeps_rule("only a clerk edits orders", invariants.clerk_edits_orders(before, after, tx))
    proved require clerk_edits

    change_cancels = tx.keeps_rule(
      "a changed sign has a new revision and no approval",
      invariants.change_cancels_approval(before, after),
    )
    proved require change_cancels

    move_cancels = tx.keeps_rule(
      "a sign that the map moves has a new revision and no approval",
      invariants.move_cancels_approval(before, after),
    )
    proved require move_cancels

    works_cancel = tx.keeps_rule(
      "changed works give each item a new revision and no approval",
      invariants.changed_works_cancel_approvals(before, after),
    )
    proved require works_cancel

    loss_cancels = tx.keeps_rule(
      "a removal that loses a replacement has a new revision and no approval",
      invariants.lost_replacement_cancels_approval(before, after),
    )
    proved require loss_cancels

    is_approved =
      tx.keeps_rule("a release needs every approval", invariants.release_is_approved(before, after))
    proved require is_approved

    is_final =
      tx.keeps_rule("a released order never changes", invariants.release_is_final(before, after))
    proved require is_final

    tx.guard_rule("an order is released whole", invariants.release_is_whole(before, after))
    tx.guard_rule(
      "a released sign comes down only by an order",
      invariants.removal_is_ordered(before, after),
    )
    tx.guard_rule(
      "a release removes only the signs that it lists",
      invariants.release_removes_only_listed(before, after),
    )
    tx.guard_rule(
      "released signs lead to their places",
      invariants.released_signs_lead_there(before, after),
    )

    signs_stay =
      tx.keeps_rule("a carried sign stays put", invariants.standing_signs_stay_put(before, after))
    proved require signs_stay

    items_stay = tx.keeps_rule("a carried sign stays put", invariants.items_stay_put(before, after))
    proved require items_stay

    tx.guard_rule("no standing sign leaves the map", invariants.signs_stay_on_map(before, after))

    works_wait = tx.keeps_rule(
      "works reach the map only at their release, and undo no later change",
      invariants.works_wait_for_release(before, after),
    )
    proved require works_wait

    // Running this would follow every sign once more, while other writers wait. So it's proved
    // instead, and only runs on a change that skips the proofs, as those in the tests do.
    if tx.skips_proof {
      tx.guard_rule("a release adds no problem", invariants.release_adds_no_problem(before, after))
    } else {
      // The release was checked before `add_to_change` renewed the versions.
      proved require invariants.release_adds_no_problem(before, State {
        ..after,
        turnovers: before.turnovers,
        map_version: before.map_version,
      })
    }

    // A check follows every sign, so this bounds how long one takes.
    tx.guard_rule(
      "the signs are limited",
      signs.size() <= 2_000,
      message: "There can be up to 2,000 signs.",
    )
  }
}
