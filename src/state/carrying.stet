// What a new map, or new works, does to the standing signs and to the open orders' items.
part of state

pub fn State.replace_map(edit self, map: RoadMap) {
  before = copy self
  @redraw(map)
  @revise_moved_items(before)
}

// Replaces the map and carries the standing signs, but leaves the orders as they are.
fn State.redraw(edit self, map: RoadMap) {
  claim every name: Name { @roads.row(name) == map.roads.get(name) }
  claim every place: Name { @places.row(place) == map.places.get(place) }
  claim every id: Text {
    @keeps_standing(old self, (old @signs).row(id), @signs.row(id))
  }

  before = copy self
  _ = @roads.remove_range(:all)
  _ = @places.remove_range(:all)
  for name, road in map.roads { @roads.put(name, road) }
  for place, junction in map.places { @places.put(place, junction) }
  @carry_signs(before)
}

fn State.carry_signs(edit self, before: State) {
  claim every id: Text {
    @keeps_standing(before, (old @signs).row(id), @signs.row(id))
  }

  for id in @signs.all().keys() {
    var standing = @signs.get(id) else panic("the key is from this table")
    position = @carried_from(before, standing.sign.position)
    if position == standing.sign.position { continue }
    standing.sign.position = position
    @signs.put(id, standing)
  }
}

pub fn State.carried_from(self, before: State, position: Position) -> Position {
  @carried(position, before.side_of(position))
}

// Returns where a sign stands now, if the last map had it at `position`, on this side of its
// junction. It stays on its road while that's at the junction, or if no other takes its place.
fn State.carried(self, position: Position, side: Direction?, works: Works = no_works) -> Position {
  claim result == position or @can_carry(position, side, works, result)
  claim every to: Position {
    not @can_carry(position, side, works, to) or result != position
  }

  if @side_of(position, works) is not none { return position }
  end = RoadEnd { junction: position.junction, leaves: side else return position }
  Position { ..position, road: @road_at(end, works) else position.road }
}

// Returns the ids of the standing signs that were on `before`'s map and aren't on this one.
pub fn State.signs_taken_off(self, before: State) -> List<Text> {
  claim every id: Text {
    result.has(id)
      == (before.signs.row(id) is some(earlier)
        and @signs.row(id) is some(standing)
        and before.side_of(earlier.sign.position) is not none
        and @side_of(standing.sign.position) is none)
  }

  @signs.all().keys().filter(id => {
    (some(earlier), some(standing)) = (before.signs.get(id), @signs.get(id)) else return false
    @side_of(standing.sign.position) is none and before.side_of(earlier.sign.position) is not none
  })
}

// A sign that's now on another side of its junction, or on another road, isn't where its township
// saw it.
fn State.revise_moved_items(edit self, before: State) {
  claim every key: (Text, Text) {
    (old self).follows_map(before, key.0, (old @items).row(key), @items.row(key))
  }

  keys = @items.all().keys()
  for done, key in keys {
    invariant every other: (Text, Text) {
      if keys[..done].has(other) {
        (old self).follows_map(before, other.0, (old @items).row(other), @items.row(other))
      } else {
        @items.row(other) == (old @items).row(other)
      }
    }

    if @orders.get(key.0)?.released_at is not none { continue }
    var item = @items.get(key) else panic("the key is from this table")
    works = @works_under(key.0, item)
    side = before.side_of(item.sign.position, works.value)
    if @side_of(item.sign.position, works.value) == side { continue }
    item.sign.position = @carried(item.sign.position, side, works.value)
    item.revise()
    @items.put(key, item)
  }
}

// The townships decided on the items along with the earlier works.
fn State.revise_for_works(edit self, order_id: Str, earlier: Works, works: Works) {
  claim every key: (Text, Text) {
    if key.0 == order_id {
      (old self).follows_works(earlier, works, (old @items).row(key), @items.row(key))
    } else {
      @items.row(key) == (old @items).row(key)
    }
  }

  keys = @items.all().under(order_id).keys()
  for done, key in keys {
    invariant every other: (Text, Text) {
      if keys[..done].has(other) {
        (old self).follows_works(earlier, works, (old @items).row(other), @items.row(other))
      } else {
        @items.row(other) == (old @items).row(other)
      }
    }

    var item = @items.get(key) else panic("the key is from this table")
    if item.removes is none {
      item.sign.position =
        @carried(item.sign.position, @side_of(item.sign.position, earlier), works)
    }

    item.revise()
    @items.put(key, item)
  }
}
