// What a new map, or new works, may do to a sign or an item.
part of state

spec fn State.can_carry(
  self,
  from: Position,
  side: Direction?,
  works: Works,
  to: Position,
) -> Bool {
  @side_of(from, works) is none
    and to.junction == from.junction
    and side is not none
    and @side_of(to, works) == side
}

// Whether `sign` is `earlier`, which was on this side of its junction, or is that sign carried.
spec fn State.keeps_sign(self, earlier: Sign, side: Direction?, works: Works, sign: Sign) -> Bool {
  sign.lines == earlier.lines
    and (sign.position == earlier.position
      or @can_carry(earlier.position, side, works, sign.position))
}

spec fn State.keeps_standing(self, before: State, was: Standing?, now: Standing?) -> Bool {
  (some(earlier), some(standing)) = (was, now) else return was == now
  standing.order_id == earlier.order_id
    and @keeps_sign(earlier.sign, before.side_of(earlier.sign.position), no_works, standing.sign)
}

// Each standing sign that this order didn't make is where `before` had it, or has been carried.
spec fn State.keeps_other_signs(self, before: State, order_id: Text) -> Bool {
  every id: Text {
    @signs.row(id) is none
      or @signs.row(id)?.order_id == order_id
      or @keeps_standing(before, before.signs.row(id), @signs.row(id))
  }
}

spec fn State.follows_map(self, before: State, order_id: Text, was: Item?, now: Item?) -> Bool {
  (some(earlier), some(item)) = (was, now) else return was == now
  works = @works_under(order_id, earlier).value
  side = before.side_of(earlier.sign.position, works)
  if @orders.row(order_id)?.released_at is not none
      or @side_of(earlier.sign.position, works) == side {
    return item == earlier
  }

  item.is_revision_of(Item { ..earlier, sign: item.sign })
    and @keeps_sign(earlier.sign, side, works, item.sign)
}

spec fn State.follows_works(
  self,
  earlier_works: Works,
  works: Works,
  was: Item?,
  now: Item?,
) -> Bool {
  (some(earlier), some(item)) = (was, now) else return was == now
  if earlier.removes is not none { return item.is_revision_of(earlier) }
  item.is_revision_of(Item { ..earlier, sign: item.sign })
    and @keeps_sign(earlier.sign, @side_of(earlier.sign.position, earlier_works), works, item.sign)
}

// Whether the map has the works' roads, places and junctions just as their baseline does.
spec fn State.matches_baseline(self, works: Works, baseline: Baseline) -> Bool {
  (every name: Name {
    not works.names_road(name) or @roads.row(name) == baseline.roads.get(name)
  })
    and (every junction, was_on_map in baseline.junctions { @has_junction(junction) == was_on_map })
    and every place: Name {
      not works.places.has(place) or @places.row(place) == baseline.places.get(place)
    }
}

// Whether the map is `before`'s with these works done.
spec fn State.has_works_done(self, before: State, works: Works) -> Bool {
  (every name: Name { @roads.row(name) == before.road(name, works) }) and every place: Name {
    @places.row(place)
      == if works.places.has(place) { works.places.get(place) } else { before.places.row(place) }
  }
}
