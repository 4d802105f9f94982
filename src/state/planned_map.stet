// Lookups on the map, either as it is or as an order's works would leave it.
part of state

// Returns the works that an item stands on. A new sign is on its order's planned map, and a removal
// is on the current one.
pub fn State.works_under(self, order_id: Str, item: Item) -> Frozen<Works> {
  if item.removes is none and @orders.get(order_id) is some(order) { return order.works }
  Frozen.of(Works {})
}

// Returns the road that has this name once `works` are done. That needs no whole planned map, and
// has an answer even if they're outdated.
pub fn State.road(self, name: Name, works: Works) -> Road? {
  if works.names_road(name) { works.roads.get(name) } else { @roads.get(name) }
}

fn State.road_at(self, end: RoadEnd, works: Works) -> Name? {
  claim if result is some(name) { @road(name, works)?.side_at(end.junction) == end.leaves }
  claim every name: Name {
    result is not none or @road(name, works)?.side_at(end.junction) != end.leaves
  }

  for name in @roads.all_with_key(it => it.end, (end.junction, end.leaves.name)).keys() {
    if @road(name, works)?.side_at(end.junction) == end.leaves { return name }
  }

  works.road_at(end)
}

// Returns the township that decides on this item, or none if it isn't on its map.
pub fn State.township_of(self, order_id: Str, item: Item) -> Name? {
  position = item.sign.position
  road = try @road(position.road, @works_under(order_id, item).value)
  if road.side_at(position.junction) is none { none } else { road.township }
}

// Returns the side of its junction that this position is on, or none if it isn't on the map.
pub fn State.side_of(self, position: Position, works: Works = no_works) -> Direction? {
  claim every map: RoadMap {
    if map.roads.get(position.road) == @road(position.road, works) {
      result == driving.end_ahead(map, position)?.leaves
    }
  }

  @road(position.road, works)?.side_at(position.junction)
}

pub fn State.require_on_map(self, position: Position, works: Works = no_works) {
  error.check(
    @side_of(position, works) is not none,
    "The map has no such road at that junction.",
    code: "off_map",
  )
}

pub fn State.has_junction(self, junction: Name) -> Bool {
  claim result == any name: Name { @roads.row(name)?.side_at(junction) is not none }

  nearby = @roads.all_by(it => it.end).under(junction).values()
  nearby.any(road => road.side_at(junction) is not none)
}
