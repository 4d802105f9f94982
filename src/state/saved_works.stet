// Saving an order's works, and finding out later whether the map has outdated them.
part of state

pub fn State.save_works(edit self, order_id: Str, works: Works) {
  @require_open(order_id)
  map = @road_map()
  map_checks.require_good_works(works, map)
  earlier = error.found(@orders.get(order_id)).works
  if works != earlier.value { @revise_for_works(order_id, earlier.value, works) }
  junctions = @junctions_on_map(works)
  _ = @orders.update(order_id, order => {
    order.works = Frozen.of(works)
    order.site = Frozen.of(works.site_on(map))
    order.junctions = Frozen.of(junctions)
  })
}

fn State.junctions_on_map(self, works: Works) -> Map<Name, Bool> {
  claim every junction, is_on_map in result { is_on_map == @has_junction(junction) }
  claim every _, road in works.roads {
    result.has(road.from.junction) and result.has(road.to.junction)
  }

  claim every _, junction in works.places { result.has(junction) }

  var found = Map<Name, Bool>()
  for junction in works.junctions() { found[junction] = @has_junction(junction) }
  found
}

pub fn State.require_current_works(self, order_id: Str) {
  claim if succeeds {
    @orders.row(order_id) is some(order)
      and @matches_site(order)
      and every name in order.works.close { not order.works.roads.has(name) }
  }

  Order { works, site, junctions, .. } = error.found(@orders.get(order_id))
  for junction, was_on_map in junctions.value {
    if @has_junction(junction) != was_on_map { fail outdated_by(junction, was_on_map) }
  }

  if works.is_empty() { return }
  map = @road_map()
  if works.site_on(map) != site.value { fail outdated() }
  map_checks.require_good_works(works.value, map) catch _ { fail outdated() }
}

fn outdated() -> error.Error {
  error.conflict(
    "The map has changed under the order's works. Look at them, and save them again.",
    code: "works_outdated",
  )
}

fn outdated_by(junction: Name, was_on_map: Bool) -> error.Error {
  moved = if was_on_map { "left" } else { "come onto" }
  refusals.with_message(
    outdated(),
    "The junction {junction} has {moved} the map. Look at the order's works, and save them again.",
  )
}
