// Saving an order's works, and finding out later whether the map has outdated them.
part of state

pub fn State.save_works(edit self, order_id: Str, works: Works) {
  @require_open(order_id)
  map = @road_map()
  map_checks.require_good_works(works, map)
  earlier = error.found(@orders.get(order_id)).works
  if works != earlier.value { @revise_for_works(order_id, earlier.value, works) }
  baseline = Frozen.of(@baseline_for(works, map))
  _ = @orders.update(order_id, order => {
    order.works = Frozen.of(works)
    order.baseline = baseline
  })
}

// `map` is this state's, which the caller already has.
inline fn State.baseline_for(self, works: Works, map: RoadMap) -> Baseline {
  RoadMap { roads, places } = works.named_in(map)
  Baseline { roads, places, junctions: @junctions_on_map(works) }
}

fn State.junctions_on_map(self, works: Works) -> Map<Name, Bool> {
  claim every junction, is_on_map in result { is_on_map == @has_junction(junction) }
  claim every _, road in works.roads {
    result.has(road.from.junction) and result.has(road.to.junction)
  }

  claim every _, junction in works.places { result.has(junction) }

  var found = Map<Name, Bool>()
  for junction in works.junctions() { found[junction] = @has_junction(junction) }
  found
}

pub fn State.require_current_works(self, order_id: Str) {
  claim if succeeds {
    @orders.row(order_id) is some(order)
      and @matches_baseline(order.works.value, order.baseline.value)
      and every name in order.works.close { not order.works.roads.has(name) }
  }

  Order { works, baseline, .. } = error.found(@orders.get(order_id))
  if @change_since(works.value, baseline.value) is some(change) { fail outdated(change) }
  if works.is_empty() { return }
  map_checks.require_good_works(works.value, @road_map()) catch _ { fail outdated(:other) }
}

type MapChange = junction_left(Name) | junction_came(Name) | other

// Returns a way in which the map differs from the works' baseline. A junction comes first, since
// the refusal names it.
fn State.change_since(self, works: Works, baseline: Baseline) -> MapChange? {
  claim result is not none or @matches_baseline(works, baseline)

  for junction, was_on_map in baseline.junctions {
    if @has_junction(junction) == was_on_map { continue }
    return if was_on_map { :junction_left(junction) } else { :junction_came(junction) }
  }

  if @has_roads_and_places_of(works, baseline) { none } else { :other }
}

// `invariants.is_at_baseline` checks this, so the two share no code.
fn State.has_roads_and_places_of(self, works: Works, baseline: Baseline) -> Bool {
  claim if result {
    every name: Name {
      not works.names_road(name) or @roads.row(name) == baseline.roads.get(name)
    }
  }

  claim if result {
    every place, _ in works.places { @places.row(place) == baseline.places.get(place) }
  }

  works.roads.all((name, _) => @roads.get(name) == baseline.roads.get(name))
    and works.close.all(name => @roads.get(name) == baseline.roads.get(name))
    and works.places.all((place, _) => @places.get(place) == baseline.places.get(place))
}

fn outdated(change: MapChange) -> error.Error {
  failure = error.conflict(
    "The map has changed under the order's works. Look at them, and save them again.",
    code: "works_outdated",
  )

  moved = match change {
    :junction_left(junction) => "{junction} has left"
    :junction_came(junction) => "{junction} has come onto"
    :other => return failure
  }

  refusals.with_message(
    failure,
    "The junction {moved} the map. Look at the order's works, and save them again.",
  )
}
