// How a network's numbers stand for the names on its map.
part of network

pub spec fn Network.numbers(self, map: RoadMap) -> Bool {
  opaque
  @has_only_roads_of(map)
    and (every position: Position {
      if end_ahead(map, position) is not none { @approach_numbers.has(position) }
    })
    and (every place, junction in map.places {
      @junction_numbers.get(junction) is some(number)
        and @place_junctions.get(place_key(place)) == number
    })
    and (every key, _ in @place_junctions {
      any place, _ in map.places { place_key(place) == key }
    })
}

spec fn Network.has_only_roads_of(self, map: RoadMap) -> Bool {
  @numbers_junctions() and @numbers_approaches(map) and @lists_exits(map)
}

spec fn Network.numbers_junctions(self) -> Bool {
  every name, number in @junction_numbers {
    number < @exits.size
      and every other, same in @junction_numbers { same != number or other == name }
  }
}

spec fn Network.numbers_approaches(self, map: RoadMap) -> Bool {
  (every position, number in @approach_numbers { @approaches.get(number)?.position == position })
    and every number, approach in @approaches {
      @approach_numbers.get(approach.position) == number
        and @junction_numbers.get(approach.position.junction) == approach.junction
        and map.roads.get(approach.position.road)?.miles == approach.miles
        and end_ahead(map, approach.position) is some(ahead)
        and approach.heading == ahead.leaves.opposite()
        and end_behind(map, approach.position) is some(behind)
        and behind.junction != ahead.junction
        and @junction_numbers.get(behind.junction) is some(start)
        and @exits.get(start) is some(exits)
        and exits.has(Exit { direction: behind.leaves, approach: number })
    }
}

spec fn Network.lists_exits(self, map: RoadMap) -> Bool {
  every junction, exits in @exits {
    every i, exit in exits {
      (every j in 0..i { exits[j].direction != exit.direction })
        and @approaches.get(exit.approach) is some(approach)
        and end_behind(map, approach.position) is some(behind)
        and @junction_numbers.get(behind.junction) == junction
        and behind.leaves == exit.direction
    }
  }
}

spec fn has_road(map: RoadMap, name: Name, miles: Distance, from: RoadEnd, to: RoadEnd) -> Bool {
  road = map.roads.get(name) else return false
  road.miles == miles
    and from.junction != to.junction
    and ((road.from == from and road.to == to) or (road.from == to and road.to == from))
}

// `turn` finds the road that an arrow means, if there is one, and no other.
pub proof fn turn_is_right(
  network: Network,
  map: RoadMap,
  from: Size,
  arrow: Arrow,
  next: Position,
) {
  require network.numbers(map), from < network.approaches.size
  claim if network.turn(from, arrow) is some(onto) { onto < network.approaches.size }
  claim driving.turns_onto(map, network.approaches[from].position, arrow, next)
    == (network.turn(from, arrow) is some(onto) and network.approach_at(next) == onto)

  spec here = network.approaches[from]
  spec exits = network.exits[here.junction]
  if end_ahead(map, here.position) is some(behind) {
    prove here.heading.opposite() == behind.leaves by { cases behind.leaves }
    prove every way: Direction {
      (way == here.heading.turned(arrow))
        == (driving.bearing(way) == (driving.bearing(behind.leaves) + driving.angle(arrow)) % 360)
    } by {
      arrows_match_bearings(behind.leaves, arrow, way)
    }

    arrows_match_bearings(behind.leaves, arrow, behind.leaves)
    ways_on_are_exits(network, map, from, next)
    if exits.size == 2 {
      prove every way: Position {
        if driving.is_way_on(map, here.position, way)
            and driving.is_way_on(map, here.position, next) {
          way == next
        }
      } by {
        ways_on_are_exits(network, map, from, way)
      }
    }

    has_another_way_on(network, map, from, next)
  }
}

proof fn arrows_match_bearings(behind: Direction, arrow: Arrow, way: Direction) {
  claim behind.opposite().opposite() == behind
  claim behind.opposite().turned(arrow) != behind
  claim (way == behind.opposite().turned(arrow))
    == (driving.bearing(way) == (driving.bearing(behind) + driving.angle(arrow)) % 360)
}

// An approach has an exit at the junction behind it, and no other exit there goes the same way.
proof fn leaves_by_exit(network: Network, map: RoadMap, number: Size) {
  require network.has_only_roads_of(map), number < network.approaches.size
  claim end_behind(map, network.approaches[number].position) is some(behind)
    and network.junction_numbers.get(behind.junction) is some(start)
    and network.exits.get(start) is some(exits)
    and (any exit in exits { exit.direction == behind.leaves and exit.approach == number })
    and every exit in exits {
      (exit.direction == behind.leaves) == (exit.approach == number)
    }
}

// The ways on are the junction's exits, but for the one that leads back.
proof fn ways_on_are_exits(network: Network, map: RoadMap, from: Size, next: Position) {
  require network.numbers(map), from < network.approaches.size

  spec here = network.approaches[from]
  spec backward = end_ahead(map, here.position)?.leaves
  claim here.junction < network.exits.size
  claim any exit in network.exits[here.junction] { exit.direction == backward }
  claim driving.is_way_on(map, here.position, next) == any exit in network.exits[here.junction] {
    network.approach_at(next) == exit.approach and exit.direction != backward
  }

  if end_behind(map, here.position) is some(start) {
    spec back = Position { road: here.position.road, junction: start.junction }
    prove end_behind(map, back) == end_ahead(map, here.position)
    prove end_ahead(map, back) is not none
    if network.approach_at(back) is some(number) { leaves_by_exit(network, map, number) }
  }

  prove (end_ahead(map, next) is none) == (end_behind(map, next) is none)
  if network.approach_at(next) is some(number) { leaves_by_exit(network, map, number) }
}

// Unless just two roads meet, a driver who has one way on has another.
proof fn has_another_way_on(network: Network, map: RoadMap, from: Size, next: Position) {
  require network.numbers(map), from < network.approaches.size

  spec here = network.approaches[from]
  claim here.junction < network.exits.size
  claim if driving.is_way_on(map, here.position, next) and network.exits[here.junction].size != 2 {
    any way: Position { driving.is_way_on(map, here.position, way) and way != next }
  }

  ways_on_are_exits(network, map, from, next)
  spec exits = network.exits[here.junction]

  // Of any three exits, at most one leads back, and at most one is `next`.
  if exits.size > 2 {
    ways_on_are_exits(network, map, from, network.approaches[exits[0].approach].position)
    ways_on_are_exits(network, map, from, network.approaches[exits[1].approach].position)
    ways_on_are_exits(network, map, from, network.approaches[exits[2].approach].position)
  }
}

// An approach stands for one position on the map, and has its road's length.
pub proof fn approach_is_right(network: Network, map: RoadMap, position: Position, number: Size) {
  require network.numbers(map)
  claim (network.approach_at(position) is none) == (end_ahead(map, position) is none)
  claim (network.approach_at(position) == number)
    == (network.approaches.get(number)?.position == position)
  claim if network.approach_at(position) == number {
    network.approaches.get(number)?.miles == map.roads.get(position.road)?.miles
  }
}

pub proof fn junctions_are_right(
  network: Network,
  map: RoadMap,
  one: Size,
  other: Size,
  place: Text,
) {
  require network.numbers(map), one < network.approaches.size, other < network.approaches.size

  spec here = network.approaches[one]
  spec there = network.approaches[other]
  claim (here.junction == there.junction) == (here.position.junction == there.position.junction)
  claim (network.goal_of(place) == here.junction)
    == driving.is_at(map, place, here.position.junction)
}
