// A road map that has been checked and numbered, so that a trip looks up no names.
part proofs/network

import ./driving { end_ahead, end_behind }
import ./road_map { Arrow, Direction, Distance, Miles, Position, Road, RoadEnd, RoadMap }
import ./names { Name }
import ./place_keys { place_key }

// One direction of a road. It ends at `junction`, where the driver faces `heading`.
pub data Approach { position: Position, junction: Size, heading: Direction, miles: Distance }

// A way out of a junction, which puts the driver on `approach`.
pub data Exit { direction: Direction, approach: Size }

pub type Network {
  pub readonly approaches: List<Approach> = [],
  pub readonly exits: List<List<Exit>> = [],  // by junction
  approach_numbers: Map<Position, Size> = Map(),
  junction_numbers: Map<Text, Size> = Map(),
  place_junctions: Map<Text, Size> = Map(),  // by `place_key`
}

// Each holds the name of the road or the place that's at fault.
pub type BadMap =
  | circular_road(Text)
  | shared_direction(Text)
  | place_off_map(Text)
  | repeated_place(Text)

pub fn Network.of(map: RoadMap) -> Network {
  claim if succeeds { result.numbers(map) }
  claim if driving.is_good_map(map) { succeeds }

  var network = Network {}
  for name, road in map.roads {
    invariant network.has_only_roads_of(map) and network.place_junctions.is_empty()
    invariant every position: Position {
      network.approach_numbers.has(position)
        == (end_ahead(map, position) is not none and not _rest.has(position.road))
    }

    if road.from.junction == road.to.junction { fail BadMap.circular_road(name) }
    prove end_behind(map, Position { road: name, junction: road.to.junction }) == road.from
    prove end_behind(map, Position { road: name, junction: road.from.junction }) == road.to
    network.add_approach(name, road.miles, road.from, road.to)
    network.add_approach(name, road.miles, road.to, road.from)
  }

  for place, junction in map.places {
    invariant every name, at in map.places {
      if not _rest.has(name) {
        network.junction_numbers.get(at) is some(number)
          and network.place_junctions.get(place_key(name)) == number
      }
    }

    invariant every known, _ in network.place_junctions {
      any name, _ in map.places { not _rest.has(name) and place_key(name) == known }
    }

    key = place_key(place)
    prove every position: Position {
      if end_ahead(map, position)?.junction == junction { network.junction_numbers.has(junction) }
    } by {
      prove network.approach_numbers.has(position)
    }

    if network.place_junctions.has(key) { fail BadMap.repeated_place(place) }
    network.place_junctions[key] =
      network.junction_numbers.get(junction) else fail BadMap.place_off_map(place)
  }

  network
}

fn Network.add_approach(edit self, road: Name, miles: Distance, from: RoadEnd, to: RoadEnd) {
  spec added = Position { road, junction: to.junction }
  claim every map: RoadMap {
    if (old self).has_only_roads_of(map) and has_road(map, road, miles, from, to) {
      if succeeds {
        @has_only_roads_of(map)
      } else {
        any position, _ in old @approach_numbers { end_behind(map, position) == from }
      }
    }
  }

  claim every position: Position {
    if succeeds {
      @approach_numbers.has(position)
        == (position == added or (old @approach_numbers).has(position))
    }
  }

  start = @number_junction(from.junction)
  junction = @number_junction(to.junction)
  if @exits[start].any(exit => exit.direction == from.leaves) { fail BadMap.shared_direction(road) }

  position = Position { road, junction: to.junction }
  @exits[start].push(Exit { direction: from.leaves, approach: @approaches.size })
  @approach_numbers[position] = @approaches.size
  @approaches.push(Approach { position, junction, heading: to.leaves.opposite(), miles })
}

fn Network.number_junction(edit self, name: Str) -> Size {
  if @junction_numbers.get(name) is some(known) { return known }
  number = @exits.size
  @junction_numbers[name] = number
  @exits.push([])
  number
}

pub fn Network.approach_at(self, position: Position) -> Size? { @approach_numbers.get(position) }

// Returns the junction of the place that has this `place_key`.
pub fn Network.goal_of(self, key: Str) -> Size? { @place_junctions.get(key) }

// Returns the approach that a driver is on after obeying `arrow` at the end of `approach`, or none
// if no road goes that way.
pub fn Network.turn(self, approach: Size, arrow: Arrow) -> Size? {
  Approach { junction, heading, .. } = try @approaches.get(approach)
  exits = try @exits.get(junction)

  // Where just two roads meet there's no choice to make, so going straight follows the bend.
  if arrow is :ahead and exits.size == 2 {
    return exits.first_where(exit => exit.direction != heading.opposite())?.approach
  }

  direction = heading.turned(arrow)
  exits.first_where(exit => exit.direction == direction)?.approach
}

pub fn Network.length(self, route: [Size]) -> Miles {
  claim result.units == @hundredths(route)

  var total: Miles = 0
  for approach in route { total += @approaches[approach].miles }

  total
}

// A route's length in hundredths of a mile.
pub spec fn Network.hundredths(self, route: [Size]) -> Int {
  route.sum(approach => @approaches.get(approach)?.miles.units else 0)
}
