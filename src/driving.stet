// What the spec means by following the signs, in terms of the roads and signs as they're stored.
// The check is proved against this, so it calls none of the check's code. Nothing here runs.
import unicode
import ./road_map { Arrow, Direction, Position, RoadEnd, RoadMap }
import ./sign { Line, Sign }

pub spec data World { map: RoadMap, signs: Map<Text, Sign> }

// A driver who's bound for `place` gets there from `from`.
pub spec fn World.leads_there(self, from: Position, place: Str) -> Bool {
  opaque
  any route: List<Position> { @is_trip(from, key_of(place), route) }
}

pub spec fn World.all_lead_there(self, from: Position, lines: [Line]) -> Bool {
  opaque
  every line in lines { @leads_there(from, line.place) }
}

// They get there, and the line's mileage is within half a mile of what they drove.
pub spec fn World.is_good(self, from: Position, line: Line) -> Bool {
  opaque
  any route: List<Position> {
    @is_trip(from, key_of(line.place), route)
      and -50 <= line.miles.units - hundredths(@map, route[1..]) <= 50
  }
}

pub spec fn World.has_only_good_signs(self) -> Bool {
  every _, sign in @signs {
    every line in sign.lines { @is_good(sign.position, line) }
  }
}

// Every new sign is good. An old one that was good still is, and one that led to its place still
// does, even if it has been carried to another road.
pub spec fn World.is_no_worse_than(self, before: World) -> Bool {
  every id, sign in @signs {
    every line in sign.lines { @line_is_no_worse(before, id, sign, line) }
  }
}

pub spec fn World.line_is_no_worse(self, before: World, id: Text, sign: Sign, line: Line) -> Bool {
  earlier = before.signs.get(id) else return @is_good(sign.position, line)
  earlier.lines != sign.lines
    or ((@is_good(sign.position, line) or not before.is_good(earlier.position, line))
      and (@leads_there(sign.position, line.place)
        or not before.leads_there(earlier.position, line.place)))
}

// `route` has the driver's position before each junction, from the first sign to the place.
pub spec fn World.is_trip(self, from: Position, place: Text, route: [Position]) -> Bool {
  opaque
  2 <= route.size <= 500
    and route[0] == from
    and is_at(@map, place, route[route.size - 1].junction)
    and @obeys_signs(place, route)
    and has_no_loop(route)
    and @never_increases(place, route)
}

// The driver never has two lines to choose from, and goes straight where they have none.
pub spec fn World.obeys_signs(self, place: Text, route: [Position]) -> Bool {
  (every i in 0..route.size { @lines_at(route[i], place).size <= 1 }) and every i in 1..route.size {
    turns_onto(
      @map,
      route[i - 1],
      @lines_at(route[i - 1], place).first()?.arrow else :ahead,
      route[i],
    )
  }
}

pub spec fn has_no_loop(route: [Position]) -> Bool {
  every j in 0..route.size {
    every i in 0..j { route[i].junction != route[j].junction }
  }
}

pub spec fn World.never_increases(self, place: Text, route: [Position]) -> Bool {
  every j in 0..route.size {
    every i in 0..j {
      if @lines_at(route[i], place).first() is some(earlier)
          and @lines_at(route[j], place).first() is some(later) {
        later.miles <= earlier.miles
      }
    }
  }
}

pub spec fn World.lines_at(self, position: Position, place: Text) -> [Line] {
  opaque
  lines_for(listed(@signs), position, place)
}

// The length of the roads that these positions are on, in hundredths of a mile.
pub spec fn hundredths(map: RoadMap, route: [Position]) -> Int {
  route.sum(position => map.roads.get(position.road)?.miles.units else 0)
}

// The end of the road that a driver at `position` is about to reach, or none if it's off the map.
pub spec fn end_ahead(map: RoadMap, position: Position) -> RoadEnd? {
  road = try map.roads.get(position.road)
  if road.to.junction == position.junction { return road.to }
  if road.from.junction == position.junction { road.from } else { none }
}

// The end that they came from.
pub spec fn end_behind(map: RoadMap, position: Position) -> RoadEnd? {
  road = try map.roads.get(position.road)
  if road.to.junction == position.junction { return road.from }
  if road.from.junction == position.junction { road.to } else { none }
}

// Whether `next` is on one of the other roads that leave the junction at `from`.
pub spec fn is_way_on(map: RoadMap, from: Position, next: Position) -> Bool {
  next.road != from.road and end_behind(map, next)?.junction == from.junction
}

// Whether `arrow` sends a driver from `from` to `next`. Straight on is the road exactly opposite,
// or the only way on.
pub spec fn turns_onto(map: RoadMap, from: Position, arrow: Arrow, next: Position) -> Bool {
  (some(behind), some(ahead)) = (end_ahead(map, from), end_behind(map, next)) else return false
  is_way_on(map, from, next)
    and (bearing(ahead.leaves) == (bearing(behind.leaves) + angle(arrow)) % 360
      or (arrow is :ahead and every way: Position { not is_way_on(map, from, way) or way == next }))
}

pub spec fn bearing(direction: Direction) -> Int {
  match direction {
    :n => 0
    :ne => 45
    :e => 90
    :se => 135
    :s => 180
    :sw => 225
    :w => 270
    :nw => 315
  }
}

// Measured clockwise from the road behind the driver.
pub spec fn angle(arrow: Arrow) -> Int {
  match arrow {
    :sharp_left => 45
    :left => 90
    :bear_left => 135
    :ahead => 180
    :bear_right => 225
    :right => 270
    :sharp_right => 315
  }
}

// Names that differ only in case have the same key. Below, a place is given by its key.
pub spec fn key_of(name: Str) -> Text { unicode.name_key(name) }

pub spec fn is_at(map: RoadMap, place: Text, junction: Str) -> Bool {
  any name, at in map.places { key_of(name) == place and at == junction }
}

// No road has both ends at one junction, no two leave a junction the same way, and each place is
// named once, at the end of some road.
pub spec fn is_good_map(map: RoadMap) -> Bool {
  (every _, road in map.roads { road.from.junction != road.to.junction })
    and (every one: Position, other: Position {
      if end_behind(map, one) is some(end) and end_behind(map, other) == end { one == other }
    })
    and every place, junction in map.places {
      (any position: Position { end_ahead(map, position)?.junction == junction })
        and every other, _ in map.places { other == place or key_of(other) != key_of(place) }
    }
}

// The lines that a driver who's bound for `place` reads at `position`.
pub spec fn lines_for(signs: [Sign], position: Position, place: Text) -> [Line] {
  signs.flat_map(sign => if sign.position == position { naming(sign.lines, place) } else { [] })
}

pub spec fn naming(lines: [Line], place: Text) -> [Line] {
  lines.filter(line => key_of(line.place) == place)
}

pub spec fn listed(signs: Map<Text, Sign>) -> [Sign] {
  signs.entry_list().map(entry => entry.value)
}
