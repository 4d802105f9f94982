import ./county { approach }
import ./place_keys { place_key }

// Follows the first of these signs to Millbrook, and returns the junctions and how the trip ended.
fn drive(signs: [(Str, Arrow, Distance)]) -> (Text, End) {
  roads = county.roads()
  var guide = Guide { goal: roads.goal_of(place_key("Millbrook")) else panic("it's on the map") }
  for (position, arrow, miles) in signs { guide.post(approach(position), Pointer { arrow, miles }) }
  trip = follow(roads, guide, approach(signs[0].0))
  (trip.route.map(driven => roads.approaches[driven].position.junction).join(""), trip.end)
}

test "a driver obeys each sign, and goes straight where there's none" {
  expect drive([("ab>b", :left, 6), ("de>e", :left, 1)]) == ("bdeg", :arrived)
  expect drive([("ab>b", :ahead, 7), ("bc>c", :left, 4)]) == ("bceg", :arrived)
}

test "a driver is stranded at a dead end, or at a T with no sign" {
  expect drive([("ab>b", :left, 6)]) == ("bdef", :stranded)
  expect drive([("de>e", :right, 6)]) == ("ec", :stranded)
}

test "an arrow has to point along a road" {
  expect drive([("ab>b", :ahead, 7), ("bc>c", :right, 4)]) == ("bc", :no_road)
}

test "coming back to a junction is a loop, even if the signs would lead out of it" {
  expect drive([("de>e", :right, 9), ("ce>c", :right, 9), ("bc>b", :right, 9)])
    == ("ecbde", :looped)
  expect drive([("ef>e", :left, 9), ("ce>c", :right, 9), ("bc>b", :right, 6), ("de>e", :left, 1)])
    == ("ecbde", :looped)
}

test "a distance may stay the same, but not increase, even at the last junction" {
  expect drive([("ab>b", :left, 6), ("de>e", :left, 6)]) == ("bdeg", :arrived)
  expect drive([("ab>b", :left, 6), ("de>e", :left, 6.01)]) == ("bde", :distance_increases)
  expect drive([("de>e", :left, 1), ("eg>g", :ahead, 2)]) == ("eg", :distance_increases)
}

test "two signs for the place on one approach end the trip" {
  expect drive([("ab>b", :left, 6), ("de>e", :left, 1), ("de>e", :right, 1)])
    == ("bde", :named_twice)
}

test "a trip can have 500 junctions, counting both ends" {
  stretches = List.filled_by(501, i => county.road("j{i}", "j{i + 1}", :e, 1))
  map = road_map.RoadMap {
    roads: Map.of_pairs(stretches),
    places: Map.of_pairs([("Near", "j500"), ("Far", "j501")]),
  }

  highway = Network.of(map)
  for (place, end) in [("Near", End.arrived), ("Far", End.too_far)] {
    guide = Guide { goal: highway.goal_of(place_key(place)) else panic("it's on the map") }
    expect follow(highway, guide, 0).end == end
  }
}
