import ./county { approach }

test "an arrow is relative to the way that the driver faces" {
  roads = county.roads()
  expect roads.turn(approach("ab>b"), :left) == approach("bd>d")
  expect roads.turn(approach("ab>b"), :ahead) == approach("bc>c")
  expect roads.turn(approach("ab>b"), :right) == approach("bs>s")
  expect roads.turn(approach("bc>b"), :right) == approach("bd>d")
  expect roads.turn(approach("ab>b"), :bear_left) is none
}

test "each arrow picks its own road where eight meet" {
  spokes = Map.of(Direction.all, way => county.road("hub", way.name, way, 1))
  star = Network.of(RoadMap { roads: spokes, places: Map() })
  northbound = star.approach_at(county.at("hubs>hub")) else panic("that's a spoke")
  reached = Arrow.all.filter_map(arrow => star.turn(northbound, arrow))
  expect reached.map(next => star.approaches[next].position.junction).join(" ")
    == "sw w nw n ne e se"
}

test "going straight follows a bend, and stops at a T or a dead end" {
  roads = county.roads()
  expect roads.turn(approach("bd>d"), each(:ahead, :right)) == approach("de>e")
  expect roads.turn(approach("bd>d"), :left) is none
  expect roads.turn(approach(each("ce>c", "ch>h")), :ahead) is none
}

test "a place is found whatever its case" {
  roads = county.roads()
  expect roads.goal_of(place_key("MILLBROOK")) == roads.approaches[approach("eg>g")].junction
  expect roads.goal_of(place_key("Milbrook")) is none
}

fn with_road_north(from: Name, to: Name) -> Network {
  (name, road) = county.road(from, to, :n, 1)
  var map = county.map()
  map.roads[name] = road
  Network.of(map)
}

fn with_place(place: Name, junction: Name) -> Network {
  var map = county.map()
  map.places[place] = junction
  Network.of(map)
}

test "a map that's ambiguous or incomplete is refused" {
  expect with_road_north("a", "a") fails :circular_road("aa")
  expect with_road_north("b", "x") fails :shared_direction("bx")
  expect with_road_north("x", "b") fails :shared_direction("xb")
  expect with_place("Nowhere", "x") fails :place_off_map("Nowhere")
  expect with_place("ASHBY", "b") fails :repeated_place("ASHBY")
}
