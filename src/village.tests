// The map in README.md. Elm has the three roads called Main, and Oak has Mill.
//
//                          mill (Millbrook)
//                           | 2
// farm - 1 - church - 3 - store - 1 - lake
import ./county { road }
import ./names { Name }
import ./road_map { Direction, Distance, Road, RoadEnd, RoadMap }
import ./shop { People, Placed }
import ./sign { Sign }
import ./works { Works }

pub fn map() -> RoadMap {
  RoadMap {
    roads: Map.of_pairs([
      ("Main 1", Road { ..road("farm", "church", :e, 1).1, township: "Elm" }),
      ("Main 2", Road { ..road("church", "store", :e, 3).1, township: "Elm" }),
      ("Main 3", Road { ..road("store", "lake", :e, 1).1, township: "Elm" }),
      ("Mill", Road { ..road("store", "mill", :n, 2).1, township: "Oak" }),
    ]),
    places: Map.of_pairs([("Millbrook", "mill")]),
  }
}

// `road_of("Elm", "church e", "barn w", 1)` leaves the church to the east, and the barn to the
// west.
pub fn road_of(township: Name, from: Str, to: Str, miles: Distance) -> Road {
  Road { township, miles, from: road_end(from), to: road_end(to) }
}

fn road_end(text: Str) -> RoadEnd {
  (junction, leaves) = text.cut(' ')
  RoadEnd { junction, leaves: Direction.from_name(leaves else "") else panic("it needs a way") }
}

// This map without the roads in `gone`, and with those in `given`.
pub fn redrawn(gone: [Str], given: [(Name, Road)]) -> RoadMap {
  var changed = map()
  changed.roads.retain((name, _) => not gone.has(name))
  for (name, new) in given { changed.roads[name] = new }
  changed
}

// The same roads and places, with one junction under another name.
pub fn renamed(take changed: RoadMap, was: Name, now: Name) -> RoadMap {
  for _, edit each_road in changed.roads {
    if each_road.from.junction == was { each_road.from.junction = now }
    if each_road.to.junction == was { each_road.to.junction = now }
  }

  for _, edit junction in changed.places {
    if junction == was { junction = now }
  }

  changed
}

// Works that close the roads in `gone`, and give those in `given`.
pub fn works_of(gone: [Name], given: [(Name, Road)]) -> Works {
  Works { roads: Map.of(given, pair => pair), close: Set.of(gone) }
}

// Main 2, under another name.
pub const high: (Name, Road) = ("High", road_of("Elm", "church e", "store w", 3))

// A new road from the church.
pub const lane: (Name, Road) = ("Lane", road_of("Elm", "church s", "homes n", 1))

// Mill, when it leaves the store to the northeast, and the sign that it then needs.
pub const bent_mill: (Name, Road) = ("Mill", road_of("Oak", "store ne", "mill s", 2))
pub const bear_left: Sign = county.sign("Main 2>store", "Millbrook", :bear_left, 2)

// These two lead from the farm to Millbrook.
pub const at_church: Sign = county.sign("Main 1>church", "Millbrook", :ahead, 5)
pub const at_store: Sign = county.sign("Main 2>store", "Millbrook", :left, 2)

// Runs the scene on a server that has this map, and no signs.
pub fn with_village(scene: fn(People)) {
  shop.with_shop(people => {
    expect people.supply(map()).status() == 204
    scene(people)
  })
}

pub fn lakeside_map() -> RoadMap {
  var wider = map()
  wider.places["Lakeside"] = "lake"
  wider
}

// Oak decides on this one, and Elm on the other two.
pub const to_lakeside: Sign = county.sign("Mill>store", "Lakeside", :left, 1)

pub fn three_signs(people: People) -> Placed {
  people.place_order([at_church, at_store, to_lakeside])
}

pub fn with_lakeside(scene: fn(People)) {
  shop.with_shop(people => {
    expect people.supply(lakeside_map()).status() == 204
    scene(people)
  })
}

// The order that released the two signs to Millbrook, and their ids.
pub data Signed { order: Placed, at_church: Text, at_store: Text }

// Runs the scene once they're released.
pub fn with_signed_village(scene: fn(People, Signed)) {
  with_village(people => {
    order = people.approved_by(people.elm, [at_church, at_store])
    released = people.release(order)
    scene(people, Signed {
      order,
      at_church: released.text_at("make.0.id"),
      at_store: released.text_at("make.1.id"),
    })
  })
}
