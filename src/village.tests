// The map in README.md. Elm has the three roads called Main, and Oak has Mill.
//
//                          mill (Millbrook)
//                           | 2
// farm - 1 - church - 3 - store - 1 - lake
import json
import ./county { road }
import ./road_map { Road, RoadMap }
import ./shop { People }
import ./sign { Sign }

fn map() -> RoadMap {
  RoadMap {
    roads: Map.of_pairs([
      ("Main 1", Road { ..road("farm", "church", :e, 1).1, township: "Elm" }),
      ("Main 2", Road { ..road("church", "store", :e, 3).1, township: "Elm" }),
      ("Main 3", Road { ..road("store", "lake", :e, 1).1, township: "Elm" }),
      ("Mill", Road { ..road("store", "mill", :n, 2).1, township: "Oak" }),
    ]),
    places: Map.of_pairs([("Millbrook", "mill")]),
  }
}

// These two lead from the farm to Millbrook.
pub const at_church: Sign = county.sign("Main 1>church", "Millbrook", :ahead, 5)
pub const at_store: Sign = county.sign("Main 2>store", "Millbrook", :left, 2)

// Runs the scene on a server that has this map, and no signs.
pub fn with_village(scene: fn(People)) {
  shop.with_shop(people => {
    expect people.clerk.put("/map", json.encode(map())).status() == 204
    scene(people)
  })
}
