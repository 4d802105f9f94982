// A small county for the tests. Each road is named for its junctions. Elm has those that touch b,
// and Oak has the rest.
//
//                          g Millbrook
//                          | 1
//           d ---- 3 ----- e ---- 2 ---- f Fenwick
//           | 2            | 2.5
//   a - 1 - b ---- 3 ----- c ---- 1 ---- h
//   Ashby   | 1
//           s
import ./audit { Layout }
import ./names { Name }
import ./network { Network }
import ./sign { Line, Sign }
import ./road_map { Arrow, Direction, Distance, Position, Road, RoadEnd, RoadMap }

pub fn road(from: Name, to: Name, leaves: Direction, miles: Distance) -> (Name, Road) {
  straight = Road {
    township: if from == "b" or to == "b" { "Elm" } else { "Oak" },
    miles,
    from: RoadEnd { junction: from, leaves },
    to: RoadEnd { junction: to, leaves: leaves.opposite() },
  }

  ("{from}{to}", straight)
}

pub fn map() -> RoadMap {
  RoadMap {
    roads: Map.of_pairs([
      road("a", "b", :e, 1),
      road("b", "c", :e, 3),
      road("b", "d", :n, 2),
      road("b", "s", :s, 1),
      road("c", "e", :n, 2.5),
      road("c", "h", :e, 1),
      road("d", "e", :e, 3),
      road("e", "f", :e, 2),
      road("e", "g", :n, 1),
    ]),
    places: Map.of_pairs([("Ashby", "a"), ("Fenwick", "f"), ("Millbrook", "g")]),
  }
}

pub fn roads() -> Network {
  Network.of(map()) catch _ { panic("the county's map is valid") }
}

// `at("ab>b")` is on the road ab, just before the junction b.
pub fn at(position: Str) -> Position {
  (road_name, junction) = position.cut('>')
  Position { road: road_name, junction: junction else panic("a position has a >") }
}

pub fn approach(position: Str) -> Size {
  roads().approach_at(at(position)) else panic("that isn't in the county")
}

pub fn sign(position: Str, place: Name, arrow: Arrow, miles: Distance) -> Sign {
  Sign { position: at(position), lines: [Line { place, arrow, miles }] }
}

// These two lead from Ashby to Millbrook by way of d. The first is in Elm, and the second in Oak.
pub const first_turn: Sign = sign("ab>b", "Millbrook", :left, 6)
pub const second_turn: Sign = sign("de>e", "Millbrook", :left, 1)

// The county with these signs, whose ids are "0", "1" and so on.
pub fn layout(signs: [Sign]) -> Layout {
  var by_id = Map<Text, Sign>()
  for number, posted in signs { by_id["{number}"] = posted }
  Layout(map(), by_id) catch _ { panic("the county's map is valid") }
}
