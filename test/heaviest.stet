// Runs each route that follows the signs on the built server, with signs that are within its limits
// but as slow to check as they can be made. Every trip is nearly as long as one may be. So is every
// name, in the characters that are slowest to compare, and no two lines spell a place the same way.
import json
import /src/names { Name }
import /src/road_map { Distance, Position, Road, RoadEnd, RoadMap }
import /src/sign { Line, Sign }
import ./built { place_order, problem_count, send, timed }

const road_count = 5_000
pub const trip_length = 500
const place_count = 2_000
pub const sign_count = 2_000

// This many signs name every place once between them.
const set_size = place_count / 8

const spellings: List<Text> = ["town", "Town", "tOwn", "toWn", "towN", "TOwn", "ToWn", "TowN"]

// Unicode takes this musical note apart into three characters, to compare it.
pub fn name(kind: Str, number: Int) -> Name {
  start = "{kind} {number}"
  start + "\u{1d160}".repeat(80 - start.size)
}

pub fn highway() -> RoadMap {
  var map = RoadMap { roads: Map(), places: Map() }
  for i in 0..road_count {
    map.roads[name("road", i)] = Road {
      township: "Elm",
      miles: 1,
      from: RoadEnd { junction: name("junction", i), leaves: :e },
      to: RoadEnd { junction: name("junction", i + 1), leaves: :w },
    }
  }

  for i in 0..place_count { map.places[name("TOWN", i)] = name("junction", trip_length) }

  map
}

pub fn numbered_sign(number: Int, road: Int, miles: Distance) -> Sign {
  (spelling, first_place) = (spellings[number / set_size], number % set_size * 8)
  Sign {
    position: Position { road: name("road", road), junction: name("junction", road + 1) },
    lines: List.filled_by(8, i => Line {
      place: name(spelling, first_place + i),
      arrow: :ahead,
      miles,
    }),
  }
}

// The old signs are spread over the first `posts` roads. They all have problems, so an order's
// check follows them both with the order and without it.
pub fn run_every_check(posts: Int) {
  server = built.start()
  (clerk, official) = built.staff()
  _ = send(clerk, "PUT", "/map", json.encode(highway()))

  old_signs = List.filled_by(sign_count - 1, i => numbered_sign(i, i / set_size % posts, 9_000))
  ids = old_signs.map(old_sign => built.record(clerk, old_sign))

  timed("problems", () => {
    if problem_count(clerk, "/problems") != 8 * old_signs.size { panic("a problem is missing") }
  })

  order = place_order(clerk, made: [numbered_sign(0, trip_length - 2, 1)])
  timed("check", () => {
    if problem_count(clerk, "/orders/{order.id}/problems") != 0 { panic("a good sign is refused") }
  })

  approval: Url = "/orders/{order.id}/items/{order.items[0].id}/approval"
  timed("approval", () => { _ = send(official, "POST", approval, `{"revision":1}`) })
  timed("release", () => { _ = send(clerk, "POST", "/orders/{order.id}/release", "") })

  // Now that a sign is released, these are checked too.
  timed("forget", () => { _ = send(clerk, "DELETE", "/signs/{ids[0]}", "") })
  timed("record", () => { _ = send(clerk, "POST", "/signs", json.encode(old_signs[0])) })
  timed("map", () => { _ = send(clerk, "PUT", "/map", json.encode(highway())) })
  built.stop(server)
}

fn main() { run_every_check(posts: sign_count / set_size) }
