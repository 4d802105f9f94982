// Runs the built server on signs that are within its limits, but slow to check. Every trip is
// nearly as long as one may be, and every name is as long, in letters that are slow to compare.
import exec
import json
import /src/names { Name }
import /src/road_map { Distance, Position, Road, RoadEnd, RoadMap }
import /src/sign { Line, Sign }
import ./built { Placed, send, timed }

const trip_length = 500
const place_count = 2_000
const sign_count = 2_000
const signs_per_road = place_count / 8

fn name(kind: Str, number: Int) -> Name {
  start = "{kind} {number}"
  start + "ᾯ".repeat(80 - start.size)
}

// Every place is at its far end.
fn highway() -> RoadMap {
  var map = RoadMap { roads: Map(), places: Map() }
  for i in 0..trip_length {
    map.roads[name("road", i)] = Road {
      township: "Elm",
      miles: 1,
      from: RoadEnd { junction: name("junction", i), leaves: :e },
      to: RoadEnd { junction: name("junction", i + 1), leaves: :w },
    }
  }

  for i in 0..place_count { map.places[name("place", i)] = name("junction", trip_length) }

  map
}

// The signs on each road name every place once between them.
fn numbered_sign(number: Int, miles: Distance) -> Sign {
  (road, first_place) = (number / signs_per_road, number % signs_per_road * 8)
  Sign {
    position: Position { road: name("road", road), junction: name("junction", road + 1) },
    lines: List.filled_by(8, i => Line {
      place: name("place", first_place + i),
      arrow: :ahead,
      miles,
    }),
  }
}

fn main() {
  var server = built.start()
  (clerk, official) = built.staff()
  _ = send(clerk, "PUT", "/map", json.encode(highway()))

  // Their mileages are wrong, so an order's check follows them both with it and without it.
  for number in 0..sign_count - 1 {
    _ = send(clerk, "POST", "/signs", json.encode(numbered_sign(number, 9_000)))
  }

  item = json.object().put("make", numbered_sign(sign_count - 1, 492)).finish()
  body = `{"title":"Highway","items":[` + item + "]}"
  order = json.decode<Placed>(send(clerk, "POST", "/orders", body).body)
  timed("approval", () => {
    _ = send(
      official,
      "POST",
      "/orders/{order.id}/items/{order.items[0].id}/approval",
      `{"revision":1}`,
    )
  })

  timed("release", () => { _ = send(clerk, "POST", "/orders/{order.id}/release", "") })
  if exec.stop(server, :term, 10s) is not :exited(0) { panic("the server didn't stop cleanly") }
}
