// Runs the built server at its limits, from the map to a release, and then kills it. The map is one
// highway in ten stretches, each as long as a trip may be. The signs at the start of a stretch name
// the places at its end.
import exec
import json
import /src/names { Name }
import /src/road_map { Miles, Position, Road, RoadEnd, RoadMap }
import /src/sign { Line, Sign }
import ./built { Report, WorkList, place_order, send, start, timed }

const road_count = 5_000
const stretch_count = 10
const place_count = 2_000
const sign_count = 2_000
const item_count = 200

fn name(kind: Str, number: Int) -> Name { "{kind} {number}".pad_end(80, '.') }

fn highway() -> RoadMap {
  var map = RoadMap { roads: Map(), places: Map() }
  for i in 0..road_count {
    map.roads[name("road", i)] = Road {
      township: "Elm",
      miles: 1,
      from: RoadEnd { junction: name("junction", i), leaves: :e },
      to: RoadEnd { junction: name("junction", i + 1), leaves: :w },
    }
  }

  for i in 0..place_count {
    map.places[name("place", i)] = name("junction", end_of(i % stretch_count) - i / stretch_count)
  }

  map
}

fn end_of(stretch: Int) -> Int { (stretch + 1) * road_count / stretch_count }

fn numbered_sign(number: Int) -> Sign {
  stretch = number % stretch_count
  road = end_of(stretch - 1) + number / stretch_count
  lines = List.filled_by(8, i => {
    miles = end_of(stretch) - i - (road + 1)
    Line {
      place: name("place", stretch + i * stretch_count),
      arrow: :ahead,
      miles: Miles.units(100 * miles),
    }
  })

  Sign {
    position: Position { road: name("road", road), junction: name("junction", road + 1) },
    lines,
  }
}

fn main() {
  var server = start()
  (clerk, official) = built.staff()

  timed("map", () => { _ = send(clerk, "PUT", "/map", json.encode(highway())) })
  timed("existing signs", () => {
    for number in item_count..sign_count { _ = built.record(clerk, numbered_sign(number)) }
  })

  made = List.filled_by(item_count, numbered_sign)
  order = place_order(clerk, made: made)
  timed("check", () => {
    if clerk.get_json<Report>("/orders/{order.id}/problems").problem_count != 0 {
      panic("good signs have problems")
    }
  })

  timed("approvals", () => {
    for item in order.items {
      _ = send(official, "POST", "/orders/{order.id}/items/{item.id}/approval", `{"revision":1}`)
    }
  })

  // The same signs again, to compare one call with all of those.
  built.approve_share(official, place_order(clerk, made: made).id)

  timed("release", () => { _ = send(clerk, "POST", "/orders/{order.id}/release", "") })

  timed("map again", () => { _ = send(clerk, "PUT", "/map", json.encode(highway())) })
  timed("lists", () => {
    _ = clerk.get("/problems")
    _ = clerk.get("/signs?limit=200")
    _ = clerk.get("/orders?limit=200")
  })

  _ = exec.stop(server, :kill, 0s)
  server = start()
  if clerk.get_json<WorkList>("/orders/{order.id}/release").make != order.items {
    panic("the release is lost")
  }

  if clerk.get_json<RoadMap>("/map") != highway() { panic("the map is lost") }
  built.stop(server)
}
