// Runs the built server at its limits, from the map to a release, and then kills it. The map is one
// highway in ten stretches, each as long as a trip may be. The signs at the start of a stretch name
// the places at its end.
import exec
import json
import settings
import web
import /src/names { Name }
import /src/road_map { Miles, Position, Road, RoadEnd, RoadMap }
import /src/sign { Line, Sign }

const road_count = 5_000
const stretch_count = 10
const place_count = 2_000
const sign_count = 2_000
const item_count = 200

fn name(kind: Str, number: Int) -> Name { "{kind} {number}".pad_end(80, '.') }

fn highway() -> RoadMap {
  var map = RoadMap { roads: Map(), places: Map() }
  for i in 0..road_count {
    map.roads[name("road", i)] = Road {
      township: "Elm",
      miles: 1,
      from: RoadEnd { junction: name("junction", i), leaves: :e },
      to: RoadEnd { junction: name("junction", i + 1), leaves: :w },
    }
  }

  for i in 0..place_count {
    map.places[name("place", i)] = name("junction", end_of(i % stretch_count) - i / stretch_count)
  }

  map
}

fn end_of(stretch: Int) -> Int { (stretch + 1) * road_count / stretch_count }

fn numbered_sign(number: Int) -> Sign {
  stretch = number % stretch_count
  road = end_of(stretch - 1) + number / stretch_count
  lines = List.filled_by(8, i => {
    miles = end_of(stretch) - i - (road + 1)
    Line {
      place: name("place", stretch + i * stretch_count),
      arrow: :ahead,
      miles: Miles.units(100 * miles),
    }
  })

  Sign {
    position: Position { road: name("road", road), junction: name("junction", road + 1) },
    lines,
  }
}

// Starts the server, and waits until it says that it's ready.
fn start() -> exec.Child {
  program = settings.program("PROGRAM") else panic("PROGRAM isn't set")
  options = exec.Start {
    output: :pipe,
    error: :inherit,
    overrides: exec.any_environment(),
    settings: [
      exec.EnvVar { name: "ADMIN_NAME", value: "admin" },
      exec.EnvVar { name: "ADMIN_PASSWORD", value: "a long password" },
    ],
  }

  :started(server) = exec.start(program, options) else panic("the server didn't start")
  if Exec.stream(server, :output)?.next() is none { panic("the server didn't start") }
  server
}

// Fails unless the response is a 2xx.
fn send(client: web.Client, method: Str, path: Url, body: Str) -> web.Response {
  client.request(path, web.Request { method, body: :bytes("application/json", body), timeout: 60s })
}

fn sign_in(path: Url, user: Str) -> web.Client {
  url = settings.url("URL") else panic("URL isn't set")
  var client = web.Client { site: web.site(url) }
  login = json.object().put("name", user).put("password", "a long password").finish()
  reply = send(client, "POST", path, login)
  client.auth = web.bearer_from_secret(json.parse(reply.body).at("token").text(), url)
  client
}

fn timed<E>(label: Literal, work: fn() fails E) {
  began = Clock.monotonic()
  work()
  Log.line("{label}: {Clock.monotonic() - began}")
}

data WithId is json.Json { id: Text }
data Placed is json.Json { id: Text, items: List<WithId> }
data Report is json.Json { problem_count: Int }
data WorkList is json.Json { make: List<WithId> }

fn main() {
  var server = start()
  (admin, clerk, official) =
    (sign_in("/login", "admin"), sign_in("/join", "cleo"), sign_in("/join", "ellen"))
  _ = send(admin, "PUT", "/roles/cleo", `{"role":"clerk"}`)
  _ = send(admin, "PUT", "/roles/ellen", `{"role":"official","township":"Elm"}`)

  timed("map", () => { _ = send(clerk, "PUT", "/map", json.encode(highway())) })
  timed("existing signs", () => {
    for number in item_count..sign_count {
      _ = send(clerk, "POST", "/signs", json.encode(numbered_sign(number)))
    }
  })

  items =
    List.filled_by(item_count, number => json.object().put("make", numbered_sign(number)).finish())
  body = `{"title":"Highway","items":[` + items.join(",") + "]}"
  order = json.decode<Placed>(send(clerk, "POST", "/orders", body).body)
  timed("check", () => {
    if clerk.get_json<Report>("/orders/{order.id}/problems").problem_count != 0 {
      panic("good signs have problems")
    }
  })

  timed("approvals", () => {
    for item in order.items {
      _ = send(official, "POST", "/orders/{order.id}/items/{item.id}/approval", `{"revision":1}`)
    }
  })

  timed("release", () => { _ = send(clerk, "POST", "/orders/{order.id}/release", "") })

  timed("map again", () => { _ = send(clerk, "PUT", "/map", json.encode(highway())) })
  timed("lists", () => {
    _ = clerk.get("/problems")
    _ = clerk.get("/signs?limit=200")
    _ = clerk.get("/orders?limit=200")
  })

  _ = exec.stop(server, :kill, 0s)
  server = start()
  if clerk.get_json<WorkList>("/orders/{order.id}/release").make != order.items {
    panic("the release is lost")
  }

  if clerk.get_json<RoadMap>("/map") != highway() { panic("the map is lost") }
  if exec.stop(server, :term, 10s) is not :exited(0) { panic("the server didn't stop cleanly") }
}
