// Runs the largest orders on heaviest.stet's map, where no old sign names a place that the map has.
// One order is warned of every sign, and another loses the replacement of all its removals. Then a
// map would lose every sign.
import json
import web
import /src/sign { Line, Sign }
import ./built { place_order, send, timed }
import ./heaviest { name, numbered_sign, sign_count, trip_length }

const item_count = 200

data Warning { sign: Text, places: List<Text> }
data Checked is json.Json { problem_count: Int, warnings: List<Warning> }
data Item { revision: Int, status: Text }
data Shown is json.Json { items: List<Item> }

// The first `item_count` are at the start of the longest trip, and the rest are spread along it.
fn unreadable_sign(number: Int) -> Sign {
  road = if number < item_count { 0 } else { number % (trip_length - 1) }
  lines = List.filled_by(8, i => {
    Line { place: name("nowhere", 8 * number + i), arrow: :ahead, miles: 1 }
  })

  Sign { position: numbered_sign(number, road, 1).position, lines }
}

fn new_sign(number: Int) -> Sign { numbered_sign(number, 0, 499) }

fn warn_of_every_sign(clerk: web.Client, ids: List<Text>) {
  order = place_order(clerk, made: List.filled_by(item_count, new_sign))
  timed("warnings", () => {
    reply = built.get(clerk, "/orders/{order.id}/problems")
    Checked { problem_count, warnings } = json.decode<Checked>(reply)
    if problem_count != 0 { panic("a good sign is refused") }
    if warnings.map(found => found.sign) != ids or warnings.any(found => found.places.size != 8) {
      panic("a warning is missing")
    }
  })

  timed("cancel", () => { _ = send(clerk, "DELETE", "/orders/{order.id}", "") })
}

fn lose_replacements(clerk: web.Client, official: web.Client, ids: List<Text>) {
  removals = ids[..item_count - 2]
  order = place_order(clerk, removals, made: [new_sign(0), new_sign(1)])
  for round, replacement in order.items[removals.size..] {
    built.reject_all(official, order.id, order.items[..removals.size], revision: round + 1)
    path: Url = "/orders/{order.id}/items/{replacement.id}"
    if round == 0 {
      timed("move", () => {
        _ = send(clerk, "PUT", path, json.encode(numbered_sign(0, 1, 498)))
      })
    } else {
      timed("drop", () => { _ = send(clerk, "DELETE", path, "") })
    }

    items = clerk.get_json<Shown>("/orders/{order.id}").items
    if items[..removals.size].any(item => item != Item { revision: round + 2, status: "pending" }) {
      panic("a removal keeps its decision")
    }
  }
}

data OffMap is json.Json { error: Text, signs: List<Text> }

// Sends back a copy of the map, with its version, in which every junction is renamed.
fn lose_every_sign(clerk: web.Client, ids: List<Text>) {
  shown = clerk.request("/map", web.Request { timeout: 60s })
  body = shown.text().replace(`"junction `, `"crossing `)
  timed("off the map", () => {
    put = web.Request { method: "PUT", body: :bytes("application/json", body), timeout: 60s }
    :response(reply) = clerk.send("/map", put) else panic("there's no reply")
    if json.decode<OffMap>(reply.body) != OffMap { error: "signs_off_map", signs: ids } {
      panic("a lost sign isn't listed")
    }
  })
}

fn main() {
  server = built.start()
  (clerk, official) = built.staff()
  _ = send(clerk, "PUT", "/map", json.encode(heaviest.highway()))
  ids = List.filled_by(sign_count, number => built.record(clerk, unreadable_sign(number)))

  warn_of_every_sign(clerk, ids)
  lose_replacements(clerk, official, ids)
  lose_every_sign(clerk, ids)
  built.stop(server)
}
