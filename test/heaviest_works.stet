// Runs the largest works on heaviest.stet's map. They rename every road and give every place, so
// all the signs, their problems and two full orders' items are carried.
import json
import web
import /src/road_map { RoadMap }
import /src/sign { Sign }
import /src/works { Works }
import ./built { Placed, get, place_order, send, timed }
import ./heaviest { highway, numbered_sign, sign_count, trip_length }

const item_count = 200

data Item { sign: Sign, revision: Int }
data Shown is json.Json { items: List<Item> }

// Each road's name begins with `kind`, in place of "road".
fn renamed_highway(kind: Str) -> RoadMap {
  RoadMap { roads, places } = highway()
  var renamed = RoadMap { roads: Map(), places }
  for i, road in roads.values() { renamed.roads[heaviest.name(kind, i)] = road }
  renamed
}

fn save_works(clerk: web.Client, order: Placed, kind: Str) {
  RoadMap { roads, places } = renamed_highway(kind)
  body = json.encode(Works { roads, places, close: Set.of(highway().roads.keys()) })
  timed("works", () => { _ = send(clerk, "PUT", "/orders/{order.id}/works", body) })
}

fn new_sign(number: Int) -> Sign { numbered_sign(number, trip_length - 2, 1) }

fn require_items(clerk: web.Client, order: Placed, kind: Str, revision: Int) {
  items = json.decode<Shown>(get(clerk, "/orders/{order.id}")).items
  if items.any(item => item.revision != revision or not item.sign.position.road.starts_with(kind)) {
    panic("an item isn't carried once")
  }
}

fn lose_replacement(clerk: web.Client, ids: [Text]) {
  order = place_order(clerk, ids, made: [numbered_sign(0, 0, 1)])
  save_works(clerk, order, "lane")
  path: Url = "/orders/{order.id}/items/{order.items[ids.size].id}"
  timed("drop", () => { _ = send(clerk, "DELETE", path, "") })
  require_items(clerk, order, "road", revision: 3)
  timed("cancel", () => { _ = send(clerk, "DELETE", "/orders/{order.id}", "") })
}

fn main() {
  server = built.start()
  (clerk, official) = built.staff()
  _ = send(clerk, "PUT", "/map", json.encode(highway()))
  ids = List.filled_by(sign_count - 1, i => built.record(clerk, numbered_sign(i, i / 250, 9_000)))

  lose_replacement(clerk, ids[..item_count - 1])

  full = place_order(clerk, made: List.filled_by(item_count, new_sign))
  save_works(clerk, full, "lane")
  timed("rejections", () => built.reject_all(official, full.id, full.items, revision: 2))
  save_works(clerk, full, "path")
  require_items(clerk, full, "path", revision: 3)
  built.approve_share(official, full.id)

  other = place_order(clerk, made: List.filled_by(item_count, new_sign))
  order = place_order(clerk, made: [new_sign(0)])
  save_works(clerk, order, "pike")
  timed("check", () => {
    if built.problem_count(clerk, "/orders/{order.id}/problems") != 0 {
      panic("a carried problem is taken for a new one")
    }
  })

  approval: Url = "/orders/{order.id}/items/{order.items[0].id}/approval"
  timed("approval", () => { _ = send(official, "POST", approval, `{"revision":2}`) })
  timed("release", () => { _ = send(clerk, "POST", "/orders/{order.id}/release", "") })
  require_items(clerk, other, "pike", revision: 2)
  if json.decode<RoadMap>(get(clerk, "/map")) != renamed_highway("pike") {
    panic("the works aren't done")
  }

  timed("map", () => { _ = send(clerk, "PUT", "/map", json.encode(highway())) })
  require_items(clerk, other, "road", revision: 3)
  timed("orders", () => { _ = get(clerk, "/orders") })
  built.stop(server)
}
