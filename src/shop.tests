// Helpers for the tests that run the real server on a simulated network, disk and clock.
import json
import server/scenarios { Reply, TestClient, anonymous, as_user }
import ./audit
import ./county
import ./main
import ./order_views { OrderView }
import ./report { Report }
import ./road_map { RoadMap }
import ./sign { Sign }
import ./state { Official, Role }
import ./works { Works }

pub const admin_settings: [Str; _] = ["ADMIN_NAME=admin", "ADMIN_PASSWORD=admin password"]

pub fn with_server(scene: fn()) { scenarios.run(main.main, settings: admin_settings, scene) }

// Kills the server, and starts it again on the same data.
pub fn restart() {
  scenarios.kill()
  scenarios.start([])
}

pub fn sign_up(name: Str) -> TestClient {
  as_user(name).with_login(anonymous().post("/join", "name={name}&password={name}+password", :form))
}

pub fn log_in(name: Str) -> TestClient {
  as_user(name)
    .with_login(anonymous().post("/login", "name={name}&password={name}+password", :form))
}

pub fn appoint(name: Str, role: Role) -> TestClient {
  client = sign_up(name)
  expect log_in("admin").put("/roles/{name}", json.encode(role)).status() == 204
  client
}

// A clerk, and an official of each of the county's townships.
pub data People { clerk: TestClient, elm: TestClient, oak: TestClient }

pub fn appoint_people() -> People {
  People {
    clerk: appoint("cleo", :clerk),
    elm: appoint("ellen", :official(Official { township: "Elm" })),
    oak: appoint("oscar", :official(Official { township: "Oak" })),
  }
}

// Runs the scene on a server that has the county's map, and no signs.
pub fn with_shop(scene: fn(People)) {
  with_server(() => {
    people = appoint_people()
    expect people.supply(county.map()).status() == 204
    scene(people)
  })
}

pub fn People.supply(self, map: RoadMap) -> Reply { @clerk.put("/map", json.encode(map)) }

pub fn People.current_map(self) -> RoadMap { json.decode<RoadMap>(@clerk.get("/map").body) }

// Describes an error, as in "409 not_approved".
pub fn refusal(reply: Reply) -> Text { "{reply.status()} {reply.text_at("error")}" }

// Lists the standing signs' positions, as in "ab>b, de>e".
pub fn People.standing(self) -> Text {
  reply = @clerk.get("/signs")
  List
    .filled_by(Size(reply.int_at("signs.size")), i => {
      position = "signs.{i}.sign.position"
      "{reply.text_at("{position}.road")}>{reply.text_at("{position}.junction")}"
    })
    .join(", ")
}

// Lists the standing signs' problems, each as its sign's id and its fault.
pub fn People.standing_faults(self) -> List<(Text, audit.Fault)> {
  json.decode<Report>(@clerk.get("/problems").body).problems.map(found => (found.sign, found.fault))
}

// Records an existing sign, and returns its id.
pub fn People.record(self, existing: Sign) -> Text {
  @clerk.post("/signs", json.encode(existing)).text_at("id")
}

// The paths of an order, and of its items.
pub data Placed { path: Text, items: List<Text> }

pub fn order_body(made: [Sign], removed: [Text] = []) -> Text {
  items = made.map(new => json.object().put("make", new).finish())
    + removed.map(id => json.object().put("remove", id).finish())
  `{"title":"To Millbrook","items":[` + items.join(",") + "]}"
}

pub fn People.place_order(self, made: [Sign], removed: [Text] = []) -> Placed {
  reply = @clerk.post("/orders", order_body(made, removed))
  path = "/orders/{reply.text_at("id")}"
  items =
    List.filled_by(made.size + removed.size, i => "{path}/items/{reply.text_at("items.{i}.id")}")
  Placed { path, items }
}

pub fn People.plan(self, placed: Placed, works: Works) -> Reply {
  @clerk.put("{placed.path}/works", json.encode(works))
}

pub fn People.try_add_sign(self, placed: Placed, new: Sign) -> Reply {
  @clerk.post("{placed.path}/items", json.object().put("make", new).finish())
}

// Adds an item that makes this sign, and returns its path.
pub fn People.add_sign(self, placed: Placed, new: Sign) -> Text {
  "{placed.path}/items/{@try_add_sign(placed, new).text_at("id")}"
}

// Adds an item that removes this sign, and returns its path.
pub fn People.add_removal(self, placed: Placed, sign_id: Str) -> Text {
  reply = @clerk.post("{placed.path}/items", json.object().put("remove", sign_id).finish())
  "{placed.path}/items/{reply.text_at("id")}"
}

// Lists an order's problems, as in "stranded at f, no_road at c".
pub fn People.faults(self, placed: Placed) -> Text {
  found = json.decode<Report>(@clerk.get("{placed.path}/problems").body)
  found.problems.map(problem => "{problem.fault.name} at {problem.at.junction}").join(", ")
}

pub fn approve(official: TestClient, item: Str, revision: Int = 1) -> Reply {
  official.post("{item}/approval", json.object().put("revision", revision).finish())
}

pub fn reject(official: TestClient, item: Str, revision: Int = 1, reason: Str = "No.") -> Reply {
  body = json.object().put("revision", revision).put("reason", reason).finish()
  official.post("{item}/rejection", body)
}

// Approves the order's items one at a time. They all have to be this official's to approve.
pub fn approve_each(official: TestClient, placed: Placed, revision: Int = 1) {
  for item in placed.items { expect approve(official, item, revision).status() == 200 }
}

// Places an order, and has this official approve each of its items.
pub fn People.approved_by(
  self,
  official: TestClient,
  made: [Sign],
  removed: [Text] = [],
) -> Placed {
  placed = @place_order(made, removed)
  approve_each(official, placed)
  placed
}

pub fn version(reader: TestClient, placed: Placed) -> Text {
  reader.get(placed.path).text_at("version")
}

pub fn approve_version(official: TestClient, placed: Placed, seen: Str) -> Reply {
  official.post("{placed.path}/approval", json.object().put("version", seen).finish())
}

// Looks at the order, and approves the township's share of it as it is now.
pub fn approve_share(official: TestClient, placed: Placed) -> Reply {
  approve_version(official, placed, version(official, placed))
}

// An order for the county's two turns, which both townships have approved.
pub fn People.approved_order(self) -> Placed {
  placed = @place_order([county.first_turn, county.second_turn])
  expect approve(@elm, placed.items[0]).status() == 200
  expect approve(@oak, placed.items[1]).status() == 200
  placed
}

pub fn People.view(self, placed: Placed) -> OrderView {
  json.decode<OrderView>(@clerk.get(placed.path).body)
}

// Lists the status of each item, as in "approved pending".
pub fn People.statuses(self, placed: Placed) -> Text {
  @view(placed).items.map(item => item.status.name).join(" ")
}

// Describes each item, as in "ab>b approved 1, de>e pending 2", where the number is its revision.
pub fn People.items(self, placed: Placed) -> Text {
  @view(placed).items
    .map(item => {
      "{item.sign.position.road}>{item.sign.position.junction} {item.status.name} {item.revision}"
    })
    .join(", ")
}

pub fn People.release(self, placed: Placed) -> Reply { @clerk.post("{placed.path}/release", "") }
