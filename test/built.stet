// Helpers for the scripts, which run the built server.
import exec
import json
import settings
import web
import /src/sign { Sign }

// Starts the server, and waits until it says that it's ready.
pub fn start() -> exec.Child {
  program = settings.program("PROGRAM") else panic("PROGRAM isn't set")
  options = exec.Start {
    output: :pipe,
    error: :inherit,
    overrides: exec.any_environment(),
    settings: [
      exec.EnvVar { name: "ADMIN_NAME", value: "admin" },
      exec.EnvVar { name: "ADMIN_PASSWORD", value: "a long password" },
    ],
  }

  :started(server) = exec.start(program, options) else panic("the server didn't start")
  if Exec.stream(server, :output)?.next() is none { panic("the server didn't start") }
  server
}

pub fn stop(take server: exec.Child) {
  if exec.stop(server, :term, 10s) is not :exited(0) { panic("the server didn't stop cleanly") }
}

// This and `send` fail unless the response is a 2xx.
pub fn get(client: web.Client, path: Url) -> List<u8> {
  client.request(path, web.Request { timeout: 60s }).body
}

pub fn send(client: web.Client, method: Str, path: Url, body: Str) -> web.Response {
  client.request(path, web.Request { method, body: :bytes("application/json", body), timeout: 60s })
}

fn sign_in(path: Url, user: Str) -> web.Client {
  url = settings.url("URL") else panic("URL isn't set")
  var client = web.Client { site: web.site(url) }
  login = json.object().put("name", user).put("password", "a long password").finish()
  reply = send(client, "POST", path, login)
  client.auth = web.bearer_from_secret(json.parse(reply.body).at("token").text(), url)
  client
}

// Signs up a clerk and an official of Elm, and returns them.
pub fn staff() -> (web.Client, web.Client) {
  (admin, clerk, official) =
    (sign_in("/login", "admin"), sign_in("/join", "cleo"), sign_in("/join", "ellen"))
  _ = send(admin, "PUT", "/roles/cleo", `{"role":"clerk"}`)
  _ = send(admin, "PUT", "/roles/ellen", `{"role":"official","township":"Elm"}`)
  (clerk, official)
}

pub fn timed<E>(label: Literal, work: fn() fails E) {
  began = Clock.monotonic()
  work()
  Log.line("{label}: {Clock.monotonic() - began}")
}

// Records an existing sign, and returns its id.
pub fn record(clerk: web.Client, existing: Sign) -> Text {
  json.decode<WithId>(send(clerk, "POST", "/signs", json.encode(existing)).body).id
}

// Places an order that removes the signs with these ids, and then makes these signs.
pub fn place_order(clerk: web.Client, removed: [Text] = [], made: [Sign] = []) -> Placed {
  items = removed.map(id => json.object().put("remove", id).finish())
    + made.map(new => json.object().put("make", new).finish())
  body = `{"title":"Highway","items":[` + items.join(",") + "]}"
  json.decode<Placed>(send(clerk, "POST", "/orders", body).body)
}

pub fn problem_count(client: web.Client, path: Url) -> Int {
  json.decode<Report>(get(client, path)).problem_count
}

// Erasing a decision is the most work for the rules, and a rejection is quick to make.
pub fn reject_all(official: web.Client, order_id: Str, items: [WithId], revision: Int) {
  rejection = json.object().put("revision", revision).put("reason", "Not yet.").finish()
  for item in items {
    _ = send(official, "POST", "/orders/{order_id}/items/{item.id}/rejection", rejection)
  }
}

data Share is json.Json { version: Text, awaiting: List<Text> }

// Approves all of Elm's items in one call. Every item of the order has to be Elm's.
pub fn approve_share(official: web.Client, order_id: Str) {
  seen = json.decode<Share>(get(official, "/orders/{order_id}"))
  body = json.object().put("version", seen.version).finish()
  timed("share", () => {
    approved = json.decode<Share>(send(official, "POST", "/orders/{order_id}/approval", body).body)
    if not approved.awaiting.is_empty() { panic("an item is still pending") }
  })
}

pub data WithId is json.Json { id: Text }
pub data Placed is json.Json { id: Text, items: List<WithId> }
pub data Report is json.Json { problem_count: Int }
pub data WorkList is json.Json { make: List<WithId> }
