// Helpers for the scripts, which run the built server.
import exec
import json
import settings
import web

// Starts the server, and waits until it says that it's ready.
pub fn start() -> exec.Child {
  program = settings.program("PROGRAM") else panic("PROGRAM isn't set")
  options = exec.Start {
    output: :pipe,
    error: :inherit,
    overrides: exec.any_environment(),
    settings: [
      exec.EnvVar { name: "ADMIN_NAME", value: "admin" },
      exec.EnvVar { name: "ADMIN_PASSWORD", value: "a long password" },
    ],
  }

  :started(server) = exec.start(program, options) else panic("the server didn't start")
  if Exec.stream(server, :output)?.next() is none { panic("the server didn't start") }
  server
}

// Fails unless the response is a 2xx.
pub fn send(client: web.Client, method: Str, path: Url, body: Str) -> web.Response {
  client.request(path, web.Request { method, body: :bytes("application/json", body), timeout: 60s })
}

fn sign_in(path: Url, user: Str) -> web.Client {
  url = settings.url("URL") else panic("URL isn't set")
  var client = web.Client { site: web.site(url) }
  login = json.object().put("name", user).put("password", "a long password").finish()
  reply = send(client, "POST", path, login)
  client.auth = web.bearer_from_secret(json.parse(reply.body).at("token").text(), url)
  client
}

// Signs up a clerk and an official of Elm, and returns them.
pub fn staff() -> (web.Client, web.Client) {
  (admin, clerk, official) =
    (sign_in("/login", "admin"), sign_in("/join", "cleo"), sign_in("/join", "ellen"))
  _ = send(admin, "PUT", "/roles/cleo", `{"role":"clerk"}`)
  _ = send(admin, "PUT", "/roles/ellen", `{"role":"official","township":"Elm"}`)
  (clerk, official)
}

pub fn timed<E>(label: Literal, work: fn() fails E) {
  began = Clock.monotonic()
  work()
  Log.line("{label}: {Clock.monotonic() - began}")
}

data Share is json.Json { version: Text, awaiting: List<Text> }

// Approves all of Elm's items in one call. Every item of the order has to be Elm's.
pub fn approve_share(official: web.Client, order_id: Str) {
  seen =
    json.decode<Share>(official.request("/orders/{order_id}", web.Request { timeout: 60s }).body)
  body = json.object().put("version", seen.version).finish()
  timed("share", () => {
    approved = json.decode<Share>(send(official, "POST", "/orders/{order_id}/approval", body).body)
    if not approved.awaiting.is_empty() { panic("an item is still pending") }
  })
}

pub data WithId is json.Json { id: Text }
pub data Placed is json.Json { id: Text, items: List<WithId> }
pub data Report is json.Json { problem_count: Int }
pub data WorkList is json.Json { make: List<WithId> }
