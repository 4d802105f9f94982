// A sign shop's service, which checks destination signs against a road map and collects each
// township's approval. NOTES.md lists the rules that must always hold.
//
// - The check: network.stet numbers the map, trip.stet drives one trip on it, and audit.stet checks
//   each sign by its trip. advice.stet finds the signs that are missing, and warnings.stet the old
//   ones that may be misspelled.
// - Its spec: driving.stet says what a good sign is, and proofs/ has the lemmas which show that the
//   check agrees with it.
// - The data: state.stet has the tables, order.stet an order and its items, and works.stet the
//   changes that an order makes to the map, with their baseline.
// - Changes to it, in state/: planned_map.stet finds roads under an order's works, carrying.stet
//   takes signs to a new map, saved_works.stet saves works and finds them outdated,
//   replacements.stet revises removals, checking.stet runs the check, and release.stet releases an
//   order. rules.stet lists the rules for every change, and invariants.stet tests each.
// - Versions: versions.stet says when the map's and an order's change.
// - The API: accounts.stet and each *_routes.stet have handlers, and access.stet says who may call
//   them. order_views.stet and report.stet make their replies.
// - Refusals: map_checks.stet refuses a bad map, and sign_checks.stet a change that harms the
//   standing signs. refusals.stet turns each failure into a reply.
import cores
import settings
import system
import server/auth
import server/config
import server/http
import server/members
import server/saved_state
import ./accounts
import ./approval_routes
import ./map_routes
import ./order_routes
import ./refusals
import ./release_routes
import ./sign_routes
import ./state { admin_role, database }

fn add_routes(edit router: http.Router<Text>) {
  accounts.add_routes(edit router)

  // These may follow every sign on the map. The limits on its size are what bound that work, so
  // this leaves a slow machine room for the worst of it, which test/heaviest.stet tries.
  router.with(http.Options { cpu: 30s }, group => {
    map_routes.add_routes(edit group)
    sign_routes.add_routes(edit group)
    order_routes.add_routes(edit group)
    approval_routes.add_routes(edit group)
    release_routes.add_routes(edit group)
  })

  router.health("/healthz", () => true)
}

fn sign_in(request: http.SignInRequest) -> auth.SignIn<Text> {
  members.identify_caller(request, database.members())
}

fn main() {
  system.private_file_modes()  // so that this machine's other users can't read what it saves
  host = settings.host("HOST") else "127.0.0.1"
  port = settings.port("PORT") else 8080
  http_config = http.Config { max_body: 65_536, staff_role: admin_role }

  // Check the settings first, since opening the data may upgrade it, and that can't be undone.
  http_config.validate(host)
  with saved_state.Store = database.open() {
    members.add_admin_from_env("ADMIN_NAME", "ADMIN_PASSWORD", database, admin_role)
    cores.each(config.core_count(port), _ => {
      http.serve(
        host,
        port,
        http_config,
        sign_in,
        refusals.respond,
        add_routes,
        store: database.upkeep(),
      )
    })
  }
}
