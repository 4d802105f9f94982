// The record of the signs that are on the roads.
import error
import json { Json }
import server/http { Created, Reply, Request, Response }
import server/verbs { Verbs }
import ./access { Appointed }
import ./paging { Paging }
import ./report { Report, Skip }
import ./sign { Sign }
import ./sign_checks
import ./state { database, Standing }

pub fn add_routes(edit router: http.Router<Text>) {
  router.read("GET /signs", list)
  router.read("GET /problems", list_problems)
  router.write("DELETE /signs/:id", forget)

  // allow(mass-assignment): a clerk describes the whole sign.
  router.write("POST /signs", record)
}

data SignView is Json { id: Text, sign: Sign, order: Text? = none }
data SignPage is Json { signs: List<SignView>, next: Text? }

fn list(_: Appointed, request: Request, paging: Paging) -> SignPage {
  database.read(request, state => {
    page = state.signs.all().page(paging.from, paging.limit, (id, standing) => {
      SignView { id, sign: standing.sign, order: standing.order_id }
    })

    SignPage { signs: page.items, next: page.next }
  })
}

fn list_problems(_: Appointed, request: Request, query: Skip) -> Report {
  database.read(request, state => {
    layout = state.layout()
    Report(layout, layout.problems(), query.skip)
  })
}

// An existing sign is recorded as it is, even if it's wrong, so that it can be replaced.
fn record(caller: Appointed, request: Request, sign: Sign) -> Response {
  database.write(request, caller.by, (state, tx) => {
    access.require_clerk(state, tx)
    state.require_on_map(sign.position)
    id = tx.new_id()
    state.signs.insert(id, Standing { sign })
    sign_checks.require_unbroken_trips(state)
    Created(SignView { id, sign }).respond()
  })
}

// This corrects the record. Taking a real sign down needs an order.
fn forget(caller: Appointed, request: Request, id: Str) -> Response {
  database.write(request, caller.by, (state, tx) => {
    access.require_clerk(state, tx)
    if error.found(state.signs.get(id)).order_id is not none {
      fail error.conflict("Only an order can remove a released sign.", code: "released")
    }

    state.signs.remove(id)
    sign_checks.require_unbroken_trips(state)
    http.empty(204)
  })
}
