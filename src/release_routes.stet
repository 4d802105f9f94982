// Releasing an order for manufacture.
import error
import json { Json }
import server/http { Created, Reply, Request, Response }
import server/verbs { Verbs }
import ./access { Appointed }
import ./order_views { DecisionView }
import ./sign { Sign }
import ./state { database, State }
import ./works { Works }

pub fn add_routes(edit router: http.Router<Text>) {
  router.write("POST /orders/:order_id/release", release)
  router.read("GET /orders/:order_id/release", show)
}

fn release(caller: Appointed, request: Request, order_id: Str) -> Response {
  database.write(request, caller.by, (state, tx) => {
    access.require_clerk(state, tx)
    state.release(order_id, tx.now)
    Created(work_list(state, order_id)).respond()
  })
}

fn show(_: Appointed, request: Request, order_id: Str) -> WorkList {
  database.read(request, state => work_list(state, order_id))
}

// `id` is the sign's, as in GET /signs.
data ListedSign { id: Text, sign: Sign, approval: DecisionView }

data WorkList is Json {
  order: Text,
  title: Text,
  released_at: Moment,
  make: List<ListedSign> = [],
  remove: List<ListedSign> = [],
  works: Works?,
}

fn work_list(state: State, order_id: Str) -> WorkList {
  order = error.found(state.orders.get(order_id))
  var list = WorkList {
    order: order_id,
    title: order.title,
    released_at: error.found(order.released_at),
    works: order.shown_works(),
  }

  for (item_id, item) in state.items_of(order_id) {
    approval = DecisionView(item.decision else panic("a released item was approved"))
    match item.removes {
      some(sign_id) => list.remove.push(ListedSign { id: sign_id, sign: item.sign, approval })
      none => list.make.push(ListedSign { id: item_id, sign: item.sign, approval })
    }
  }

  list
}
