// Taking orders, and correcting their proofs.
import error
import format
import json { Json }
import server/http { Created, Reply, Request, Response }
import server/saved_state { Tx }
import server/verbs { Verbs }
import ./access { Appointed }
import ./names { Name }
import ./order { Item, Order }
import ./order_views { ItemView, OrderView }
import ./paging { Paging }
import ./report { Report, Skip }
import ./road_map { Road }
import ./sign { Sign }
import ./state { database, State }
import ./warnings { Warning }
import ./works { Works }

const max_items = 200

pub fn add_routes(edit router: http.Router<Text>) {
  router.read("GET /orders", list)
  router.read("GET /orders/:order_id", show)
  router.read("GET /orders/:order_id/problems", list_problems)
  router.write("DELETE /orders/:order_id", cancel)
  router.write("DELETE /orders/:order_id/items/:item_id", drop_item)

  router.with(http.Options { max_body: 2 << 20 }, group => {
    // allow(mass-assignment): a clerk describes the whole sign.
    group.write("POST /orders", create)
  })

  router.with(http.Options { max_body: 8 << 20 }, group => {
    // allow(mass-assignment): a clerk describes the whole of the works.
    group.write("PUT /orders/:order_id/works", save_works)
  })

  // allow(mass-assignment): a clerk describes the whole sign.
  router.write("POST /orders/:order_id/items", add_item)

  // allow(mass-assignment): a clerk describes the whole sign.
  router.write("PUT /orders/:order_id/items/:item_id", correct_item)
}

data OrderPage is Json { orders: List<OrderView>, next: Text? }
data Filter is http.Query { awaiting: Text? }

fn list(_: Appointed, request: Request, paging: Paging, filter: Filter) -> OrderPage {
  database.read(request, state => {
    page = state.orders.all().reversed().page(paging.from, paging.limit, (id, order) => {
      view = OrderView(state, id, order)
      if filter.awaiting is some(township) and not view.awaiting.has(township) { return none }
      view
    })

    OrderPage { orders: page.items, next: page.next }
  })
}

fn show(_: Appointed, request: Request, order_id: Str) -> OrderView {
  database.read(
    request,
    state => OrderView(state, order_id, error.found(state.orders.get(order_id))),
  )
}

data OrderReport is Json { report: format.Flat<Report>, warnings: List<Warning> }

fn list_problems(_: Appointed, request: Request, order_id: Str, query: Skip) -> OrderReport {
  database.read(request, state => {
    state.require_open(order_id)
    state.require_current_works(order_id)
    planned = state.dry_run(order_id)
    (before, after) = (state.layout(), planned.layout())
    problems = after.problems_since(before, at => planned.carried_from(state, at))
    OrderReport {
      report: format.Flat(Report(after, problems, query.skip)),
      warnings: warnings.for_order(before, after),
    }
  })
}

type NewItem = make(Sign) | remove(Text)
NewItem is Json

data NewOrder is Json { title: Name, items: List<NewItem> = [] }

fn create(caller: Appointed, request: Request, new: NewOrder) -> Response {
  database.write(request, caller.by, (state, tx) => {
    access.require_clerk(state, tx)
    order_id = tx.new_id()
    order = Order { title: new.title }
    state.orders.insert(order_id, order)
    spec earlier = state.items
    for item in new.items {
      invariant every key: (Text, Text) {
        if earlier.row(key) is none {
          state.items.row(key)?.decision is none
        } else {
          state.items.row(key) == earlier.row(key)
        }
      }

      _ = insert_item(edit state, edit tx, order_id, item)
    }

    Created(OrderView(state, order_id, order)).respond()
  })
}

fn cancel(caller: Appointed, request: Request, order_id: Str) -> Response {
  database.write(request, caller.by, (state, tx) => {
    access.require_clerk(state, tx)
    state.require_open(order_id)
    _ = state.items.remove_range(:under(order_id))
    state.orders.remove(order_id)
    http.empty(204)
  })
}

// This has a list for `close`, since a Set would refuse a road that's named twice.
data NewWorks is Json {
  roads: Map<Name, Road> = Map(),
  places: Map<Name, Name> = Map(),
  close: List<Name> = [],
}

fn save_works(caller: Appointed, request: Request, order_id: Str, new: NewWorks) -> Response {
  works = Works { roads: new.roads, places: new.places, close: Set.of(new.close) }
  database.write(request, caller.by, (state, tx) => {
    access.require_clerk(state, tx)
    state.save_works(order_id, works)
    http.json_of(200, OrderView(state, order_id, error.found(state.orders.get(order_id))))
  })
}

fn add_item(caller: Appointed, request: Request, order_id: Str, new: NewItem) -> Response {
  database.write(request, caller.by, (state, tx) => {
    access.require_clerk(state, tx)
    state.require_open(order_id)
    Created(insert_item(edit state, edit tx, order_id, new)).respond()
  })
}

fn insert_item(edit state: State, edit tx: Tx, order_id: Str, new: NewItem) -> ItemView {
  if state.items.count_under(order_id) >= max_items {
    fail error.conflict("An order can have up to {max_items} items.", code: "order_full")
  }

  item = match new {
    :make(sign) => Item { sign }
    :remove(sign_id) => removal(state, order_id, sign_id)
  }

  state.require_on_map(item.sign.position, state.works_under(order_id, item).value)
  item_id = tx.new_id()
  state.items.insert((order_id, item_id), item)
  ItemView(state, order_id, item_id, item)
}

fn removal(state: State, order_id: Str, sign_id: Str) -> Item {
  standing = state.signs.get(sign_id)
    else fail error.bad_request("There's no such sign to remove.", code: "unknown_sign")
  if state.items_of(order_id).any(((_, item)) => item.removes == sign_id) {
    fail error.conflict("The order already removes that sign.", code: "removed_twice")
  }

  Item { sign: standing.sign, removes: sign_id }
}

fn correct_item(
  caller: Appointed,
  request: Request,
  order_id: Str,
  item_id: Str,
  sign: Sign,
) -> Response {
  database.write(request, caller.by, (state, tx) => {
    access.require_clerk(state, tx)
    var item = state.open_item(order_id, item_id)
    if item.removes is not none {
      fail error.conflict("A sign that's to be removed can't be corrected.", code: "is_removal")
    }

    state.require_on_map(sign.position, state.works_under(order_id, item).value)
    was_at = item.sign.position
    item.correct(sign)
    state.items.put((order_id, item_id), item)
    if sign.position != was_at { state.revise_removals_at(order_id, was_at) }
    http.json_of(200, ItemView(state, order_id, item_id, item))
  })
}

fn drop_item(caller: Appointed, request: Request, order_id: Str, item_id: Str) -> Response {
  database.write(request, caller.by, (state, tx) => {
    access.require_clerk(state, tx)
    item = state.open_item(order_id, item_id)
    state.items.remove((order_id, item_id))
    if item.removes is none { state.revise_removals_at(order_id, item.sign.position) }
    http.empty(204)
  })
}
