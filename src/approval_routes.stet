// A township's answer to the items on its roads.
import error
import json { Json }
import server/http { Request, Response }
import server/saved_state { Tx }
import server/verbs { Verbs }
import ./access { Appointed }
import ./names { Name }
import ./order { Decision, Item, Reason, Verdict }
import ./order_views { ItemView, OrderView }
import ./state { database, State }

pub fn add_routes(edit router: http.Router<Text>) {
  router.write("POST /orders/:order_id/items/:item_id/approval", approve)
  router.write("POST /orders/:order_id/items/:item_id/rejection", reject)
  router.write("POST /orders/:order_id/approval", approve_share)
}

data Approval is Json { revision: Int }

fn approve(
  caller: Appointed,
  request: Request,
  order_id: Str,
  item_id: Str,
  sent: Approval,
) -> Response {
  database.write(request, caller.by, (state, tx) => {
    decide(edit state, tx, order_id, item_id, sent.revision, :approved)
  })
}

data Rejection is Json { revision: Int, reason: Reason }

// This also takes back an approval.
fn reject(
  caller: Appointed,
  request: Request,
  order_id: Str,
  item_id: Str,
  sent: Rejection,
) -> Response {
  database.write(request, caller.by, (state, tx) => {
    decide(edit state, tx, order_id, item_id, sent.revision, :rejected(sent.reason))
  })
}

fn decide(
  edit state: State,
  tx: Tx,
  order_id: Str,
  item_id: Str,
  seen: Int,
  verdict: Verdict,
) -> Response {
  // A decision is saved only on the revision that the official saw, and on no other item.
  claim state.items.differs_only_at(old state.items, (order_id, item_id))
  claim if succeeds {
    (old state.items).row((order_id, item_id)) is some(shown)
      and shown.revision == seen
      and state.items.row((order_id, item_id)) is some(decided)
      and decided.sign == shown.sign
      and decided.decision?.verdict == verdict
  }

  township = access.require_official(state, tx)
  var item = state.open_item(order_id, item_id)
  if state.township_of(order_id, item) != township {
    fail error.forbidden("That sign isn't on your township's roads.", code: "other_township")
  }

  if verdict is :approved { state.require_current_works(order_id) }
  item.decide(seen, callers_decision(tx, township, verdict))
  if verdict is :approved { state.dry_run(order_id).require_no_new_problems(state) }
  state.items.put((order_id, item_id), item)
  http.json_of(200, ItemView(state, order_id, item_id, item))
}

fn callers_decision(tx: Tx, township: Name, verdict: Verdict) -> Decision {
  official = tx.members.get(tx.user_id) else panic("accounts are never removed")
  Decision { verdict, township, official: official.name, at: tx.now }
}

// The order's version stands for every item's revision, so the body is short however many there
// are.
data ShareApproval is Json { version: Text }

fn approve_share(
  caller: Appointed,
  request: Request,
  order_id: Str,
  sent: ShareApproval,
) -> Response {
  database.write(request, caller.by, (state, tx) => {
    approve_pending(edit state, tx, order_id, sent.version)
    http.json_of(200, OrderView(state, order_id, error.found(state.orders.get(order_id))))
  })
}

// `seen` is the version of the order that the official was looking at.
fn approve_pending(edit state: State, tx: Tx, order_id: Str, seen: Str) {
  township = access.require_official(state, tx)
  state.require_open(order_id)
  state.require_current_works(order_id)
  pending = state.items.all().under(order_id).to_list().filter(((_, item)) => {
    state.township_of(order_id, item) == township and state.status_of(order_id, item) is :pending
  })

  if pending.is_empty() {
    fail error.conflict(
      "Your township has no pending item in the order.",
      code: "nothing_to_approve",
    )
  }

  if seen != OrderView(state, order_id, error.found(state.orders.get(order_id))).version {
    fail error.conflict(
      "The order isn't at that version. Look at it again.",
      code: "stale_revision",
    )
  }

  state.dry_run(order_id).require_no_new_problems(state)
  decision = callers_decision(tx, township, :approved)
  for (key, item) in pending { state.items.put(key, Item { ..item, decision }) }
}
