// A township's answer to the items on its roads.
import error
import json { Json }
import server/http { Request, Response }
import server/saved_state { Tx }
import server/verbs { Verbs }
import ./access { Appointed }
import ./names { Name }
import ./order { Decision, Item, Reason, Verdict }
import ./order_views { ItemView, OrderView }
import ./state { database, State }

pub fn add_routes(edit router: http.Router<Text>) {
  router.write("POST /orders/:order_id/items/:item_id/approval", approve)
  router.write("POST /orders/:order_id/items/:item_id/rejection", reject)
  router.write("POST /orders/:order_id/approval", approve_share)
}

data Approval is Json { revision: Int }

fn approve(
  caller: Appointed,
  request: Request,
  order_id: Str,
  item_id: Str,
  sent: Approval,
) -> Response {
  database.write(request, caller.by, (state, tx) => {
    decide(edit state, tx, order_id, item_id, sent.revision, :approved)
  })
}

data Rejection is Json { revision: Int, reason: Reason }

// This also takes back an approval.
fn reject(
  caller: Appointed,
  request: Request,
  order_id: Str,
  item_id: Str,
  sent: Rejection,
) -> Response {
  database.write(request, caller.by, (state, tx) => {
    decide(edit state, tx, order_id, item_id, sent.revision, :rejected(sent.reason))
  })
}

fn decide(
  edit state: State,
  tx: Tx,
  order_id: Str,
  item_id: Str,
  seen: Int,
  verdict: Verdict,
) -> Response {
  // A decision is saved only on the revision that the official saw, and on no other item.
  claim state.items.differs_only_at(old state.items, (order_id, item_id))
  claim if succeeds {
    (old state.items).row((order_id, item_id)) is some(shown)
      and shown.revision == seen
      and state.items.row((order_id, item_id)) is some(decided)
      and decided.sign == shown.sign
      and decided.decision?.verdict == verdict
  }

  township = access.require_official(state, tx)
  var item = state.open_item(order_id, item_id)
  if state.township_of(order_id, item) != township {
    fail error.forbidden("That sign isn't on your township's roads.", code: "other_township")
  }

  if verdict is :approved { state.require_current_works(order_id) }
  item.decide(seen, callers_decision(tx, township, verdict))
  if verdict is :approved { state.dry_run(order_id).require_no_new_problems(state) }
  state.items.put((order_id, item_id), item)
  http.json_of(200, ItemView(state, order_id, item_id, item))
}

fn callers_decision(tx: Tx, township: Name, verdict: Verdict) -> Decision {
  official = tx.members.get(tx.user_id) else panic("accounts are never removed")
  Decision { verdict, township, official: official.name, at: tx.now }
}

// The order's version stands for every item's revision, so the body is short however many there
// are.
data ShareApproval is Json { version: Text }

fn approve_share(
  caller: Appointed,
  request: Request,
  order_id: Str,
  sent: ShareApproval,
) -> Response {
  database.write(request, caller.by, (state, tx) => {
    approve_pending(edit state, tx, order_id, sent.version)
    http.json_of(200, OrderView(state, order_id, error.found(state.orders.get(order_id))))
  })
}

// `seen` is the version of the order that the official was looking at.
fn approve_pending(edit state: State, tx: Tx, order_id: Str, seen: Str) {
  // Rule 11 of NOTES.md. All of the township's pending items are approved, or else none is, and
  // nothing else happens to any item.
  claim every key: (Text, Text) {
    if succeeds
        and key.0 == order_id
        and (old state.items).row(key) is some(earlier)
        and (old state.roles).row(tx.user_id) is some(:official(official))
        and is_pending_for(old state, order_id, earlier, official.township) {
      state.items.row(key) is some(item)
        and item.decision is some(made)
        and item == Item { ..earlier, decision: made }
        and made.verdict is :approved
        and made.township == official.township
    } else {
      state.items.row(key) == (old state.items).row(key)
    }
  }

  // Rule 11 again. The township never loses a decision that it has made. `State.rules` keeps it
  // from other townships' items.
  claim every key: (Text, Text) {
    if (old state.roles).row(tx.user_id) is some(:official(official))
        and (old state.items).row(key)?.decision?.township == official.township {
      state.items.row(key) == (old state.items).row(key)
    }
  }

  // Rule 5. It approves only the version that the official saw.
  claim if succeeds {
    (old state.orders).row(order_id) is some(order)
      and OrderView(old state, order_id, order).version == seen
  }

  // The order is checked once, however many items there are.
  claim State.dry_run.calls.size <= 1

  township = access.require_official(state, tx)
  state.require_open(order_id)
  state.require_current_works(order_id)
  pending = pending_keys(state, order_id, township)
  if pending.is_empty() {
    fail error.conflict(
      "Your township has no pending item in the order.",
      code: "nothing_to_approve",
    )
  }

  if seen != OrderView(state, order_id, error.found(state.orders.get(order_id))).version {
    fail error.conflict(
      "The order isn't at that version. Look at it again.",
      code: "stale_revision",
    )
  }

  state.dry_run(order_id).require_no_new_problems(state)
  decide_all(edit state, pending, callers_decision(tx, township, :approved))
}

fn pending_keys(state: State, order_id: Str, township: Name) -> List<(Text, Text)> {
  claim every key: (Text, Text) {
    result.has(key)
      == (key.0 == order_id
        and state.items.row(key) is some(item)
        and is_pending_for(state, order_id, item, township))
  }

  state.items.all().under(order_id).keys().filter(key => {
    state.items.get(key) is some(item)
      and state.township_of(order_id, item) == township
      and state.status_of(order_id, item) is :pending
  })
}

fn decide_all(edit state: State, keys: [(Text, Text)], decision: Decision) {
  claim every key: (Text, Text) {
    if keys.has(key) and (old state.items).row(key) is some(earlier) {
      state.items.row(key) == Item { ..earlier, decision }
    } else {
      state.items.row(key) == (old state.items).row(key)
    }
  }

  for key in keys {
    _ = state.items.update(key, item => item.decision = decision)
  }
}

spec fn is_pending_for(state: State, order_id: Str, item: Item, township: Name) -> Bool {
  state.township_of(order_id, item) == township
    and item.decision?.township != township
    and if item.removes is some(sign_id) { state.signs.row(sign_id) is not none }
}
