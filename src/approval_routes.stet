// A township's answer to each item on its roads.
import error
import json { Json }
import server/http { Request, Response }
import server/saved_state { Tx }
import server/verbs { Verbs }
import ./access { Appointed }
import ./order { Decision, Reason, Verdict }
import ./order_views { ItemView }
import ./state { database, State }

pub fn add_routes(edit router: http.Router<Text>) {
  router.write("POST /orders/:order_id/items/:item_id/approval", approve)
  router.write("POST /orders/:order_id/items/:item_id/rejection", reject)
}

data Approval is Json { revision: Int }

fn approve(
  caller: Appointed,
  request: Request,
  order_id: Str,
  item_id: Str,
  sent: Approval,
) -> Response {
  database.write(request, caller.by, (state, tx) => {
    decide(edit state, tx, order_id, item_id, sent.revision, :approved)
  })
}

data Rejection is Json { revision: Int, reason: Reason }

// This also takes back an approval.
fn reject(
  caller: Appointed,
  request: Request,
  order_id: Str,
  item_id: Str,
  sent: Rejection,
) -> Response {
  database.write(request, caller.by, (state, tx) => {
    decide(edit state, tx, order_id, item_id, sent.revision, :rejected(sent.reason))
  })
}

fn decide(
  edit state: State,
  tx: Tx,
  order_id: Str,
  item_id: Str,
  seen: Int,
  verdict: Verdict,
) -> Response {
  // A decision is saved only on the revision that the official saw, and on no other item.
  claim state.items.differs_only_at(old state.items, (order_id, item_id))
  claim if succeeds {
    (old state.items).row((order_id, item_id)) is some(shown)
      and shown.revision == seen
      and state.items.row((order_id, item_id)) is some(decided)
      and decided.sign == shown.sign
      and decided.decision?.verdict == verdict
  }

  township = access.require_official(state, tx)
  var item = state.open_item(order_id, item_id)
  if state.township_of(order_id, item) != township {
    fail error.forbidden("That sign isn't on your township's roads.", code: "other_township")
  }

  if verdict is :approved { state.require_current_works(order_id) }
  official = tx.members.get(tx.user_id) else panic("accounts are never removed")
  item.decide(seen, Decision { verdict, township, official: official.name, at: tx.now })
  if verdict is :approved { state.dry_run(order_id).require_no_new_problems(state) }
  state.items.put((order_id, item_id), item)
  http.json_of(200, ItemView(state, order_id, item_id, item))
}
