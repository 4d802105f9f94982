// The tests behind `State.rules`. Each compares the state before a change with the state after it.
// They read the rows themselves, so that a slip in a route's helper isn't repeated here.
import server/saved_state { Tx }
import ./state { admin_role, State }

pub fn admin_appoints(before: State, after: State, tx: Tx) -> Bool {
  tx.role >= admin_role or after.roles.all_changes(before.roles, (_, _, _) => false)
}

pub fn clerk_changes_layout(before: State, after: State, tx: Tx) -> Bool {
  before.roles.get(tx.user_id) is some(:clerk) or has_same_layout(before, after)
}

fn has_same_layout(before: State, after: State) -> Bool {
  after.roads.all_changes(before.roads, (_, _, _) => false)
    and after.places.all_changes(before.places, (_, _, _) => false)
    and after.signs.all_changes(before.signs, (_, _, _) => false)
}

pub fn township_decides(before: State, after: State, tx: Tx) -> Bool {
  after.items.all_changes(before.items, (_, was, now) => {
    item = now else return true
    decision = item.decision else return true
    if decision == was?.decision { return true }
    before.roles.get(tx.user_id) is some(:official(official))
      and official.township == decision.township
      and before.roads.get(item.sign.position.road)?.township == decision.township
  })
}

pub fn change_cancels_approval(before: State, after: State) -> Bool {
  after.items.all_changes(before.items, (_, was, now) => {
    (some(earlier), some(item)) = (was, now) else return true
    if item.revision == earlier.revision {
      item.sign == earlier.sign and item.removes == earlier.removes
    } else {
      item.revision > earlier.revision and item.decision is none
    }
  })
}
