// The stored data, and the rules that every change to it has to follow.
import json { Json }
import server/saved_state { Tx }
import server/store
import ./names { Name }

// The administrator's role in server/members. It lets them appoint people, and nothing else.
pub const admin_role = 1

pub data Official { township: Name }
pub Official is Json

pub type Role = clerk | official(Official)
pub Role is Json { tag = :member("role") }

pub type State {
  pub roles: store.Table<Text, Role> = store.Table(),  // by member id
}

pub State is store.Tables

pub const database = saved_state.Database<State>.new()

pub State is saved_state.Stored {
  keeps_members = true

  // This runs after every change, whichever route made it. If a rule is broken, nothing is saved.
  fn rules(before: State, after: State, edit tx: Tx) {
    State { roles } = after  // A new table won't compile until it's listed here.

    same_roles = roles.all_changes(before.roles, (_, _, _) => false)
    tx.guard_rule("only the administrator appoints people", tx.role >= admin_role or same_roles)
  }
}
