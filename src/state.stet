// The stored data, and the rules that every change to it has to follow.
import json { Json }
import server/saved_state { Tx }
import server/store
import ./names { Name }
import ./road_map { Road, RoadMap }

// The administrator's role in server/members. It lets them appoint people, and nothing else.
pub const admin_role = 1

pub data Official { township: Name }
pub Official is Json

pub type Role = clerk | official(Official)
pub Role is Json { tag = :member("role") }

pub type State {
  pub roles: store.Table<Text, Role> = store.Table(),  // by member id
  pub roads: store.Table<Name, Road> = store.Table(),
  pub places: store.Table<Name, Name> = store.Table(),  // the junction that each is at
}

pub State is store.Tables

pub const database = saved_state.Database<State>.new()

pub fn State.road_map(self) -> RoadMap {
  RoadMap { roads: @roads.all().to_map(), places: @places.all().to_map() }
}

pub fn State.replace_map(edit self, map: RoadMap) {
  _ = @roads.remove_range(:all)
  _ = @places.remove_range(:all)
  for name, road in map.roads { @roads.put(name, road) }
  for place, junction in map.places { @places.put(place, junction) }
}

pub State is saved_state.Stored {
  keeps_members = true

  // This runs after every change, whichever route made it. If a rule is broken, nothing is saved.
  fn rules(before: State, after: State, edit tx: Tx) {
    State { roles, roads, places } = after  // A new table won't compile until it's listed here.

    same_roles = roles.all_changes(before.roles, (_, _, _) => false)
    tx.guard_rule("only the administrator appoints people", tx.role >= admin_role or same_roles)

    is_clerk = before.roles.get(tx.user_id) is some(:clerk)
    same_map = roads.all_changes(before.roads, (_, _, _) => false)
      and places.all_changes(before.places, (_, _, _) => false)
    tx.guard_rule("only a clerk changes the map", is_clerk or same_map)
  }
}
