// Who may do what. Everyone who has been appointed sees everything, since a township can't judge a
// sign without the rest of its trip.
import error
import server/http { SignedIn }
import server/saved_state { Tx }
import server/verbs
import ./names { Name }
import ./state { database, State }

// A clerk or a township's official. Anyone can sign up, so being signed in isn't enough.
pub check Appointed { pub by: SignedIn<Text> }

pub Appointed is verbs.Caller<Text> {
  checks = ["appointed"]

  fn admit(take by: SignedIn<Text>, _given: (), edit _tx: verbs.NoDatabase) -> Appointed {
    if not database.state().roles.has(by.id) {
      fail error.forbidden("The administrator hasn't given you a role.", code: "not_appointed")
    }

    Appointed { by }
  }
}

// Call this inside the change, since the caller's role may have changed since they were admitted.
pub fn require_clerk(state: State, tx: Tx) {
  if state.roles.get(tx.user_id) is not some(:clerk) {
    fail error.forbidden("Only a clerk can do that.", code: "not_a_clerk")
  }
}

// Returns the township that the caller speaks for.
pub fn require_official(state: State, tx: Tx) -> Name {
  some(:official(official)) = state.roles.get(tx.user_id)
    else fail error.forbidden("Only a township's official can do that.", code: "not_an_official")
  official.township
}
