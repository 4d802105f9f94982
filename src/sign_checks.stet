// Refuses a new map, or a correction to the recorded signs, for what it does to the standing signs.
// A route makes its change and then calls these, since a failure undoes it.
import error
import json { Json }
import ./refusals
import ./report { Report }
import ./state { State }

// Rules 1 and 2 of NOTES.md.
pub fn require_unbroken_trips(state: State) {
  problems = state.broken_trips()
  if problems.is_empty() { return }

  failure = error.conflict(
    "Released signs would lead drivers astray. Release an order that changes them first.",
    code: "breaks_released_signs",
  )

  fail refusals.with_details(failure, Report(state.layout(), problems))
}

data LostSigns is Json { signs: List<Text> }

// Rule 12 of NOTES.md.
pub fn require_none_taken_off(before: State, after: State) {
  signs = after.signs_taken_off(before)
  if signs.is_empty() { return }

  failure = error.conflict(
    "These signs would be off the map. Release their removal, or delete their records.",
    code: "signs_off_map",
  )

  fail refusals.with_details(failure, LostSigns { signs })
}
