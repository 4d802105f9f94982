// Finds the old signs that an order's drivers would pass, and that name a place that the map lacks.
// Trips ignore such a name, but if it's a misspelling, real drivers won't. This only advises the
// clerk, and holds nothing up.
import json { Json }
import ./audit { Layout }
import ./names { Name }
import ./road_map { Position }
import ./trip

pub data Warning { sign: Text, position: Position, places: List<Name> }
pub Warning is Json

// Returns the warnings for an order that turns `before` into `after`, in the order of the signs.
pub fn for_order(before: Layout, after: Layout) -> List<Warning> {
  passed = passed_approaches(before, after)
  after.signs.filter_map((id, sign) => {
    if not before.signs.has(id) { return none }
    if not passed.has(try after.network.approach_at(sign.position)) { return none }
    places = sign.lines
      .map(line => line.place)
      .filter(place => after.network.goal_of(after.keys.key_for(place)) is none)
    if places.is_empty() { none } else { Warning { sign: id, position: sign.position, places } }
  })
}

// Returns the approaches that drivers take from the new signs' good lines, leaving out the last of
// each trip, where they arrive.
fn passed_approaches(before: Layout, after: Layout) -> Set<Size> {
  var passed = Set<Size>()
  for id, sign in after.signs {
    if before.signs.has(id) { continue }
    for line in sign.lines {
      if after.check(sign.position, line) is not none { continue }
      guide = after.guide_to(line.place) else panic("that would be :unknown_place")
      start = after.network.approach_at(sign.position) else panic("that would be :off_map")
      route = trip.follow(after.network, guide, start).route
      passed.extend(route[..route.size - 1])
    }
  }

  passed
}
