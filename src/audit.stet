// Checks every line of every sign against the roads and the other signs.
part proofs/audit

import ./driving { World, key_of }
import ./names { Name }
import ./network { Network }
import ./place_keys { PlaceKeys, place_key }
import ./road_map { Miles, Position, RoadMap }
import ./sign { Line, Sign }
import ./trip { Guide, Pointer, Posted }

// The nearest whole mile is always close enough.
const tolerance: Miles = 0.5

pub type Fault =
  | off_map
  | unknown_place
  | already_there
  | stranded
  | no_road
  | looped
  | named_twice
  | distance_increases
  | too_far
  | wrong_miles

// What's wrong with one line, and where a driver finds that out. `actual_miles` is for
// :wrong_miles.
pub data Finding { fault: Fault, at: Position, actual_miles: Miles? = none }

pub data Problem { sign_id: Text, place: Name, finding: Finding }

fn Problem.found_at(self, at: Position) -> Problem {
  Problem { ..self, finding: Finding { ..@finding, at } }
}

// Roads with signs on them, as they are or as they would be after a change.
pub type Layout {
  pub readonly map: ProofOnly<RoadMap>,
  pub readonly network: Network,
  pub readonly signs: Map<Text, Sign>,  // by id
  pub readonly keys: PlaceKeys,
  guides: Map<Text, Guide>,  // by `place_key`, for each place on the map that a sign names
}
  claim @network.numbers(@map)
  claim indexes(@guides, @network, driving.listed(@signs))

pub fn Layout.new(map: RoadMap, take signs: Map<Text, Sign>) -> Layout {
  claim if succeeds {
    identical(result.map, map) and identical(result.signs, old signs)
  }

  claim if driving.is_good_map(map) { succeeds }

  network = Network.of(map)
  keys = PlaceKeys(signs)
  var guides = Map<Text, Guide>()
  spec all = driving.listed(signs)
  spec var done = 0
  for _, sign in signs {
    spec earlier = guides
    post_lines(edit guides, network, keys, sign)
    proof index_grows(earlier, guides, network, map, all[..done], sign)
    spec done += 1
  }

  Layout { map: proof_only(map), network, signs, keys, guides }
}

fn post_lines(edit guides: Map<Text, Guide>, network: Network, keys: PlaceKeys, sign: Sign) {
  claim adds_lines(old guides, guides, network, sign.position, sign.lines)

  approach = network.approach_at(sign.position) else return
  for done, line in sign.lines {
    invariant adds_lines(old guides, guides, network, sign.position, sign.lines[..done])

    prove every key: Text {
      driving.naming(sign.lines[..done + 1], key)
        == driving.naming(sign.lines[..done], key)
          + if key == place_key(line.place) { [line] } else { [] }
    }

    place = keys.key_for(line.place)
    goal = network.goal_of(place) else continue
    spec earlier = guides
    edit guide = guides.get_or_insert(place, Guide { goal })
    guide.post(approach, Pointer { arrow: line.arrow, miles: line.miles })
    prove every key: Text, at: Size {
      posted(guides, key, at)
        == if key == place_key(line.place) and at == approach {
          with_lines(posted(earlier, key, at), [line])
        } else {
          posted(earlier, key, at)
        }
    }

    prove if has_right_goals(earlier, network) { has_right_goals(guides, network) }
  }
}

pub fn Layout.guide_to(self, place: Str) -> read Guide? { @guides.get(@keys.key_for(place)) }

pub fn Layout.problems(self) -> List<Problem> {
  // No bad line goes unreported.
  claim every id, sign in @signs {
    every line in sign.lines {
      if @check(sign.position, line) is some(finding) {
        result.has(Problem { sign_id: id, place: line.place, finding })
      }
    }
  }

  claim every id, sign in @signs { @reports_bad_lines(result, id, sign.position, sign.lines) }

  // No good line is reported.
  claim every problem in result { @is_real(problem) }

  proof lines_are_posted(self)
  var problems = List<Problem>()
  for sign_id, sign in @signs {
    invariant every problem in problems { @is_real(problem) }
    invariant every id, earlier in @signs {
      _rest.has(id) or @reports_bad_lines(problems, id, earlier.position, earlier.lines)
    }

    spec so_far = problems
    for done, line in sign.lines {
      invariant every problem in problems { @is_real(problem) }
      invariant every problem in so_far { problems.has(problem) }
      invariant @reports_bad_lines(problems, sign_id, sign.position, sign.lines[..done])

      finding = @check(sign.position, line) else continue
      problems.push(Problem { sign_id, place: line.place, finding })
    }
  }

  problems
}

// Returns the problems that a change from `before` has caused. One that's exactly as it was is left
// out, so that an old mistake somewhere else doesn't hold up an order. `carry` gives the name that
// a position in `before` has now.
pub fn Layout.problems_since(
  self,
  before: Layout,
  carry: pure fn(Position) -> Position,
) -> List<Problem> {
  claim every problem: Problem {
    result.has(problem)
      == (@problems().has(problem) and not any known in before.problems() {
        known.found_at(carry(known.finding.at)) == problem
      })
  }

  claim if result.is_empty() { @world().is_no_worse_than(before.world()) }
  claim if @world().has_only_good_signs() { result.is_empty() }

  problems = @problems()
  if problems.is_empty() { return problems }

  earlier = before.problems().map(problem => problem.found_at(carry(problem.finding.at)))
  proof old_problems_are_no_worse(self, before, problems, earlier)
  known = Set.of(earlier)
  problems.filter(problem => not known.has(problem))
}

// Returns the problems of the signs in `ids` that are worse than a wrong mileage.
pub fn Layout.broken_trips(self, ids: Set<Text>) -> List<Problem> {
  claim result.is_empty() == every id, sign in @signs {
    if ids.has(id) { @world().all_lead_there(sign.position, sign.lines) }
  }

  proof lines_are_posted(self)
  var broken = List<Problem>()
  for sign_id, sign in @signs {
    invariant broken.is_empty() == every id, earlier in @signs {
      if ids.has(id) and not _rest.has(id) {
        @world().all_lead_there(earlier.position, earlier.lines)
      }
    }

    if not ids.has(sign_id) { continue }
    spec was_empty = broken.is_empty()
    for done, line in sign.lines {
      invariant broken.is_empty()
        == (was_empty and @world().all_lead_there(sign.position, sign.lines[..done]))

      if @check(sign.position, line) is some(finding) and finding.fault is not :wrong_miles {
        broken.push(Problem { sign_id, place: line.place, finding })
      }
    }
  }

  broken
}

pub fn Layout.check(self, position: Position, line: Line) -> Finding? {
  // A line that passes leads to its place, and is within half a mile of the distance driven.
  claim if result is none { @world().is_good(position, line) }
  claim if result?.fault == :wrong_miles { @world().leads_there(position, line.place) }

  // Every such line passes, and one that leads to its place has no fault but its mileage.
  spec is_posted = @world().lines_at(position, key_of(line.place)).size > 0
  claim if is_posted and @world().is_good(position, line) { result is none }
  claim if is_posted and @world().leads_there(position, line.place) {
    result is none or result?.fault == :wrong_miles
  }

  prove every route: List<Position> {
    if is_posted and @world().is_trip(position, key_of(line.place), route) {
      @is_driven(position, key_of(line.place), route)
    }
  } by {
    trip_is_drive(self, position, key_of(line.place), route)
  }

  start = @network.approach_at(position) else return Finding { fault: :off_map, at: position }
  guide = @guide_to(line.place) else return Finding { fault: :unknown_place, at: position }
  if @network.approaches[start].junction == guide.goal {
    return Finding { fault: :already_there, at: position }
  }

  driven = trip.follow(@network, guide, start)
  if fault_of(driven.end) is some(fault) {
    return Finding { fault, at: @network.approaches[driven.route[driven.route.size - 1]].position }
  }

  proof drive_is_trip(self, position, key_of(line.place), guide, driven.route)

  // The sign is at the end of the first approach, so the distance starts with the second.
  actual_miles = @network.length(driven.route[1..])
  if (line.miles - actual_miles).abs() <= tolerance { return none }
  Finding { fault: :wrong_miles, at: position, actual_miles }
}

table fault_of(end: trip.End) -> Fault? {
  :arrived            => none
  :stranded           => :stranded
  :no_road            => :no_road
  :looped             => :looped
  :named_twice        => :named_twice
  :distance_increases => :distance_increases
  :too_far            => :too_far
}

pub spec fn Layout.world(self) -> World { World { map: @map, signs: @signs } }

// The line that `problem` names is bad. It leads to its place just when the fault is its mileage.
spec fn Layout.is_real(self, problem: Problem) -> Bool {
  sign = @signs.get(problem.sign_id) else return false
  (any line in sign.lines {
    line.place == problem.place and not @world().is_good(sign.position, line)
  })
    and @world().leads_there(sign.position, problem.place)
      == (problem.finding.fault is :wrong_miles)
}

spec fn Layout.reports_bad_lines(
  self,
  problems: [Problem],
  id: Text,
  at: Position,
  lines: [Line],
) -> Bool {
  every line in lines {
    @world().is_good(at, line)
      or any problem in problems { problem.sign_id == id and problem.place == line.place }
  }
}
