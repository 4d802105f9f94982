// A slow, plain version of the check, written from the spec's words. It works on names and degrees,
// and calls none of the code that it's compared with.
import random
import ./audit { Finding, Layout, Problem }
import ./names { Name }
import ./road_map { Arrow, Direction, Miles, Position, Road, RoadEnd, RoadMap }
import ./sign { Line, Sign }
import ./warnings { Warning }

pub data World { map: RoadMap, signs: Map<Text, Sign> }

table bearing(direction: Direction) -> Int {
  :n  => 0
  :ne => 45
  :e  => 90
  :se => 135
  :s  => 180
  :sw => 225
  :w  => 270
  :nw => 315
}

// Measured clockwise from the road behind the driver.
table angle(arrow: Arrow) -> Int {
  :sharp_left  => 45
  :left        => 90
  :bear_left   => 135
  :ahead       => 180
  :bear_right  => 225
  :right       => 270
  :sharp_right => 315
}

pub fn World.drive(self, from: Position, arrow: Arrow) -> (Position, Miles)? {
  var behind = 0, ways = List<(Int, Position, Miles)>()
  for name, road in @map.roads {
    for (near, far) in [(road.from, road.to), (road.to, road.from)] {
      if near.junction != from.junction { continue }
      if name == from.road {
        behind = bearing(near.leaves)
      } else {
        ways.push(
          (bearing(near.leaves), Position { road: name, junction: far.junction }, road.miles)
        )
      }
    }
  }

  for (degrees, next, miles) in ways {
    if degrees == (behind + angle(arrow)) % 360 or (arrow is :ahead and ways.size == 1) {
      return (next, miles)
    }
  }

  none
}

// `place` is in lower case.
pub fn World.lines_at(self, at: Position, place: Str) -> List<Line> {
  @signs.values()
    .filter(sign => sign.position == at)
    .flat_map(sign => sign.lines)
    .filter(line => line.place.lower_ascii() == place)
}

fn World.finding(self, start: Position, first: Line) -> Finding? {
  var at = copy start, passed = List<Text>(), seen = List<Miles>(), driven: Miles = 0
  if not (@map.roads.get(at.road) is some(road)
      and [road.from.junction, road.to.junction].has(at.junction)) {
    return Finding { fault: :off_map, at }
  }

  place = first.place.lower_ascii()
  goal = @map.places.get(place) else return Finding { fault: :unknown_place, at }
  if at.junction == goal { return Finding { fault: :already_there, at } }
  loop {
    if passed.has(at.junction) { return Finding { fault: :looped, at } }
    passed.push(at.junction)
    lines = @lines_at(at, place)
    if lines.size > 1 { return Finding { fault: :named_twice, at } }
    for line in lines { seen.push(line.miles) }
    if not seen.reversed().is_sorted() { return Finding { fault: :distance_increases, at } }
    if at.junction == goal { break }

    (next, miles) = @drive(at, lines.first()?.arrow else :ahead)
      else return Finding { fault: if lines.is_empty() { :stranded } else { :no_road }, at }
    at = next
    driven += miles
  }

  if driven - 0.5 <= first.miles <= driven + 0.5 { return none }
  Finding { fault: :wrong_miles, at: start, actual_miles: driven }
}

pub fn World.problems(self) -> List<Problem> {
  var problems = List<Problem>()
  for sign_id, sign in @signs {
    for line in sign.lines {
      finding = @finding(sign.position, line) else continue
      problems.push(Problem { sign_id, place: line.place, finding })
    }
  }

  problems
}

// Whether a driver who follows this good line meets `position` before they reach the place.
fn World.meets(self, start: Position, first: Line, position: Position) -> Bool {
  place = first.place.lower_ascii()
  var at = copy start
  while @map.places.get(place) != at.junction {
    if at == position { return true }
    at = (@drive(at, @lines_at(at, place).first()?.arrow else :ahead) else panic("it's good")).0
  }

  false
}

// The warnings for an order that makes the signs `made`, and removes those in `removed`.
fn World.warnings(self, made: Map<Text, Sign>, removed: [Text]) -> List<Warning> {
  kept = @signs.filter((id, _) => not removed.has(id))
  var after = World { map: @map, signs: kept }, found = List<Warning>()
  for id, sign in made { after.signs[id] = sign }
  for id, sign in kept {
    places =
      sign.lines.map(line => line.place).filter(name => not @map.places.has(name.lower_ascii()))
    is_met = made.values().any(new => new.lines.any(line => {
      after.finding(new.position, line) is none and after.meets(new.position, line, sign.position)
    }))

    if is_met and not places.is_empty() {
      found.push(Warning { sign: id, position: sign.position, places })
    }
  }

  found
}

// A tangle of curving roads between six junctions, with signs that point every which way.
pub fn random_world(seed: Int) -> World {
  var rng = random.new(seed), map = RoadMap { roads: Map(), places: Map() }, ends = List<RoadEnd>()
  for junction in 0..6 {
    for leaves in Direction.all { ends.push(RoadEnd { junction: "j{junction}", leaves }) }
  }

  // On half of the maps, roads only meet at right angles, so that trips go farther.
  is_square = seed % 2 == 0
  ends.retain(end => not is_square or bearing(end.leaves) % 90 == 0)
  arrows = Arrow.all.filter(arrow => not is_square or angle(arrow) % 90 == 0)
  rng.shuffle(edit ends)
  road_count = ends.size / 2 - rng.below(7)
  for i in 0..road_count {
    miles = Miles.units(25 + 25 * rng.below(6))
    map.roads["r{i}"] = Road { township: "Elm", miles, from: ends[2 * i], to: ends[2 * i + 1] }
  }

  map.places["ash"] = ends[0].junction
  map.places["bay"] = ends[1].junction

  var signs = Map<Text, Sign>()
  places: List<Name> = ["ash", "ash", "ASH", "bay", "nowhere"]
  for id in 0..rng.below(12) {
    end = rng.below(ends.size)
    lines = List.filled_by(1 + rng.below(2), _ => Line {
      place: places[rng.below(places.size)],
      arrow: arrows[rng.below(arrows.size)],
      miles: Miles.units(100 + 100 * rng.below(3)),
    })

    signs["s{id}"] = Sign {
      position: Position { road: "r{end / 2}", junction: ends[end].junction },
      lines,
    }
  }

  map.roads.retain((_, road) => road.from.junction != road.to.junction)
  map.places.retain(
    (_, at) => map.roads.any((_, road) => road.from.junction == at or road.to.junction == at)
  )
  World { map, signs }
}

test "the check agrees with the plain version, on worlds that have every kind of fault" {
  set_time_limit(120s)
  var faults = Set<audit.Fault>(), good_lines = 0
  for seed in 0..5_000 {
    world = random_world(seed)
    problems = Layout(world.map, world.signs).problems()
    expect problems == world.problems()
    faults.extend(problems.map(problem => problem.finding.fault))
    good_lines += world.signs.values().sum(sign => sign.lines.size) - problems.size
  }

  // These maps are too small for :too_far, which trip.tests covers.
  expect audit.Fault.all.all(fault => faults.has(fault) or fault is :too_far)
  expect good_lines > 500
}

test "an order's warnings agree with the plain version" {
  set_time_limit(120s)
  var warned = 0
  for seed in 0..5_000 {
    // Each random sign is made, kept or removed. Few of those are on a trip, so every position has
    // an old sign too.
    var rng = random.new(seed), world = random_world(seed)
    made = world.signs.filter((_, _) => rng.below(2) == 0)
    world.signs.retain((id, _) => not made.has(id))
    for name, road in world.map.roads {
      for end in [road.from, road.to] {
        place: Name = ["Troy", "Asch", "Bay"][rng.below(3)]
        world.signs["{name}>{end.junction}"] = Sign {
          position: Position { road: name, junction: end.junction },
          lines: [Line { place, arrow: :ahead, miles: 1 }],
        }
      }
    }

    removed = world.signs.keys().filter(_ => rng.below(4) == 0)
    var after = world.signs.filter((id, _) => not removed.has(id))
    for id, sign in made { after[id] = sign }
    found = warnings.for_order(Layout(world.map, world.signs), Layout(world.map, after))
    expect found == world.warnings(made, removed)
    warned += found.size
  }

  expect warned > 400
}
