import ./county { at }
import ./model { World }
import ./names { Name }
import ./sign { Sign }

// Returns the advice about the first of these signs.
fn advice(signs: [Sign]) -> List<NeededSign> {
  layout = county.layout(signs)
  needed_signs(layout, layout.problems()[0])
}

test "the sign is needed at the turn that was missed, not where the road runs out" {
  expect advice([county.first_turn])
    == [NeededSign { position: at("de>e"), arrow: :left, miles: 1 }]
}

test "a T needs a sign, and so does each turn after it" {
  expect advice([county.sign("de>e", "Ashby", :right, 7)])
    == [NeededSign { position: at("ce>c"), arrow: :right, miles: 4 }]
  expect advice([county.sign("ab>b", "Fenwick", :ahead, 8)]) == [
    NeededSign { position: at("bc>c"), arrow: :left, miles: 4.5 },
    NeededSign { position: at("ce>e"), arrow: :right, miles: 2 },
  ]
}

test "where two signs on the way name the place, one is needed instead" {
  twice = county.sign("ce>e", "Millbrook", :ahead, 1)
  needed = advice([county.sign("ab>b", "Millbrook", :ahead, 7), twice, twice])
  expect needed.map(one => one.position) == [at("bc>c"), at("ce>e")]
}

test "no sign can help a driver who was sent down a dead end" {
  expect advice([county.sign("ab>b", "Millbrook", :right, 6)]).is_empty()
}

test "no sign can help a driver who was sent straight back to a junction that they passed" {
  circuit = [
    county.sign("ef>e", "Millbrook", :left, 9),
    county.sign("ce>c", "Millbrook", :right, 9),
    county.sign("bc>b", "Millbrook", :right, 6),
    county.sign("bd>d", "Millbrook", :right, 4),
  ]
  expect advice(circuit).is_empty()
}

test "a driver who is given the advice gets there" {
  set_time_limit(120s)
  var helped = 0
  for seed in 0..2_000 {
    world = model.random_world(seed)
    layout = Layout(world.map, world.signs)
    for problem in layout.problems() {
      needed = needed_signs(layout, problem)
      if needed.is_empty() { continue }
      expect advised_trip(layout, problem, needed)?.end == :arrived
      helped += 1
    }
  }

  expect helped > 500
}

// The advice is about arrows, so this gives every sign the same distance.
fn advised_trip(layout: Layout, problem: Problem, needed: [NeededSign]) -> trip.Trip? {
  var guide = copy try layout.guide_to(problem.place)
  for approach in guide.posted.keys() {
    if edit guide.posted.get(approach) is some(:once(pointer)) { pointer.miles = 1 }
  }

  // A sign at the place itself is reported as :already_there. It has to come down, and no new sign
  // could mend it.
  goal = guide.goal
  guide.posted.retain((approach, _) => layout.network.approaches[approach].junction != goal)

  for NeededSign { position, arrow, .. } in needed {
    guide.posted[try layout.network.approach_at(position)] = :once(trip.Pointer { arrow, miles: 1 })
  }

  sign = try layout.signs.get(problem.sign_id)
  trip.follow(layout.network, guide, try layout.network.approach_at(sign.position))
}

test "each advised mileage is the distance then driven, and no way from there is shorter" {
  set_time_limit(120s)
  var advised = 0, later_signs = 0
  for seed in 0..2_000 {
    world = model.random_world(seed)
    layout = Layout(world.map, world.signs)
    for problem in layout.problems() {
      needed = needed_signs(layout, problem)
      if needed.is_empty() { continue }

      place = problem.place.lower_ascii()
      legs = advised_legs(world, world.signs[problem.sign_id].position, place, needed)
      for NeededSign { position, miles, .. } in needed {
        reached = legs.find_where(leg => leg.from == position) else panic("it's off the trip")
        expect miles.units == legs[reached..].sum(leg => leg.miles.units)
        passed = legs[..reached].map(leg => leg.from.junction)
        expect miles == least_miles(world, position, world.map.places[place], passed)
      }

      advised += needed.size
      later_signs += needed.size - 1
    }
  }

  expect advised > 500 and later_signs > 50
}

data Leg { from: Position, miles: Miles }

// Drives on the plain model, with the advised signs in place of those that stand there.
fn advised_legs(world: World, start: Position, place: Str, needed: [NeededSign]) -> List<Leg> {
  var legs = List<Leg>(), from = copy start
  while from.junction != world.map.places[place] {
    expect not legs.any(leg => leg.from.junction == from.junction)
    arrow = needed.first_where(one => one.position == from)?.arrow
      else world.lines_at(from, place).first()?.arrow
      else :ahead
    (next, miles) = world.drive(from, arrow) else panic("the driver is stranded")
    legs.push(Leg { from, miles })
    from = next
  }

  legs
}

// Tries every way to `goal` that stays clear of the junctions in `passed`.
fn least_miles(world: World, from: Position, goal: Str, passed: List<Name>) -> Miles? {
  if passed.has(from.junction) { return none }
  if from.junction == goal { return 0 }
  Arrow.all
    .filter_map(arrow => {
      (next, miles) = try world.drive(from, arrow)
      miles + try least_miles(world, next, goal, passed + [from.junction])
    })
    .min()
}
