// How a layout's guides stand for its signs.
part of audit

// Each place on the map has a guide that says just what `signs` do, unless none of them names it.
spec fn indexes(guides: Map<Text, Guide>, network: Network, signs: [Sign]) -> Bool {
  has_right_goals(guides, network) and every key: Text, position: Position {
    if network.goal_of(key) is not none and network.approach_at(position) is some(approach) {
      posted(guides, key, approach) == with_lines(none, driving.lines_for(signs, position, key))
    }
  }
}

spec fn has_right_goals(guides: Map<Text, Guide>, network: Network) -> Bool {
  every key: Text {
    if guides.get(key) is some(guide) { network.goal_of(key) == guide.goal }
  }
}

spec fn posted(guides: Map<Text, Guide>, key: Text, approach: Size) -> Posted? {
  (try guides.get(key)).posted.get(approach)
}

spec fn with_lines(earlier: Posted?, lines: [Line]) -> Posted? {
  if lines.size == 0 { return earlier }
  if lines.size > 1 or earlier is not none { return :twice }
  :once(Pointer { arrow: lines[0].arrow, miles: lines[0].miles })
}

spec fn adds_lines(
  before: Map<Text, Guide>,
  after: Map<Text, Guide>,
  network: Network,
  position: Position,
  lines: [Line],
) -> Bool {
  (not has_right_goals(before, network) or has_right_goals(after, network))
    and every key: Text, approach: Size {
      posted(after, key, approach)
        == if network.goal_of(key) is not none and network.approach_at(position) == approach {
          with_lines(posted(before, key, approach), driving.naming(lines, key))
        } else {
          posted(before, key, approach)
        }
    }
}

proof fn index_grows(
  before: Map<Text, Guide>,
  after: Map<Text, Guide>,
  network: Network,
  map: RoadMap,
  signs: [Sign],
  sign: Sign,
) {
  require indexes(before, network, signs),
    adds_lines(before, after, network, sign.position, sign.lines)
  require network.numbers(map)
  claim indexes(after, network, signs + [sign])
}

spec fn Layout.stands_for(self, numbered: [Size], route: [Position]) -> Bool {
  numbered.size == route.size
    and every i in 0..route.size { @network.approaches.get(numbered[i])?.position == route[i] }
}

// A route is a trip on the numbered map just when it's one on the stored roads and signs.
proof fn trips_agree(
  layout: Layout,
  place: Text,
  guide: Guide,
  numbered: [Size],
  route: [Position],
) {
  require layout.guides.get(place) is some(found) and identical(found, guide)
  require layout.stands_for(numbered, route), 2 <= route.size <= 500
  claim trip.leads_there(layout.network, guide, numbered)
    == layout.world().is_trip(route[0], place, route)

  spec roads = layout.network
  spec world = layout.world()
  prove every i in 0..route.size {
    guide.posted.get(numbered[i]) == with_lines(none, world.lines_at(route[i], place))
  }

  prove every i in 1..route.size {
    if world.lines_at(route[i - 1], place).size <= 1 {
      (trip.onward(roads, guide, numbered[i - 1]) == numbered[i]) == driving.turns_onto(
        layout.map,
        route[i - 1],
        world.lines_at(route[i - 1], place).first()?.arrow else :ahead,
        route[i],
      )
    }
  } by {
    network.turn_is_right(
      roads,
      layout.map,
      numbered[i - 1],
      world.lines_at(route[i - 1], place).first()?.arrow else :ahead,
      route[i],
    )
    network.approach_is_right(roads, layout.map, route[i], numbered[i])
  }

  prove every j in 0..route.size {
    every i in 0..j {
      (trip.junction_after(roads, numbered[i]) == trip.junction_after(roads, numbered[j]))
        == (route[i].junction == route[j].junction)
    }
  }

  network.junctions_are_right(roads, layout.map, numbered[route.size - 1], numbered[0], place)
  prove trip.obeys_signs(roads, guide, numbered) == world.obeys_signs(place, route)
  prove trip.has_no_loop(roads, numbered) == driving.has_no_loop(route)
  prove every i in 0..route.size {
    if world.lines_at(route[i], place).size <= 1 {
      trip.shown(guide, numbered[i]) == world.lines_at(route[i], place).first()?.miles
    }
  }

  prove if world.obeys_signs(place, route) {
    trip.never_increases(guide, numbered) == world.never_increases(place, route)
  }
}

proof fn lengths_agree(layout: Layout, numbered: [Size], route: [Position]) {
  require layout.stands_for(numbered, route)
  claim layout.network.hundredths(numbered) == driving.hundredths(layout.map, route)

  if route.size > 0 {
    spec last = route.size - 1
    lengths_agree(layout, numbered[..last], route[..last])
  }
}

// The trip that the check drives is one on the stored roads and signs.
proof fn drive_is_trip(
  layout: Layout,
  from: Position,
  place: Text,
  guide: Guide,
  numbered: [Size],
) {
  require layout.guides.get(place) is some(found) and identical(found, guide)
  require trip.leads_there(layout.network, guide, numbered), 2 <= numbered.size <= 500
  require layout.network.approach_at(from) == numbered[0]
  claim any route: List<Position> {
    layout.world().is_trip(from, place, route)
      and driving.hundredths(layout.map, route[1..]) == layout.network.hundredths(numbered[1..])
  }

  prove every i in 0..numbered.size { numbered[i] < layout.network.approaches.size }

  spec route = numbered.map(approach => layout.network.approaches.get(approach)?.position else from)
  network.approach_is_right(layout.network, layout.map, from, numbered[0])
  trips_agree(layout, place, guide, numbered, route)
  lengths_agree(layout, numbered[1..], route[1..])
}

spec fn Layout.is_driven(self, from: Position, place: Text, route: [Position]) -> Bool {
  @guides.get(place) is some(guide)
    and @network.approach_at(from) is some(start)
    and trip.junction_after(@network, start) != guide.goal
    and any numbered: List<Size> {
      2 <= route.size <= 500
        and numbered.size == route.size
        and numbered.first() == start
        and trip.leads_there(@network, guide, numbered)
        and driving.hundredths(@map, route[1..]) == @network.hundredths(numbered[1..])
    }
}

// And the other way round.
proof fn trip_is_drive(layout: Layout, from: Position, place: Text, route: [Position]) {
  require layout.world().is_trip(from, place, route), layout.world().lines_at(from, place).size > 0
  claim layout.is_driven(from, place, route)

  spec numbered = route.map(position => layout.network.approach_at(position) else 0)
  prove every i in 0..route.size {
    layout.network.approach_at(route[i]) == numbered[i]
      and layout.network.approaches.get(numbered[i])?.position == route[i]
  }

  network.junctions_are_right(
    layout.network,
    layout.map,
    numbered[route.size - 1],
    numbered[0],
    place,
  )
  if layout.guides.get(place) is some(guide) { trips_agree(layout, place, guide, numbered, route) }
  lengths_agree(layout, numbered[1..], route[1..])
}

// A driver reads each line that names their place.
proof fn lines_are_posted(layout: Layout) {
  claim every _, sign in layout.signs {
    every line in sign.lines {
      layout.world().lines_at(sign.position, key_of(line.place)).has(line)
    }
  }
}

proof fn good_line_is_alone(layout: Layout, at: Position, line: Line) {
  claim if layout.world().is_good(at, line) {
    layout.world().leads_there(at, line.place)
      and layout.world().lines_at(at, key_of(line.place)).size <= 1
  }
}

proof fn old_problems_are_no_worse(
  after: Layout,
  before: Layout,
  now: [Problem],
  earlier: [Problem],
) {
  require every id, sign in after.signs {
    after.reports_bad_lines(now, id, sign.position, sign.lines)
  }

  require every problem in now { after.is_real(problem) }
  require every problem in earlier { before.is_real(problem) }
  claim if every problem in now { earlier.has(problem) } {
    after.world().is_no_worse_than(before.world())
  }

  if every problem in now { earlier.has(problem) } {
    prove every id, sign in after.signs {
      every line in sign.lines {
        after.world().line_is_no_worse(before.world(), id, sign, line)
      }
    } by {
      if now.first_where(problem => problem.sign_id == id and problem.place == line.place)
          is some(problem) {
        if before.signs.get(id) is some(was) and was.lines == sign.lines {
          old_line_was_bad(before, problem, was, line)
        }
      }
    }
  }
}

proof fn old_line_was_bad(before: Layout, problem: Problem, sign: Sign, line: Line) {
  require before.is_real(problem), before.signs.get(problem.sign_id) == sign
  require sign.lines.has(line), line.place == problem.place
  claim not before.world().is_good(sign.position, line)

  lines_are_posted(before)
  good_line_is_alone(before, sign.position, line)

  // A good line is the only one on its sign that names the place, so the old problem was its own.
  spec there = before.world().lines_at(sign.position, key_of(line.place))
  prove every other in sign.lines { other.place != line.place or there.has(other) }
  prove every other in sign.lines { other.place != line.place or there.size > 1 or other == line }
}
