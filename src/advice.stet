// Finds the junctions where a driver is left without a sign that they need. This only advises the
// clerk: audit.stet decides whether a sign is good.
import graph
import ./audit { Layout, Problem }
import ./network { Network }
import ./road_map { Arrow, Miles, Position }
import ./trip

pub data NeededSign { position: Position, arrow: Arrow, miles: Miles }

// Returns the turns that a lost driver would have to be told about, to get from the last sign that
// they obeyed to their place by the shortest way. It's empty if no sign further on could help.
pub fn needed_signs(layout: Layout, problem: Problem) -> List<NeededSign> {
  if problem.finding.fault is not :stranded | :looped | :distance_increases | :too_far { return [] }

  roads = layout.network
  sign = layout.signs.get(problem.sign_id) else panic("the problem is from this layout")
  guide = layout.guide_to(problem.place) else panic("that would be :unknown_place")
  start = roads.approach_at(sign.position) else panic("that would be :off_map")
  route = trip.follow(roads, guide, start).route
  last_sign = route[..route.size - 1].find_last_where(approach => guide.posted.has(approach))
    else panic("the driver obeyed the first sign")

  var needed = List<NeededSign>(), approach = route[last_sign + 1]
  way = shortest_way(roads, approach, guide.goal, driven: route[..last_sign + 1]) else return []
  var miles = roads.length(way)
  for next in way {
    is_guided = match guide.posted.get(approach) {
      none => roads.turn(approach, :ahead) == next
      some(:once(pointer)) => roads.turn(approach, pointer.arrow) == next
      some(:twice) => false
    }

    if not is_guided {
      arrow = Arrow.all.first_where(arrow => roads.turn(approach, arrow) == next)
        else panic("the way never turns around")
      needed.push(NeededSign { position: roads.approaches[approach].position, arrow, miles })
    }

    miles -= roads.approaches[next].miles
    approach = next
  }

  needed
}

// Returns the approaches that lead on from `from` to `goal`, avoiding the junctions of `driven`.
fn shortest_way(roads: Network, from: Size, goal: Size, driven: [Size]) -> List<Size>? {
  passed = Set.of(driven.map(approach => roads.approaches[approach].junction))
  first = roads.approaches[from].junction
  if passed.has(first) { return none }

  var search = graph.Search.new(roads.exits.size)

  // allow(slow-guard): the list has one step.
  search.start([graph.Step { to: first, cost: 0 }])
  while search.next() is some((junction, _)) {
    if junction == goal {
      return (try search.paths.path(goal)).edges.map(edge => Size(edge))
    }

    for exit in roads.exits[junction] {
      next = roads.approaches[exit.approach]
      if passed.has(next.junction) { continue }
      step = graph.Step { to: next.junction, cost: u32(next.miles.units), edge: u32(exit.approach) }
      _ = search.relax(step)
    }
  }

  none
}
