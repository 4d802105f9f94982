// Drives from a sign to the place that it names, as someone who doesn't know the roads would.
import ./network { Network }
import ./road_map { Arrow, Distance }

// A write may have to follow every sign, and other writers wait while it does.
const max_junctions = 500

pub data Pointer { arrow: Arrow, miles: Distance }

// What the signs on one approach say about one place.
pub type Posted = once(Pointer) | twice

// All that the signs say about the place at the junction `goal`, by approach.
pub data Guide { goal: Size, posted: Map<Size, Posted> = Map() }

pub fn Guide.post(edit self, approach: Size, pointer: Pointer) {
  @posted[approach] = if @posted.has(approach) { :twice } else { :once(pointer) }
}

pub type End = arrived | stranded | no_road | looped | named_twice | distance_increases | too_far

// `route` is the approaches that were driven, from the first sign's to the one where it ended.
pub data Trip { route: List<Size>, end: End }

pub fn follow(network: Network, guide: Guide, start: Size) -> Trip {
  require start < network.approaches.size
  claim result.route.first() == start and result.route.size <= 500
  claim if result.end is :arrived { leads_there(network, guide, result.route) }

  // No good trip of up to 500 junctions is turned down, and there's only one.
  claim every good: List<Size> {
    if good.first() == start and leads_there(network, guide, good) and good.size <= 500 {
      result.end is :arrived and result.route == good
    }
  }

  var route = List<Size>(), is_passed = List.filled(network.exits.size, false)
  var approach = start, promised: Distance? = none
  loop {
    // The route so far follows the rule.
    invariant if route.is_empty() {
      approach == start
    } else {
      route[0] == start and onward(network, guide, route[route.size - 1]) == approach
    }

    invariant obeys_signs(network, guide, route)
    invariant has_no_loop(network, route) and never_increases(guide, route)
    invariant every i in 0..route.size {
      junction_after(network, route[i]) is some(passed) and is_passed.get(passed) == true
    }

    invariant every i in 0..route.size {
      if shown(guide, route[i]) is some(miles) { promised is some(least) and least <= miles }
    }

    // Any good route begins with it, and nothing has been noted that isn't on it.
    invariant every good: List<Size> {
      if good.first() == start and leads_there(network, guide, good) {
        route.size < good.size
          and good[route.size] == approach
          and every i in 0..route.size { route[i] == good[i] }
      }
    }

    invariant every passed in 0..is_passed.size {
      if is_passed[passed] {
        any i in 0..route.size { junction_after(network, route[i]) == passed }
      }
    }

    invariant promised is none or any i in 0..route.size { shown(guide, route[i]) == promised }

    route.push(approach)
    junction = network.approaches[approach].junction
    if is_passed[junction] { return Trip { route, end: :looped } }
    is_passed[junction] = true

    // A sign stands before its junction, so the driver reads it even when that's their goal.
    pointer: Pointer? = match guide.posted.get(approach) {
      none => none
      some(:once(only)) => only
      some(:twice) => return Trip { route, end: :named_twice }
    }

    if pointer is some(Pointer { miles, .. }) {
      if promised is some(earlier) and miles > earlier {
        return Trip { route, end: :distance_increases }
      }

      promised = miles
    }

    if junction == guide.goal { return Trip { route, end: :arrived } }
    if route.size == max_junctions { return Trip { route, end: :too_far } }
    approach = network.turn(approach, pointer?.arrow else :ahead)
      else return Trip { route, end: if pointer is none { :stranded } else { :no_road } }
  }
}

// The spec's rule for a trip.
pub spec fn leads_there(network: Network, guide: Guide, route: [Size]) -> Bool {
  route.size > 0
    and junction_after(network, route[route.size - 1]) == guide.goal
    and obeys_signs(network, guide, route)
    and has_no_loop(network, route)
    and never_increases(guide, route)
}

pub spec fn junction_after(network: Network, approach: Size) -> Size? {
  network.approaches.get(approach)?.junction
}

pub spec fn obeys_signs(network: Network, guide: Guide, route: [Size]) -> Bool {
  (every i in 0..route.size { guide.posted.get(route[i]) is not some(:twice) })
    and every i in 1..route.size { onward(network, guide, route[i - 1]) == route[i] }
}

pub spec fn onward(network: Network, guide: Guide, approach: Size) -> Size? {
  match guide.posted.get(approach) {
    some(:once(pointer)) => network.turn(approach, pointer.arrow)
    some(:twice) => none
    none => network.turn(approach, :ahead)
  }
}

pub spec fn has_no_loop(network: Network, route: [Size]) -> Bool {
  every j in 0..route.size {
    every i in 0..j {
      junction_after(network, route[i]) != junction_after(network, route[j])
    }
  }
}

pub spec fn never_increases(guide: Guide, route: [Size]) -> Bool {
  every j in 0..route.size {
    every i in 0..j {
      if shown(guide, route[i]) is some(earlier) and shown(guide, route[j]) is some(later) {
        later <= earlier
      }
    }
  }
}

pub spec fn shown(guide: Guide, approach: Size) -> Distance? {
  if guide.posted.get(approach) is some(:once(pointer)) { pointer.miles } else { none }
}
