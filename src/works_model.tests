// A slow, plain version of carrying and of works, written from README.md's sections on carried
// signs and on works. It uses whole maps, and calls none of the code that it's compared with.
import random
import ./audit { Problem }
import ./model { World }
import ./names { Name }
import ./order { Item, Order }
import ./road_map { Direction, Position, RoadEnd, RoadMap }
import ./sign { Sign }
import ./state { Standing, State }
import ./village
import ./works { Works }

fn ends_of(map: RoadMap) -> List<(Name, RoadEnd)> {
  map.roads.map((name, road) => [(name, road.from), (name, road.to)]).flat_map(ends => ends)
}

fn end_at(map: RoadMap, at: Position) -> RoadEnd? {
  for (name, end) in ends_of(map) {
    if name == at.road and end.junction == at.junction { return end }
  }

  none
}

fn carried(before: RoadMap, after: RoadMap, at: Position) -> Position {
  for (name, end) in ends_of(after) {
    if end_at(after, at) is none and end_at(before, at) == end {
      return Position { ..at, road: name }
    }
  }

  at
}

fn carried_sign(before: RoadMap, after: RoadMap, sign: Sign) -> Sign {
  Sign { ..sign, position: carried(before, after, sign.position) }
}

fn carried_world(world: World, map: RoadMap) -> World {
  var after = World { map, signs: Map() }
  for id, sign in world.signs { after.signs[id] = carried_sign(world.map, map, sign) }
  after
}

fn planned(map: RoadMap, works: Works) -> RoadMap {
  var after = copy map
  for name, road in works.roads { after.roads[name] = road }
  for name in works.close { _ = after.roads.swap_remove(name) }
  for place, junction in works.places { after.places[place] = junction }
  after
}

// Works that leave a good map good. They rename, swap, turn, lengthen and close roads, and move a
// place.
fn random_works(map: RoadMap, edit rng: random.Rng) -> Works {
  var after = copy map
  for _ in 0..rng.below(5) {
    names = after.roads.keys()
    (name, other) = (rng.choice(names) else break, rng.choice(names) else break)
    var road = after.roads[name]
    match rng.below(6) {
      0 | 1 => {
        new: Name = "r{rng.below(30)}"
        if after.roads.has(new) { continue }
        _ = after.roads.swap_remove(name)
        after.roads[new] = road
      }
      2 => {
        after.roads[name] = after.roads[other]
        after.roads[other] = road
      }
      3 => {
        road.to.leaves = Direction.all[rng.below(8)]
        if not ends_of(after).any(((_, end)) => end == road.to) { after.roads[name] = road }
      }
      4 => after.roads[name].miles += 0.75
      else => { _ = after.roads.swap_remove(name) }
    }
  }

  if rng.below(8) == 0 { after.places["nowhere"] = "j{rng.below(6)}" }
  ends = ends_of(after)
  if not after.places.all((_, at) => ends.any(((_, end)) => end.junction == at)) { return Works {} }
  Works {
    roads: after.roads.filter((name, road) => map.roads.get(name) != road),
    places: after.places.filter((place, at) => map.places.get(place) != at),
    close: Set.of(map.roads.keys().filter(name => not after.roads.has(name))),
  }
}

// The standing signs, and one open order, whose items have the ids of their signs.
data Shop { world: World, works: Works = Works {}, items: Map<Text, Item> = Map() }

// Each random sign is made, kept or removed.
fn random_shop(seed: Int, edit rng: random.Rng) -> Shop {
  var shop = Shop { world: model.random_world(seed) }
  for id, sign in copy shop.world.signs {
    match rng.below(4) {
      0 => {
        shop.items[id] = Item { sign }
        _ = shop.world.signs.swap_remove(id)
      }
      1 => shop.items[id] = Item { sign, removes: id }
      else => {}
    }
  }

  shop
}

fn Shop.stored(self) -> State {
  var state = State {}
  state.replace_map(@world.map)
  for id, sign in @world.signs { state.signs.put(id, Standing { sign }) }
  state.orders.put("o", Order { title: "Random" })
  for id, item in @items { state.items.put(("o", id), item) }
  state
}

fn Shop.expect_same(self, state: State) {
  expect state.road_map() == @world.map and state.layout().signs == @world.signs
  expect Map.of_pairs(state.items_of("o")) == @items
}

fn Shop.save_works(edit self, works: Works) {
  if works == @works { return }
  (before, after) = (planned(@world.map, @works), planned(@world.map, works))
  for _, edit item in @items {
    if item.removes is none { item.sign = carried_sign(before, after, item.sign) }
    item.revision += 1
  }

  @works = works
}

fn Shop.supply(edit self, map: RoadMap) {
  for _, edit item in @items {
    works = if item.removes is none { @works } else { Works {} }
    (before, after) = (planned(@world.map, works), planned(map, works))
    if end_at(before, item.sign.position) != end_at(after, item.sign.position) {
      item.revision += 1
    }

    item.sign = carried_sign(before, after, item.sign)
  }

  @world = carried_world(@world, map)
}

fn Shop.released(self) -> World {
  var after = carried_world(@world, planned(@world.map, @works))
  for id, item in @items {
    if item.removes is none { after.signs[id] = item.sign } else { _ = after.signs.swap_remove(id) }
  }

  after
}

fn Shop.problems(self) -> Set<Problem> {
  after = @released()
  Set.of(after.problems().filter(problem => not @world.problems().any(known => {
    at = carried(@world.map, after.map, known.finding.at)
    problem == Problem { ..known, finding: audit.Finding { ..known.finding, at } }
  })))
}

test "works, their check and a later map agree with the plain version" {
  set_time_limit(120s)
  var carried_signs = 0, carried_items = 0, carried_problems = 0
  for seed in 0..1_500 {
    var rng = random.new(seed), shop = random_shop(seed, edit rng), state = shop.stored()
    for _ in 0..2 {
      works = random_works(shop.world.map, edit rng)
      shop.save_works(works)
      state.save_works("o", works)
      shop.expect_same(state)
    }

    (after, expected) = (state.dry_run("o"), shop.released())
    expect after.road_map() == expected.map and after.layout().signs == expected.signs
    found = after.layout().problems_since(state.layout(), at => after.carried_from(state, at))
    expect Set.of(found) == shop.problems()
    carried_problems += expected.problems().count(problem => {
      not found.has(problem) and not shop.world.problems().has(problem)
    })

    before = copy shop
    map = planned(shop.world.map, random_works(shop.world.map, edit rng))
    shop.supply(map)
    state.replace_map(map)
    shop.expect_same(state)
    carried_signs += shop.world.signs.count((id, sign) => sign != before.world.signs[id])
    carried_items += shop.items.count((id, item) => item.sign != before.items[id].sign)
  }

  expect carried_signs > 100 and carried_items > 100 and carried_problems > 100
}

fn junctions_of(map: RoadMap) -> Set<Name> { Set.of(ends_of(map).map(((_, end)) => end.junction)) }

// About a third of the roads, and the places that they reach.
fn random_part(map: RoadMap, edit rng: random.Rng) -> RoadMap {
  var part = RoadMap { roads: Map(), places: Map() }
  for name, road in map.roads {
    if rng.below(3) == 0 { part.roads[name] = road }
  }

  reached = junctions_of(part)
  part.places = map.places.filter((_, junction) => reached.has(junction))
  part
}

// Works that build one more of the whole map's roads, and may add a place.
fn random_extension(whole: RoadMap, map: RoadMap, edit rng: random.Rng) -> Works {
  var works = Works {}
  if rng.choice(whole.roads.keys()) is some(name) { works.roads[name] = whole.roads[name] }
  if rng.below(2) == 0 and rng.choice(junctions_of(map).keys()) is some(junction) {
    works.places["new"] = junction
  }

  works
}

// Whether works that were saved on the map `saved` are still up to date on `later`.
fn is_current(saved: RoadMap, works: Works, later: RoadMap) -> Bool {
  var state = Shop { world: World { map: saved, signs: Map() } }.stored()
  state.save_works("o", works)
  state.replace_map(later)
  state.require_current_works("o") catch _ { return false }
  true
}

test "whichever junction is renamed, works that are still up to date plan the same roads" {
  var current = 0
  for seed in 0..300 {
    var rng = random.new(seed)
    whole = model.random_world(seed).map
    map = random_part(whole, edit rng)
    works = random_extension(whole, map, edit rng)
    for junction in junctions_of(map) {
      later = village.renamed(map, junction, "renamed")
      if not is_current(map, works, later) { continue }
      expect planned(later, works) == village.renamed(planned(map, works), junction, "renamed")
      current += 1
    }
  }

  expect current > 300
}

test "works are outdated just when one of their roads, places or junctions differs" {
  var current = 0, by_junction = 0
  for seed in 0..1_500 {
    var rng = random.new(seed)
    whole = model.random_world(seed).map
    (map, later) = (random_part(whole, edit rng), random_part(whole, edit rng))
    works = random_extension(whole, map, edit rng)
    named =
      junctions_of(RoadMap { roads: works.roads, places: Map() }).keys() + works.places.values()
    same_roads = works.roads.all((name, _) => map.roads.get(name) == later.roads.get(name))
    same_junctions = named.all(name => junctions_of(map).has(name) == junctions_of(later).has(name))
    expect is_current(map, works, later) == (same_roads and same_junctions)
    if same_roads and same_junctions { current += 1 } else if same_roads { by_junction += 1 }
  }

  expect current > 100 and by_junction > 100
}
