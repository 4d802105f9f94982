import ./village { bent_mill, works_of }

test "an order that an earlier build stored keeps its works and all of their baseline" {
  RoadMap { roads, places } = village.map()
  junctions: Map<Name, Bool> = each(Map(), Map.of_pairs([("store", true), ("homes", false)]))
  stored = OrderV1 {
    title: "Bend",
    released_at: each(none, Moment.epoch()),
    works: Frozen.of(works_of([], [bent_mill])),
    site: Frozen.of(village.map()),
    junctions: Frozen.of(junctions),
  }

  Order { title, released_at, works, baseline } = Order.upgrade(stored)
  expect (title, released_at, works) == (stored.title, stored.released_at, stored.works)
  expect baseline.value == Baseline { roads, places, junctions }
}
