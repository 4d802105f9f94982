import error
import server/scenarios
import ./shop { People, Placed, refusal, reject }
import ./village { high, lane, renamed, road_of, with_signed_village, with_village, works_of }
import ./map_checks

test "a clerk gives an order works, which survive a crash, and drops them" with scenarios {
  with_village(people => {
    placed = people.place_order([])
    expect not people.elm.get(placed.path).body.contains("works")
    works = Works {
      ..works_of(["Main 2"], [high, lane]),
      places: Map.of_pairs([("Newton", "homes")]),
    }

    expect people.elm.put("{placed.path}/works", json.encode(works)).status() == 403
    expect people.clerk.put("/orders/nothing/works", json.encode(works)).status() == 404

    saved = people.plan(placed, works)
    expect saved.status() == 200 and saved.body == people.elm.get(placed.path).body
    shop.restart()
    expect people.view(placed).works == works
    expect people.current_map() == village.map()

    dropped = people.clerk.put("{placed.path}/works", each(`{}`, `{"roads":{},"close":[]}`))
    expect dropped.status() == 200 and not dropped.body.contains("works")
    expect people.view(placed).works is none
  })
}

test "each part of the works is optional, and a road may be closed twice" with scenarios {
  (body, works): (Text, Works) = each(
    (`{"close":["Main 3","Main 3"]}`, works_of(["Main 3"], [])),
    (`{"places":{"Millbrook":"lake"}}`, Works { places: Map.of_pairs([("Millbrook", "lake")]) }),
  )

  with_village(people => {
    placed = people.place_order([])
    expect people.clerk.put("{placed.path}/works", body).status() == 200
    expect people.view(placed).works == works
  })
}

test "works that would make a bad map are refused, and leave the order as it was" with scenarios {
  with_signed_village((people, _) => {
    placed = people.place_order([village.at_store])
    before = people.plan(placed, works_of([], [lane])).body
    refusals: List<(Works, Text)> = [
      (works_of(["Mill"], []), "places.Millbrook"),
      (works_of(["Nowhere"], []), "close.Nowhere"),
      (works_of(["Main 3"], [("Main 3", road_of("Elm", "store e", "lake w", 1))]), "close.Main 3"),
      (works_of([], [("Cut", road_of("Elm", "store n", "pond s", 1))]), "roads.Cut"),
      (Works { places: Map.of_pairs([("MILLBROOK", "mill")]) }, "places.MILLBROOK"),
    ]

    for (works, field) in refusals {
      refused = people.plan(placed, works)
      expect refusal(refused) == "400 bad_map"
      expect refused.text_at("field") == field
      expect people.clerk.get(placed.path).body == before
    }
  })
}

test "the limits on a map are those of the planned map" {
  var works = Works {}
  for i in 0..4_996 {
    works.roads["r{i}"] = road_of("Elm", "j{i} e", "j{i + 1} w", 1)
  }

  for i in 0..1_999 { works.places["p{i}"] = "j0" }
  map_checks.require_good_works(works, village.map())

  if each(true, false) { works.roads[lane.0] = lane.1 } else { works.places["Newton"] = "j0" }
  expect map_checks.require_good_works(works, village.map()) fails error.Error {
    code: "map_too_large",
    ..,
  }
}

// Returns the error of the order's check, or "" if it has none.
fn check_error(people: People, placed: Placed) -> Text {
  reply = people.clerk.get("{placed.path}/problems")
  if reply.status() == 200 { return "" }
  expect reply.status() == 409
  reply.text_at("error")
}

test "works are outdated while a road or a place that they name differs" with scenarios {
  var changed = village.map()
  match each(0..6) {
    0 => changed.roads["Main 3"] = road_of("Oak", "store e", "lake w", 1)
    1 => changed.roads["Main 1"] = road_of("Elm", "church w", "farm e", 1)
    2 => { _ = changed.roads.swap_remove("Main 1") }
    3 => changed.roads[lane.0] = lane.1
    4 => changed.places["Millbrook"] = "church"
    else => changed.places["Newton"] = "farm"
  }

  with_village(people => {
    placed = people.place_order([village.at_store])
    works = Works {
      ..works_of(["Main 3"], [lane, ("Main 1", road_of("Elm", "farm e", "church w", 1.5))]),
      places: Map.of_pairs([("Millbrook", "mill"), ("Newton", "homes")]),
    }

    expect people.plan(placed, works).status() == 200
    item = placed.items[0]
    revision = people.clerk.get(placed.path).int_at("items.0.revision")
    expect people.supply(changed).status() == 204
    expect check_error(people, placed) == "works_outdated"
    for refused in [shop.approve(people.elm, item, revision), people.release(placed)] {
      expect refusal(refused) == "409 works_outdated"
    }

    expect reject(people.elm, item, revision).status() == 200

    if each(true, false) {
      expect people.supply(village.map()).status() == 204
    } else {
      expect people.plan(placed, works).status() == 200
    }

    expect check_error(people, placed) == ""
    expect people.statuses(placed) == "rejected"
  })
}

test "works are outdated while they would be refused" with scenarios {
  with_signed_village((people, _) => {
    placed = people.place_order([])
    expect people.plan(placed, works_of([], [lane])).status() == 200
    track = ("Track", road_of("Elm", "church s", "pond n", 1))
    expect people.supply(village.redrawn([], [track])).status() == 204
    expect check_error(people, placed) == "works_outdated"

    refused = people.plan(placed, works_of([], [lane]))
    expect refusal(refused) == "400 bad_map"
    expect people.plan(placed, Works {}).status() == 200 and check_error(people, placed) == ""
  })
}

test "works are outdated when a junction that they join leaves the map" with scenarios {
  // A name is given as it is, whatever is in it.
  store: Name = each("store", `Rémi's "{junction}" \ store`)
  map = renamed(village.redrawn(["Main 3"], []), "store", store)
  var main_3 = road_of("Elm", "store e", "lake w", 1)
  main_3.from.junction = store
  with_village(people => {
    expect people.supply(map).status() == 204
    placed = people.place_order([])
    expect people.plan(placed, works_of([], [("Main 3", main_3)])).status() == 200
    item = people.add_sign(placed, village.at_church)
    expect people.faults(placed) == "stranded at lake"
    with_barn = renamed(map, "farm", "barn")
    expect people.supply(with_barn).status() == 204 and people.faults(placed) == "stranded at lake"

    expect people.supply(renamed(with_barn, store, "shop")).status() == 204
    shop.restart()
    refusals = [
      people.clerk.get("{placed.path}/problems"),
      shop.approve(people.elm, item),
      shop.approve_share(people.elm, placed),
      people.release(placed),
    ]

    for refused in refusals {
      expect refusal(refused) == "409 works_outdated"
      expect refused.text_at("message").contains(store)
    }

    from_shop = works_of([], [("Main 3", road_of("Elm", "shop e", "lake w", 1))])
    expect people.plan(placed, from_shop).status() == 200
    expect people.faults(placed) == "stranded at lake"
  })
}

test "works are outdated while a junction of theirs has come onto the map" with scenarios {
  with_village(people => {
    placed = people.place_order([])
    expect people.plan(placed, works_of([], [lane])).status() == 200
    expect shop.approve(people.elm, people.add_sign(placed, village.at_store)).status() == 200
    track = ("Track", road_of("Elm", "lake s", "homes w", 1))
    expect people.supply(village.redrawn([], [track])).status() == 204
    expect check_error(people, placed) == "works_outdated"
    expect people.release(placed).text_at("message").contains("homes")

    if each(true, false) {
      expect people.supply(village.map()).status() == 204
    } else {
      expect people.plan(placed, works_of([], [lane])).status() == 200
    }

    expect people.faults(placed) == "" and people.statuses(placed) == "approved"
    expect people.release(placed).status() == 201
  })
}

test "the junction is named even if the works are outdated in another way too" with scenarios {
  works =
    each(works_of([], [village.bent_mill]), Works { places: Map.of_pairs([("Newton", "store")]) })
  with_village(people => {
    placed = people.place_order([])
    expect people.plan(placed, works).status() == 200
    expect people.supply(renamed(village.map(), "store", "shop")).status() == 204
    refused = people.clerk.get("{placed.path}/problems")
    expect refusal(refused) == "409 works_outdated"
    expect refused.text_at("message").contains("store")
  })
}

// Returns the message of the order's check, which has to find its works outdated.
fn why_outdated(people: People, placed: Placed) -> Text {
  refused = people.clerk.get("{placed.path}/problems")
  expect refusal(refused) == "409 works_outdated"
  refused.text_at("message")
}

test "the message says which junction has left the map or come onto it, if one has" with scenarios {
  village.with_lakeside(people => {
    (adds, closes) = (people.place_order([]), people.place_order([]))
    expect people.plan(adds, works_of([], [lane])).status() == 200
    expect people.plan(closes, works_of(["Main 1"], [])).status() == 200

    expect people.supply(renamed(village.lakeside_map(), "church", "chapel")).status() == 204
    expect why_outdated(people, adds)
      == "The junction church has left the map. Look at the order's works, and save them again."
    expect why_outdated(people, closes)
      == "The map has changed under the order's works. Look at them, and save them again."

    expect people.supply(renamed(village.lakeside_map(), "farm", "homes")).status() == 204
    expect why_outdated(people, adds)
      == "The junction homes has come onto the map. Look at the order's works, and save them again."
  })
}
