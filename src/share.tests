// Approving a township's share of an order in one call.
import json
import tasks
import server/scenarios { Reply }
import ./county
import ./order_views { OrderView }
import ./road_map { Miles, RoadMap }
import ./shop { People, Placed, approve_share, approve_version, refusal, reject }
import ./state { Official }
import ./village {
  at_church, at_store, bent_mill, lakeside_map, road_of, three_signs, to_lakeside, with_lakeside,
  works_of,
}

// Lists who decided on each item, as in "ellen of Elm, nobody".
fn deciders(reply: Reply) -> Text {
  json.decode<OrderView>(reply.body).items
    .map(item => item.decision.map(made => "{made.official} of {made.township}") else "nobody")
    .join(", ")
}

test "each township approves its share in one call" with scenarios {
  with_lakeside(people => {
    placed = three_signs(people)
    approved = approve_share(people.elm, placed)
    expect approved.status() == 200 and approved.body == people.clerk.get(placed.path).body
    expect people.items(placed)
      == "Main 1>church approved 1, Main 2>store approved 1, Mill>store pending 1"
    expect deciders(approved) == "ellen of Elm, ellen of Elm, nobody"
    expect approved.json_at("awaiting") == `["Oak"]`
    expect people.elm.get("/orders?awaiting=Elm").int_at("orders.size") == 0
    expect refusal(people.release(placed)) == "409 not_approved"

    expect approve_share(people.oak, placed).status() == 200
    shop.restart()
    released = people.release(placed)
    expect released.status() == 201 and released.int_at("make.size") == 3
    for i, official in ["ellen", "ellen", "oscar"] {
      expect released.text_at("make.{i}.approval.official") == official
    }
  })
}

test "an item that's already approved keeps its official and its time" with scenarios {
  with_lakeside(people => {
    placed = three_signs(people)
    first = shop.approve(people.elm, placed.items[0])
    scenarios.wait(1h)
    eli = shop.appoint("eli", :official(Official { township: "Elm" }))
    approved = approve_share(eli, placed)
    expect deciders(approved) == "ellen of Elm, eli of Elm, nobody"
    expect approved.json_at("items.0.decision") == first.json_at("decision")
    expect approved.text_at("items.1.decision.at") > first.text_at("decision.at")
    expect refusal(approve_share(people.elm, placed)) == "409 nothing_to_approve"
  })
}

test "a rejection stands, and takes back an approval that the call gave" with scenarios {
  with_lakeside(people => {
    placed = three_signs(people)
    rejected = reject(people.elm, placed.items[0], reason: "Too near the church")
    approved = approve_share(people.elm, placed)
    expect people.statuses(placed) == "rejected approved pending"
    expect approved.text_at("items.0.decision.reason") == "Too near the church"
    expect approved.json_at("items.0.decision") == rejected.json_at("decision")

    expect reject(people.elm, placed.items[1]).status() == 200
    expect refusal(approve_share(people.elm, placed)) == "409 nothing_to_approve"
    expect people.statuses(placed) == "rejected rejected pending"
  })
}

test "no share is approved while the order has a problem, or by anyone else" with scenarios {
  with_lakeside(people => {
    placed = people.place_order([at_church, to_lakeside])
    expect refusal(approve_share(people.elm, placed)) == "409 has_problems"
    expect refusal(approve_share(people.oak, placed)) == "409 has_problems"
    expect people.statuses(placed) == "pending pending"

    ash = shop.appoint("asha", :official(Official { township: "Ash" }))
    expect refusal(approve_share(ash, placed)) == "409 nothing_to_approve"
    expect refusal(approve_share(people.clerk, placed)) == "403 not_an_official"
    expect approve_version(people.elm, Placed { path: "/orders/unknown", items: [] }, "").status()
      == 404
  })
}

// Releases the village's two signs. Then makes an order that bends Mill, gives Main 2 to Ash, and
// replaces the sign at the store.
fn rebuilt_store(people: People) -> Placed {
  signed = people.place_order([at_church, at_store])
  expect approve_share(people.elm, signed).status() == 200
  old_sign = people.release(signed).text_at("make.1.id")
  expect refusal(approve_share(people.elm, signed)) == "409 released"

  placed = people.place_order([])
  works = works_of([], [bent_mill, ("Main 2", road_of("Ash", "church e", "store w", 3))])
  expect people.plan(placed, works).status() == 200
  _ = people.add_removal(placed, old_sign)
  _ = people.add_sign(placed, village.bear_left)
  placed
}

test "a share has its removals by the current map, and new signs by the planned one"
    with scenarios {
  with_lakeside(people => {
    placed = rebuilt_store(people)
    approved = approve_share(people.elm, placed)
    expect deciders(approved) == "ellen of Elm, nobody"
    expect people.statuses(placed) == "approved pending"
      and approved.json_at("awaiting") == `["Ash"]`

    ash = shop.appoint("asha", :official(Official { township: "Ash" }))
    expect deciders(approve_share(ash, placed)) == "ellen of Elm, asha of Ash"
    expect people.release(placed).status() == 201
  })
}

test "outdated works hold up the call, even for a township that has no item" with scenarios {
  with_lakeside(people => {
    placed = rebuilt_store(people)
    var longer = lakeside_map()
    longer.roads["Mill"] = road_of("Oak", "store n", "mill s", 2.25)
    expect people.supply(longer).status() == 204
    expect refusal(approve_share(people.elm, placed)) == "409 works_outdated"
    expect refusal(approve_share(people.oak, placed)) == "409 works_outdated"
    expect refusal(approve_version(people.elm, placed, "stale")) == "409 works_outdated"
    expect people.items(placed) == "Main 2>store pending 1, Main 2>store pending 1"
  })
}

test "an obsolete item is left with no decision" with scenarios {
  with_lakeside(people => {
    troy = people.record(county.sign("Main 2>church", "Troy", :ahead, 40))
    placed = people.place_order([at_church, at_store], [troy])
    expect people.clerk.delete("/signs/{troy}").status() == 204
    approved = approve_share(people.elm, placed)
    expect approved.status() == 200 and deciders(approved) == "ellen of Elm, ellen of Elm, nobody"
    expect people.statuses(placed) == "approved approved obsolete"
    expect refusal(approve_share(people.elm, placed)) == "409 nothing_to_approve"
  })
}

test "one call approves 200 signs" with scenarios {
  shop.with_shop(people => {
    var line = RoadMap { roads: Map(), places: Map.of_pairs([("End", "j201")]) }
    for i in 1..=201 {
      line.roads["r{i}"] = road_of("Elm", "j{i - 1} e", "j{i} w", 1)
    }

    expect people.supply(line).status() == 204
    placed = people.place_order(List.filled_by(200, i => {
      county.sign("r{i + 1}>j{i + 1}", "End", :ahead, Miles.units(100 * (200 - i)))
    }))

    expect approve_share(people.elm, placed).json_at("awaiting") == "[]"
    released = people.release(placed)
    expect released.status() == 201 and released.int_at("make.size") == 200
  })
}

test "a stale version is refused after nothing_to_approve, and before has_problems" with scenarios {
  with_lakeside(people => {
    placed = people.place_order([at_church])
    expect refusal(approve_version(people.oak, placed, "stale")) == "409 nothing_to_approve"
    expect refusal(approve_version(people.elm, placed, "stale")) == "409 stale_revision"
  })
}

test "a road's new township approves an item that its last one rejected" with scenarios {
  with_lakeside(people => {
    placed = three_signs(people)
    _ = reject(people.oak, placed.items[2])
    var map = lakeside_map()
    map.roads["Mill"] = road_of("Elm", "store n", "mill s", 2)
    expect people.supply(map).status() == 204
    expect deciders(approve_share(people.elm, placed)) == "ellen of Elm, ellen of Elm, ellen of Elm"
    expect people.statuses(placed) == "approved approved approved"
  })
}

test "one look is enough, whatever is decided after it and however calls race" with scenarios {
  with_lakeside(people => {
    placed = three_signs(people)
    eli = shop.appoint("eli", :official(Official { township: "Elm" }))
    seen = shop.version(people.elm, placed)
    replies = simulate(only: [], () => {
      tasks.map_index(4, i => match i {
        0 => approve_version(people.elm, placed, seen)
        1 => approve_version(eli, placed, seen)
        2 => approve_version(people.oak, placed, seen)
        else => reject(eli, placed.items[0])
      })
    })

    (winner, loser) = if replies[0].status() == 200 { ("ellen", 1) } else { ("eli", 0) }
    expect refusal(replies[loser]) == "409 nothing_to_approve"
    expect people.statuses(placed) == "rejected approved approved"
    expect deciders(people.clerk.get(placed.path)) == "eli of Elm, {winner} of Elm, oscar of Oak"
  })
}

test "a call that races with a correction never covers the new text" with scenarios {
  with_lakeside(people => {
    placed = three_signs(people)
    seen = shop.version(people.elm, placed)
    corrected = json.encode(county.sign("Main 2>store", "Millbrook", :left, 2.1))
    (reply, _) = simulate(only: [], () => {
      tasks.all(
        () => approve_version(people.elm, placed, seen),
        () => people.clerk.put(placed.items[1], corrected),
      )
    })

    if reply.status() == 200 {
      expect people.statuses(placed) == "approved pending pending"
    } else {
      expect refusal(reply) == "409 stale_revision"
      expect people.statuses(placed) == "pending pending pending"
    }
  })
}

test "whatever fails, a share is approved whole or not at all" with scenarios {
  set_time_limit(5m)
  with_lakeside(people => {
    placed = three_signs(people)
    seen = shop.version(people.elm, placed)
    elm = people.elm.with_header("idempotency-key", "share")
    reply = simulate(() => approve_version(elm, placed, seen))

    if reply.end is :status(200) or people.statuses(placed) != "pending pending pending" {
      expect people.statuses(placed) == "approved approved pending"
    }

    expect approve_version(elm, placed, seen).status() == 200
    expect people.statuses(placed) == "approved approved pending"
  })
}
