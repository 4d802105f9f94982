import tasks
import server/scenarios
import ./county { first_turn, second_turn }
import ./shop { refusal, with_shop }

test "each township approves the signs on its own roads, and nobody else can" with scenarios {
  with_shop(people => {
    placed = people.place_order([first_turn, second_turn])
    expect people.clerk.get(placed.path).json_at("awaiting") == `["Elm","Oak"]`
    expect refusal(shop.approve(people.oak, placed.items[0])) == "403 other_township"
    expect refusal(shop.approve(people.clerk, placed.items[0])) == "403 not_an_official"
    expect shop.approve(people.elm, placed.items[0]).text_at("decision.official") == "ellen"
    expect people.statuses(placed) == "approved pending"
    expect people.elm.get("/orders?awaiting=Elm").int_at("orders.size") == 0
    expect people.oak.get("/orders?awaiting=Oak").int_at("orders.size") == 1
  })
}

test "nothing is approved while the order has a problem, though it can be rejected" with scenarios {
  with_shop(people => {
    item = people.place_order([first_turn]).items[0]
    expect refusal(shop.approve(people.elm, item)) == "409 has_problems"
    rejected = shop.reject(people.elm, item, reason: "Sign the turn at e.")
    expect rejected.text_at("decision.reason") == "Sign the turn at e."
  })
}

test "a township can change its mind" with scenarios {
  with_shop(people => {
    placed = people.approved_order()
    _ = shop.reject(people.elm, placed.items[0])
    expect people.statuses(placed) == "rejected approved"
    expect shop.approve(people.elm, placed.items[0]).text_at("status") == "approved"
  })
}

test "changing the text, arrow or position cancels that sign's approval for good" with scenarios {
  changed = each(
    county.sign("ab>b", "MILLBROOK", :left, 6),
    county.sign("ab>b", "Millbrook", :left, 6.1),
    county.sign("ab>b", "Millbrook", :ahead, 6),
    county.sign("bs>b", "Millbrook", :left, 6),
    county.sign("ab>a", "Millbrook", :left, 6),
  )

  with_shop(people => {
    placed = people.approved_order()
    item = placed.items[0]
    expect people.clerk.put(item, json.encode(first_turn)).text_at("status") == "approved"
    expect people.clerk.put(item, json.encode(changed)).text_at("status") == "pending"
    expect people.clerk.put(item, json.encode(first_turn)).int_at("revision") == 3
    expect refusal(shop.approve(people.elm, item, revision: 1)) == "409 stale_revision"
    expect people.statuses(placed) == "pending approved"
    expect shop.approve(people.elm, item, revision: 3).status() == 200
  })
}

test "an approval that races with a correction never covers the new text" with scenarios {
  with_shop(people => {
    placed = people.place_order([second_turn])
    corrected = json.encode(county.sign("de>e", "Millbrook", :left, 1.25))
    _ = simulate(only: [], () => {
      tasks.all(
        () => shop.approve(people.oak, placed.items[0]),
        () => people.clerk.put(placed.items[0], corrected),
      )
    })

    expect people.statuses(placed) == "pending"
  })
}

test "when a road passes to another township, that one has to approve" with scenarios {
  with_shop(people => {
    placed = people.approved_order()
    expect people.clerk.put("/map", json.encode(county.map()).replace("Oak", "Elm")).status() == 204
    expect people.statuses(placed) == "approved pending"
    expect shop.approve(people.oak, placed.items[1]).status() == 403
    expect shop.approve(people.elm, placed.items[1]).status() == 200
  })
}

test "a map that puts a sign on another side of its junction cancels its approval" with scenarios {
  with_shop(people => {
    _ = people.record(county.sign("bc>c", "Millbrook", :left, 3.5))
    placed = people.approved_order()

    // Two roads swap names, so the first sign is north of b instead of west. It's good there too.
    var renamed = county.map()
    renamed.roads["ab"] = county.map().roads["bd"]
    renamed.roads["bd"] = county.map().roads["ab"]
    expect people.supply(renamed).status() == 204
    expect people.faults(placed) == ""

    expect people.release(placed).status() == 409
    expect people.statuses(placed) == "pending approved"
    expect refusal(shop.approve(people.elm, placed.items[0], revision: 1)) == "409 stale_revision"
    expect shop.approve(people.elm, placed.items[0], revision: 2).status() == 200
    expect people.release(placed).status() == 201
  })
}

test "a new map leaves the decisions on signs that stay where they are" with scenarios {
  with_shop(people => {
    placed = people.approved_order()

    // The road from a is split by a new junction, and the one from d is written end for end.
    var redrawn = county.map()
    redrawn.roads["ax"] = county.road("a", "x", :e, 0.5).1
    redrawn.roads["ab"] = county.road("x", "b", :e, 0.5).1
    redrawn.roads["de"] = county.road("e", "d", :w, 3).1
    expect people.supply(redrawn).status() == 204
    expect people.release(placed).status() == 201
  })
}

test "a sign that leaves the map and comes back has to be approved again" with scenarios {
  with_shop(people => {
    placed = people.approved_order()
    var closed = county.map()
    _ = closed.roads.swap_remove("de")
    expect people.supply(closed).status() == 204
    expect people.statuses(placed) == "approved obsolete"
    expect people.supply(county.map()).status() == 204
    expect people.statuses(placed) == "approved pending"
  })
}

test "a released order stays as it was when its road is surveyed again" with scenarios {
  with_shop(people => {
    placed = people.place_order([county.sign("bd>d", "Fenwick", :ahead, 5)])
    expect shop.approve(people.elm, placed.items[0]).status() == 200
    expect people.release(placed).status() == 201
    released = people.clerk.get(placed.path).body

    var resurveyed = county.map()
    edit road = resurveyed.roads.get("bd") else panic("it's in the county")
    road.to.leaves = :sw
    expect people.supply(resurveyed).status() == 204
    expect people.clerk.get(placed.path).body == released
  })
}
