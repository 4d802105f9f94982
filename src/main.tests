// These tests find each route by themselves, including any that's added later.
import json
import server/access_test { Customer }
import server/request_search
import server/scenarios
import server/two_worlds
import ./county { first_turn, second_turn }
import ./road_map { Arrow, Direction }
import ./shop { People, reject, with_server }
import ./state { Official }
import ./works { Works }

// Makes one person in each role, and sends a working request to each route. If `leaves_sign` is
// false, no sign is standing at the end.
fn set_up(name: Str, leaves_sign: Bool) -> Customer {
  people = People {
    clerk: shop.appoint("{name}-clerk", :clerk),
    elm: shop.appoint("{name}-elm", :official(Official { township: "Elm" })),
    oak: shop.appoint("{name}-oak", :official(Official { township: "Oak" })),
  }

  clerk = people.clerk
  expect people.supply(county.map()).status() == 204
  expect clerk.put("/map", clerk.get("/map").body).status() == 204
  worn = people.record(county.sign("de>e", "Fenwick", :ahead, 2))
  expect people.release(people.approved_by(people.oak, [], [worn])).status() == 201

  recorded = people.record(county.sign("bc>b", "Ashby", :ahead, 1))
  draft = people.place_order([second_turn])
  _ = people.add_sign(draft, first_turn)
  _ = clerk.put(draft.items[0], json.encode(county.sign("de>e", "Millbrook", :left, 1.25)))
  _ = reject(people.oak, draft.items[0], revision: 2)
  star = Works {
    roads: Map.of(Direction.all, way => county.road("hub", "to {way.name}", way, 1)),
    places: Map.of_pairs([("Newton", "hub"), ("Norton", "to n")]),
    close: Set.of(["bs", "ch"]),
  }

  expect people.plan(draft, star).status() == 200
  _ = people.place_order(Arrow.all.map(arrow => county.sign("ce>e", "Fenwick", arrow, 2)))
  _ = people.approved_order()
  expect shop.approve_share(people.oak, people.place_order([first_turn, second_turn])).status()
    == 200

  if not leaves_sign { expect clerk.delete("/signs/{recorded}").status() == 204 }

  stranger = shop.sign_up("{name}-stranger")
  Customer {
    people: [clerk, people.oak, people.elm, stranger],
    staff: [shop.log_in("admin")],
    staff_only: ["/roles/*"],
    refused: [
      (stranger, "/* except /join /login /logout /healthz"),
      (clerk, "POST /orders/:order_id/items/:item_id/* /orders/:order_id/approval"),
      (people.oak, "POST PUT DELETE /* except /join /login /logout {decisions}"),
    ],
  }
}

const decisions = "/orders/:order_id/approval "
  + "/orders/:order_id/items/:item_id/approval /orders/:order_id/items/:item_id/rejection"

test "each route refuses the roles that it isn't for" with scenarios {
  set_time_limit(10m)
  access_test.run(with_server, name => set_up(name, leaves_sign: false), [:shared("/*")])
}

test "someone without a role can't tell that there's an order or a sign" with scenarios {
  set_time_limit(5m)
  two_worlds.run(with_server, worlds => {
    (clerk, stranger) = (shop.appoint("cleo", :clerk), shop.sign_up("stranger"))
    expect clerk.put("/map", json.encode(county.map())).status() == 204
    outsiders = [stranger, scenarios.anonymous()]
    placed = worlds.secretly(owner: clerk, outsiders, () => {
      expect clerk.post("/signs", json.encode(second_turn)).status() == 201
      clerk.post("/orders", shop.order_body([first_turn]))
    })

    for outsider in outsiders {
      _ = outsider.post("/orders/{placed.text_at("id")}/release", "")
    }
  })
}

test "no sequence of requests breaks a rule or panics" (seed: request_search.Seed) with scenarios {
  set_time_limit(20m)

  // A standing sign holds up most of the maps that the search tries, which makes it twice as slow.
  // So only 4 of the 128 seeds start with one.
  request_search.run(with_server, seed, name => set_up(name, leaves_sign: seed % 32 == 0))
}
