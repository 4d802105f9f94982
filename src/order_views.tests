import json
import server/scenarios
import ./county
import ./names { Name }
import ./shop { version }
import ./village { at_church, at_store, high, lane, redrawn, road_of, with_village, works_of }

test "each change to an order's items gives it a version that it hasn't had" with scenarios {
  with_village(people => {
    (clerk, placed) = (people.clerk, people.place_order([at_church, at_store]))
    var versions = Set.of([version(people.elm, placed)])
    corrected = county.sign("Main 2>store", "Millbrook", :left, 2.1)
    expect clerk.put(placed.items[1], json.encode(corrected)).status() == 200
    expect versions.add(version(people.elm, placed))
    expect clerk.put(placed.items[1], json.encode(at_store)).status() == 200
    expect versions.add(version(people.elm, placed))

    // The same sign comes back under another id, at the same revision.
    expect clerk.delete(placed.items[0]).status() == 204
    expect versions.add(version(people.elm, placed))
    first = people.add_sign(placed, at_church)
    expect versions.add(version(people.elm, placed))
    expect clerk.delete(first).status() == 204
    expect versions.add(version(people.elm, placed))
    _ = people.add_sign(placed, at_church)
    expect versions.add(version(people.elm, placed))

    expect people.plan(placed, works_of([], [lane])).status() == 200
    expect versions.add(version(people.elm, placed))
    expect people.supply(redrawn(["Main 2"], [high])).status() == 204
    expect versions.add(version(people.elm, placed))

    // A road that passes to another township doesn't revise its items.
    oaks = ("High", road_of("Oak", "church e", "store w", 3))
    expect people.supply(redrawn(["Main 2"], [oaks])).status() == 204
    expect versions.add(version(people.elm, placed))
    expect people.supply(redrawn(["Main 2"], [high])).status() == 204
    expect versions.add(version(people.elm, placed))
  })
}

test "decisions, and changes that leave the items alone, keep an order's version" with scenarios {
  with_village(people => {
    placed = people.place_order([at_church, at_store])
    seen = people.plan(placed, works_of([], [lane])).text_at("version")
    expect shop.approve(people.elm, placed.items[0], revision: 2).status() == 200
    rejection = `{"revision":2,"reason":"Not yet."}`
    expect people.elm.post("{placed.items[1]}/rejection", rejection).status() == 200
    expect people.clerk.put(placed.items[0], json.encode(at_church)).status() == 200
    expect people.plan(placed, works_of([], [lane])).status() == 200
    expect people.supply(redrawn(["Main 3"], [])).status() == 204

    scenarios.kill()
    scenarios.start([])
    expect version(people.oak, placed) == seen
    expect people.oak.get("/orders").text_at("orders.0.version") == seen
  })
}

test "another order's release can pass an item on and back, but a released order keeps its version"
    with scenarios {
  village.with_signed_village((people, signed) => {
    placed = people.place_order([at_church])
    released = version(people.elm, signed.order)
    var versions = Set.of([version(people.elm, placed)])
    townships: List<Name> = ["Oak", "Elm"]
    for township in townships {
      other = people.place_order([], [people.record(county.sign("Mill>mill", "Troy", :ahead, 40))])
      works = works_of([], [("Main 1", road_of(township, "farm e", "church w", 1))])
      expect people.plan(other, works).status() == 200
      expect shop.approve_share(people.oak, other).status() == 200
      expect people.release(other).status() == 201
      expect versions.add(version(people.elm, placed))
      expect version(people.elm, signed.order) == released
    }
  })
}
