// An order's new signs are on its planned map, and its removals on the current one.
import json
import server/scenarios
import ./county
import ./shop { order_body, refusal }
import ./village { at_store, high, lane, redrawn, road_of, with_village, works_of }
import ./works { Works }

test "a new sign has to be on its own order's planned map" with scenarios {
  with_village(people => {
    (clerk, placed) = (people.clerk, people.place_order([]))
    expect people.plan(placed, works_of(["Main 3"], [lane])).status() == 200
    on_lane = county.sign("Lane>church", "Millbrook", :right, 5)
    on_closed = county.sign("Main 3>store", "Millbrook", :right, 2)
    item = people.add_sign(placed, at_store)
    expect clerk.put(item, json.encode(on_lane)).status() == 200

    refusals = [
      clerk.put(item, json.encode(on_closed)),
      people.try_add_sign(placed, on_closed),
      clerk.post("/orders", order_body([on_lane])),
      clerk.post("/signs", json.encode(on_lane)),
    ]

    expect refusals.all(reply => refusal(reply) == "400 off_map")
    _ = people.add_removal(placed, people.record(on_closed))
    expect people.items(placed) == "Lane>church pending 2, Main 3>store pending 1"
  })
}

test "the planned map's township decides on a new sign, and the current one's on a removal"
    with scenarios {
  with_village(people => {
    placed = people.place_order([at_store], [people.record(at_store)])
    to_oak = works_of([], [("Main 2", road_of("Oak", "church e", "store w", 3))])
    expect people.plan(placed, to_oak).json_at("awaiting") == `["Oak","Elm"]`
    for i, (wrong, right) in [(people.elm, people.oak), (people.oak, people.elm)] {
      expect refusal(shop.approve(wrong, placed.items[i], revision: 2)) == "403 other_township"
      expect shop.approve(right, placed.items[i], revision: 2).text_at("status") == "approved"
    }
  })
}

test "changing the works carries the new signs, and revises each item once" with scenarios {
  with_village(people => {
    worn = people.record(at_store)
    placed = people.place_order([at_store, village.at_church], [worn])
    other = people.place_order([at_store])
    expect people.plan(placed, Works {}).status() == 200
    expect people.items(placed)
      == "Main 2>store pending 1, Main 1>church pending 1, Main 2>store pending 1"

    // The second time, they're the same works in another order.
    for given in [[high, lane], [lane, high]] {
      expect people.plan(placed, works_of(["Main 2"], given)).status() == 200
      expect people.items(placed)
        == "High>store pending 2, Main 1>church pending 2, Main 2>store pending 2"
    }

    expect people.plan(placed, works_of(["Main 1"], [])).status() == 200
    expect people.items(placed)
      == "Main 2>store pending 3, Main 1>church obsolete 3, Main 2>store pending 3"
    expect people.items(other) == "Main 2>store pending 1" and people.standing() == "Main 2>store"
  })
}

test "a later map moves or carries a new sign only if it does so on the planned map"
    with scenarios {
  with_village(people => {
    worn = people.record(at_store)
    placed = people.place_order([at_store, village.at_church], [worn])
    longer = works_of([], [("Main 2", road_of("Elm", "church e", "store w", 3.1))])
    expect people.plan(placed, longer).status() == 200

    farm = ("Farm", road_of("Elm", "farm e", "church w", 1))
    expect people.supply(redrawn(["Main 1", "Main 2"], [farm, high])).status() == 204
    expect people.items(placed)
      == "Main 2>store pending 2, Farm>church pending 3, High>store pending 3"

    // The works are outdated, and have both roads on that side, until they're changed.
    expect people.plan(placed, works_of([], [lane])).status() == 200
    expect people.items(placed)
      == "High>store pending 3, Farm>church pending 4, High>store pending 4"
  })
}

test "a later map doesn't carry a new sign to a road that its works close" with scenarios {
  with_village(people => {
    placed = people.place_order([at_store])
    expect people.plan(placed, works_of(["Main 3"], [])).status() == 200
    expect people.supply(redrawn(["Main 2"], [("Main 3", high.1)])).status() == 204
    expect people.items(placed) == "Main 2>store obsolete 3"
  })
}
