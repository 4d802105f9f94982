import server/scenarios
import ./county { first_turn, second_turn }
import ./shop { order_body, refusal, with_shop }

test "a clerk takes an order, corrects it and cancels it" with scenarios {
  with_shop(people => {
    clerk = people.clerk
    placed = people.place_order([first_turn])
    expect people.oak.get(placed.path).text_at("items.0.township") == "Elm"
    expect clerk.put(placed.items[0], json.encode(first_turn)).int_at("revision") == 1

    moved = clerk.put(placed.items[0], json.encode(second_turn))
    expect moved.int_at("revision") == 2 and moved.text_at("township") == "Oak"
    expect people.try_add_sign(placed, first_turn).status() == 201
    expect clerk.delete(placed.items[0]).status() == 204
    expect clerk.get("/orders").json_at("orders.0.items.0.sign") == json.encode(first_turn)

    expect clerk.delete(placed.path).status() == 204
    expect clerk.get(placed.path).status() == 404 and scenarios.stored_rows("items").is_empty()
  })
}

test "an item is reached only through its own order" with scenarios {
  with_shop(people => {
    (one, other) = (people.place_order([first_turn]), people.place_order([]))
    expect people.clerk.delete(one.items[0].replace(one.path, other.path)).status() == 404
  })
}

test "a removal names a standing sign, once, and can't be corrected" with scenarios {
  with_shop(people => {
    clerk = people.clerk
    worn = people.record(first_turn)
    expect refusal(clerk.post("/orders", order_body([], ["nothing"]))) == "400 unknown_sign"
    expect refusal(clerk.post("/orders", order_body([], [worn, worn]))) == "409 removed_twice"
    placed = people.place_order([], [worn])
    expect refusal(clerk.put(placed.items[0], json.encode(second_turn))) == "409 is_removal"
  })
}

test "nothing is kept of an order that's off the map or too long" with scenarios {
  with_shop(people => {
    clerk = people.clerk
    astray = county.sign("ab>c", "Millbrook", :left, 6)
    expect refusal(clerk.post("/orders", order_body([first_turn, astray]))) == "400 off_map"
    expect refusal(clerk.post("/orders", order_body(List.filled(201, first_turn))))
      == "409 order_full"
    expect clerk.get("/orders").int_at("orders.size") == 0
  })
}

test "an order can rely on an existing sign, but not on another open order" with scenarios {
  with_shop(people => {
    placed = people.place_order([first_turn])
    _ = people.place_order([second_turn])
    expect people.faults(placed) == "stranded at f"
    _ = people.record(second_turn)
    expect people.faults(placed) == ""
  })
}

test "an order has to remove the sign that it replaces" with scenarios {
  with_shop(people => {
    worn = people.record(second_turn)
    found = people.clerk.get("{people.place_order([second_turn]).path}/problems")
    expect found.text_at("problems.0.fault") == "named_twice"
    expect found.text_at("problems.0.signs_there.0") == worn
    expect people.faults(people.place_order([second_turn], [worn])) == ""
  })
}

test "an order can't take down a sign that another one needs" with scenarios {
  with_shop(people => {
    (first, second) = (people.record(first_turn), people.record(second_turn))
    expect people.faults(people.place_order([], [second])) == "stranded at f"
    expect people.faults(people.place_order([], [first, second])) == ""
  })
}

test "an old sign's problem holds up only an order that changes it" with scenarios {
  with_shop(people => {
    _ = people.record(county.sign("ab>b", "Millbrook", :left, 0.5))
    expect people.faults(people.place_order([county.sign("de>e", "Fenwick", :ahead, 2)])) == ""
    expect people.faults(people.place_order([second_turn])) == "distance_increases at e"
  })
}
