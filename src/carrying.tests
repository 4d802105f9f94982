// What happens to the signs when a new map gives their roads other names.
import server/scenarios
import ./county
import ./shop { refusal }
import ./state { Standing, State }
import ./village { high, redrawn, road_of, with_signed_village, with_village }

test "a road that's split keeps its signs, and the released order keeps its name" with scenarios {
  with_signed_village((people, signed) => {
    clerk = people.clerk
    troy = people.record(county.sign("Main 2>church", "Troy", :ahead, 40))
    (order, list) = (clerk.get(signed.order.path), clerk.get("{signed.order.path}/release"))
    split = redrawn(
      ["Main 2"],
      [
        ("West", road_of("Elm", "church e", "barn w", 1)),
        ("East", road_of("Elm", "barn e", "store w", 2)),
        ("Lane", road_of("Elm", "barn s", "homes n", 1)),
      ],
    )

    expect people.supply(split).status() == 204
    expect people.standing() == "Main 1>church, East>store, West>church"
    signs = clerk.get("/signs")
    expect signs.text_at("signs.1.id") == signed.at_store
    expect signs.text_at("signs.1.order") == order.text_at("id")
    expect people.standing_faults() == [(troy, :unknown_place)]

    expect list.text_at("make.1.sign.position.road") == "Main 2"
    expect clerk.get(signed.order.path).body == order.body
    expect clerk.get("{signed.order.path}/release").body == list.body
  })
}

test "a carried item has to be approved again, and a refused map carries nothing" with scenarios {
  with_signed_village((people, signed) => {
    corrected = county.sign("Main 2>store", "Millbrook", :left, 2.25)
    placed = people.approved_by(people.elm, [corrected], [signed.at_store])

    refused =
      people.supply(redrawn(["Main 2"], [("High", road_of("Elm", "church e", "store sw", 3))]))
    expect refusal(refused) == "409 breaks_released_signs"
    expect people.items(placed) == "Main 2>store approved 1, Main 2>store approved 1"

    expect people.supply(redrawn(["Main 2"], [high])).status() == 204
    expect people.items(placed) == "High>store pending 2, High>store pending 2"
    shop.approve_each(people.elm, placed, revision: 2)

    expect people.release(placed).status() == 201
  })
}

test "a sign stays on a road that's still at its junction, though another takes its side"
    with scenarios {
  with_village(people => {
    _ = people.record(village.at_store)
    placed = people.place_order([village.at_store])
    turned = redrawn([], [("Main 2", road_of("Elm", "church s", "store sw", 3)), high])
    expect people.supply(turned).status() == 204
    expect people.standing() == "Main 2>store"
    expect people.items(placed) == "Main 2>store pending 2"
  })
}

test "a sign is carried when its road goes on under that name, but ends elsewhere" with scenarios {
  with_signed_village((people, _) => {
    shortened = redrawn(
      [],
      [
        ("Main 2", road_of("Elm", "church e", "barn w", 1)),
        ("East", road_of("Oak", "store w", "barn e", 2)),
      ],
    )

    expect people.supply(shortened).status() == 204
    expect people.standing() == "Main 1>church, East>store"
  })
}

test "an item that's already off the map isn't carried" with scenarios {
  with_village(people => {
    placed = people.place_order([village.at_store])
    expect people.supply(redrawn(["Main 2"], [])).status() == 204
    expect people.supply(redrawn(["Main 2"], [high])).status() == 204
    expect people.items(placed) == "Main 2>store obsolete 2"
  })
}

// No route takes a sign off the map, but stored data may have one there.
test "a standing sign that's already off the map isn't carried, and holds up no map" {
  var stored = State {}
  stored.replace_map(redrawn(["Main 2"], []))
  stored.signs.put("worn", Standing { sign: village.at_store })
  before = copy stored
  stored.replace_map(redrawn(["Main 2"], [high]))
  expect stored.signs.get("worn")?.sign == village.at_store
  expect stored.signs_taken_off(before) == []
}
