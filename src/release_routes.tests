import tasks
import server/scenarios
import ./county { first_turn, second_turn }
import ./shop { refusal, reject, with_shop }

test "an order is released whole, once each sign and each removal is approved" with scenarios {
  with_shop(people => {
    wrong = county.sign("de>e", "Millbrook", :ahead, 3)
    wrong_id = people.record(wrong)
    placed = people.place_order([first_turn, second_turn], [wrong_id])
    for i, official in [people.elm, people.oak, people.oak] {
      expect refusal(people.release(placed)) == "409 not_approved"
      expect shop.approve(official, placed.items[i]).status() == 200
    }

    expect people.elm.post("{placed.path}/release", "").status() == 403
    expect people.elm.get("{placed.path}/release").status() == 404
    released = json.decode<WorkList>(people.release(placed).body)
    expect released.make.map(made => (made.sign, made.approval.township))
      == [(first_turn, "Elm"), (second_turn, "Oak")]
    expect released.remove.map(gone => (gone.id, gone.sign)) == [(wrong_id, wrong)]

    standing = people.elm.get("/signs")
    expect standing.int_at("signs.size") == 2 and not standing.contains(wrong_id)
    expect standing.text_at("signs.0.id") == released.make[0].id
    expect people.elm.get("/problems").int_at("problem_count") == 0
  })
}

test "an order that's empty or rejected isn't released" with scenarios {
  with_shop(people => {
    expect refusal(people.release(people.place_order([]))) == "409 empty_order"
    placed = people.approved_order()
    _ = reject(people.oak, placed.items[1])
    expect refusal(people.release(placed)) == "409 not_approved"
  })
}

test "a released order never changes" with scenarios {
  with_shop(people => {
    (clerk, placed) = (people.clerk, people.approved_order())
    list = people.release(placed).body
    refusals = [
      people.release(placed),
      clerk.delete(placed.path),
      clerk.delete(placed.items[0]),
      clerk.put(placed.items[0], json.encode(second_turn)),
      people.try_add_sign(placed, first_turn),
      reject(people.elm, placed.items[0]),
    ]
    expect refusals.all(reply => refusal(reply) == "409 released")

    expect clerk.put("/map", json.encode(county.map()).replace("Oak", "Elm")).status() == 204
    expect people.statuses(placed) == "released released"
    expect clerk.get("{placed.path}/release").body == list
  })
}

test "an order is checked again at its release" with scenarios {
  with_shop(people => {
    relied_on = people.record(second_turn)
    placed = people.place_order([first_turn])
    expect shop.approve(people.elm, placed.items[0]).status() == 200
    expect people.release(people.approved_by(people.oak, [], [relied_on])).status() == 201
    expect refusal(people.release(placed)) == "409 has_problems"
  })
}

test "a road that's measured again after the approvals holds up the release" with scenarios {
  with_shop(people => {
    placed = people.approved_order()
    var longer = county.map()
    longer.roads["bd"] = county.road("b", "d", :n, 2.51).1
    expect people.supply(longer).status() == 204
    expect refusal(people.release(placed)) == "409 has_problems"
    expect people.faults(placed) == "wrong_miles at b"
    expect people.statuses(placed) == "approved approved"
    expect people.clerk.get("/signs").int_at("signs.size") == 0

    // The sign is now just half a mile off.
    longer.roads["bd"] = county.road("b", "d", :n, 2.5).1
    expect people.supply(longer).status() == 204
    expect people.release(placed).status() == 201
  })
}

test "a good sign isn't released if it would make another one's mileage wrong" with scenarios {
  with_shop(people => {
    var with_byway = county.map()
    with_byway.roads["fg"] = county.road("f", "g", :nw, 1).1
    expect people.supply(with_byway).status() == 204
    placed = people.approved_by(people.oak, [county.sign("ce>e", "Millbrook", :right, 3)])

    // This one's drivers go straight on at e, until the new sign sends them round by f.
    _ = people.record(county.sign("bc>c", "Millbrook", :left, 3.5))
    expect people.clerk.get("/problems").int_at("problem_count") == 0
    expect refusal(people.release(placed)) == "409 has_problems"
    expect people.faults(placed) == "wrong_miles at c"
  })
}

test "no sign is on two lists for removal" with scenarios {
  with_shop(people => {
    worn = people.record(second_turn)
    (one, other) =
      (people.approved_by(people.oak, [], [worn]), people.approved_by(people.oak, [], [worn]))
    expect people.release(one).status() == 201
    expect people.statuses(other) == "obsolete" and people.release(other).status() == 409
  })
}

test "of two orders that clash, only one is released, however they race" with scenarios {
  with_shop(people => {
    orders = List.filled_by(2, _ => people.approved_by(people.oak, [second_turn]))
    statuses =
      simulate(only: [], () => tasks.map_index(3, i => people.release(orders[i % 2]).status()))
    expect statuses.sorted() == [201, 409, 409]
  })
}

test "whatever fails, a release is saved whole or not at all" with scenarios {
  set_time_limit(5m)
  with_shop(people => {
    placed = people.approved_order()
    clerk = people.clerk.with_header("idempotency-key", "release")
    reply = simulate(() => clerk.post("{placed.path}/release", ""))

    is_released = people.statuses(placed) == "released released"
    if reply.end is :status(201) { expect is_released }
    expect people.elm.get("/signs").int_at("signs.size") == if is_released { 2 } else { 0 }

    expect clerk.post("{placed.path}/release", "").int_at("make.size") == 2
    expect people.elm.get("/signs").int_at("signs.size") == 2
  })
}
