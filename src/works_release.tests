// Checking an order with its works done, and releasing the works together with the signs.
import json
import tasks
import server/scenarios
import ./county
import ./report { Report }
import ./shop { People, Placed, approve, refusal }
import ./state { Official }
import ./village { Signed, bent_mill, high, lane, redrawn, road_of, with_signed_village, works_of }
import ./works { Works }
import ./audit

fn problems(people: People, placed: Placed) -> List<(Text, audit.Fault)> {
  report = json.decode<Report>(people.clerk.get("{placed.path}/problems").body)
  report.problems.map(found => (found.sign, found.fault))
}

// An order that bends Mill and replaces the sign at the store, which Elm has approved.
fn approved_bend(people: People, signed: Signed) -> Placed {
  var placed = people.place_order([])
  expect people.plan(placed, works_of([], [bent_mill])).status() == 200
  expect problems(people, placed) == [(signed.at_church, :no_road), (signed.at_store, :no_road)]
  placed.items = [
    people.add_removal(placed, signed.at_store),
    people.add_sign(placed, village.bear_left),
  ]
  expect problems(people, placed) == []
  shop.approve_each(people.elm, placed)
  placed
}

test "a rebuilt junction and its new sign are released together" with scenarios {
  with_signed_village((people, signed) => {
    placed = approved_bend(people, signed)
    expect people.current_map() == village.map()

    released = people.release(placed)
    expect released.status() == 201
    expect json.decode<Works>(released.json_at("works")) == works_of([], [bent_mill])
    expect people.elm.get("{placed.path}/release").body == released.body
    expect not people.elm.get("{signed.order.path}/release").body.contains("works")
    expect people.current_map() == redrawn([], [bent_mill]) and people.standing_faults() == []

    refused = people.plan(placed, Works {})
    expect refusal(refused) == "409 released"
  })
}

test "a sign on a closed road has to be removed, and each township decides" with scenarios {
  with_signed_village((people, signed) => {
    ash = shop.appoint("asha", :official(Official { township: "Ash" }))
    troy = people.record(county.sign("Mill>mill", "Troy", :ahead, 40))
    placed = people.place_order([])
    bypass = works_of(
      ["Mill"],
      [
        ("Spur", road_of("Ash", "lake n", "fork s", 1)),
        ("Bypass", road_of("Ash", "fork w", "mill e", 1)),
      ],
    )

    expect people.plan(placed, bypass).status() == 200
    on_spur = county.sign("Spur>fork", "Millbrook", :left, 1)
    in_elm = [
      people.add_removal(placed, signed.at_church),
      people.add_removal(placed, signed.at_store),
      people.add_sign(placed, county.sign("Main 1>church", "Millbrook", :ahead, 6)),
    ]

    in_ash = people.add_sign(placed, on_spur)
    expect problems(people, placed) == [(troy, :off_map)]
    in_oak = people.add_removal(placed, troy)
    expect problems(people, placed) == []
    expect people.clerk.get(placed.path).json_at("awaiting") == `["Elm","Ash","Oak"]`

    for item in in_elm { expect approve(people.elm, item).status() == 200 }
    expect approve(ash, in_ash).status() == 200 and approve(people.oak, in_oak).status() == 200
    other = people.place_order([])
    refused = people.try_add_sign(other, on_spur)
    expect refusal(refused) == "400 off_map"

    released = people.release(placed)
    expect released.status() == 201
    expect released.int_at("make.size") == 2 and released.int_at("remove.size") == 3
  })
}

test "the same works keep the approvals, and other works or none cancel them" with scenarios {
  with_signed_village((people, signed) => {
    placed = approved_bend(people, signed)
    expect people.elm.put("{placed.path}/works", "\{}").status() == 403
    expect people.plan(placed, works_of([], [bent_mill])).status() == 200
    expect people.items(placed) == "Main 2>store approved 1, Main 2>store approved 1"

    longer = ("Mill", road_of("Oak", "store ne", "mill s", 2.25))
    expect people.plan(placed, works_of([], [longer])).status() == 200
    expect people.items(placed) == "Main 2>store pending 2, Main 2>store pending 2"

    dropped = people.clerk.put("{placed.path}/works", "\{}")
    expect not dropped.body.contains("works")
    expect people.items(placed) == "Main 2>store pending 3, Main 2>store pending 3"
    expect problems(people, placed)
      == [(signed.at_church, :no_road), (dropped.text_at("items.1.id"), :no_road)]
  })
}

test "works keep the map's other changes, and replace a changed road only if they're saved again"
    with scenarios {
  with_signed_village((people, signed) => {
    (first, second) = (approved_bend(people, signed), people.place_order([]))
    resurvey = works_of([], [("Mill", road_of("Oak", "store n", "mill s", 2.1))])
    expect people.plan(second, resurvey).status() == 200
    main_3 = ("Main 3", road_of("Elm", "store e", "lake w", 2))
    expect people.supply(redrawn([], [main_3])).status() == 204
    expect people.clerk.get("{first.path}/problems").status() == 200

    mill = ("Mill", road_of("Oak", "store n", "mill s", 2.25))
    expect people.supply(redrawn([], [main_3, mill])).status() == 204
    for refused in [people.clerk.get("{first.path}/problems"), people.release(first)] {
      expect refusal(refused) == "409 works_outdated"
    }

    expect people.plan(first, works_of([], [bent_mill])).status() == 200
    expect people.plan(second, resurvey).status() == 200
    expect people.release(first).status() == 201
    expect people.current_map() == redrawn([], [main_3, bent_mill])
    outdated = people.clerk.get("{second.path}/problems")
    expect refusal(outdated) == "409 works_outdated"
  })
}

test "a mileage that the works make wrong is the order's problem" with scenarios {
  with_signed_village((people, signed) => {
    placed = people.place_order([county.sign("Main 3>store", "Millbrook", :right, 2)])
    longer = ("High", road_of("Elm", "church e", "store w", 4))
    expect people.plan(placed, works_of(["Main 2"], [longer])).status() == 200
    expect problems(people, placed) == [(signed.at_church, :wrong_miles)]
    expect refusal(approve(people.elm, placed.items[0], revision: 2)) == "409 has_problems"
  })
}

test "an old problem stays old where it's only carried, and a warning has the new name"
    with scenarios {
  village.with_village(people => {
    _ = people.record(county.sign("Main 3>store", "Millbrook", :ahead, 2))
    _ = people.record(county.sign("Main 2>store", "Newton", :ahead, 2))
    placed = people.place_order([village.at_store])
    farm = ("Farm", road_of("Elm", "farm e", "church w", 1))
    expect people.plan(placed, works_of(["Main 1", "Main 2"], [farm, high])).status() == 200
    checked = people.clerk.get("{placed.path}/problems")
    expect checked.int_at("problem_count") == 0
    expect checked.text_at("warnings.0.position.road") == "High"

    // The first sign's drivers were stranded at the farm. Now they come to it from another side.
    bent = ("Farm", road_of("Elm", "farm ne", "church w", 1))
    works = Works { ..works_of(["Main 1"], [bent]), places: Map.of_pairs([("Newton", "lake")]) }
    expect people.plan(placed, works).status() == 200
    expect people.faults(placed) == "stranded at farm, wrong_miles at store"
    expect people.clerk.get("{placed.path}/problems").json_at("warnings") == "[]"
  })
}

test "other open orders take a release as they would a new map" with scenarios {
  with_signed_village((people, signed) => {
    from_lake = county.sign("Main 3>store", "Millbrook", :right, 2)
    other = people.approved_by(people.elm, [village.at_store, from_lake], [signed.at_store])
    troy = people.record(county.sign("Main 2>church", "Troy", :ahead, 40))
    placed = people.place_order([], [troy])
    expect people.plan(placed, works_of(["Main 2"], [high])).status() == 200
    expect approve(people.elm, placed.items[0], revision: 2).status() == 200

    expect people.release(placed).text_at("remove.0.sign.position.road") == "Main 2"
    expect people.items(placed) == "Main 2>church released 2"
    expect people.items(other)
      == "High>store pending 2, Main 3>store approved 1, High>store pending 2"
    expect people.standing() == "Main 1>church, High>store"
  })
}

test "works aren't released without an item" with scenarios {
  with_signed_village((people, _) => {
    placed = people.place_order([])
    expect people.plan(placed, works_of([], [lane])).status() == 200
    expect refusal(people.release(placed)) == "409 empty_order"
  })
}

test "however a release races with a new map and new works, it undoes neither" with scenarios {
  with_signed_village((people, signed) => {
    placed = approved_bend(people, signed)
    resurveyed = redrawn([], [("Mill", road_of("Oak", "store n", "mill s", 2.25))])
    (released, supplied, dropped) = simulate(only: [], () => {
      tasks.all(
        () => people.release(placed),
        () => people.supply(resurveyed),
        () => people.plan(placed, Works {}),
      )
    })

    statuses = (released.status(), supplied.status(), dropped.status())
    expect (statuses, people.current_map())
      == if released.status() == 201 {
        ((201, 409, 409), redrawn([], [bent_mill]))
      } else {
        ((409, 204, 200), resurveyed)
      }
  })
}

test "whatever fails, the works and the signs are saved together or not at all" with scenarios {
  set_time_limit(5m)
  with_signed_village((people, signed) => {
    placed = approved_bend(people, signed)
    reply = simulate(() => people.release(placed))

    is_released = people.statuses(placed) == "released released"
    if reply.end is :status(201) { expect is_released }
    expect people.current_map()
      == if is_released { redrawn([], [bent_mill]) } else { village.map() }
    expect people.elm.get("/signs").contains("bear_left") == is_released
  })
}
