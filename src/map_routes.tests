import server/scenarios
import ./county
import ./shop { refusal, with_shop }
import ./village { lakeside_map, redrawn, renamed, road_of, with_lakeside, works_of }

test "a new map replaces the old one, and survives a crash" with scenarios {
  with_shop(people => {
    expect json.decode<RoadMap>(people.elm.get("/map").body) == county.map()

    var smaller = county.map()
    _ = smaller.roads.swap_remove("ef")
    _ = smaller.places.swap_remove("Fenwick")
    expect people.supply(smaller).status() == 204
    shop.restart()
    expect people.current_map() == smaller
  })
}

test "a bad map is refused, with the part that's wrong" with scenarios {
  with_shop(people => {
    var map = county.map()
    map.places["Nowhere"] = "x"
    refused = people.supply(map)
    expect refusal(refused) == "400 bad_map" and refused.text_at("field") == "places.Nowhere"

    for miles in ["0", "-1", "2.505", "10000"] {
      body = json.encode(county.map()).replace("2.50", miles)
      expect people.clerk.put("/map", body).status() == 400
    }
  })
}

test "only a clerk supplies the map, and only appointed people see it" with scenarios {
  with_shop(people => {
    expect refusal(people.elm.put("/map", json.encode(county.map()))) == "403 not_a_clerk"
    expect refusal(shop.sign_up("stranger").get("/map")) == "403 not_appointed"
  })
}

test "a road can be closed only once the released signs go another way" with scenarios {
  with_shop(people => {
    first = people.release(people.approved_order()).text_at("make.0.id")
    var closed = county.map()
    _ = closed.roads.swap_remove("bd")
    expect people.supply(closed).text_at("problems.0.fault") == "no_road"
    expect people.current_map() == county.map()

    by_c = [county.sign("ab>b", "Millbrook", :ahead, 7), county.sign("bc>c", "Millbrook", :left, 4)]
    detour = people.approved_by(people.elm, by_c, [first])
    expect people.release(detour).status() == 201
    expect people.supply(closed).status() == 204
  })
}

test "a road can be measured again, and a mileage that's then wrong is listed" with scenarios {
  with_shop(people => {
    expect people.release(people.approved_order()).status() == 201
    var longer = county.map()
    longer.roads["bd"] = county.road("b", "d", :n, 4).1
    expect people.supply(longer).status() == 204
    expect people.clerk.get("/problems").json_at("problems.0.actual_miles") == "8.00"
  })
}

test "a junction can't be renamed while a sign is recorded there" with scenarios {
  with_lakeside(people => {
    misleading = people.record(county.sign("Main 2>store", "Lakeside", :left, 1))
    placed = people.place_order([county.sign("Main 1>church", "Lakeside", :ahead, 4)])
    expect people.faults(placed) == "stranded at mill"

    shown = people.clerk.get("/map").body
    new_name = renamed(lakeside_map(), "store", "shop")
    refused = people.supply(new_name)
    expect refusal(refused) == "409 signs_off_map"
    expect refused.json_at("signs") == json.encode([misleading])
    expect people.clerk.get("/map").body == shown and people.faults(placed) == "stranded at mill"

    expect people.clerk.delete("/signs/{misleading}").status() == 204
    expect people.supply(new_name).status() == 204
    _ = people.record(county.sign("Main 2>shop", "Lakeside", :left, 1))
    expect people.faults(placed) == "stranded at mill"
  })
}

test "a recorded sign's road can be renamed but not closed, and a broken trip is refused first"
    with scenarios {
  with_lakeside(people => {
    troy = people.record(county.sign("Main 3>lake", "Troy", :ahead, 40))
    var by_shore = redrawn(["Main 3"], [("Shore", road_of("Elm", "store e", "lake w", 1))])
    by_shore.places["Lakeside"] = "lake"
    expect people.supply(by_shore).status() == 204 and people.standing() == "Shore>lake"

    refused = people.supply(redrawn(["Main 3"], []))
    expect refusal(refused) == "409 signs_off_map"
    expect refused.json_at("signs") == json.encode([troy])

    placed = people.place_order([village.at_church, village.at_store])
    expect shop.approve_share(people.elm, placed).status() == 200
    expect people.release(placed).status() == 201
    expect refusal(people.supply(renamed(renamed(by_shore, "store", "shop"), "lake", "pond")))
      == "409 breaks_released_signs"
  })
}

test "a refused map lists each sign that it would lose, until their removal is released"
    with scenarios {
  with_lakeside(people => {
    ids = ["Main 3>store", "Main 1>church", "Main 2>store", "Main 1>farm"].map(position => {
      people.record(county.sign(position, "Troy", :ahead, 40))
    })

    // The sign at the church would be carried.
    farm = ("Farm", road_of("Elm", "barn e", "church w", 1))
    changed = renamed(redrawn(["Main 1"], [farm]), "store", "shop")
    lost = [ids[0], ids[2], ids[3]]
    expect people.supply(changed).json_at("signs") == json.encode(lost)
    expect people.standing() == "Main 3>store, Main 1>church, Main 2>store, Main 1>farm"

    placed = people.place_order([], lost)
    expect shop.approve_share(people.elm, placed).status() == 200
    expect refusal(people.supply(changed)) == "409 signs_off_map"
    expect people.release(placed).status() == 201
    expect people.supply(changed).status() == 204 and people.standing() == "Farm>church"
  })
}

test "a map that would lose a sign changes nothing, though it would carry and pass on others"
    with scenarios {
  with_lakeside(people => {
    troy = people.record(county.sign("Main 1>farm", "Troy", :ahead, 40))
    placed = people.place_order([village.at_church, village.at_store])
    expect shop.approve_share(people.elm, placed).status() == 200
    paths: List<Text> = ["/map", "/signs", placed.path]
    shown = paths.map(path => people.clerk.get(path).body)

    in_oak = ("Main 1", road_of("Oak", "barn e", "church w", 1))
    var changed = redrawn(["Main 2"], [in_oak, village.high])
    changed.places = lakeside_map().places
    refused = people.supply(changed)
    expect refusal(refused) == "409 signs_off_map"
    expect refused.text_at("message")
      == "These signs would be off the map. Release their removal, or delete their records."
    expect refused.json_at("signs") == json.encode([troy])
    expect paths.map(path => people.clerk.get(path).body) == shown
    shop.restart()
    expect paths.map(path => people.clerk.get(path).body) == shown
    expect people.release(placed).status() == 201
  })
}

test "a released sign that would be off the map is a broken trip, and isn't listed as lost"
    with scenarios {
  with_lakeside(people => {
    placed = people.place_order([village.at_store])
    expect shop.approve_share(people.elm, placed).status() == 200
    id = people.release(placed).text_at("make.0.id")

    refused = people.supply(renamed(lakeside_map(), "store", "shop"))
    expect refusal(refused) == "409 breaks_released_signs" and refused.int_at("problem_count") == 1
    expect (refused.text_at("problems.0.sign"), refused.text_at("problems.0.fault"))
      == (id, "off_map")
    expect refused.text_at("message")
      == "Released signs would lead drivers astray. Release an order that changes them first."
    expect not refused.body.contains(`"signs":`)
  })
}
