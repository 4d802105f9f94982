import json
import server/scenarios { kill, start }
import ./county
import ./shop { with_shop }

test "a new map replaces the old one, and survives a crash" with scenarios {
  with_shop(people => {
    expect json.decode<RoadMap>(people.elm.get("/map").body) == county.map()

    var smaller = county.map()
    _ = smaller.roads.swap_remove("ef")
    _ = smaller.places.swap_remove("Fenwick")
    expect people.clerk.put("/map", json.encode(smaller)).status() == 204
    kill()
    start([])
    expect json.decode<RoadMap>(people.elm.get("/map").body) == smaller
  })
}

test "a bad map is refused, with the part that's wrong" with scenarios {
  with_shop(people => {
    var map = county.map()
    map.places["Nowhere"] = "x"
    refusal = people.clerk.put("/map", json.encode(map))
    expect refusal.status() == 400 and refusal.text_at("field") == "places.Nowhere"

    for miles in ["0", "-1", "2.505", "10000"] {
      body = json.encode(county.map()).replace("2.50", miles)
      expect people.clerk.put("/map", body).status() == 400
    }
  })
}

test "only a clerk supplies the map, and only appointed people see it" with scenarios {
  with_shop(people => {
    expect people.elm.put("/map", json.encode(county.map())).text_at("error") == "not_a_clerk"
    expect shop.sign_up("stranger").get("/map").text_at("error") == "not_appointed"
  })
}

test "a road can be closed only once the released signs go another way" with scenarios {
  with_shop(people => {
    first = people.release(people.approved_order()).text_at("make.0.id")
    var closed = county.map()
    _ = closed.roads.swap_remove("bd")
    expect people.clerk.put("/map", json.encode(closed)).text_at("problems.0.fault") == "no_road"
    expect json.decode<RoadMap>(people.elm.get("/map").body) == county.map()

    by_c = [county.sign("ab>b", "Millbrook", :ahead, 7), county.sign("bc>c", "Millbrook", :left, 4)]
    detour = people.place_order(by_c, [first])
    for item in detour.items { expect shop.approve(people.elm, item).status() == 200 }
    expect people.release(detour).status() == 201
    expect people.clerk.put("/map", json.encode(closed)).status() == 204
  })
}

test "a road can be measured again, and a mileage that's then wrong is listed" with scenarios {
  with_shop(people => {
    expect people.release(people.approved_order()).status() == 201
    var longer = county.map()
    longer.roads["bd"] = county.road("b", "d", :n, 4).1
    expect people.clerk.put("/map", json.encode(longer)).status() == 204
    expect people.clerk.get("/problems").json_at("problems.0.actual_miles") == "8.00"
  })
}
