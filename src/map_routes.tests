import json
import server/scenarios { kill, start }
import ./county
import ./shop { with_shop }

test "a new map replaces the old one, and survives a crash" with scenarios {
  with_shop(people => {
    expect json.decode<RoadMap>(people.elm.get("/map").body) == county.map()

    var smaller = county.map()
    _ = smaller.roads.swap_remove("ef")
    _ = smaller.places.swap_remove("Fenwick")
    expect people.clerk.put("/map", json.encode(smaller)).status() == 204
    kill()
    start([])
    expect json.decode<RoadMap>(people.elm.get("/map").body) == smaller
  })
}

test "a bad map is refused, with the part that's wrong" with scenarios {
  with_shop(people => {
    var map = county.map()
    map.places["Nowhere"] = "x"
    refusal = people.clerk.put("/map", json.encode(map))
    expect refusal.status() == 400 and refusal.text_at("field") == "places.Nowhere"

    for miles in ["0", "-1", "2.505", "10000"] {
      body = json.encode(county.map()).replace("2.50", miles)
      expect people.clerk.put("/map", body).status() == 400
    }
  })
}

test "only a clerk supplies the map, and only appointed people see it" with scenarios {
  with_shop(people => {
    expect people.elm.put("/map", json.encode(county.map())).text_at("error") == "not_a_clerk"
    expect shop.sign_up("stranger").get("/map").text_at("error") == "not_appointed"
  })
}
