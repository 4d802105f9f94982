import server/scenarios
import ./county { first_turn, second_turn }
import ./shop { refusal, with_shop }

test "existing signs are recorded as they are, and their problems are listed" with scenarios {
  with_shop(people => {
    first = people.record(first_turn)
    found = people.elm.get("/problems")
    expect found.int_at("problem_count") == 1 and found.text_at("problems.0.sign") == first
    expect found.text_at("problems.0.fault") == "stranded"
    expect found.json_at("problems.0.needed_signs")
      == `[{"position":{"road":"de","junction":"e"},"arrow":"left","miles":1.00}]`
    for skip in [1, 99] {
      expect people.elm.get("/problems?skip={skip}").int_at("problems.size") == 0
    }

    second = people.record(second_turn)
    expect people.elm.get("/problems").int_at("problem_count") == 0
    page = people.elm.get("/signs?limit=1")
    expect page.text_at("signs.0.id") == first
    expect people.elm.get("/signs?from={page.text_at("next")}").text_at("signs.0.id") == second
  })
}

test "only a clerk corrects the record" with scenarios {
  with_shop(people => {
    id = people.record(first_turn)
    expect people.elm.post("/signs", json.encode(second_turn)).status() == 403
    expect people.elm.delete("/signs/{id}").status() == 403
    expect people.clerk.delete("/signs/{id}").status() == 204
    expect people.clerk.delete("/signs/{id}").status() == 404
  })
}

test "a sign needs a position on the map, and a line" with scenarios {
  with_shop(people => {
    for position in ["ab>c", "xy>b"] {
      body = json.encode(county.sign(position, "Millbrook", :left, 6))
      expect refusal(people.clerk.post("/signs", body)) == "400 off_map"
    }

    blank = `{"position":{"road":"ab","junction":"b"},"lines":[]}`
    expect people.clerk.post("/signs", blank).text_at("field") == "lines"
  })
}

test "the record can't be changed so as to break a released sign's trip" with scenarios {
  with_shop(people => {
    relied_on = people.record(second_turn)
    placed = people.place_order([first_turn])
    _ = shop.approve(people.elm, placed.items[0])
    released = people.release(placed).text_at("make.0.id")
    expect refusal(people.clerk.delete("/signs/{released}")) == "409 released"
    expect refusal(people.clerk.delete("/signs/{relied_on}")) == "409 breaks_released_signs"

    refused = people.clerk.post("/signs", json.encode(county.sign("bd>d", "Millbrook", :right, 9)))
    expect refused.status() == 409 and refused.text_at("problems.0.sign") == released
    expect refused.text_at("problems.0.fault") == "distance_increases"
    expect people.clerk.get("/signs").int_at("signs.size") == 2
  })
}
