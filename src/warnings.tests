import json
import server/scenarios
import ./county
import ./shop { People, Placed, approve }
import ./sign { Line, Sign }
import ./village { at_church, at_store, with_village }

const misspelled: Sign = county.sign("Main 2>store", "Milbrook", :ahead, 2)

// Returns the order's `problem_count`, and its `warnings` as JSON.
fn checked(people: People, placed: Placed, query: Str = "") -> (Int, Text) {
  reply = people.clerk.get("{placed.path}/problems{query}")
  (reply.int_at("problem_count"), reply.json_at("warnings"))
}

// The JSON of a list with one warning, for a sign at the store.
fn warning_of(id: Str, places: List<Text>) -> Text {
  position = json.object().put("road", "Main 2").put("junction", "store")
  entry = json.object().put("sign", id).object("position", position).put("places", places)
  "[{entry.finish()}]"
}

test "a misspelled old sign on the way is pointed out, and holds nothing up" with scenarios {
  with_village(people => {
    id = people.record(misspelled)
    placed = people.place_order([at_church, at_store])
    expect checked(people, placed) == (0, warning_of(id, ["Milbrook"]))
    expect checked(people, placed, "?skip=50") == (0, warning_of(id, ["Milbrook"]))
    shop.approve_each(people.elm, placed)
    expect people.release(placed).status() == 201
  })
}

test "there's no warning of a sign that the order removes, or from a line with a problem"
    with scenarios {
  with_village(people => {
    id = people.record(misspelled)
    expect checked(people, people.place_order([at_church, at_store], [id])) == (0, "[]")
    alone = people.place_order([at_church])
    expect checked(people, alone) == (1, "[]") and people.faults(alone) == "stranded at lake"
    too_long = county.sign("Main 2>store", "Millbrook", :left, 3)
    expect checked(people, people.place_order([too_long])) == (1, "[]")
  })
}

test "a warning has just the unknown names, of a sign that's met before the place" with scenarios {
  with_village(people => {
    lines: List<Line> = [
      Line { place: "Troy", arrow: :ahead, miles: 40 },
      Line { place: "Millbrook", arrow: :left, miles: 2 },
      Line { place: "Albany", arrow: :ahead, miles: 60 },
    ]

    id = people.record(Sign { position: at_store.position, lines })
    _ = people.record(county.sign("Main 2>church", "Albany", :ahead, 60))
    _ = people.record(county.sign("Mill>mill", "Albany", :ahead, 60))
    expect checked(people, people.place_order([at_church]))
      == (0, warning_of(id, ["Troy", "Albany"]))
  })
}

test "a name with an invisible character is pointed out, at the new sign's own position"
    with scenarios {
  with_village(people => {
    id = people.record(county.sign("Main 2>store", "Mill\u{ad}brook", :ahead, 2))
    expect checked(people, people.place_order([at_store]))
      == (0, warning_of(id, ["Mill\u{ad}brook"]))
  })
}

test "a new sign's good line gives warnings, and its own unknown name is only a problem"
    with scenarios {
  with_village(people => {
    id = people.record(misspelled)
    lines = [Line { place: "Troy", arrow: :ahead, miles: 40 }] + at_store.lines
    placed = people.place_order([Sign { position: at_store.position, lines }])
    expect checked(people, placed) == (1, warning_of(id, ["Milbrook"]))
  })
}

test "more than a page of warnings come whole, in the order of the signs" with scenarios {
  with_village(people => {
    ids = List.filled_by(51, i => {
      people.record(county.sign(["Main 2>store", "Main 1>church"][i % 2], "Troy", :ahead, 40))
    })

    placed = people.place_order([at_church, at_store])
    reply = people.clerk.get("{placed.path}/problems?skip={each(0, 1, 50)}")
    expect json.decode<List<Warning>>(reply.json_at("warnings")).map(found => found.sign) == ids
  })
}

test "no other reply has warnings" with scenarios {
  with_village(people => {
    _ = people.record(misspelled)
    placed = people.place_order([at_store])
    replies = [
      people.clerk.get(placed.path),
      approve(people.elm, placed.items[0]),
      people.release(placed),
      people.clerk.get("/problems"),
      people.clerk.post("/signs", json.encode(at_store)),
    ]

    expect replies.map(reply => reply.status()) == [200, 200, 201, 200, 409]
    expect not replies.any(reply => reply.contains("warnings"))
  })
}
