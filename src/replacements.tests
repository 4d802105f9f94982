// What happens to a removal when its order changes the signs that were to replace the old one.
import json
import tasks
import server/scenarios
import ./county
import ./shop { People, Placed, approve, refusal, reject }
import ./sign { Sign }
import ./village {
  at_church, at_store, high, lane, road_of, to_lakeside, with_lakeside, with_village, works_of,
}
import ./works { Works }

// An order that replaces the sign at the store. It has the new sign, and then the removal.
fn replacement_order(people: People) -> Placed {
  worn = people.record(county.sign("Main 2>store", "Millbrook", :left, 3))
  people.place_order([at_store], [worn])
}

fn approved_replacement(people: People) -> Placed {
  placed = replacement_order(people)
  shop.approve_each(people.elm, placed)
  placed
}

// Lists each item's status and revision, as in "approved 1, pending 2".
fn revisions(people: People, placed: Placed) -> Text {
  people.view(placed).items.map(item => "{item.status.name} {item.revision}").join(", ")
}

test "a removal has to be approved again when its replacement is dropped" with scenarios {
  with_village(people => {
    placed = approved_replacement(people)
    expect people.clerk.delete(placed.items[0]).status() == 204

    refused = people.release(placed)
    expect refusal(refused) == "409 not_approved"
    expect revisions(people, placed) == "pending 2"
    shown = people.view(placed)
    expect shown.items[0].decision is none and shown.awaiting == ["Elm"]
    stale = approve(people.elm, placed.items[1], revision: 1)
    expect refusal(stale) == "409 stale_revision"

    expect approve(people.elm, placed.items[1], revision: 2).status() == 200
    released = people.release(placed)
    expect released.status() == 201
    expect released.int_at("make.size") == 0 and released.int_at("remove.size") == 1
  })
}

test "a replacement that moves to another township's road doesn't take the approval along"
    with scenarios {
  with_village(people => {
    placed = approved_replacement(people)
    expect people.supply(village.lakeside_map()).status() == 204
    expect people.clerk.put(placed.items[0], json.encode(to_lakeside)).status() == 200
    expect approve(people.oak, placed.items[0], revision: 2).status() == 200

    expect people.release(placed).status() == 409
    expect revisions(people, placed) == "approved 2, pending 2"
  })
}

test "a replacement that moves away cancels the removal in its own order alone" with scenarios {
  with_village(people => {
    placed = approved_replacement(people)
    worn = people.clerk.get("/signs").text_at("signs.0.id")
    other = people.approved_by(people.elm, [], [worn])
    expect people.clerk.put(placed.items[0], json.encode(at_church)).status() == 200
    expect revisions(people, placed) == "pending 2, pending 2"
    expect revisions(people, other) == "approved 1"
  })
}

test "a removal that's pending or rejected gets a new revision too" with scenarios {
  is_rejected = each(false, true)
  with_village(people => {
    placed = replacement_order(people)
    if is_rejected { expect reject(people.elm, placed.items[1]).status() == 200 }

    expect people.clerk.delete(placed.items[0]).status() == 204
    expect revisions(people, placed) == "pending 2"
    expect people.view(placed).items[0].decision is none
    stale = approve(people.elm, placed.items[1], revision: 1)
    expect refusal(stale) == "409 stale_revision"
  })
}

test "a removal stays approved while its replacements stay at its position" with scenarios {
  with_village(people => {
    (clerk, placed) = (people.clerk, approved_replacement(people))
    corrected = county.sign("Main 2>store", "Millbrook", :left, 2.25)
    expect clerk.put(placed.items[0], json.encode(corrected)).status() == 200
    expect clerk.delete(people.add_sign(placed, at_church)).status() == 204

    expect revisions(people, placed) == "pending 2, approved 1"
    expect approve(people.elm, placed.items[0], revision: 2).status() == 200
    expect people.release(placed).status() == 201
  })
}

test "each loss cancels every removal at that position, and nothing else does" with scenarios {
  with_village(people => {
    clerk = people.clerk
    old_signs = ["Main 2>store", "Main 2>store", "Main 2>church"].map(position => {
      people.record(county.sign(position, "Troy", :ahead, 40))
    })

    from_lake = county.sign("Main 3>store", "Millbrook", :right, 2)
    placed = people.approved_by(people.elm, [from_lake], old_signs)

    // One replacement arrives by a correction, and another is added.
    expect clerk.put(placed.items[0], json.encode(at_store)).status() == 200
    added = people.add_sign(placed, at_store)
    expect revisions(people, placed) == "pending 2, approved 1, approved 1, approved 1, pending 1"

    expect clerk.delete(added).status() == 204
    expect revisions(people, placed) == "pending 2, pending 2, pending 2, approved 1"

    expect approve(people.elm, placed.items[0], revision: 2).status() == 200
    expect approve(people.elm, placed.items[1], revision: 2).status() == 200
    expect clerk.delete(placed.items[2]).status() == 204
    expect revisions(people, placed) == "approved 2, approved 2, approved 1"

    // Bringing the replacement back doesn't restore the approval.
    expect clerk.put(placed.items[0], json.encode(at_church)).status() == 200
    expect clerk.put(placed.items[0], json.encode(at_store)).status() == 200
    expect revisions(people, placed) == "pending 4, pending 3, approved 1"
  })
}

test "however a drop races with an approval and a release, no removal is released alone"
    with scenarios {
  with_village(people => {
    placed = approved_replacement(people)
    (dropped, _, released) = simulate(only: [], () => {
      tasks.all(
        () => people.clerk.delete(placed.items[0]),
        () => approve(people.elm, placed.items[1]),
        () => people.release(placed),
      )
    })

    expect (dropped.status(), released.status(), revisions(people, placed)) is (
      204,
      409,
      "pending 2",
    ) | (409, 201, "released 1, released 1")
  })
}

test "a replacement that the works have carried is still one" with scenarios {
  village.with_signed_village((people, signed) => {
    troy = people.record(county.sign("Main 2>church", "Troy", :ahead, 40))
    corrected = county.sign("Main 2>store", "Millbrook", :left, 2.25)
    placed = people.place_order([corrected], [signed.at_store])
    works = Works {
      ..works_of(["Main 2"], [high, lane]),
      places: Map.of_pairs([("Newton", "homes")]),
    }

    expect people.plan(placed, works).status() == 200
    expect people.items(placed) == "High>store pending 2, Main 2>store pending 2"
    expect people.faults(placed) == ""

    to_newton = people.add_sign(placed, county.sign("Main 1>church", "Newton", :right, 1))
    shop.approve_each(people.elm, placed, revision: 2)

    expect approve(people.elm, to_newton).status() == 200
    expect people.clerk.delete(placed.items[0]).status() == 204
    expect revisions(people, placed) == "pending 3, approved 1"

    expect people.clerk.delete(placed.items[1]).status() == 204
    expect people.release(placed).status() == 201
    expect people.standing() == "Main 1>church, High>store, High>church, Main 1>church"
    expect people.standing_faults() == [(troy, :unknown_place)]
  })
}

test "a new sign that's left behind on the old road's name is a replacement too" with scenarios {
  with_village(people => {
    placed = replacement_order(people)
    expect people.plan(placed, works_of(["Main 2"], [])).status() == 200
    expect people.plan(placed, works_of(["Main 2"], [high])).status() == 200
    expect people.items(placed) == "Main 2>store obsolete 3, Main 2>store pending 3"

    on_high = county.sign("High>store", "Millbrook", :left, 2)
    expect people.clerk.put(placed.items[0], json.encode(on_high)).status() == 200
    expect revisions(people, placed) == "pending 4, pending 4"
    expect people.clerk.put(placed.items[0], json.encode(at_church)).status() == 200
    expect revisions(people, placed) == "pending 5, pending 5"
  })
}

// Releases the sign at the store, and returns its id.
fn release_at_store(people: People) -> Text {
  people.release(people.approved_by(people.elm, [at_store])).text_at("make.0.id")
}

// An order whose works put High in Main 2's place, on another side of the store. It removes the
// sign there, and makes one on High and one at the church. Elm has approved all three.
fn realignment(people: People) -> Placed {
  old_sign = release_at_store(people)
  var placed = people.place_order([])
  works = works_of(["Main 2"], [("High", road_of("Elm", "church e", "store sw", 3))])
  expect people.plan(placed, works).status() == 200
  placed.items = [
    people.add_removal(placed, old_sign),
    people.add_sign(placed, county.sign("High>store", "Millbrook", :bear_left, 2)),
    people.add_sign(placed, at_church),
  ]

  shop.approve_each(people.elm, placed)
  placed
}

test "under works, a sign on any road at the old one's junction is a replacement" with scenarios {
  with_lakeside(people => {
    placed = realignment(people)
    expect people.clerk.delete(placed.items[2]).status() == 204
    expect revisions(people, placed) == "approved 1, approved 1"
    expect people.clerk.delete(placed.items[1]).status() == 204
    expect revisions(people, placed) == "pending 2"
    expect refusal(people.release(placed)) == "409 not_approved"

    expect approve(people.elm, placed.items[0], revision: 2).status() == 200
    released = people.release(placed)
    expect released.status() == 201
    expect released.int_at("make.size") == 0 and released.int_at("remove.size") == 1
  })
}

test "under works, a replacement is lost by a correction to any other position" with scenarios {
  (position, removal): (Text, Text) =
    each(("High>store", "approved 1"), ("Mill>store", "pending 2"), ("High>church", "pending 2"))
  with_lakeside(people => {
    placed = realignment(people)
    corrected = county.sign(position, "Lakeside", :left, 1)
    expect people.clerk.put(placed.items[1], json.encode(corrected)).status() == 200
    expect revisions(people, placed) == "{removal}, pending 2, approved 1"
  })
}

test "a replacement that a new map carries isn't lost" with scenarios {
  with_lakeside(people => {
    placed = realignment(people)
    _ = people.add_sign(placed, to_lakeside)
    var map = village.lakeside_map()
    map.roads["Race"] = map.roads.swap_remove("Mill") else panic("it's on the map")
    expect people.supply(map).status() == 204
    expect revisions(people, placed) == "approved 1, approved 1, approved 1, pending 2"
    expect people.view(placed).items[3].sign.position.road == "Race"
  })
}

test "without works, a sign on another road at the junction isn't a replacement" with scenarios {
  with_lakeside(people => {
    placed = people.place_order([to_lakeside], [release_at_store(people)])
    expect approve(people.elm, placed.items[1]).status() == 200
    expect people.clerk.delete(placed.items[0]).status() == 204
    expect revisions(people, placed) == "approved 1" and people.release(placed).status() == 201
  })
}

// An order with these works. It removes the released sign at the store, and then makes `new`.
fn replacement_under(people: People, works: Works, new: Sign) -> Placed {
  old_sign = release_at_store(people)
  var placed = people.place_order([])
  expect people.plan(placed, works).status() == 200
  placed.items = [people.add_removal(placed, old_sign), people.add_sign(placed, new)]
  placed
}

test "works that only add a place make a sign on another road a replacement" with scenarios {
  with_lakeside(people => {
    newton = Works { places: Map.of_pairs([("Newton", "farm")]) }
    placed = replacement_under(people, newton, to_lakeside)
    expect approve(people.elm, placed.items[0]).status() == 200
    expect people.clerk.delete(placed.items[1]).status() == 204
    expect revisions(people, placed) == "pending 2"
  })
}

test "under works, a replacement that's corrected to another road at its junction is lost"
    with scenarios {
  with_lakeside(people => {
    new = county.sign("Main 2>store", "Millbrook", :left, 2.25)
    placed = replacement_under(people, works_of([], [lane]), new)
    shop.approve_each(people.elm, placed)
    from_lake = county.sign("Main 3>store", "Millbrook", :right, 2)
    expect people.clerk.put(placed.items[1], json.encode(from_lake)).status() == 200
    expect revisions(people, placed) == "pending 2, pending 2"
  })
}
