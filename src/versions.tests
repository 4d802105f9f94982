// When the map's and an order's versions change, and what becomes of a call with an earlier one.
import tasks
import server/scenarios
import ./county
import ./names { Name }
import ./order_views { OrderView }
import ./road_map { RoadMap }
import ./shop { People, Placed, approve_share, approve_version, refusal, reject, version }
import ./village {
  at_church, at_store, high, lakeside_map, lane, redrawn, renamed, road_of, three_signs,
  to_lakeside, with_lakeside, with_village, works_of,
}
import ./works { Works }

// Makes Main 1 1.1 miles long in a copy of GET /map, and leaves the rest of it as it came.
fn corrected(shown: Str) -> Text {
  shown.replace(`"Main 1":{"township":"Elm","miles":1.00`, `"Main 1":{"township":"Elm","miles":1.1`)
}

test "an earlier copy of the map can't undo released works" with scenarios {
  with_lakeside(people => {
    clerk = people.clerk
    first_copy = corrected(clerk.get("/map").body)
    placed = people.place_order([at_store])
    ash_mill = road_of("Ash", "store n", "mill s", 2.4)
    expect people.plan(placed, works_of([], [("Mill", ash_mill)])).status() == 200
    expect approve_share(people.elm, placed).status() == 200
    expect people.release(placed).status() == 201

    released = clerk.get("/map").body
    expect refusal(clerk.put("/map", first_copy)) == "409 stale_revision"
    expect clerk.get("/map").body == released
    shop.restart()
    expect clerk.put("/map", corrected(released)).status() == 204
    expect people.current_map().roads["Mill"] == ash_mill
    expect people.current_map().roads["Main 1"].miles == 1.1

    // This is the first copy without its version.
    expect people.supply(json.decode<RoadMap>(first_copy)).status() == 204
    expect people.current_map().roads["Mill"].township == "Oak"
  })
}

fn with_version(map: RoadMap, seen: Str) -> Text {
  json.object().put("roads", map.roads).put("places", map.places).put("version", seen).finish()
}

test "a stale version comes before any other 409, and a refused map keeps the version"
    with scenarios {
  village.with_signed_village((people, _) => {
    clerk = people.clerk
    _ = people.record(county.sign("Main 3>lake", "Troy", :ahead, 40))
    seen = clerk.get("/map").text_at("version")
    for (junction, code) in [("store", "breaks_released_signs"), ("lake", "signs_off_map")] {
      map = renamed(village.map(), junction, "new")
      expect refusal(clerk.put("/map", with_version(map, seen))) == "409 {code}"
      for wrong in ["", "stale"] {
        expect refusal(clerk.put("/map", with_version(map, wrong))) == "409 stale_revision"
      }
    }

    expect clerk.put("/map", with_version(village.map(), "").replace(`""`, "null")).status() == 400
    expect clerk.get("/map").text_at("version") == seen
  })
}

test "of two clerks who edit the same copy at once, just one is accepted" with scenarios {
  with_village(people => {
    clerks = [people.clerk, shop.appoint("carl", :clerk)]
    seen = people.clerk.get("/map").text_at("version")
    maps = [redrawn([], [lane]), redrawn([], [village.bent_mill])]
    replies = simulate(only: [], () => {
      tasks.map_index(2, i => clerks[i].put("/map", with_version(maps[i], seen)))
    })

    winner = if replies[0].status() == 204 { 0 } else { 1 }
    expect replies[winner].status() == 204 and refusal(replies[1 - winner]) == "409 stale_revision"
    expect people.current_map() == maps[winner]
  })
}

test "the map keeps its version until it differs, and a bad map is refused before a stale one"
    with scenarios {
  with_lakeside(people => {
    clerk = people.clerk
    seen = clerk.get("/map").text_at("version")
    var map = lakeside_map()
    map.roads = Map.of(map.roads.keys().reversed(), name => (name, lakeside_map().roads[name]))
    expect people.supply(map).status() == 204 and clerk.get("/map").text_at("version") == seen

    same_mill = works_of([], [("Mill", map.roads["Mill"])])
    for (new, works) in [(at_store, works_of([], [])), (at_church, same_mill)] {
      placed = people.place_order([new])
      expect people.plan(placed, works).status() == 200
      expect approve_share(people.elm, placed).status() == 200
      expect people.release(placed).status() == 201 and clerk.get("/map").text_at("version") == seen
    }

    map.places["Nowhere"] = "x"
    expect refusal(clerk.put("/map", with_version(map, "x"))) == "400 bad_map"
  })
}

test "a map that's repeated with its idempotency key renews the version once" with scenarios {
  with_lakeside(people => {
    (clerk, keyed) = (people.clerk, people.clerk.with_header("idempotency-key", "longer"))
    seen = clerk.get("/map").text_at("version")
    var longer = lakeside_map()
    longer.roads["Main 3"].miles = 1.25
    expect keyed.put("/map", with_version(longer, seen)).status() == 204
    renewed = clerk.get("/map").text_at("version")
    expect renewed != seen

    expect keyed.put("/map", with_version(longer, seen)).status() == 204
    expect clerk.get("/map").text_at("version") == renewed
    expect refusal(clerk.put("/map", with_version(longer, seen))) == "409 stale_revision"
  })
}

test "each change to an order's items gives it a version that it hasn't had" with scenarios {
  with_village(people => {
    (clerk, placed) = (people.clerk, people.place_order([at_church, at_store]))
    var versions = Set.of([version(people.elm, placed)])
    corrected = county.sign("Main 2>store", "Millbrook", :left, 2.1)
    expect clerk.put(placed.items[1], json.encode(corrected)).status() == 200
    expect versions.add(version(people.elm, placed))
    expect clerk.put(placed.items[1], json.encode(at_store)).status() == 200
    expect versions.add(version(people.elm, placed))

    // The same sign comes back under another id, at the same revision.
    expect clerk.delete(placed.items[0]).status() == 204
    expect versions.add(version(people.elm, placed))
    first = people.add_sign(placed, at_church)
    expect versions.add(version(people.elm, placed))
    expect clerk.delete(first).status() == 204
    expect versions.add(version(people.elm, placed))
    _ = people.add_sign(placed, at_church)
    expect versions.add(version(people.elm, placed))

    expect people.plan(placed, works_of([], [lane])).status() == 200
    expect versions.add(version(people.elm, placed))
    expect people.supply(redrawn(["Main 2"], [high])).status() == 204
    expect versions.add(version(people.elm, placed))

    // A road that passes to another township doesn't revise its items.
    oaks = ("High", road_of("Oak", "church e", "store w", 3))
    expect people.supply(redrawn(["Main 2"], [oaks])).status() == 204
    expect versions.add(version(people.elm, placed))
    expect people.supply(redrawn(["Main 2"], [high])).status() == 204
    expect versions.add(version(people.elm, placed))
  })
}

test "decisions, and changes that leave the items alone, keep an order's version" with scenarios {
  with_village(people => {
    placed = people.place_order([at_church, at_store])
    seen = people.plan(placed, works_of([], [lane])).text_at("version")
    expect shop.approve(people.elm, placed.items[0], revision: 2).status() == 200
    expect reject(people.elm, placed.items[1], revision: 2).status() == 200
    expect people.clerk.put(placed.items[0], json.encode(at_church)).status() == 200
    expect people.plan(placed, works_of([], [lane])).status() == 200
    expect people.supply(redrawn(["Main 3"], [])).status() == 204

    shop.restart()
    expect version(people.oak, placed) == seen
    expect people.oak.get("/orders").text_at("orders.0.version") == seen
  })
}

test "another order's release can pass an item on and back, but a released order keeps its version"
    with scenarios {
  village.with_signed_village((people, signed) => {
    placed = people.place_order([at_church])
    released = version(people.elm, signed.order)
    var versions = Set.of([version(people.elm, placed)])
    townships: List<Name> = ["Oak", "Elm"]
    for township in townships {
      other = people.place_order([], [people.record(county.sign("Mill>mill", "Troy", :ahead, 40))])
      works = works_of([], [("Main 1", road_of(township, "farm e", "church w", 1))])
      expect people.plan(other, works).status() == 200
      expect approve_share(people.oak, other).status() == 200
      expect people.release(other).status() == 201
      expect versions.add(version(people.elm, placed))
      expect version(people.elm, signed.order) == released
    }
  })
}

test "nothing is approved if the order has changed since the official looked" with scenarios {
  change = each("corrected", "added", "swapped", "works", "carried", "given")
  with_lakeside(people => {
    placed = three_signs(people)
    seen = version(people.elm, placed)
    var map = lakeside_map()
    match change {
      "corrected" => {
        corrected = county.sign("Main 2>store", "Millbrook", :left, 2.1)
        _ = people.clerk.put(placed.items[1], json.encode(corrected))
      }
      "added" => _ = people.add_sign(placed, county.sign("Main 3>store", "Millbrook", :right, 2))
      "swapped" => {
        _ = people.clerk.delete(placed.items[0])
        _ = people.add_sign(placed, county.sign("Main 1>church", "Lakeside", :ahead, 4))
      }
      "works" => _ = people.plan(placed, works_of([], [lane]))
      "carried" => map.roads["High"] = map.roads.swap_remove("Main 2") else panic("it's on the map")
      else => map.roads["Mill"] = road_of("Elm", "store n", "mill s", 2)
    }

    expect people.supply(map).status() == 204
    changed = people.elm.get(placed.path)
    refused = approve_version(people.elm, placed, seen)
    expect refusal(refused) == "409 stale_revision"
      and not refused.contains(changed.text_at("version"))
    expect people.elm.get(placed.path).body == changed.body
    expect approve_share(people.elm, placed).status() == 200
  })
}

test "an earlier version stays stale when the change is undone" with scenarios {
  with_lakeside(people => {
    (elm, placed) = (people.elm, people.place_order([at_church, at_store]))
    expect reject(elm, placed.items[0]).status() == 200
    first_look = version(elm, placed)
    var map = lakeside_map()
    map.roads["Main 1"].township = "Oak"
    expect people.supply(map).status() == 204
    expect shop.approve(people.oak, placed.items[0]).status() == 200
    expect people.supply(lakeside_map()).status() == 204
    shop.restart()
    expect refusal(approve_version(elm, placed, first_look)) == "409 stale_revision"
    expect people.statuses(placed) == "pending pending"

    second_look = version(elm, placed)
    expect people.clerk.delete(people.add_sign(placed, to_lakeside)).status() == 204
    expect refusal(approve_version(elm, placed, second_look)) == "409 stale_revision"

    third_look = version(elm, placed)
    map = lakeside_map()
    map.roads["Main 3"].miles = 1.25
    expect people.supply(map).status() == 204
    expect approve_version(elm, placed, third_look).status() == 200
    expect people.statuses(placed) == "approved approved"
  })
}

test "the call needs this order's version, and leaves other orders alone" with scenarios {
  with_lakeside(people => {
    (placed, twin) = (three_signs(people), three_signs(people))
    expect people.elm.post("{placed.path}/approval", "\{}").status() == 400
    for wrong in ["", version(people.elm, twin)] {
      expect refusal(approve_version(people.elm, placed, wrong)) == "409 stale_revision"
    }

    expect approve_share(people.elm, placed).status() == 200
    expect people.statuses(twin) == "pending pending pending"
  })
}

test "a canceled order's count isn't kept, even if it had no item left" with scenarios {
  with_village(people => {
    placed = people.place_order([at_store, at_church])
    for item in placed.items[..each(1, 2)] { expect people.clerk.delete(item).status() == 204 }
    expect scenarios.stored_rows("turnovers").size == 1
    expect people.clerk.delete(placed.path).status() == 204
    expect scenarios.stored_rows("turnovers").is_empty()
  })
}

// The rest are random histories, in which every version that a client has ever seen is sent back
// after each step.

// Each of these undoes itself, so a history often comes back to where it has been.
type Change = give_main_1 | give_mill | rename_main_1 | measure_main_3 | move_place | nothing

fn changed(take map: RoadMap, change: Change) -> RoadMap {
  (main_1, other): (Name, Name) = if map.roads.has("Main 1") {
    ("Main 1", "Farm")
  } else {
    ("Farm", "Main 1")
  }

  match change {
    :give_main_1 => give(edit map, main_1)
    :give_mill => give(edit map, "Mill")
    :rename_main_1 => map.roads[other] = map.roads.swap_remove(main_1) else panic("it's there")
    :measure_main_3 => {
      edit road = map.roads["Main 3"]
      road.miles = if road.miles == 1 { 1.25 } else { 1 }
    }
    :move_place => map.places["Newton"] = if map.places.get("Newton") == "farm" {
      "lake"
    } else {
      "farm"
    }
    :nothing => {}
  }

  map
}

fn give(edit map: RoadMap, name: Name) {
  edit road = map.roads[name]
  road.township = if road.township == "Elm" { "Oak" } else { "Elm" }
}

// Releases an order whose works make this change.
fn release_works(people: People, change: Change) {
  map = people.current_map()
  planned = changed(map, change)
  works = Works {
    roads: planned.roads.filter((name, road) => map.roads.get(name) != road),
    places: planned.places,
    close: Set.of(map.roads.keys().filter(name => not planned.roads.has(name))),
  }

  placed = people.place_order([], [people.record(county.sign("Main 2>church", "Troy", :ahead, 40))])
  expect people.plan(placed, works).status() == 200
  expect approve_share(people.elm, placed).status() == 200
  expect people.release(placed).status() == 201
}

type MapStep = supply(Change) | release(Change) | restart

fn take_step(people: People, step: MapStep) {
  match step {
    :supply(change) => expect people.supply(changed(people.current_map(), change)).status() == 204
    :release(change) => release_works(people, change)
    :restart => shop.restart()
  }
}

type History<T> = List<T> where it.size <= 12

test "a copy of the map is accepted just while the map hasn't changed" (steps: History<MapStep>)
    with scenarios {
  set_time_limit(120s)
  with_lakeside(people => {
    clerk = people.clerk
    var stale = List<Text>()
    for step in steps {
      (earlier, earlier_copy) = (people.current_map(), clerk.get("/map").body)
      take_step(people, step)
      (map, shown) = (people.current_map(), clerk.get("/map").body)
      if map == earlier { expect shown == earlier_copy } else { stale.push(earlier_copy) }

      for old_copy in stale {
        refused = clerk.put("/map", old_copy)
        expect people.current_map() == map
        expect refusal(refused) == "409 stale_revision"
      }

      expect clerk.put("/map", shown).status() == 204 and clerk.get("/map").body == shown
    }
  })
}

type OrderStep = on_map(MapStep) | add | drop | correct | plan(Bool) | reject

// These leave the order's first item alone, so Elm always has one that's pending.
fn take_order_step(people: People, placed: Placed, step: OrderStep) {
  items = people.view(placed).items
  last = items[items.size - 1]
  path = "{placed.path}/items/{last.id}"
  match step {
    :on_map(map_step) => take_step(people, map_step)
    :add => _ = people.add_sign(placed, to_lakeside)
    :plan(has_works) => {
      planned = people.plan(placed, if has_works { works_of([], [lane]) } else { Works {} })
      expect planned.text_at("version") == version(people.elm, placed)
    }
    _ if items.size == 1 => {}
    :drop => expect people.clerk.delete(path).status() == 204
    :correct => {
      sign = if last.sign == at_store { to_lakeside } else { at_store }
      expect people.clerk.put(path, json.encode(sign)).status() == 200
    }
    :reject => {
      official = if last.township == "Elm" { people.elm } else { people.oak }
      expect reject(official, path, last.revision).status() == 200
    }
  }
}

fn to_decide(shown: OrderView) -> List<(Text, Int, Text?)> {
  shown.items.map(item => (item.id, item.revision, item.township))
}

test "an order's version changes just when its items do, and no earlier one is accepted" (
  steps: History<OrderStep>,
) with scenarios {
  set_time_limit(120s)
  with_lakeside(people => {
    placed = people.place_order([at_store, to_lakeside, at_church])
    var stale = List<Text>()
    for step in steps {
      earlier = people.view(placed)
      take_order_step(people, placed, step)
      shown = people.view(placed)
      if to_decide(shown) == to_decide(earlier) {
        expect shown.version == earlier.version
      } else {
        stale.push(earlier.version)
      }

      expect not stale.has(shown.version)
      for seen in stale {
        expect refusal(approve_version(people.elm, placed, seen)) == "409 stale_revision"
      }
    }
  })
}
