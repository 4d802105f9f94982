// Random histories, in which every version that a client has ever seen is sent back after each
// step.
import json
import server/scenarios
import ./county
import ./names { Name }
import ./order_views { OrderView }
import ./road_map { RoadMap }
import ./shop { People, Placed, refusal }
import ./village { at_store, lane, to_lakeside, with_lakeside, works_of }
import ./works { Works }

// Each of these undoes itself, so a history often comes back to where it has been.
type Change = give_main_1 | give_mill | rename_main_1 | measure_main_3 | move_place | nothing

fn changed(take map: RoadMap, change: Change) -> RoadMap {
  (main_1, other): (Name, Name) = if map.roads.has("Main 1") {
    ("Main 1", "Farm")
  } else {
    ("Farm", "Main 1")
  }

  match change {
    :give_main_1 => give(edit map, main_1)
    :give_mill => give(edit map, "Mill")
    :rename_main_1 => map.roads[other] = map.roads.swap_remove(main_1) else panic("it's there")
    :measure_main_3 => {
      edit road = map.roads["Main 3"]
      road.miles = if road.miles == 1 { 1.25 } else { 1 }
    }
    :move_place => map.places["Newton"] = if map.places.get("Newton") == "farm" {
      "lake"
    } else {
      "farm"
    }
    :nothing => {}
  }

  map
}

fn give(edit map: RoadMap, name: Name) {
  edit road = map.roads[name]
  road.township = if road.township == "Elm" { "Oak" } else { "Elm" }
}

// Releases an order whose works make this change.
fn release_works(people: People, change: Change) {
  map = people.current_map()
  planned = changed(map, change)
  works = Works {
    roads: planned.roads.filter((name, road) => map.roads.get(name) != road),
    places: planned.places,
    close: Set.of(map.roads.keys().filter(name => not planned.roads.has(name))),
  }

  placed = people.place_order([], [people.record(county.sign("Main 2>church", "Troy", :ahead, 40))])
  expect people.plan(placed, works).status() == 200
  expect shop.approve_share(people.elm, placed).status() == 200
  expect people.release(placed).status() == 201
}

type MapStep = supply(Change) | release(Change) | restart

fn take_step(people: People, step: MapStep) {
  match step {
    :supply(change) => expect people.supply(changed(people.current_map(), change)).status() == 204
    :release(change) => release_works(people, change)
    :restart => {
      scenarios.kill()
      scenarios.start([])
    }
  }
}

type History<T> = List<T> where it.size <= 12

test "a copy of the map is accepted just while the map hasn't changed" (steps: History<MapStep>)
    with scenarios {
  set_time_limit(120s)
  with_lakeside(people => {
    clerk = people.clerk
    var stale = List<Text>()
    for step in steps {
      (earlier, earlier_copy) = (people.current_map(), clerk.get("/map").body)
      take_step(people, step)
      (map, shown) = (people.current_map(), clerk.get("/map").body)
      if map == earlier { expect shown == earlier_copy } else { stale.push(earlier_copy) }

      for old_copy in stale {
        refused = clerk.put("/map", old_copy)
        expect people.current_map() == map
        expect refusal(refused) == "409 stale_revision"
      }

      expect clerk.put("/map", shown).status() == 204 and clerk.get("/map").body == shown
    }
  })
}

type OrderStep = on_map(MapStep) | add | drop | correct | plan(Bool) | reject

fn view(people: People, placed: Placed) -> OrderView {
  json.decode<OrderView>(people.clerk.get(placed.path).body)
}

// These leave the order's first item alone, so Elm always has one that's pending.
fn take_order_step(people: People, placed: Placed, step: OrderStep) {
  items = view(people, placed).items
  last = items[items.size - 1]
  path = "{placed.path}/items/{last.id}"
  match step {
    :on_map(map_step) => take_step(people, map_step)
    :add => _ = people.add_sign(placed, to_lakeside)
    :plan(has_works) => {
      planned = people.plan(placed, if has_works { works_of([], [lane]) } else { Works {} })
      expect planned.text_at("version") == shop.version(people.elm, placed)
    }
    _ if items.size == 1 => {}
    :drop => expect people.clerk.delete(path).status() == 204
    :correct => {
      sign = if last.sign == at_store { to_lakeside } else { at_store }
      expect people.clerk.put(path, json.encode(sign)).status() == 200
    }
    :reject => {
      official = if last.township == "Elm" { people.elm } else { people.oak }
      rejection = json.object().put("revision", last.revision).put("reason", "No.").finish()
      expect official.post("{path}/rejection", rejection).status() == 200
    }
  }
}

fn proofs(shown: OrderView) -> List<(Text, Int, Text?)> {
  shown.items.map(item => (item.id, item.revision, item.township))
}

test "an order's version changes just when its items do, and no earlier one is accepted" (
  steps: History<OrderStep>,
) with scenarios {
  set_time_limit(120s)
  with_lakeside(people => {
    placed = people.place_order([at_store, to_lakeside, village.at_church])
    var stale = List<Text>()
    for step in steps {
      earlier = view(people, placed)
      take_order_step(people, placed, step)
      shown = view(people, placed)
      if proofs(shown) == proofs(earlier) {
        expect shown.version == earlier.version
      } else {
        stale.push(earlier.version)
      }

      expect not stale.has(shown.version)
      for seen in stale {
        expect refusal(shop.approve_version(people.elm, placed, seen)) == "409 stale_revision"
      }
    }
  })
}
