// Refuses a map that's bad or too large, whether a clerk supplies it whole or plans it as works.
import error
import ./network { BadMap, Network }
import ./road_map { RoadMap }
import ./works { Works }

const max_roads = 5_000
const max_places = 2_000

pub fn require_good_map(map: RoadMap) {
  error.check(
    map.roads.size <= max_roads and map.places.size <= max_places,
    "A map can have up to {max_roads} roads and {max_places} places.",
    code: "map_too_large",
  )

  _ = Network.of(map) catch flaw { fail explain(flaw) }
}

pub fn require_good_works(works: Works, map: RoadMap) {
  claim if succeeds {
    every road in works.close { not works.roads.has(road) }
  }

  for road in works.close {
    if not map.roads.has(road) { fail bad_map("close.{road}", "isn't on the map") }
    if works.roads.has(road) {
      fail bad_map("close.{road}", "is also one of the works' roads")
    }
  }

  require_good_map(works.done_on(map))
}

fn explain(flaw: BadMap) -> error.Error {
  match flaw {
    :circular_road(road) => bad_map("roads.{road}", "has both ends at one junction")
    :shared_direction(road) => bad_map("roads.{road}", "leaves a junction the same way as another")
    :place_off_map(place) => bad_map("places.{place}", "isn't at the end of any road")
    :repeated_place(place) => bad_map("places.{place}", "has the same name as another")
  }
}

fn bad_map(field: Str, reason: error.Sentence) -> error.Error {
  error.with_field(error.bad_request(reason, code: "bad_map"), field)
}
