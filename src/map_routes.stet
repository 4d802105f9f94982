// Supplying the road map, and reading it back.
import error
import server/http { Request, Response }
import server/verbs { Verbs }
import ./access { Appointed }
import ./network { BadMap, Network }
import ./report
import ./road_map { RoadMap }
import ./state { database }

const max_roads = 5_000
const max_places = 2_000

pub fn add_routes(edit router: http.Router<Text>) {
  router.read("GET /map", show)
  router.with(http.Options { max_body: 8 << 20 }, group => {
    // allow(mass-assignment): a clerk supplies the whole map.
    group.write("PUT /map", supply)
  })
}

fn show(_: Appointed, request: Request) -> RoadMap {
  database.read(request, state => state.road_map())
}

fn supply(caller: Appointed, request: Request, map: RoadMap) -> Response {
  database.write(request, caller.by, (state, tx) => {
    access.require_clerk(state, tx)
    error.check(
      map.roads.size <= max_roads and map.places.size <= max_places,
      "A map can have up to {max_roads} roads and {max_places} places.",
      code: "map_too_large",
    )

    _ = Network.of(map) catch flaw { fail explain(flaw) }
    state.replace_map(map)
    report.unless_trips_break(state, http.empty(204))
  })
}

fn explain(flaw: BadMap) -> error.Error {
  match flaw {
    :circular_road(road) => bad_map("roads.{road}", "has both ends at one junction")
    :shared_direction(road) => bad_map("roads.{road}", "leaves a junction the same way as another")
    :place_off_map(place) => bad_map("places.{place}", "isn't at the end of any road")
    :repeated_place(place) => bad_map("places.{place}", "has the same name as another")
  }
}

fn bad_map(field: Str, reason: error.Sentence) -> error.Error {
  error.with_field(error.bad_request(reason, code: "bad_map"), field)
}
