// Supplying the road map, and reading it back.
import error
import json { Json }
import server/http { Request, Response }
import server/verbs { Verbs }
import ./access { Appointed }
import ./map_checks
import ./names { Name }
import ./road_map { Road, RoadMap }
import ./sign_checks
import ./state { database }

pub fn add_routes(edit router: http.Router<Text>) {
  router.read("GET /map", show)
  router.with(http.Options { max_body: 8 << 20 }, group => {
    // allow(mass-assignment): a clerk supplies the whole map.
    group.write("PUT /map", supply)
  })
}

// A null `version` is refused, so a client that fails to read one can't skip its test by mistake.
data MapCopy { roads: Map<Name, Road>, places: Map<Name, Name>, version: Text? }
MapCopy is Json { null_is_none = false }

fn show(_: Appointed, request: Request) -> MapCopy {
  database.read(request, state => {
    RoadMap { roads, places } = state.road_map()
    MapCopy { roads, places, version: state.map_version }
  })
}

fn supply(caller: Appointed, request: Request, sent: MapCopy) -> Response {
  map = RoadMap { roads: sent.roads, places: sent.places }
  database.write(request, caller.by, (state, tx) => {
    access.require_clerk(state, tx)
    map_checks.require_good_map(map)
    if sent.version is some(seen) and seen != state.map_version {
      fail error.conflict("The map isn't at that version. Get it again.", code: "stale_revision")
    }

    before = copy state
    state.replace_map(map)
    sign_checks.require_unbroken_trips(state)
    sign_checks.require_none_taken_off(before, state)
    http.empty(204)
  })
}
