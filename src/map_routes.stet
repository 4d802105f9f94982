// Supplying the road map, and reading it back.
import server/http { Request, Response }
import server/verbs { Verbs }
import ./access { Appointed }
import ./map_checks
import ./report
import ./road_map { RoadMap }
import ./state { database }

pub fn add_routes(edit router: http.Router<Text>) {
  router.read("GET /map", show)
  router.with(http.Options { max_body: 8 << 20 }, group => {
    // allow(mass-assignment): a clerk supplies the whole map.
    group.write("PUT /map", supply)
  })
}

fn show(_: Appointed, request: Request) -> RoadMap {
  database.read(request, state => state.road_map())
}

fn supply(caller: Appointed, request: Request, map: RoadMap) -> Response {
  database.write(request, caller.by, (state, tx) => {
    access.require_clerk(state, tx)
    map_checks.require_good_map(map)
    before = copy state
    state.replace_map(map)
    lost = state.signs_taken_off(before)
    response = if lost.is_empty() { http.empty(204) } else { report.signs_off_map(lost) }
    report.unless_trips_break(state, response)
  })
}
