// How problems are shown to clients.
import json { Json }
import server/http
import ./advice { NeededSign }
import ./audit { Fault, Layout, Problem }
import ./road_map { Miles, Position }

const page_size = 50

pub data Skip { skip: Size = 0 }
pub Skip is http.Query

pub data ProblemView {
  sign: Text,
  place: Text,
  fault: Fault,
  message: Text,
  at: Position,
  signs_there: List<Text>,  // the signs at `at` that name the place
  actual_miles: Miles?,
  needed_signs: List<NeededSign>,
}

pub data Report { problem_count: Int, problems: List<ProblemView> }
pub Report is Json

// Counts the problems, and describes one page of them.
pub fn Report.new(layout: Layout, problems: [Problem], skip: Size = 0) -> Report {
  page = problems[min(skip, problems.size)..].first_items(page_size)
  Report { problem_count: problems.size, problems: page.map(problem => view(layout, problem)) }
}

fn view(layout: Layout, problem: Problem) -> ProblemView {
  audit.Finding { fault, at, actual_miles } = problem.finding
  place = layout.keys.key_for(problem.place)
  signs_there = layout.signs.filter((_, sign) => {
    sign.position == at and sign.lines.any(line => layout.keys.key_for(line.place) == place)
  })

  ProblemView {
    sign: problem.sign_id,
    place: problem.place,
    fault,
    message: message(fault),
    at,
    signs_there: signs_there.keys(),
    actual_miles,
    needed_signs: advice.needed_signs(layout, problem),
  }
}

table message(fault: Fault) -> Str {
  :off_map            => "The sign's position isn't on the map."
  :unknown_place      => "The map has no such place."
  :already_there      => "The sign stands at the place that it names."
  :stranded           => "The driver finds no sign here, and no road straight ahead."
  :no_road            => "No road goes where the arrow here points."
  :looped             => "The driver comes back to a junction that they have passed."
  :named_twice        => "The place is named more than once here."
  :distance_increases => "The distance here is greater than on the sign before."
  :too_far            => "The driver has passed 500 junctions, and still isn't there."
  :wrong_miles        => "The distance is more than half a mile off."
}
