import ./county { at, first_turn, second_turn }

// Returns what's wrong with the first of these signs.
fn finding(signs: [Sign]) -> Finding? {
  county.layout(signs).problems().first_where(problem => problem.sign_id == "0")?.finding
}

test "the mileage has to be within half a mile of the trip" {
  expect finding([county.sign("ab>b", "Millbrook", :left, each(5.5, 6, 6.5)), second_turn]) is none
  expect finding([county.sign("ab>b", "Millbrook", :left, each(5.49, 6.51)), second_turn])
    == Finding { fault: :wrong_miles, at: at("ab>b"), actual_miles: 6 }
}

test "the mileage is that of the signed way, even if there's a shorter one" {
  signs = [
    county.sign("ab>b", "Millbrook", :ahead, 5.9),
    county.sign("bc>c", "Millbrook", :left, 3.5),
  ]
  expect finding(signs)?.actual_miles == 6.5
}

test "a sign has to be on the map, and name some other place on it" {
  expect finding([county.sign("ab>c", "Millbrook", :left, 6)])?.fault == :off_map
  expect finding([county.sign("ab>b", "Milbrook", :left, 6)])?.fault == :unknown_place
  expect finding([county.sign("eg>g", "Millbrook", :ahead, 0.25)])?.fault == :already_there
}

test "a driver ignores signs for other places, and reads any case" {
  expect finding([first_turn, county.sign("de>e", "Ashby", :left, 1)])
    == Finding { fault: :stranded, at: at("ef>f") }
  expect finding([first_turn, county.sign("de>e", "MILLBROOK", :left, 1)]) is none
}

test "another sign on the trip can be what's wrong" {
  expect finding([first_turn, county.sign("de>e", "Millbrook", :left, 7)])
    == Finding { fault: :distance_increases, at: at("de>e") }
  expect finding([first_turn, second_turn, second_turn])
    == Finding { fault: :named_twice, at: at("de>e") }
}
