// These tests break each rule in `State.rules` on purpose. The routes never do, so nothing else
// would notice if a rule were weakened or removed.
import ./county
import ./road_map { Distance }

// Returns the name of the rule that stops `user_id` from making this edit, if any does.
fn broken_rule(before: State, user_id: Str, make_edit: fn(edit State)) -> Text? {
  role = if user_id == "admin" { admin_role } else { 0 }
  var after = copy before, tx = saved_state.fake_tx(user_id, Moment.epoch(), role)
  make_edit(edit after)
  tx.skip_proof()
  saved_state.run_rules(before, after, edit tx)
  tx.broken_rule.map(rule => "{rule.text()}")
}

test "only the administrator appoints people" {
  expect broken_rule(State {}, "admin", state => state.roles.put("bo", :clerk)) is none
  expect broken_rule(State {}, "bo", state => state.roles.put("bo", :clerk))
    == "only the administrator appoints people"
}

// The county, with the clerk cleo, and the officials ellen of Elm and oscar of Oak.
fn staffed() -> State {
  var state = State {}
  state.replace_map(county.map())
  state.roles.put("cleo", :clerk)
  state.roles.put("ellen", :official(Official { township: "Elm" }))
  state.roles.put("oscar", :official(Official { township: "Oak" }))
  state
}

fn add_signs(edit state: State, count: Int) {
  for i in 0..count { state.signs.put("{i}", Standing { sign: county.first_turn }) }
}

test "only a clerk changes the map or the signs" {
  rule = "only a clerk changes the map or the signs"
  expect broken_rule(staffed(), "cleo", state => state.roads.remove("bs")) is none
  expect broken_rule(staffed(), "ellen", state => state.roads.remove("bs")) == rule
  expect broken_rule(staffed(), "ellen", state => state.places.remove("Ashby")) == rule
  expect broken_rule(staffed(), "ellen", state => add_signs(edit state, 1)) == rule
}

test "the number of signs is limited" {
  expect broken_rule(staffed(), "cleo", state => add_signs(edit state, 2_000)) is none
  expect broken_rule(staffed(), "cleo", state => add_signs(edit state, 2_001))
    == "There can be up to 2,000 signs."
}

// Adds the order "o", whose one item, "i", is a good sign in Oak.
fn with_order() -> State {
  var state = staffed()
  state.orders.put("o", Order { title: "To Millbrook" })
  state.items.put(("o", "i"), Item { sign: county.second_turn })
  state
}

fn edit_item(edit state: State, change: fn(edit Item)) {
  expect state.items.update(("o", "i"), change)
}

fn approve_for(edit state: State, township: Name) {
  decision = order.Decision { verdict: :approved, township, official: "", at: Moment.epoch() }
  edit_item(edit state, item => item.decision = decision)
}

fn with_approved_order() -> State {
  var state = with_order()
  approve_for(edit state, "Oak")
  state
}

test "only a road's township decides on its signs" {
  expect broken_rule(with_order(), "oscar", state => approve_for(edit state, "Oak")) is none
  township: Name = each("Elm", "Oak")
  expect broken_rule(
    with_order(),
    each("ellen", "cleo", "admin"),
    state => approve_for(edit state, township),
  ) == "only a road's township decides on its signs"
}

test "nobody else erases a township's decision, even under a new revision" {
  var before = with_approved_order()
  verdict = each(order.Verdict.approved, :rejected("It's gravel."))
  edit_item(edit before, item => if edit item.decision is some(made) { made.verdict = verdict })

  added_revisions = each(0, 1)
  broken = broken_rule(before, each("ellen", "cleo", "admin"), state => {
    edit_item(edit state, item => {
      item.decision = none
      item.revision += added_revisions
    })
  })

  expect broken == "only a road's township decides on its signs"
}

test "an official decides only in their own township's name" {
  expect broken_rule(with_order(), "oscar", state => approve_for(edit state, "Elm"))
    == "only a road's township decides on its signs"
}

test "only a clerk edits orders" {
  (user, rule): (Text, Text?) = each(("cleo", none), ("oscar", "only a clerk edits orders"))
  before = with_approved_order()
  expect broken_rule(before, user, state => state.orders.put("new", Order { title: "New" })) == rule
  expect broken_rule(before, user, state => state.items.remove(("o", "i"))) == rule
  expect broken_rule(before, user, state => {
    edit_item(edit state, item => item.correct(county.first_turn))
  }) == rule
}

test "a changed sign has a new revision and no approval" {
  before = with_approved_order()
  changed = county.sign("de>e", "Millbrook", :left, 1.25)
  expect broken_rule(before, "cleo", state => edit_item(edit state, item => item.correct(changed)))
    is none

  keeps_approval = each(true, false)
  broken = broken_rule(before, "cleo", state => edit_item(edit state, item => {
    item.sign = changed
    if keeps_approval { item.revision += 1 } else { item.decision = none }
  }))

  expect broken == "a changed sign has a new revision and no approval"
}

test "a sign that the map moves has a new revision and no approval" {
  rule = "a sign that the map moves has a new revision and no approval"
  before = if each(true, false) { with_approved_order() } else { with_order() }
  expect broken_rule(before, "cleo", state => state.roads.remove("de")) == rule

  // The sign stands at the end of de that reaches e.
  leaves = each(road_map.Direction.all)
  expect broken_rule(before, "cleo", state => {
    expect state.roads.update("de", road => road.to.leaves = leaves)
  }) == if leaves is :w { none } else { rule }

  expect broken_rule(before, "cleo", state => {
    expect state.roads.update("de", road => road.from.leaves = leaves)
  }) is none
}

test "a new map erases a decision only if it moves that sign" {
  (road, rule): (Name, Text?) =
    each(("de", none), ("bs", "only a road's township decides on its signs"))
  broken = broken_rule(with_approved_order(), "cleo", state => {
    state.roads.remove(road)
    edit_item(edit state, item => item.revise())
  })

  expect broken == rule
}

// The order also has the item "r", which removes the sign "worn" from where its new sign goes. Oak
// has approved just that.
fn with_replacement() -> State {
  var state = with_order()
  approved = with_approved_order().items.get(("o", "i")) else panic("it's in the order")
  state.signs.put("worn", Standing { sign: approved.sign })
  state.items.put(("o", "r"), Item { ..approved, removes: "worn" })
  state
}

fn edit_removal(edit state: State, change: fn(edit Item)) {
  expect state.items.update(("o", "r"), change)
}

type Loss = dropped | moved | made_a_removal

fn lose_replacement(edit state: State, loss: Loss) {
  match loss {
    :dropped => state.items.remove(("o", "i"))
    :moved => edit_item(edit state, item => item.correct(county.first_turn))
    :made_a_removal => edit_item(edit state, item => {
      item = Item { sign: item.sign, removes: "worn", revision: 2 }
    })
  }
}

test "a removal that loses a replacement has a new revision and no approval" {
  var before = with_replacement()
  if each(true, false) { edit_removal(edit before, item => item.decision = none) }

  // It's no excuse that another replacement is left.
  before.items.put(("o", "spare"), Item { sign: county.second_turn })
  loss = each(Loss.all)
  expect broken_rule(before, "cleo", state => lose_replacement(edit state, loss))
    == "a removal that loses a replacement has a new revision and no approval"
}

test "a clerk erases a decision on another item only if it's a removal that loses a replacement" {
  refused = "only a road's township decides on its signs"
  approved = with_replacement().items.get(("o", "r")) else panic("it's in the order")
  (order_id, other, rule): (Text, Item, Text?) = each(
    ("o", approved, none),
    ("o", Item { ..approved, removes: none }, refused),
    ("o", Item { ..approved, sign: county.sign("de>d", "Ashby", :left, 3) }, refused),
    ("p", approved, refused),
  )

  var before = with_order()
  before.items.put((order_id, "r"), other)
  loss = each(Loss.all)
  expect broken_rule(before, "cleo", state => {
    lose_replacement(edit state, loss)
    expect state.items.update((order_id, "r"), item => item.revise())
  }) == rule
}

test "a replacement that stays at its position doesn't let a clerk erase the removal's decision" {
  broken = broken_rule(with_replacement(), "cleo", state => {
    edit_item(edit state, item => item.correct(county.sign("de>e", "Fenwick", :ahead, 2)))
    edit_removal(edit state, item => item.revise())
  })

  expect broken == "only a road's township decides on its signs"
}

fn mark_released(edit state: State) {
  expect state.orders.update("o", placed => placed.released_at = Moment.epoch())
}

fn release_unchecked(edit state: State) {
  state.carry_out("o")
  mark_released(edit state)
}

fn with_released_order() -> State {
  var state = with_approved_order()
  release_unchecked(edit state)
  state
}

test "a release needs every approval" {
  expect broken_rule(with_approved_order(), "cleo", release_unchecked) is none
  var before = with_order()
  if each(true, false) { approve_for(edit before, "Elm") }
  expect broken_rule(before, "cleo", release_unchecked) == "a release needs every approval"
}

test "an order is released whole" {
  before = with_approved_order()
  expect broken_rule(before, "cleo", mark_released) == "an order is released whole"
  expect broken_rule(before, "cleo", state => state.carry_out("o")) == "an order is released whole"
}

// Oak has approved taking down the sign "worn", and was shown it as `shown`.
fn with_approved_removal(worn: Sign, shown: Sign) -> State {
  var state = with_approved_order()
  state.signs.put("worn", Standing { sign: worn })
  edit_item(edit state, item => item = Item { ..item, sign: shown, removes: "worn" })
  state
}

test "the sign that comes down is the one that its township was shown" {
  (in_elm, in_oak) = (county.first_turn, county.second_turn)
  expect broken_rule(with_approved_removal(in_oak, in_oak), "cleo", release_unchecked) is none
  expect broken_rule(with_approved_removal(in_elm, in_oak), "cleo", release_unchecked)
    == "an order is released whole"
}

test "a release removes only the signs that it lists" {
  rule = "a release removes only the signs that it lists"
  var before = with_approved_order()
  before.signs.put("worn", Standing { sign: county.sign("bc>b", "Ashby", :ahead, 1) })
  expect broken_rule(before, "cleo", release_unchecked) is none
  expect broken_rule(before, "cleo", state => state.signs.remove("worn")) is none
  expect broken_rule(before, "cleo", state => {
    release_unchecked(edit state)
    state.signs.remove("worn")
  }) == rule

  // The new sign would be stored over this one.
  before.signs.put("i", Standing { sign: county.first_turn })
  expect broken_rule(before, "cleo", release_unchecked) == rule
}

test "no sign is released with the wrong mileage" {
  var before = with_approved_order()
  (miles, rule): (Distance, Text?) = each((1.5, none), (1.51, "a release adds no problem"))
  edit_item(edit before, item => item.sign = county.sign("de>e", "Millbrook", :left, miles))
  expect broken_rule(before, "cleo", release_unchecked) == rule
}

test "a release gives no recorded sign a problem, but may leave one that it had" {
  var before = with_approved_removal(county.second_turn, county.second_turn)
  before.signs.put("first", Standing { sign: county.first_turn })
  expect broken_rule(before, "cleo", release_unchecked) == "a release adds no problem"

  before.signs.put("first", Standing { sign: county.sign("ab>b", "Milbrook", :left, 6) })
  expect broken_rule(before, "cleo", release_unchecked) is none
}

test "a released order never changes" {
  (before, rule) = (with_released_order(), "a released order never changes")
  expect broken_rule(before, "cleo", state => state.orders.remove("o")) == rule
  expect broken_rule(before, "cleo", state => state.items.remove(("o", "i"))) == rule
}

test "a released sign comes down only by an order" {
  expect broken_rule(with_released_order(), "cleo", state => state.signs.remove("i"))
    == "a released sign comes down only by an order"
}

test "released signs lead to their places" {
  (before, rule) = (with_released_order(), "released signs lead to their places")
  expect broken_rule(before, "cleo", state => state.places.put("Ashby", "s")) is none
  expect broken_rule(before, "cleo", state => state.places.put("Millbrook", "s")) == rule
  expect broken_rule(before, "cleo", state => state.roads.remove("de")) == rule
  twin = Standing { sign: county.second_turn }
  expect broken_rule(before, "cleo", state => state.signs.put("twin", twin)) == rule
}

// Gives the road de the name "new", and changes no sign.
fn rename_road(edit state: State) {
  state.roads.put("new", state.roads.get("de") else panic("it's in the county"))
  state.roads.remove("de")
}

test "a carried sign stays put" {
  rule = "a carried sign stays put"
  (carried, broken): (Sign, Text?) = each(
    (county.sign("new>e", "Millbrook", :left, 1), none),
    (county.sign("new>e", "Millbrook", :left, 1.25), rule),
    (county.sign("new>d", "Millbrook", :left, 1), rule),
    (county.sign("bc>c", "Millbrook", :left, 1), rule),
    (county.sign("ce>e", "Millbrook", :left, 1), rule),
    (county.sign("nowhere>e", "Millbrook", :left, 1), rule),
  )

  expect broken_rule(with_order(), "cleo", state => {
    rename_road(edit state)
    edit_item(edit state, item => item.correct(carried))
  }) == broken

  var before = staffed()
  before.signs.put("worn", Standing { sign: county.second_turn })
  expect broken_rule(before, "cleo", state => {
    rename_road(edit state)
    state.signs.put("worn", Standing { sign: carried })
  }) == broken
}

test "a released sign may be carried, but not changed or passed off as a recorded one" {
  carried = county.sign("new>e", "Millbrook", :left, 1)
  (standing, rule): (Standing, Text?) = each(
    (Standing { sign: carried, order_id: "o" }, none),
    (Standing { sign: carried }, "a released sign comes down only by an order"),
    (
      Standing { sign: county.sign("new>e", "Millbrook", :left, 1.25), order_id: "o" },
      "an order is released whole",
    ),
  )

  expect broken_rule(with_released_order(), "cleo", state => {
    rename_road(edit state)
    state.signs.put("i", standing)
  }) == rule
}

test "no standing sign leaves the map" {
  (position, rule): (Text, Text?) =
    each(("de>e", "no standing sign leaves the map"), ("ce>e", none), ("nowhere>e", none))
  var before = staffed()
  before.signs.put("worn", Standing { sign: county.sign(position, "Troy", :ahead, 40) })

  // The road is renamed and the sign isn't carried, or it ends at another junction.
  expect broken_rule(before, "cleo", rename_road) == rule
  expect broken_rule(before, "cleo", state => {
    expect state.roads.update("de", road => road.to.junction = "x")
  }) == rule
}

// Works that make the road de this township's, and this long.
fn resurvey(township: Name, miles: Distance) -> Works {
  Works { roads: Map.of_pairs([("de", Road { ..county.road("d", "e", :e, miles).1, township })]) }
}

// Saves the order's works, and changes no item.
fn set_works(edit state: State, works: Works) {
  baseline = state.baseline_for(works, state.road_map())
  expect state.orders.update("o", placed => {
    placed.works = Frozen.of(works)
    placed.baseline = Frozen.of(baseline)
  })
}

test "changed works give each item a new revision and no approval" {
  before = if each(true, false) { with_approved_order() } else { with_order() }
  works = resurvey("Oak", 3.1)
  expect broken_rule(before, "cleo", state => set_works(edit state, works))
    == "changed works give each item a new revision and no approval"
  expect broken_rule(before, "oscar", state => {
    set_works(edit state, works)
    edit_item(edit state, item => item.revise())
  }) == "only a clerk edits orders"
}

test "works erase a decision only if they change, and only in their own order" {
  var before = with_replacement()
  before.orders.put("p", Order { title: "Other" })
  before.items.put(("p", "r"), before.items.get(("o", "r")) else panic("it's in the order"))
  refused = "only a road's township decides on its signs"
  (works, revised, rule): (Works, List<Text>, Text?) = each(
    (resurvey("Oak", 3.1), ["o"], none),
    (resurvey("Oak", 3.1), ["o", "p"], refused),
    (Works {}, ["o"], refused),
  )

  expect broken_rule(before, "cleo", state => {
    set_works(edit state, works)
    for key in state.items.all().keys().filter(key => revised.has(key.0)) {
      expect state.items.update(key, item => item.revise())
    }
  }) == rule
}

test "works settle which township decides on a new sign, but not on a removal" {
  var before = with_order()
  set_works(edit before, resurvey("Elm", 3))
  is_removal = each(true, false)
  if is_removal { edit_item(edit before, item => item.removes = "worn") }
  (user, township): (Text, Name) = each(("oscar", "Oak"), ("ellen", "Elm"))
  expect (broken_rule(before, user, state => approve_for(edit state, township)) is none)
    == (is_removal == (township == "Oak"))
}

test "works carry a sign no farther than a map would" {
  expect broken_rule(with_order(), "cleo", state => {
    set_works(edit state, resurvey("Oak", 3.1))
    edit_item(edit state, item => item.correct(county.sign("ce>e", "Millbrook", :left, 1)))
  }) == "a carried sign stays put"
}

// Works that give the road de the name "new".
fn renaming() -> Works {
  Works { roads: Map.of_pairs([("new", county.road("d", "e", :e, 3).1)]), close: Set.of(["de"]) }
}

test "a removal's replacements are at its position, or under works anywhere at its junction" {
  var before = with_replacement()
  has_works = each(true, false)
  if has_works { set_works(edit before, renaming()) }
  position = each("de>e", "new>e", "ce>e", "de>d", "new>d")
  edit_item(edit before, item => item.sign.position = county.at(position))
  is_replacement = position == "de>e" or (has_works and position.ends_with(">e"))

  is_revised = each(true, false)
  expect broken_rule(before, "cleo", state => {
    lose_replacement(edit state, each(Loss.all))
    if is_revised { edit_removal(edit state, item => item.revise()) }
  })
    == match (is_replacement, is_revised) {
      (true, false) => some("a removal that loses a replacement has a new revision and no approval")
      (false, true) => some("only a road's township decides on its signs")
      else => none
    }
}

test "a replacement that takes another road at its junction is lost, unless it's carried" {
  var before = with_replacement()
  set_works(edit before, resurvey("Oak", 3.1))
  edit_item(edit before, item => item.sign.position = county.at("ce>e"))
  is_carried = each(true, false)
  expect broken_rule(before, "cleo", state => {
    if is_carried {
      state.roads.put("new", state.roads.get("ce") else panic("it's in the county"))
      state.roads.remove("ce")
    }

    edit_item(edit state, item => item.correct(county.sign("new>e", "Millbrook", :left, 1)))
  })
    == if is_carried {
      none
    } else {
      "a removal that loses a replacement has a new revision and no approval"
    }
}

const works_rule = "works reach the map only at their release, and undo no later change"

// These are away from the order's sign. They close ch, lengthen bs and move Ashby.
fn distant_works() -> Works {
  Works {
    roads: Map.of_pairs([county.road("b", "s", :s, 2)]),
    places: Map.of_pairs([("Ashby", "s")]),
    close: Set.of(["ch"]),
  }
}

// Changes one of the things that those works name, or one that they don't.
fn change_map(edit state: State, name: Name) {
  if state.places.has(name) { return state.places.put(name, "c") }
  state.roads.put(name, Road { ..county.map().roads[name], miles: 9 })
}

test "saving works leaves the map alone, and notes what it has" {
  var before = staffed()
  before.orders.put("o", Order { title: "Works" })
  expect broken_rule(before, "cleo", state => set_works(edit state, distant_works())) is none
  name: Name = each("bs", "ch", "Ashby")
  expect broken_rule(before, "cleo", state => {
    set_works(edit state, distant_works())
    change_map(edit state, name)
  }) == works_rule

  var stale = copy before
  set_works(edit stale, distant_works())
  noted = stale.orders.get("o") else panic("it was just saved")
  change_map(edit before, name)
  expect broken_rule(before, "cleo", state => state.orders.put("o", noted)) == works_rule
}

test "a release does all of its works, and nothing else to the map" {
  var before = with_approved_order()
  set_works(edit before, distant_works())
  expect broken_rule(before, "cleo", release_unchecked) is none
  name: Name = each("bs", "ch", "Ashby", "ab", "Fenwick")
  expect broken_rule(before, "cleo", state => {
    release_unchecked(edit state)
    change_map(edit state, name)
  }) == works_rule
}

test "a release undoes no change that was made to the map after its works were saved" {
  var before = with_approved_order()
  set_works(edit before, distant_works())
  name: Name = each("bs", "ch", "Ashby", "ab", "Fenwick")
  change_map(edit before, name)
  expect broken_rule(before, "cleo", release_unchecked)
    == if name == "ab" or name == "Fenwick" { none } else { works_rule }
}

// These lead a new road from h to x, and put a new place at s.
fn extension() -> Works {
  Works {
    roads: Map.of_pairs([county.road("h", "x", :e, 1)]),
    places: Map.of_pairs([("Newton", "s")]),
  }
}

fn set_junctions(edit state: State, junctions: Map<Name, Bool>) {
  expect state.orders.update("o", placed => {
    placed.baseline = Frozen.of(Baseline { ..placed.baseline.value, junctions })
  })
}

test "saving works notes each of their junctions, as the map has it" {
  var before = staffed()
  before.orders.put("o", Order { title: "Works" })
  (junction, is_left_out): (Name, Bool) = (each("h", "x", "s"), each(true, false))
  var noted = before.junctions_on_map(extension())
  if is_left_out { _ = noted.swap_remove(junction) } else { noted[junction] = not noted[junction] }
  expect broken_rule(before, "cleo", state => {
    set_works(edit state, extension())
    set_junctions(edit state, noted)
  }) == works_rule
}

test "works aren't released once a junction of theirs has left the map or come onto it" {
  var before = with_approved_order()
  set_works(edit before, extension())
  (road, rule): ((Name, Road), Text?) = each(
    (("ch", county.road("c", "y", :e, 1).1), works_rule),
    (county.road("f", "x", :s, 1), works_rule),
    (county.road("f", "y", :s, 1), none),
  )

  before.roads.put(road.0, road.1)
  expect broken_rule(before, "cleo", release_unchecked) == rule
}

test "works that were stored without their junctions can still be released" {
  var before = with_approved_order()
  set_works(edit before, extension())
  set_junctions(edit before, Map())
  expect broken_rule(before, "cleo", state => state.release("o", Moment.epoch())) is none
}

test "a release's works give no carried sign a problem" {
  var before = with_approved_order()
  before.signs.put("first", Standing { sign: county.first_turn })
  before.signs.put("second", Standing { sign: county.second_turn })
  edit_item(edit before, item => item.sign = county.sign("ef>e", "Millbrook", :right, 1))
  (miles, rule): (Distance, Text?) = each((3, none), (4, "a release adds no problem"))
  var works = renaming()
  works.roads["new"].miles = miles
  works.roads["start"] = county.road("a", "b", :e, 1).1
  works.close.add("ab")
  set_works(edit before, works)
  expect broken_rule(before, "cleo", release_unchecked) == rule
}
