// Running audit.stet's check on the stored map and signs.
part of state

pub fn State.layout(self) -> Layout {
  // What's proved of a layout is proved of the stored rows.
  claim every name: Name { result.map.roads.get(name) == @roads.row(name) }
  claim every name: Name { result.map.places.get(name) == @places.row(name) }
  claim every id: Text { result.signs.get(id) == @signs.row(id)?.sign }

  signs = Map.of(@signs.all().to_list(), ((id, standing)) => (id, standing.sign))
  Layout(@road_map(), signs) catch _ { panic("a map is checked before it's saved") }
}

// The ways in which released signs would lead drivers astray. A saved state has none.
pub fn State.broken_trips(self) -> List<audit.Problem> {
  claim result.is_empty() == @guides_drivers()

  released = @signs.all().to_list().filter(((_, standing)) => standing.order_id is not none)
  if released.is_empty() { return [] }
  ids = Set.of(released.map(((id, _)) => id))
  prove every id: Text { ids.has(id) == (@signs.row(id)?.order_id is not none) }
  @layout().broken_trips(ids)
}

// Rules 1 and 2 of NOTES.md.
pub spec fn State.guides_drivers(self) -> Bool {
  every id: Text {
    if @signs.row(id) is some(standing) and standing.order_id is not none {
      @layout().world().all_lead_there(standing.sign.position, standing.sign.lines)
    }
  }
}

pub fn State.has_new_problems(self, before: State) -> Bool {
  claim result or @layout().world().is_no_worse_than(before.layout().world())

  not @layout().problems_since(before.layout(), at => @carried_from(before, at)).is_empty()
}

pub fn State.require_no_new_problems(self, before: State) {
  if @has_new_problems(before) {
    fail error.conflict("The order's problems have to be corrected first.", code: "has_problems")
  }
}
