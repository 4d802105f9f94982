// Releasing an order, and trying its release on a copy of the state.
part of state

pub fn State.release(edit self, order_id: Str, now: Moment) {
  @require_open(order_id)
  @require_current_works(order_id)
  @require_approvals(order_id)
  before = copy self
  @put_into_effect(order_id, now)

  // The map or the other signs may have changed since the townships approved. A failure undoes the
  // release.
  @require_no_new_problems(before)
}

fn State.require_approvals(self, order_id: Str) {
  claim every key: (Text, Text) {
    if succeeds and key.0 == order_id and @items.row(key) is some(item) {
      @status_of(order_id, item) is :approved
    }
  }

  items = @items.all().under(order_id).values()
  if items.is_empty() {
    fail error.conflict("The order has no items.", code: "empty_order")
  }

  if not items.all(item => @status_of(order_id, item) is :approved) {
    fail error.conflict("Every item has to be approved first.", code: "not_approved")
  }
}

// The order is marked as released before the open ones take its map, so it keeps the old names.
fn State.put_into_effect(edit self, order_id: Str, now: Moment) {
  claim @orders.differs_only_at(old @orders, order_id)
  claim if (old @orders).row(order_id) is some(order) {
    @orders.row(order_id) is some(released)
      and identical(released, Order { ..order, released_at: now })
      and @has_works_done(old self, order.works.value)
  }

  claim every key: (Text, Text) {
    @follows_map(old self, key.0, (old @items).row(key), @items.row(key))
  }

  claim @keeps_other_signs(old self, order_id)

  before = copy self
  order = @orders.get(order_id) else panic("the order was found")
  @carry_out(order_id)
  @orders.put(order_id, Order { ..order, released_at: now })
  if not order.works.is_empty() { @revise_moved_items(before) }
}

// Does the order's works, takes down its old signs, and puts up its new ones, each under its item's
// id. Those are already on the planned map, so they go up after the others are carried.
fn State.carry_out(edit self, order_id: Str) {
  claim if @orders.row(order_id) is some(order) { @has_works_done(old self, order.works.value) }
  claim @keeps_other_signs(old self, order_id)

  if @orders.get(order_id) is some(order) and not order.works.is_empty() {
    @redraw(order.works.done_on(@road_map()))
  }

  spec carried = @signs
  for (item_id, item) in @items_of(order_id) {
    invariant every id: Text {
      @signs.row(id) is none
        or @signs.row(id) == carried.row(id)
        or @signs.row(id)?.order_id == order_id
    }

    match item.removes {
      some(sign_id) => @signs.remove(sign_id)
      none => @signs.put(item_id, Standing { sign: item.sign, order_id })
    }
  }
}

// The map and the signs as they'd be if this order were released now, and no other. Its works
// mustn't be outdated.
pub fn State.dry_run(self, order_id: Str) -> State {
  var after = copy self
  after.carry_out(order_id)
  after
}
