// What happens to a removal when its order loses a sign that was to replace the old one.
part of state

// Whether a sign that the order makes at `new` replaces one that it removes from `worn`. Works can
// realign any road at a junction, so then the road doesn't matter.
fn State.replaces(self, order_id: Str, new: Position, worn: Position) -> Bool {
  has_works = @orders.get(order_id) is some(order) and not order.works.is_empty()
  if has_works { new.junction == worn.junction } else { new == worn }
}

// The order has lost a sign that it was to make here, so the township has to look again at the
// removal of any that it was to replace.
pub fn State.revise_removals_at(edit self, order_id: Str, position: Position) {
  claim every key: (Text, Text) {
    if (old @items).row(key) is some(earlier)
        and key.0 == order_id
        and earlier.removes is not none
        and (old self).replaces(order_id, position, earlier.sign.position) {
      @items.row(key) is some(later) and later.is_revision_of(earlier)
    } else {
      @items.row(key) == (old @items).row(key)
    }
  }

  keys = @items.all().under(order_id).keys()
  for done, key in keys {
    invariant every other: (Text, Text) {
      if (old @items).row(other) is some(earlier)
          and keys[..done].has(other)
          and earlier.removes is not none
          and (old self).replaces(order_id, position, earlier.sign.position) {
        @items.row(other) is some(later) and later.is_revision_of(earlier)
      } else {
        @items.row(other) == (old @items).row(other)
      }
    }

    var item = @items.get(key) else panic("the key is from this table")
    if item.removes is none or not @replaces(order_id, position, item.sign.position) { continue }
    item.revise()
    @items.put(key, item)
  }
}
