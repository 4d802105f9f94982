// How orders are shown to clients.
import json { Json }
import ./order { Decision, Item, Order, Status }
import ./sign { Sign }
import ./state { State }
import ./versions
import ./works { Works }

pub data DecisionView { township: Text, official: Text, at: Moment, reason: Text? }

pub fn DecisionView.new(decision: Decision) -> DecisionView {
  Decision { verdict, township, official, at } = decision
  DecisionView {
    township,
    official,
    at,
    reason: if verdict is :rejected(reason) { reason } else { none },
  }
}

pub data ItemView {
  id: Text,
  revision: Int,
  sign: Sign,
  removes: Text?,
  township: Text?,
  status: Status,
  decision: DecisionView?,
}

pub ItemView is Json

pub fn ItemView.new(state: State, order_id: Str, id: Str, item: Item) -> ItemView {
  ItemView {
    id,
    revision: item.revision,
    sign: item.sign,
    removes: item.removes,
    township: state.township_of(order_id, item),
    status: state.status_of(order_id, item),
    decision: item.decision.map(decision => DecisionView(decision)),
  }
}

// A released item is shown as it was approved, whatever has happened to the roads since.
fn ItemView.as_released(self) -> ItemView {
  ItemView { ..self, status: :released, township: @decision?.township }
}

// `awaiting` is the townships that have an item still to decide.
pub data OrderView {
  id: Text,
  title: Text,
  version: Text,
  released_at: Moment?,
  awaiting: List<Text>,
  items: List<ItemView>,
  works: Works?,
}

pub OrderView is Json

pub fn OrderView.new(state: State, id: Str, order: Order) -> OrderView {
  Order { title, released_at, .. } = order
  items = state.items_of(id).map(((item_id, item)) => {
    view = ItemView(state, id, item_id, item)
    if released_at is none { view } else { view.as_released() }
  })

  undecided = items.filter(item => item.status is :pending).filter_map(item => item.township)
  OrderView {
    id,
    title,
    version: versions.of_order(state, id, items),
    released_at,
    awaiting: Set.of(undecided).keys(),
    items,
    works: order.shown_works(),
  }
}
