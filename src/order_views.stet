// How orders are shown to clients.
import json { Json }
import ./order { Decision, Item, Order, Status }
import ./sign { Sign }
import ./state { State }

pub data DecisionView { township: Text, official: Text, at: Moment, reason: Text? }

fn DecisionView.new(decision: Decision) -> DecisionView {
  Decision { verdict, township, official, at } = decision
  DecisionView {
    township,
    official,
    at,
    reason: if verdict is :rejected(reason) { reason } else { none },
  }
}

pub data ItemView {
  id: Text,
  revision: Int,
  sign: Sign,
  removes: Text?,
  township: Text?,
  status: Status,
  decision: DecisionView?,
}

pub ItemView is Json

pub fn ItemView.new(state: State, id: Str, item: Item) -> ItemView {
  ItemView {
    id,
    revision: item.revision,
    sign: item.sign,
    removes: item.removes,
    township: state.township_at(item.sign.position),
    status: state.status_of(item),
    decision: item.decision.map(decision => DecisionView(decision)),
  }
}

// `awaiting` is the townships that have an item still to decide.
pub data OrderView { id: Text, title: Text, awaiting: List<Text>, items: List<ItemView> }
pub OrderView is Json

pub fn OrderView.new(state: State, id: Str, order: Order) -> OrderView {
  items = state.items_of(id).map(((item_id, item)) => ItemView(state, item_id, item))
  undecided = items.filter(item => item.status is :pending).filter_map(item => item.township)
  OrderView { id, title: order.title, awaiting: Set.of(undecided).keys(), items }
}
