// How orders are shown to clients.
import json { Json }
import ./order { Item, Order }
import ./sign { Sign }
import ./state { State }

pub data ItemView { id: Text, revision: Int, sign: Sign, removes: Text?, township: Text? }
pub ItemView is Json

pub fn ItemView.new(state: State, id: Str, item: Item) -> ItemView {
  Item { sign, removes, revision } = item
  ItemView { id, revision, sign, removes, township: state.township_at(sign.position) }
}

pub data OrderView { id: Text, title: Text, items: List<ItemView> }
pub OrderView is Json

pub fn OrderView.new(state: State, id: Str, order: Order) -> OrderView {
  items = state.items_of(id).map(((item_id, item)) => ItemView(state, item_id, item))
  OrderView { id, title: order.title, items }
}
