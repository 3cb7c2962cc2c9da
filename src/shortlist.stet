// Chooses the sets of open orders that the planner searches a pattern for.
import ./orders { Order, OrderBook }

// Each order doubles the ways to choose among them.
pub const max_combined = 5

// Every choice of the open orders if there are few, and otherwise all of them and each one alone.
// The whole list is first, so that its pattern wins a tie.
pub fn all(book: OrderBook) -> List<List<Order>> {
  open = book.orders.filter(order => order.missing() > 0)
  if open.size <= max_combined { choices(open) } else { [open] + open.map(order => [order]) }
}

fn choices(orders: [Order]) -> List<List<Order>> {
  var lists: List<List<Order>> = [[]]
  for order in orders { lists = lists.map(list => list + [order]) + lists }
  lists
}
