// Chooses the sets of open orders that the planner searches a pattern for.
import ./orders { Order, OrderBook }

// Each order doubles the ways to choose among them.
const max_combined = 5

// Every choice of the open orders if there are few. Otherwise it's all of them, each one alone, and
// none. The whole list is first, so that its pattern wins a tie.
pub fn all(book: OrderBook) -> List<List<Order>> {
  claim every list in result { is_open_in(list, book) }
  claim every list: List<Order> {
    if is_open_in(list, book) and (book.open_count() <= max_combined or list.size <= 1) {
      result.has(list)
    }
  }

  open = book.orders.filter(order => order.missing() > 0)
  prove every list: List<Order> {
    if is_open_in(list, book) and list.size == 1 { list == [list[0]] and open.has(list[0]) }
  }

  if open.size <= max_combined { return choices(open) }
  [open] + open.map(order => [order]) + [[]]
}

fn choices(orders: [Order]) -> List<List<Order>> {
  proved require is_oldest_first(orders)
  claim every list in result { is_choice(list, orders) }
  claim every list: List<Order> {
    if is_choice(list, orders) { result.has(list) }
  }

  var lists: List<List<Order>> = [[]]
  for at, order in orders {
    invariant every list in lists { is_choice(list, orders[..at]) }

    // No choice of the orders so far is missing.
    invariant every list: List<Order> {
      if is_choice(list, orders[..at]) { lists.has(list) }
    }

    // A choice either leaves this order out, or ends with it.
    prove every list: List<Order> {
      if is_choice(list, orders[..at + 1]) and not is_choice(list, orders[..at]) {
        list.size > 0
          and list == list[..list.size - 1] + [order]
          and is_choice(list[..list.size - 1], orders[..at])
      }
    }

    lists = lists.map(list => list + [order]) + lists
  }

  lists
}

spec fn is_open_in(list: [Order], book: OrderBook) -> Bool {
  is_choice(list, book.orders) and every order in list { order.filled < order.wanted }
}

spec fn is_choice(list: [Order], orders: [Order]) -> Bool {
  is_oldest_first(list) and every order in list { orders.has(order) }
}

spec fn is_oldest_first(orders: [Order]) -> Bool {
  every i in 0..orders.size, j in 0..i { orders[j].id < orders[i].id }
}

// Canceling orders brings up no shortlist that the book didn't have before.
pub proof fn canceling_adds_none(fewer: OrderBook, book: OrderBook, list: List<Order>) {
  require fewer.is_part_of(book)
  require book.open_count() <= 5 or fewer.open_count() <= 1
  require all(fewer) returns _, all(book) returns _, all(fewer).has(list)
  claim all(book).has(list)

  prove is_open_in(list, fewer)
  prove is_open_in(list, book)
  prove if list.size > 1 {
    list[0].id < list[1].id and fewer.orders.has(list[0]) and fewer.orders.has(list[1])
  }
}
