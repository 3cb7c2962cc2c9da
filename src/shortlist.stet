// Chooses the sets of live orders that the planner searches a pattern for.
import ./orders { Order }

// Each order doubles the ways to choose among them. The claims write the figure out, here and in
// canceling.stet, so that a slip in this constant would be caught.
const max_combined = 5

// Every choice of the five oldest orders. If there are more, it's also all of them, and each one
// alone. The whole list is first, so that its pattern wins a tie.
pub fn all(orders: [Order]) -> List<List<Order>> {
  proved require is_oldest_first(orders)
  claim every list in result { is_choice(list, orders) }
  claim every list: List<Order> {
    if is_choice(list, orders.first_items(5)) or (is_choice(list, orders) and list.size <= 1) {
      result.has(list)
    }
  }

  prove every list: List<Order> {
    if is_choice(list, orders) and list.size == 1 { list == [list[0]] and orders.has(list[0]) }
  }

  oldest = choices(orders.first_items(max_combined))
  if orders.size <= max_combined { return oldest }
  [copy orders] + orders.map(order => [order]) + oldest.filter(list => list.size != 1)
}

fn choices(orders: [Order]) -> List<List<Order>> {
  proved require is_oldest_first(orders)
  claim every list in result { is_choice(list, orders) }
  claim every list: List<Order> {
    if is_choice(list, orders) { result.has(list) }
  }

  var lists: List<List<Order>> = [[]]
  for at, order in orders {
    invariant every list in lists { is_choice(list, orders[..at]) }

    // No choice of the orders so far is missing.
    invariant every list: List<Order> {
      if is_choice(list, orders[..at]) { lists.has(list) }
    }

    // A choice either leaves this order out, or ends with it.
    prove every list: List<Order> {
      if is_choice(list, orders[..at + 1]) and not is_choice(list, orders[..at]) {
        list.size > 0
          and list == list[..list.size - 1] + [order]
          and is_choice(list[..list.size - 1], orders[..at])
      }
    }

    lists = lists.map(list => list + [order]) + lists
  }

  lists
}

spec fn is_choice(list: [Order], orders: [Order]) -> Bool {
  is_oldest_first(list) and every order in list { orders.has(order) }
}

pub spec fn is_oldest_first(orders: [Order]) -> Bool {
  every i in 0..orders.size, j in 0..i { orders[j].id < orders[i].id }
}

// Canceling orders brings up no new shortlist, if those that are left were all among the five
// oldest, or just one is left.
pub proof fn canceling_adds_none(fewer: [Order], orders: [Order], list: List<Order>) {
  require is_oldest_first(orders) and is_choice(fewer, orders)
  require fewer.size <= 1 or is_choice(fewer, orders.first_items(5))
  require all(fewer) returns _, all(orders) returns _, all(fewer).has(list)
  claim all(orders).has(list)

  prove if list.size > 1 {
    list[0].id < list[1].id and fewer.has(list[0]) and fewer.has(list[1])
  }
}
