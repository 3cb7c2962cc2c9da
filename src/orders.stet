// The boards that are wanted, and how many of each have been sawn.
import ./refusal { Refusal }
import ./units { Dimensions }

pub const max_orders = 50

pub type Quantity = Int where 1 <= it <= 10_000

pub data Order { id: Int, size: Dimensions, wanted: Quantity, filled: Size = 0 }

pub type OrderBook { pub readonly orders: List<Order> = [], last_id: Int = 0 }
  // No order gets more boards than it asked for.
  claim every order in @orders { order.filled <= order.wanted }

pub fn OrderBook.new() -> OrderBook { OrderBook {} }

// Returns the new order's number. Numbers aren't used again after a cancellation.
pub fn OrderBook.add(edit self, wanted: Quantity, size: Dimensions) -> Int {
  claim if fails { self == old self }

  if @orders.size >= max_orders { fail Refusal.too_many_orders }
  @last_id += 1
  @orders.push(Order { id: @last_id, size, wanted })
  @last_id
}

pub fn OrderBook.cancel(edit self, id: Int) {
  claim if fails { self == old self }

  index = @orders.find_where(order => order.id == id) else fail Refusal.no_such_order
  _ = @orders.remove(index)
}
