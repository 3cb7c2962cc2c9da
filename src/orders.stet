// The boards that are wanted, and how many of each have been sawn.
import ./refusal { Refusal }
import ./units { Dimensions }

pub const max_orders = 50

pub type Quantity = Int where 1 <= it <= 10_000

pub data Order { id: Int, size: Dimensions, wanted: Quantity, filled: Size = 0 }

pub fn Order.missing(self) -> Int { @wanted - @filled }

fn Order.accepts(self, board: Dimensions) -> Bool { @missing() > 0 and board.meets(@size) }

pub type OrderBook { pub readonly orders: List<Order> = [], last_id: Int = 0 }
  // No order gets more boards than it asked for.
  claim every order in @orders { order.filled <= order.wanted }

pub fn OrderBook.new() -> OrderBook { OrderBook {} }

// Returns the new order's number. Numbers aren't used again after a cancellation.
pub fn OrderBook.add(edit self, wanted: Quantity, size: Dimensions) -> Int {
  claim if fails { self == old self }

  if @orders.size >= max_orders { fail Refusal.too_many_orders }
  @last_id += 1
  @orders.push(Order { id: @last_id, size, wanted })
  @last_id
}

pub fn OrderBook.cancel(edit self, id: Int) {
  claim if fails { self == old self }

  index = @orders.find_where(order => order.id == id) else fail Refusal.no_such_order
  _ = @orders.remove(index)
}

// Counts a board toward the largest order that it meets, since a smaller one is easier to fill from
// what's left. A tie goes to the oldest. Returns that order as it now stands.
pub fn OrderBook.fill(edit self, board: Dimensions) -> Order? {
  // A board is spare only if no order that it meets is still open.
  claim (result is none)
    == every order in old @orders { order.filled == order.wanted or not board.meets(order.size) }
  claim @has_counted(result, old @orders)
  claim if result is some(order) { board.meets(order.size) }

  index =
    try @orders.find_max_by(order => if order.accepts(board) { order.size.cells() } else { 0 })
  if not @orders[index].accepts(board) { return none }
  @orders[index].filled += 1
  @orders[index]
}

// The only change since `before` is that this order, if there is one, has one more board.
pub spec fn OrderBook.has_counted(self, counted: Order?, before: [Order]) -> Bool {
  order = counted else return @orders == before
  any i in 0..before.size {
    @orders == before.with_item_at(i, order)
      and order.filled == before[i].filled + 1
      and (order.id, order.size, order.wanted) == (before[i].id, before[i].size, before[i].wanted)
  }
}
