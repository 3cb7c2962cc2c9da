// The boards that are wanted, and how many of each have been sawn.
import ./piece { Board, Piece, Trimmed }
import ./refusal { Refusal }
import ./units { Dimensions }

pub const max_orders = 50

pub type Quantity = Int where 1 <= it <= 10_000

pub data Order { id: Int, size: Dimensions, wanted: Quantity, filled: Size = 0 }

pub fn Order.missing(self) -> Int { @wanted - @filled }

fn Order.accepts(self, board: Dimensions, cutting: Cutting) -> Bool {
  @missing() > 0 and board.meets(@size) and not cutting.names(@id)
}

// What's done with a piece that comes off. `trim` with no numbers is for every open order.
pub type Cutting = whole | trim(ids: List<Int>)

pub fn Cutting.names(self, id: Int) -> Bool {
  self is :trim(ids) and (ids.is_empty() or ids.has(id))
}

pub type OrderBook { pub readonly orders: List<Order> = [], pub readonly last_id: Int = 0 }
  // No order gets more boards than it asked for.
  claim every order in @orders { order.filled <= order.wanted }
  // No two orders share a number, and the oldest is first.
  claim every i in 0..@orders.size, j in 0..i { @orders[j].id < @orders[i].id }
  claim every order in @orders { order.id <= @last_id }

pub fn OrderBook.new() -> OrderBook { OrderBook {} }

// Returns the new order's number. Numbers aren't used again after a cancellation.
pub fn OrderBook.add(edit self, wanted: Quantity, size: Dimensions) -> Int {
  claim succeeds == (old @orders.size < max_orders)
  claim if succeeds {
    @has_added(wanted, size, old self) and result == @last_id
  } else {
    self == old self
  }

  if @orders.size >= max_orders { fail Refusal.too_many_orders }
  @last_id += 1
  @orders.push(Order { id: @last_id, size, wanted })
  @last_id
}

pub fn OrderBook.cancel(edit self, id: Int) {
  claim succeeds == any order in old @orders { order.id == id }
  claim if succeeds { @has_canceled(id, old self) } else { self == old self }
  claim @is_part_of(old self)

  index = @orders.find_where(order => order.id == id) else fail Refusal.no_such_order
  _ = @orders.remove(index)
}

// Puts each order back as it stood in an earlier book. Those that were placed or canceled since
// then stay so.
pub fn OrderBook.restore_fills(edit self, earlier: OrderBook) {
  proved require @follows(earlier)
  claim @has_same_orders(old self) and @has_fills_of(earlier)
  claim every i, order in @orders { order.filled <= (old @orders)[i].filled }

  for edit order in @orders {
    if earlier.orders.first_where(it => it.id == order.id) is some(same) { order = same }
  }
}

// The orders that a piece is trimmed for, in turn. With no numbers, the most cells per board come
// first, and then the oldest.
pub fn OrderBook.named(self, cutting: Cutting) -> List<Order> {
  claim succeeds == @knows(cutting)
  claim if succeeds { @lists_named(result, cutting) }
  claim if succeeds and cutting is :trim(ids) and not ids.is_empty() {
    result.size == ids.size and every i, order in result { order.id == ids[i] }
  }

  match cutting {
    :whole => []
    :trim(ids) if ids.is_empty() =>
      @orders.filter(order => order.missing() > 0).sorted_by(order => -order.size.cells())
    :trim(ids) => ids.map(id => @order(id))
  }
}

fn OrderBook.order(self, id: Int) -> Order {
  claim succeeds == any order in @orders { order.id == id }
  claim if succeeds { @orders.has(result) and result.id == id }

  @orders.first_where(order => order.id == id) else fail Refusal.no_such_order
}

// Counts a piece's boards toward the orders. Returns the one that took its untrimmed board.
pub fn OrderBook.deliver(edit self, piece: Piece, cutting: Cutting) -> Order? {
  proved require @can_take(piece.trimmed, cutting)
  claim @last_id == old @last_id and @has_gained(piece.trimmed, result, old @orders)
  claim (old self).would_choose(result, piece.board, cutting)

  @fill_trimmed(piece.trimmed)
  @fill(try piece.board, cutting)
}

fn OrderBook.fill_trimmed(edit self, trimmed: [Trimmed]) {
  proved require every order in @orders {
    trimmed.count(it => it.order == order.id) <= order.wanted - order.filled
  }

  claim @last_id == old @last_id and @has_gained(trimmed, none, old @orders)

  for edit order in @orders { order.filled += trimmed.count(it => it.order == order.id) }
}

// Counts a board toward the largest order that it meets, since a smaller one is easier to fill from
// what's left. A tie goes to the oldest. Returns that order as it now stands. The orders that were
// named for trimming are left out.
fn OrderBook.fill(edit self, board: Board, cutting: Cutting) -> Order? {
  // A board is spare only if no order that it could go to is still open.
  claim (result is none) == every order in old @orders {
    order.filled == order.wanted or not board.size.meets(order.size) or cutting.names(order.id)
  }

  claim @last_id == old @last_id and @has_gained([], result, old @orders)
  claim (old self).would_choose(result, board, cutting)

  index = try @orders.find_max_by(order => if order.accepts(board.size, cutting) {
    order.size.cells()
  } else {
    0
  })

  if not @orders[index].accepts(board.size, cutting) { return none }
  @orders[index].filled += 1
  @orders[index]
}

// ## What placing and canceling guarantee

// The only change is a new order at the end, with no boards yet and a number that's never been
// used.
pub spec fn OrderBook.has_added(
  self,
  wanted: Quantity,
  size: Dimensions,
  before: OrderBook,
) -> Bool {
  @last_id == before.last_id + 1
    and @orders == before.orders + [Order { id: @last_id, size, wanted, filled: 0 }]
}

// The only change is that the order with this number has gone.
pub spec fn OrderBook.has_canceled(self, id: Int, before: OrderBook) -> Bool {
  @last_id == before.last_id
    and any i, order in before.orders { order.id == id and @orders == before.orders.without(i) }
}

// This book is what the other would be if some of its orders, or none, were canceled.
pub spec fn OrderBook.is_part_of(self, whole: OrderBook) -> Bool {
  every order in @orders { whole.orders.has(order) }
}

// ## Which orders a cutting names

// Every number that's given is in the book.
pub spec fn OrderBook.knows(self, cutting: Cutting) -> Bool {
  :trim(ids) = cutting else return true
  every id in ids {
    any order in @orders { order.id == id }
  }
}

// These are orders that the cutting names, and include all of those that are open.
pub spec fn OrderBook.lists_named(self, named: [Order], cutting: Cutting) -> Bool {
  (every order in named { @orders.has(order) and cutting.names(order.id) })
    and every order in @orders {
      if cutting.names(order.id) and order.filled < order.wanted { named.has(order) }
    }
}

// It names all of these orders by their numbers, and no others.
pub spec fn Cutting.names_just(self, named: [Order]) -> Bool {
  :trim(ids) = self else return named.is_empty()
  not ids.is_empty()
    and (every id in ids {
      any order in named { order.id == id }
    })
    and every order in named { ids.has(order.id) }
}

// ## What a delivery guarantees

// The boards are for named orders, and no more than those are missing.
pub spec fn OrderBook.can_take(self, trimmed: [Trimmed], cutting: Cutting) -> Bool {
  every order in @orders {
    trimmed.count(it => it.order == order.id)
      <= if cutting.names(order.id) { order.wanted - order.filled } else { 0 }
  }
}

// An untrimmed board goes to an open order that it meets and that wasn't named, if there is one.
// Each other such order is smaller than the chosen one, or is as large and newer.
pub spec fn OrderBook.would_choose(
  self,
  chosen: Order?,
  untrimmed: Board?,
  cutting: Cutting,
) -> Bool {
  board = untrimmed else return chosen is none
  if chosen is some(order) and (cutting.names(order.id) or not board.size.meets(order.size)) {
    return false
  }

  every other in @orders {
    if other.filled < other.wanted
        and board.size.meets(other.size)
        and not cutting.names(other.id) {
      chosen is some(order)
        and (other.size.cells() < order.size.cells()
          or (other.size.cells() == order.size.cells() and other.id >= order.id))
    }
  }
}

// The only change since `before` is that each order has the boards that were trimmed for it, and
// that `counted`, if there is one, has one more.
pub spec fn OrderBook.has_gained(
  self,
  trimmed: [Trimmed],
  counted: Order?,
  before: [Order],
) -> Bool {
  if counted is some(order) and not @orders.has(order) { return false }
  @orders.size == before.size and every i, order in @orders {
    order.filled
        == before[i].filled + trimmed.count(it => it.order == order.id) + Int(counted == order)
      and (order.id, order.size, order.wanted) == (before[i].id, before[i].size, before[i].wanted)
  }
}

// ## What taking back a cut guarantees

// The same orders are in both books, however many boards they have.
pub spec fn OrderBook.has_same_orders(self, other: OrderBook) -> Bool {
  @last_id == other.last_id and @orders.size == other.orders.size and every i, order in @orders {
    (order.id, order.size, order.wanted)
      == (other.orders[i].id, other.orders[i].size, other.orders[i].wanted)
  }
}

// Each order was in the earlier book and has lost no boards, or was placed since then and has none.
pub spec fn OrderBook.follows(self, earlier: OrderBook) -> Bool {
  @last_id >= earlier.last_id and every order in @orders {
    if order.id > earlier.last_id {
      order.filled == 0
    } else {
      any same in earlier.orders {
        same.id == order.id
          and same.size == order.size
          and same.wanted == order.wanted
          and same.filled <= order.filled
      }
    }
  }
}

// Each order has just the boards that it had in the earlier book, or none if it's newer.
pub spec fn OrderBook.has_fills_of(self, earlier: OrderBook) -> Bool {
  every order in @orders {
    if order.id > earlier.last_id { order.filled == 0 } else { earlier.orders.has(order) }
  }
}
