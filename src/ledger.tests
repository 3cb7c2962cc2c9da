// A console's own books, which it keeps from just the lines that it sends and is sent.
import ./model { Want }
import ./units { Dimensions }

pub type Ledger {
  scanned: Int = 0,
  log: Int = 0,
  boards: Int = 0,
  sawdust: Int = 0,
  offcuts: Int = 0,
  orders: List<Entry> = [],
  pub readonly last_id: Int = 0,
  last_cut: Text = "",  // The reply to the latest cut.
}

data Entry { id: Int, size: List<Int>, wanted: Int, filled: Int = 0 }

pub fn Ledger.new() -> Ledger { Ledger {} }

pub fn number(word: Str) -> Int { word.to_int() else panic("{word} isn't a number") }

// Reads a value such as the 12 in `sawdust=12`.
pub fn field(line: Str, name: Str) -> Str {
  for word in line.words() {
    if word.strip_prefix("{name}=") is some(value) { return value }
  }

  panic("no {name} in {line}")
}

pub fn Ledger.has_order(self, id: Int) -> Bool { @orders.any(order => order.id == id) }

// The open orders that a command trims for, in turn, or none if it names one that isn't here.
pub fn Ledger.wants(self, command: Str) -> List<Want>? {
  words = command.words().list()
  if not words.has("TRIM") { return [] }

  var named = List<Entry>()
  if words.size == 2 {
    named = @orders.sorted_by(order => (-volume(order.size), order.id))
  }

  for word in words[2..] {
    named.push_unique(try @orders.first_where(it => it.id == number(word)))
  }

  named.filter(order => order.filled < order.wanted).map(order => Want {
    id: order.id,
    size: Dimensions { thickness: order.size[0], width: order.size[1], length: order.size[2] },
    missing: order.wanted - order.filled,
  })
}

// Enters a command that was accepted.
pub fn Ledger.enter(edit self, command: Str, reply: Str) {
  match command.words().list() {
    ["ORDER", count, thickness, width, length] => {
      @last_id += 1
      expect reply == "OK order={@last_id}"
      size = [number(thickness), number(width), number(length)]
      @orders.push(Entry { id: @last_id, size, wanted: number(count) })
    }
    ["CANCEL", id] => @orders.retain(order => order.id != number(id))
    ["DRAW", drawing, ..] => @scanned += drawing.count("#")
    ["LOAD"] => {
      expect @remaining() == 0
      self = Ledger { log: @scanned, orders: @orders, last_id: @last_id }
    }
    ["SAW" | "UNLOAD", ..] => {
      named = (@wants(command) else panic("{command} names an unknown order")).map(it => it.id)
      before = @remaining()
      for line in reply.lines() {
        if line.starts_with("BOARD") { @enter_board(line, named) }
      }

      @sawdust += number(field(reply, "sawdust"))
      @offcuts += number(field(reply, "offcuts"))
      if command.starts_with("UNLOAD") { expect @remaining() == 0 }
      if @remaining() < before { @last_cut = reply }
    }
    ["UNDO"] => @strike_out(replace(edit @last_cut, ""))
    else => {}
  }
}

// Subtracts all that a cut's reply added.
fn Ledger.strike_out(edit self, reply: Str) {
  @sawdust -= number(field(reply, "sawdust"))
  @offcuts -= number(field(reply, "offcuts"))
  for line in reply.lines().filter(line => line.starts_with("BOARD")) {
    @boards -= number(field(line, "cells"))
    if edit @orders.first_where(it => "{it.id}" == field(line, "order")) is some(order) {
      order.filled -= 1
    }
  }
}

fn Ledger.enter_board(edit self, line: Str, named: [Int]) {
  size = field(line, "size").split('x').map(number)
  expect number(field(line, "cells")) == volume(size)
  @boards += volume(size)

  if line.contains("section=") {
    edit order = @orders.first_where(it => "{it.id}" == field(line, "order"))
      else panic("{line} is for an unknown order")
    expect named.has(order.id) and order.filled < order.wanted and covers(size, order.size)
    order.filled += 1
    return
  }

  // The orders are oldest first, so only a larger one takes a board from an earlier one.
  var chosen: Int? = none, largest = 0
  for index, order in @orders {
    if named.has(order.id) { continue }
    if order.filled < order.wanted and covers(size, order.size) and volume(order.size) > largest {
      chosen = index
      largest = volume(order.size)
    }
  }

  if chosen is some(index) {
    expect field(line, "order") == "{@orders[index].id}"
    @orders[index].filled += 1
  } else {
    expect field(line, "order") == "none"
  }
}

fn volume(size: [Int]) -> Int { size[0] * size[1] * size[2] }

fn covers(board: [Int], wanted: [Int]) -> Bool {
  has = board[..2].sorted()
  needs = wanted[..2].sorted()
  has[0] >= needs[0] and has[1] >= needs[1] and board[2] >= wanted[2]
}

pub fn Ledger.remaining(self) -> Int { @log - @boards - @sawdust - @offcuts }

// The boards that are still wanted.
pub fn Ledger.missing(self) -> Int { @orders.sum(order => order.wanted - order.filled) }

// What TALLY should say.
pub fn Ledger.tally(self) -> Text {
  "OK log={@log} boards={@boards} sawdust={@sawdust} offcuts={@offcuts} remaining={@remaining()}"
}

// What ORDERS should say.
pub fn Ledger.order_list(self) -> Text {
  lines = @orders.map(order => {
    size = order.size.map(side => "{side}").join("x")
    "ORDER {order.id} size={size} filled={order.filled}/{order.wanted}\n"
  })

  lines.join("") + "OK"
}
