// Carries out one console's commands, and words the replies. A reply is any number of lines of
// detail, and then one line that begins with OK or ERR.
import ./orders { OrderBook }
import ./protocol { Command, Verb }
import ./refusal { Refusal }
import ./scan { Scan }
import ./section { Section }

pub type Session {
  book: OrderBook = OrderBook(),
  scanner: Scan = Scan(),  // The sections so far of the log that will be loaded next.
}

pub fn Session.new() -> Session { Session {} }

pub fn Session.run(edit self, command: Command) -> Text {
  claim if fails { self == old self }

  match command {
    :order(wanted, size) => "OK order={@book.add(wanted, size)}\n"
    :cancel(id) => {
      @book.cancel(id)
      "OK\n"
    }
    :orders => order_lines(@book) + "OK\n"
    :oval(width, height, offset) => @scan([section.oval(width, height, offset)])
    :draw(drawing, offset) => @scan([section.drawn(drawing, offset)])
    :taper(first, last, count) => @scan(section.taper(first, last, count))
    :rescan => {
      @scanner = Scan()
      "OK\n"
    }
    :help => Verb.all.map(verb => "HELP {verb.usage}\n").join("") + "OK\n"
    :quit => "OK\n"
  }
}

fn Session.scan(edit self, sections: [Section]) -> Text {
  @scanner.extend(sections)
  "OK sections={@scanner.length()} cells={@scanner.cells()}\n"
}

pub fn refusal_line(refusal: Refusal) -> Text { "ERR {refusal.name} {refusal.advice}\n" }

fn order_lines(book: OrderBook) -> Text {
  book.orders
    .map(order => "ORDER {order.id} size={order.size} filled={order.filled}/{order.wanted}\n")
    .join("")
}
