// Carries out one console's commands, and words the replies. A reply is any number of lines of
// detail, and then one line that begins with OK or ERR.
import ./orders { OrderBook }
import ./protocol { Command, Verb }
import ./refusal { Refusal }

pub type Session { book: OrderBook = OrderBook() }

pub fn Session.new() -> Session { Session {} }

pub fn Session.run(edit self, command: Command) -> Text {
  claim if fails { self == old self }

  match command {
    :order(wanted, size) => "OK order={@book.add(wanted, size)}\n"
    :cancel(id) => {
      @book.cancel(id)
      "OK\n"
    }
    :orders => order_lines(@book) + "OK\n"
    :help => Verb.all.map(verb => "HELP {verb.usage}\n").join("") + "OK\n"
    :quit => "OK\n"
  }
}

pub fn refusal_line(refusal: Refusal) -> Text { "ERR {refusal.name} {refusal.advice}\n" }

fn order_lines(book: OrderBook) -> Text {
  book.orders
    .map(order => "ORDER {order.id} size={order.size} filled={order.filled}/{order.wanted}\n")
    .join("")
}
