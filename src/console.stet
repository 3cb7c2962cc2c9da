// Carries out one console's commands, and words the replies. A reply is any number of lines of
// detail, and then one line that begins with OK or ERR.
import ./carriage { Carriage, Pass, Tally }
import ./edger { Piece }
import ./feed
import ./mill { Mill }
import ./orders { OrderBook }
import ./protocol { Command, Verb }
import ./refusal { Refusal }
import ./scan { Scan }
import ./section { Section }

pub type Session {
  mill: Mill = Mill {},
  scanner: Scan = Scan(),  // The sections so far of the log that will be loaded next.
}

pub fn Session.new() -> Session { Session {} }

pub fn Session.run(edit self, command: Command) -> Text {
  claim if fails { self == old self }

  match command {
    :order(wanted, size) => "OK order={@mill.book.add(wanted, size)}\n"
    :cancel(id) => {
      @mill.book.cancel(id)
      "OK\n"
    }
    :orders => order_lines(@mill.book) + "OK\n"
    :oval(width, height, offset) => @scan([section.oval(width, height, offset)])
    :draw(drawing, offset) => @scan([section.drawn(drawing, offset)])
    :taper(first, last, count) => @scan(section.taper(first, last, count))
    :rescan => {
      @scanner = Scan()
      "OK\n"
    }
    :load => {
      @mill.carriage.load(@scanner)
      @scanner = Scan()
      status_line(@mill.carriage)
    }
    :step(step) => match @mill.obey(step) {
      :adjusted => status_line(@mill.carriage)
      :sawn(pass) => pass_lines(@mill.carriage.log, pass)
      :unloaded(piece) => "{board_line(piece)}OK sawdust=0 offcuts={piece.offcuts}\n"
    }
    :tally => tally_line(@mill.carriage.tally())
    :status => status_line(@mill.carriage)
    :help => Verb.all.map(verb => "HELP {verb.usage}\n").join("") + "OK\n"
    :quit => "OK\n"
  }
}

fn Session.scan(edit self, sections: [Section]) -> Text {
  @scanner.extend(sections)
  "OK sections={@scanner.length()} cells={@scanner.cells()}\n"
}

pub fn refusal_line(refusal: Refusal) -> Text { "ERR {refusal.name} {refusal.advice}\n" }

fn status_line(carriage: Carriage) -> Text {
  clamp = if carriage.clamp is some(height) { "{height}" } else { "open" }
  wood = "height={carriage.height()} width={carriage.width()} turned={90 * Int(carriage.up)}"
  "OK {wood} clamp={clamp} blade={carriage.blade}\n"
}

fn pass_lines(log: Scan, pass: Pass) -> Text {
  speeds = feed.speeds(log, pass.kerf)
  waste = "sawdust={pass.sawdust} offcuts={pass.piece.offcuts}"
  feed_line = "FEED {speeds.map(speed => "{speed}").join(" ")}\n"
  "{feed_line}{board_line(pass.piece)}OK {waste} ms={feed.milliseconds(speeds)}\n"
}

fn board_line(piece: Piece) -> Text {
  board = piece.board else return ""
  "BOARD size={board.size} cells={board.size.cells()}\n"
}

fn tally_line(tally: Tally) -> Text {
  gone = "boards={tally.boards} sawdust={tally.sawdust} offcuts={tally.offcuts}"
  "OK log={tally.log} {gone} remaining={tally.remaining}\n"
}

fn order_lines(book: OrderBook) -> Text {
  book.orders
    .map(order => "ORDER {order.id} size={order.size} filled={order.filled}/{order.wanted}\n")
    .join("")
}
