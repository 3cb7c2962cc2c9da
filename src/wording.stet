// Words the replies. A reply is any number of lines of detail, and then one line that begins with
// OK or ERR.
import ./area { Side }
import ./carriage { Carriage, Tally }
import ./feed
import ./mill { Outcome }
import ./orders { OrderBook }
import ./piece { Board, Trimmed }
import ./protocol { Verb }
import ./refusal { Refusal }
import ./rehearsal { Rehearsal, Taken }
import ./scan { Scan }
import ./view

pub const ok_line = "OK\n"

pub fn refusal_line(refusal: Refusal) -> Text { "ERR {refusal.name} {refusal.advice}\n" }

pub fn help_lines() -> Text {
  Verb.all.map(verb => verb.forms.map(form => "HELP {form}\n").join("")).join("") + ok_line
}

pub fn scanner_line(scanner: Scan) -> Text {
  "OK sections={scanner.length()} cells={scanner.cells()}\n"
}

pub fn order_number_line(id: Int) -> Text { "OK order={id}\n" }

pub fn tally_line(tally: Tally) -> Text {
  gone = "boards={tally.board_cells} sawdust={tally.sawdust} offcuts={tally.offcuts}"
  "OK log={tally.log} {gone} remaining={tally.remaining}\n"
}

pub fn order_lines(book: OrderBook) -> Text {
  book.orders
      .map(order => "ORDER {order.id} size={order.size} filled={order.filled}/{order.wanted}\n")
      .join("")
    + ok_line
}

pub fn status_line(carriage: Carriage) -> Text {
  clamp = if carriage.clamp is some(height) { "{height}" } else { "open" }
  wood = "height={carriage.height()} width={carriage.width()} turned={90 * Int(carriage.up)}"
  "OK {wood} clamp={clamp} blade={carriage.blade}\n"
}

pub fn outcome_lines(carriage: Carriage, outcome: Outcome) -> Text {
  // The feed that a console is told is the one for this pass's kerf.
  claim if outcome is :sawn(pass, _) {
    result.starts_with(feed_line(feed.speeds(carriage.log, pass.kerf)))
  }

  match outcome {
    :adjusted => status_line(carriage)
    :sawn(pass, _) => {
      speeds = feed.speeds(carriage.log, pass.kerf)
      waste = "sawdust={pass.sawdust + pass.piece.sawdust} offcuts={pass.piece.offcuts}"
      boards = board_lines(outcome, carriage.up)
      "{feed_line(speeds)}{boards}OK {waste} ms={feed.milliseconds(speeds)}\n"
    }
    :unloaded(piece, _) =>
      "{board_lines(outcome, carriage.up)}OK sawdust={piece.sawdust} offcuts={piece.offcuts}\n"
  }
}

// A plan for the wood on this carriage. Its steps, boards and totals all come from its rehearsal.
pub fn plan_lines(carriage: Carriage, rehearsal: Rehearsal) -> Text {
  var steps = "", boards = List<(Board, Int)>()
  for Taken { step, outcome, up } in rehearsal.taken {
    steps.add("STEP {protocol.line_for(step)}\n{board_lines(outcome, up)}")
    for it in outcome.trimmed() { boards.push((it.board, it.order)) }
    if outcome.board() is some(board) and outcome.filled() is some(order) {
      boards.push((board, order.id))
    }
  }

  missing = rehearsal.mill.book.orders.sum(order => order.missing())
  "{view.pattern(carriage, boards)}{steps}OK fills={boards.size} missing={missing}\n"
}

fn feed_line(speeds: [Int]) -> Text { "FEED {speeds.map(speed => "{speed}").join(" ")}\n" }

fn board_lines(outcome: Outcome, up: Side) -> Text {
  // Columns are counted across all the wood that was on the carriage, as a pass's kerf runs.
  across = match outcome {
    :adjusted => return ""
    :sawn(pass, _) => pass.kerf
    :unloaded(piece, _) => piece.area
  }

  var lines = ""
  for Trimmed { board, order, .. } in outcome.trimmed() {
    place = "section={board.from + 1} column={across.columns_left_of(up, board.area)}"
    lines.add("{board_words(board)} order={order} {place}\n")
  }

  if outcome.board() is some(board) {
    order = if outcome.filled() is some(filled) { "{filled.id}" } else { "none" }
    lines.add("{board_words(board)} order={order}\n")
  }

  lines
}

fn board_words(board: Board) -> Text { "BOARD size={board.size} cells={board.size.cells()}" }
