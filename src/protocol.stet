// Parses a line into a command. README.md lists the commands.
import ./carriage { BladeHeight, ClampHeight }
import ./mill { Step, Turn }
import ./orders { Cutting, Quantity }
import ./refusal { Refusal }
import ./section { Offset, Shift }
import ./units { Dimensions, Length, Span }

pub type Command =
  | order(wanted: Quantity, size: Dimensions)
  | cancel(id: Int)
  | orders
  | oval(width: Span, height: Span, offset: Offset)
  | draw(drawing: Text, offset: Offset)
  | taper(first: Span, last: Span, count: Length)
  | rescan
  | load
  | step(Step)
  | undo
  | status
  | tally
  | show(section: Length?)
  | plan(may_trim: Bool)
  | help
  | quit

pub table Verb | forms: [Str] {
  order        | ["ORDER count thickness width length"]
  cancel       | ["CANCEL order"]
  orders       | ["ORDERS"]
  oval         | ["OVAL width height [right up]"]
  draw         | ["DRAW row/row/... [right up]"]
  taper        | ["TAPER first-diameter last-diameter sections"]
  rescan       | ["RESCAN"]
  load         | ["LOAD"]
  clamp        | ["CLAMP height"]
  unclamp      | ["UNCLAMP"]
  turn         | ["TURN 90|180|270"]
  blade        | ["BLADE height"]
  status       | ["STATUS"]
  saw          | ["SAW", "SAW TRIM [order ...]"]
  unload       | ["UNLOAD", "UNLOAD TRIM [order ...]"]
  undo         | ["UNDO"]
  tally        | ["TALLY"]
  show         | ["SHOW [section]"]
  plan         | ["PLAN", "PLAN TRIM"]
  help         | ["HELP"]
  quit         | ["QUIT"]
}

pub fn parse(line: [u8]) -> Command {
  text = (line.utf8() else fail Refusal.unknown).lower_ascii()
  words = text.words().list()
  verb = Verb.from_name(words.first() else "") else fail Refusal.unknown
  match (verb, words[1..]) {
    (:order, [count, thickness, width, length]) => :order(
      Quantity.of(number(count)) else fail Refusal.number,
      Dimensions { thickness: span(thickness), width: span(width), length: sections(length) },
    )
    (:cancel, [id]) => :cancel(number(id))
    (:orders, []) => :orders
    (:oval, [width, height, ..]) => :oval(span(width), span(height), offset(words[3..]))
    (:draw, [drawing, ..]) => :draw(drawing, offset(words[2..]))
    (:taper, [first, last, count]) => :taper(span(first), span(last), sections(count))
    (:rescan, []) => :rescan
    (:load, []) => :load
    (:clamp, [height]) => :step(:clamp(ClampHeight.of(number(height)) else fail Refusal.number))
    (:unclamp, []) => :step(:unclamp)
    (:turn, [degrees]) => :step(:turn(quarters(degrees)))
    (:blade, [height]) => :step(:blade(BladeHeight.of(number(height)) else fail Refusal.number))
    (:status, []) => :status
    (:saw, _) => :step(:saw(cutting(words[1..])))
    (:unload, _) => :step(:unload(cutting(words[1..])))
    (:undo, []) => :undo
    (:tally, []) => :tally
    (:show, []) => :show(none)
    (:show, [section]) => :show(sections(section))
    (:plan, []) => :plan(false)
    (:plan, ["trim"]) => :plan(true)
    (:help, []) => :help
    (:quit, []) => :quit
    else => fail Refusal.arguments
  }
}

// The line that would be parsed as this step.
pub fn line_for(step: Step) -> Text {
  match step {
    :clamp(height) => "CLAMP {height}"
    :unclamp => "UNCLAMP"
    :turn(quarters) => "TURN {90 * quarters}"
    :blade(height) => "BLADE {height}"
    :saw(cutting) => "SAW{words_for(cutting)}"
    :unload(cutting) => "UNLOAD{words_for(cutting)}"
  }
}

fn words_for(cutting: Cutting) -> Text {
  match cutting {
    :whole => ""
    :trim(ids) => " TRIM" + ids.map(id => " {id}").join("")
  }
}

fn cutting(words: [Str]) -> Cutting {
  match words {
    [] => :whole
    // An order that's repeated would find no more room, but would take time to look for it.
    ["trim", ..] => :trim(Set.of(words[1..].map(number)).keys())
    else => fail Refusal.arguments
  }
}

fn offset(words: [Str]) -> Offset {
  match words {
    [] => Offset {}
    [x, y] => Offset { x: shift(x), y: shift(y) }
    else => fail Refusal.arguments
  }
}

fn quarters(degrees: Str) -> Turn {
  match number(degrees) {
    90 => 1
    180 => 2
    270 => 3
    else => fail Refusal.number
  }
}

fn shift(word: Str) -> Shift { Shift.of(number(word)) else fail Refusal.number }
fn number(word: Str) -> Int { word.to_int() else fail Refusal.number }
fn span(word: Str) -> Span { Span.of(number(word)) else fail Refusal.number }
fn sections(word: Str) -> Length { Length.of(number(word)) else fail Refusal.number }
