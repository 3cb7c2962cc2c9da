// HELP, and the tests that look inside a session, mostly to see that nothing in it has changed. The
// tests that read only replies are in commands/.
import sim
import tasks
import ./area { Area }
import ./carriage { Tally }
import ./commands/client { ask, Client, diamond, ready_to_trim, slabbed }
import ./orders { OrderBook }
import ./protocol { Verb }

// A carriage has no `==`, since it has a field that only proofs can read. This compares the others.
fn Session.is_same_as(self, other: Session) -> Bool {
  @scanner == other.scanner
    and state_of(@mill) == state_of(other.mill)
    and @before_cut.map(state_of) == other.before_cut.map(state_of)
}

fn state_of(mill: Mill) -> (Frozen<Scan>, Area, Text, Tally, OrderBook) {
  carriage = mill.carriage
  (carriage.log, carriage.wood, status_line(carriage), carriage.tally(), mill.book)
}

test "HELP shows how to write each command" {
  verb = each(Verb.all)
  expect ask("help").contains("HELP {verb.name.upper_ascii()}")
}

test "HELP gives the forms that trim" {
  form = each("SAW TRIM [order ...]", "UNLOAD TRIM [order ...]", "PLAN TRIM")
  expect ask("HELP").lines().has("HELP {form}")
}

test "a trim that's refused changes nothing" {
  (command, reason) = each(
    ("SAW TRIM 1 2", "no_such_order"),
    ("SAW TRIM 0", "no_such_order"),
    ("SAW TRIM x", "number"),
    ("SAW 1", "arguments"),
    ("UNLOAD 1", "arguments"),
    ("UNLOAD TRIM", "clamped"),
    ("UNLOAD TRIM 2", "no_such_order"),
  )
  var client = Client {}
  _ = client.ask(ready_to_trim)
  before = copy client.session
  expect client.ask(command) == "ERR {reason}" and client.session.is_same_as(before)
}

test "PLAN draws a pattern and lists its steps, and changes nothing" {
  var client = Client {}
  expect client.ask("PLAN") == "ERR empty"
  expect client.ask("{diamond}; LOAD; PLAN").ends_with("..##..\nOK fills=0 missing=0")
  _ = client.ask("ORDER 2 4 4 1")
  before = copy client.session
  expect client.ask("PLAN") == """
    ROW   5  ..##..
    ROW   4  .1111.
    ROW   3  #1111#
    ROW   2  #1111#
    ROW   1  .1111.
    ROW   0  ..##..
    STEP CLAMP 2
    STEP BLADE 5
    STEP SAW
    STEP UNCLAMP
    STEP TURN 180
    STEP CLAMP 2
    STEP BLADE 4
    STEP SAW
    STEP UNCLAMP
    STEP UNLOAD
    BOARD size=4x4x1 cells=16 order=1
    OK fills=1 missing=1
    """
  expect client.session.is_same_as(before)
}

test "where boards lie end to end, a plan's picture shows the one nearest the first end" {
  // Only the short board fits in the first section.
  var client = Client {}
  _ = client.ask("DRAW ##..; DRAW ####; DRAW ####; LOAD; ORDER 1 1 2 1; ORDER 1 1 4 2")
  before = copy client.session
  lines = client.ask("PLAN TRIM").lines().map(line => copy line)
  expect lines[0] == "ROW   0  1122" and lines[1].starts_with("STEP UNLOAD TRIM")
  expect lines[2..].sorted().join("\n") == """
    BOARD size=1x2x1 cells=2 order=1 section=1 column=0
    BOARD size=1x4x2 cells=8 order=2 section=2 column=0
    OK fills=2 missing=0
    """
  expect client.session.is_same_as(before)
}

type Small = Int where 1 <= it <= 9
type Passes = Int where 1 <= it <= 20

test "a plan needs just a few megabytes, however many boards the log has given" (
  passes: Passes,
  wanted: (Small, Small, Small),
  may_trim: Bool,
) {
  var client = Client {}
  _ = client.ask("TAPER 60 60 64; LOAD; ORDER 10000 1 1 1; CLAMP 2")
  for pass in 1..=passes { _ = client.ask("BLADE {60 - 2 * pass}; SAW TRIM") }
  _ = client.ask("CANCEL 1; ORDER {wanted.0} {wanted.1} {wanted.2} 1")
  plan = tasks.isolated(limits: tasks.Limits { memory: 4 << 20 }, () => {
    rehearsed_plan(client.session.mill, may_trim)
  })

  expect plan.contains("OK fills=")
}

test "a planner that's stopped costs only the plan" {
  command = each("PLAN", "PLAN TRIM")
  var client = Client {}
  _ = client.ask("ORDER 2 2 6 4; {slabbed}")

  // This has room for a session, but not for the planner's tables.
  sim.allow_panics(1)
  (reply, is_unchanged) = tasks.isolated(limits: tasks.Limits { memory: 300 << 10 }, () => {
    var cramped = copy client
    (cramped.ask(command), cramped.session.is_same_as(client.session))
  })

  expect reply == "ERR interrupted" and is_unchanged
}

type Word = number(Int) | small(Small) | other(Text)

test "any words get one reply, or a refusal that changes nothing" (lines: [(Verb, List<Word>); 6]) {
  var client = Client {}
  _ = client.ask("ORDER 2 2 3 1; {diamond}; LOAD; CLAMP 2; BLADE 4")
  for (verb, words) in lines {
    line = verb.name
      + words
        .map(word => match word {
          :number(number) => " {number}"
          :small(number) => " {number}"
          :other(text) => " {text}"
        })
        .join("")
    before = copy client.session
    reply = client.session.run(protocol.parse(line)) catch _ {
      expect client.session.is_same_as(before)
      continue
    }

    expect reply.ends_with("\n")
    expect reply.lines().find_where(it => it.starts_with("OK")) == reply.lines().size - 1
  }
}
