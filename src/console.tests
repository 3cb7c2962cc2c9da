// Sends commands that are separated by "; ", and returns the reply to the last, which alone may be
// refused. A refusal is shortened to its name.
fn Session.ask(edit self, commands: Str) -> Text {
  var reply = ""
  for line in commands.split_text("; ") {
    expect not reply.starts_with("ERR")
    reply = @run(protocol.parse(line)) catch refusal { "ERR {refusal.name}" }
  }

  reply.trim_end()
}

fn ask(commands: Str) -> Text {
  var session = Session()
  session.ask(commands)
}

test "an order keeps its number when others are canceled" {
  expect ask("ORDER 1 5 20 3; ORDER 2 8 8 4; CANCEL 1; ORDER 3 180 180 64; ORDERS") == """
    ORDER 2 size=8x8x4 filled=0/2
    ORDER 3 size=180x180x64 filled=0/3
    OK
    """
  expect ask("ORDER 1 5 20 3; CANCEL 1; CANCEL 1") == "ERR no_such_order"
}

test "an order's numbers are checked" {
  words = each("0 5 20 3", "10001 5 20 3", "1 0 20 3", "1 5 181 3", "1 5 20 65", "1 5 20 x")
  expect ask("ORDER {words}") == "ERR number"
  expect ask("ORDER 1 5 20") == "ERR arguments"
}

test "a full order book has room again after a cancellation" {
  var session = Session()
  for id in 1..=50 { expect session.ask("ORDER 1 5 20 3") == "OK order={id}" }
  expect session.ask("ORDER 1 5 20 3") == "ERR too_many_orders"
  expect session.ask("CANCEL 7; ORDER 1 5 20 3") == "OK order=51"
}

test "HELP shows how to write each command" {
  verb = each(Verb.all)
  expect ask("help").contains("HELP {verb.name.upper_ascii()}")
}
