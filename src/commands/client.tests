// Sends lines to a session, as a console would, for the tests that read only its replies.
import /src/console { Session }
import /src/protocol

pub data Client { session: Session = Session() }

// Sends commands that are separated by "; ", and returns the reply to the last, which alone may be
// refused. A refusal is shortened to its name.
pub fn Client.ask(edit self, commands: Str) -> Text {
  var reply = ""
  for line in commands.split_text("; ") {
    expect not reply.starts_with("ERR")
    reply = @session.run(protocol.parse(line)) catch refusal { "ERR {refusal.name}" }
  }

  reply.trim_end()
}

// The same, on a new connection.
pub fn ask(commands: Str) -> Text {
  var client = Client {}
  client.ask(commands)
}

pub const plank = "DRAW ######/######"

// Its rows have 2, 4, 6, 6, 4 and 2 cells.
pub const diamond = "DRAW ..##../.####./######/######/.####./..##.."

// A small log with its top slab off, and the blade set for a board that's 2 thick.
pub const slabbed = "TAPER 12 10 4; LOAD; CLAMP 2; BLADE 10; SAW; BLADE 7"

pub const ready_to_trim = "TAPER 12 10 4; LOAD; ORDER 10 2 3 2; CLAMP 2; BLADE 10; SAW; BLADE 7"

pub fn plank_and_two_orders() -> Text {
  "DRAW ############/############; ".repeat(4) + "LOAD; ORDER 3 2 3 2; ORDER 1 2 4 3"
}

// Loads and unloads a plank that's 2 by 6 in each of 3 sections, and says which order it filled.
pub fn Client.deliver_plank(edit self) -> Text {
  @ask("{plank}; {plank}; {plank}; LOAD; UNLOAD").lines()[0].cut_text("order=").1 else ""
}
