// Why a command was refused. The console gets "ERR", the case's name and its advice.
pub table Refusal   | advice: Str {
  unknown           | "there is no such command"
  arguments         | "the command has too few or too many words"
  number            | "a number is malformed or out of range"
  too_many_orders   | "the order book is full, so CANCEL an order first"
  no_such_order     | "no order has that number"
  drawing           | "draw equal rows of '#' and '.', with '/' between them and some wood"
  outside           | "the section doesn't fit in the scanner's frame"
  too_many_sections | "the log would be longer than the carriage"
  not_scanned       | "scan some sections first"
  loaded            | "there is still wood on the carriage"
  empty             | "there is no wood on the carriage"
  clamped           | "UNCLAMP the log before moving it"
  unclamped         | "CLAMP the log before sawing it"
  hits_bed          | "the blade would hit the bed"
  hits_clamp        | "the blade would hit a clamp"
  nothing_to_undo   | "there is no cut to take back"
  no_such_section   | "the log has no section with that number"
  interrupted       | "the planner was stopped"
  too_long          | "the line is too long"
}
