// Sends lines to a vehicle, and checks its replies.
import ../commands
import ../protocol
import ../vehicle { Vehicle }

pub fn send(edit vehicle: Vehicle, line: Str) -> Text {
  commands.run(edit vehicle, protocol.parse(line))
}

// Sets a stop up. Every line has to be accepted.
pub fn vehicle_after(lines: [Text]) -> Vehicle {
  var vehicle = Vehicle.new()
  expect_accepted(edit vehicle, lines)
  vehicle
}

pub fn expect_accepted(edit vehicle: Vehicle, lines: [Text]) {
  for line in lines { expect_reply(edit vehicle, line, "OK") }
}

// A refusal has to match in full and change nothing. Of any other reply, only the given fields are
// checked.
pub fn expect_reply(edit vehicle: Vehicle, line: Str, expected: Str) {
  before = vehicle
  reply = send(edit vehicle, line)

  // The line is on both sides so that a failure shows it.
  expect (line, cut_down(reply, expected)) == (line, expected)
  if expected.starts_with("ERR ") { expect vehicle == before }
}

pub fn expect_replies(edit vehicle: Vehicle, exchanges: [(Str, Str)]) {
  for (line, expected) in exchanges { expect_reply(edit vehicle, line, expected) }
}

// Keeps just the fields that `expected` names. A refusal is returned whole.
fn cut_down(reply: Str, expected: Str) -> Text {
  if not reply.starts_with("OK ") { return reply }
  names = expected.words().map(word => word.cut('=').0)
  reply.words().filter(word => names.has(word.cut('=').0)).join(" ")
}
