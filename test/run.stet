// Checks the built server over real sockets, with many clients and the slowest commands.
//
// It runs in an empty folder, with the program's path in PROGRAM and a free port in PORT.
import exec
import net
import settings
import tasks
import unix

// A full load on the softest ground for the longest wait, and then a round of the other commands.
fn heaviest_stop(speed: Int) -> List<Text> {
  var lines: List<Text> = ["RESET", "PUMP {speed}"]
  for bay in ["FL", "FR", "ML", "MR", "RL", "RR"] { lines.push("BOOKS {bay} 500") }
  for corner in ["FL", "FR", "RL", "RR"] {
    lines.append(["GROUND {corner} wheel 0 100", "GROUND {corner} jack 0 100"])
    lines.push("BLOCKS {corner} jack 2")
  }

  lines.append(["RAIN 100", "LEVEL", "WAIT 86400", "LEVEL"])
  if speed > 0 { lines.push("WAIT 600") }  // The lift is refused until the move has ended.
  lines + ["LIFT lower", "WAIT 86400", "LIFT stow", "WAIT 20"]
}

// Sends the lines in one write, and returns a reply for each.
fn exchange(port: net.Port, lines: [Text]) -> List<Text> {
  client = net.connect("127.0.0.1", port)
  client.add("{lines.join("\n")}\n".bytes)
  var received = ""
  while received.count("\n") < lines.size {
    received.add((client.next() else panic("the server hung up")).utf8_lossy())
  }

  received.lines().map(line => "{line}")
}

fn check_stop(port: net.Port, lines: [Text]) {
  alone = exchange(port, lines)
  if not alone.all(reply => reply.starts_with("OK ")) { panic("a lone client was refused") }
  if not alone[alone.size - 1].contains(" lift=stowed ") { panic("the lift didn't come back") }

  // These clients get in each other's way, so some are refused, but no status may break a rule.
  for replies in tasks.map_index(100, _ => exchange(port, lines)) {
    for reply in replies {
      is_running = reply.contains(" lift=lowering ") or reply.contains(" lift=stowing ")
      if is_running and not reply.contains(" level=yes ") {
        panic("the lift ran on a tilted floor")
      }

      if is_running and reply.contains(" move=running ") { panic("the lift ran during a move") }
    }
  }

  if exchange(port, lines) != alone { panic("the same stop gave other answers") }
}

fn main() {
  program = Env.get("PROGRAM") else panic("PROGRAM isn't set")
  port = settings.port("PORT") else panic("PORT isn't set")
  command = exec.any_program(program, ["--listen", "127.0.0.1:{port}"])
  :started(server) = exec.start(command, exec.Start { output: :pipe, error: :inherit })
    else panic("the server didn't start")
  if Exec.stream(server, :output)?.next() is none { panic("the server didn't start") }

  for speed in [0, 1] { check_stop(port, heaviest_stop(speed)) }

  // On Windows, :term is a kill.
  stopped = exec.stop(server, :term, 10s)
  if stopped is not :exited(0) and Process.system() is not :windows {
    panic("the server didn't stop cleanly")
  }
}
