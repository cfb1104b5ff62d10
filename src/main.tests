// These tests run the real main on a simulated network and clock.
import tasks
import server/scenarios { checkpoint, send_sigterm, write_bytes }

with scenarios

fn with_server(scenario: fn()) {
  scenarios.run(main, settings: ["--listen", "127.0.0.1:8090"], scenario)
}

// Sends a line on the named connection, which stays open, and returns the reply.
fn send(connection: Str, line: Str) -> Text {
  write_bytes(connection, "{line}\n", 1s).bytes().utf8_lossy().trim_end()
}

test "callers share one vehicle" {
  with_server(() => {
    reply = send("rig", "GROUND FL wheel 185 0")
    expect reply.contains(" twist=25.0")
    expect send("tablet", "STATUS") == reply
  })
}

// Either jack alone stays within the limit, but not both.
test "when two callers extend jacks on one diagonal at once, only one succeeds" {
  with_server(() => {
    replies = simulate(only: [], () => {
      tasks.map(["FL", "RR"], corner => send(corner, "JACK {corner} 400"))
    })

    expect replies.count(reply => reply.starts_with("OK ")) == 1
    expect replies.count(reply => reply.starts_with("ERR twist ")) == 1
  })
}

test "when one caller drives off as another lowers a jack or the lift, only one succeeds" {
  lines = ["DRIVE", each("JACK FL 1", "LEVEL", "LIFT lower")]
  with_server(() => {
    replies = simulate(only: [], () => tasks.map_index(2, i => send("caller-{i}", lines[i])))
    expect replies.count(reply => reply.starts_with("OK ")) == 1
    expect replies.count(reply => reply.starts_with("ERR ")) == 1
  })
}

test "when one caller starts a timed move as another starts something else, only one succeeds" {
  lines = ["JACK FL 25", each("DRIVE", "LIFT lower", "LEVEL")]
  with_server(() => {
    expect send("rig", "PUMP 10").starts_with("OK ")
    replies = simulate(only: [], () => tasks.map_index(2, i => send("caller-{i}", lines[i])))
    expect replies.count(reply => reply.starts_with("OK ")) == 1
    expect replies.count(reply => reply.starts_with("ERR ")) == 1
  })
}

test "when one caller stops a move as others wait, the jacks stay where its reply shows them" {
  lines = ["STOP", "WAIT 1", "WAIT 2"]
  with_server(() => {
    for line in ["PUMP 10", "LEVEL"] { expect send("rig", line).starts_with("OK ") }
    replies = simulate(only: [], () => tasks.map_index(3, i => send("caller-{i}", lines[i])))
    expect replies[0].contains(" move=stopped ")
    expect send("rig", "WAIT 60") == replies[0]
  })
}

test "when one caller lowers the lift as another sends a downpour, only one succeeds" {
  lines = ["LIFT lower", "RAIN 100"]
  with_server(() => {
    expect send("rig", "GROUND RL jack 0 10").contains(" lift_use=ok ")
    replies = simulate(only: [], () => tasks.map_index(2, i => send("caller-{i}", lines[i])))
    expect replies.count(reply => reply.starts_with("OK ")) == 1
    expect replies[0] == "ERR needs_blocks block=RL:1" or replies[1] == "ERR lift_out"
  })
}

test "bad arguments get the command's usage, and the connection stays open" {
  with_server(() => {
    reply = write_bytes("rig", "BOOKS FL 501\r\n", 1s)
    expect reply.bytes() == "ERR usage BOOKS FL|FR|ML|MR|RL|RR 0..500\n"
    expect not reply.is_closed()
  })
}

test "a line that isn't a command closes the connection, and the lines after it aren't run" {
  with_server(() => {
    before = send("tablet", "STATUS")
    reply = write_bytes("stranger", "HELLO\nBOOKS FL 100\n", 1s)
    expect reply.bytes() == "ERR unknown_command\n"
    expect reply.is_closed()
    expect send("tablet", "STATUS") == before
  })
}

test "a line that is too long closes the connection" {
  with_server(() => {
    reply = write_bytes("rig", "BOOKS FL {"0".repeat(300)}\n", 1s)
    expect reply.bytes() == "ERR too_long\n"
    expect reply.is_closed()
  })
}

test "a line may have 256 bytes, and no more" {
  with_server(() => {
    expect send("rig", "STATUS".pad_end(256)).starts_with("OK ")
    expect send("rig", "STATUS".pad_end(257)) == "ERR too_long"
  })
}

test "a connection is closed after 60 idle seconds" {
  with_server(() => {
    expect send("rig", "STATUS").starts_with("OK ")
    expect not write_bytes("rig", "", 59s).is_closed()
    expect write_bytes("rig", "", 2s).is_closed()
  })
}

test "a shutdown doesn't wait for an idle client" {
  with_server(() => {
    expect send("rig", "BOOKS FL 100").starts_with("OK ")
    since = checkpoint()
    send_sigterm()
    expect since.exit_codes() == [0]
    expect checkpoint().at - since.at < 1000
  })
}
