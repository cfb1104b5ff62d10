// Handles one connection: it reads each line, parses it, and sends the reply.
import net
import shared_state { SharedState }
import tasks
import server/listener
import ./commands
import ./protocol
import ./vehicle { Vehicle }

const max_line_size = 256

// Every connection works on the same vehicle, one whole command at a time.
pub shared port Bookmobile = SharedState<Vehicle>

pub const options: listener.Options = listener.Options {
  files_per_connection: 0,
  shutdown_timeout: 4s,
  limits: tasks.Limits { cpu: :per_slice(10s), memory: (1 << 20) + 16 * max_line_size },
}

pub fn handle_connection(edit connection: listener.Connection) {
  loop {
    connection.mark_idle()  // A shutdown doesn't wait for a connection that is between requests.
    line = connection.read_line(max_line_size)
    request = protocol.parse(line) catch problem {
      match problem {
        // This closes the connection, since the client may be speaking some other protocol.
        :unknown_command => return connection.send("ERR unknown_command\n")
        :bad_arguments(usage) => connection.send("ERR usage {usage}\n")
      }

      continue
    }

    connection.send("{answer(request)}\n")
  }
}

pub fn answer(request: protocol.Request) -> Text {
  shared_state.change(Bookmobile, (vehicle, _) => commands.run(edit vehicle, request))
}

// The listener calls this whenever a connection ends, unless handle_connection returned normally.
pub fn send_goodbye(socket: net.Conn, reason: listener.EndReason) {
  match reason {
    :full => _ = Net.write(socket, "ERR full\n")
    :too_long => _ = Net.write(socket, "ERR too_long\n")
    :draining | :idle | :stopped(_) | :closed | :aborted => {}
  }
}
