// bookmobile --listen HOST:PORT
//
// Simulates a bookmobile's leveling jacks for a control tablet to be tested against. README.md
// lists the commands.
import cli
import net
import shared_state
import tasks
import server/listener
import ./talk { Bookmobile }
import ./vehicle { Vehicle }

// The shared vehicle is reached in one place, which only calls commands.run. So that function's
// claims cover the whole server.
claim never uses Bookmobile except [talk.answer]

data Options is cli.Cli {
  listen: net.Address,  // where clients connect
}

// The exit code is 2 for a bad option, and 1 for any other failure.
fn main() {
  address = cli.read<Options>("bookmobile").listen
  with Bookmobile = shared_state.new(Vehicle.new()) {
    has_listened = listener.serve(
      address.host,
      address.port,
      talk.options,
      port => Console.line("listening on {address.line_with_port(port)}"),
      connection => talk.handle_connection(edit connection),
      talk.send_goodbye,
    )
    if not has_listened { tasks.quit(1) }
  }
}
