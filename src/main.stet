// Reading the Swells: a cooperative navigation game, played over TCP a line at a time.

import cli
import net
import tasks
import server/listener
import ./harbor { Shared }
import ./talk

data Options is cli.Cli {
  listen: net.Address,  // where players connect
  seed: u64?,           // makes every voyage the same one, for a demo or a test
}

// The exit code is 2 for a bad option, and 1 for any other failure.
fn main() {
  Options { listen: address, seed } = cli.read<Options>("swells")
  with Shared = harbor.new(seed) {
    has_listened = listener.serve(
      address.host,
      address.port,
      talk.options,
      port => Console.line("listening on {address.line_with_port(port)}"),
      connection => talk.handle_connection(edit connection),
      talk.send_goodbye,
    )
    if not has_listened { tasks.quit(1) }
  }
}
