// analyzer --listen HOST:PORT
//
// A simulated swept spectrum analyzer that takes SCPI commands over TCP. README.md lists them.

import cli
import net
import tasks
import server/listener
import ./scene
import ./state { Shared }
import ./talk

data Options is cli.Cli {
  listen: net.Address,  // where scripts connect
}

// The exit code is 2 for a bad option, and 1 for any other failure.
fn main() {
  Options { listen: address } = cli.read<Options>("analyzer")
  with Shared = state.new() {
    has_listened = listener.serve(
      address.host,
      address.port,
      talk.options,
      port => Console.line("listening on {address.line_with_port(port)}"),
      connection => talk.handle_connection(edit connection, scene.built_in),
      (_, _) => {},  // An instrument only speaks when it's asked, so there's no goodbye.
    )
    if not has_listened { tasks.quit(1) }
  }
}
