// analyzer --listen HOST:PORT [--scene FILE]
//
// A simulated swept spectrum analyzer that takes SCPI commands over TCP. README.md lists them.

import cli
import net
import settings
import tasks
import server/listener
import ./hold_cache { HoldCache, Holds }
import ./scene { Scene }
import ./state { Shared }
import ./talk

data Options is cli.Cli {
  listen: net.Address,  // where scripts connect
  scene: cli.File?,     // a JSON file of signals to use instead of the built-in ones
}

// The exit code is 2 for a bad option or scene, and 1 for any other failure.
fn main() {
  Options { listen: address, scene: scene_file } = cli.read<Options>("analyzer")
  input = if scene_file is some(file) {
    settings.json_file<Scene>(file.path())
  } else {
    scene.built_in
  }

  with Shared = state.new(), Holds = HoldCache() {
    has_listened = listener.serve(
      address.host,
      address.port,
      talk.options,
      port => Console.line("listening on {address.line_with_port(port)}"),
      connection => talk.handle_connection(edit connection, input),
      (_, _) => {},  // An instrument only speaks when it's asked, so there's no goodbye.
    )
    if not has_listened { tasks.quit(1) }
  }
}
