// relay --listen HOST:PORT --roster FILE
//
// A relay for practice speaking tests. README.md has the protocol.

import cli
import net
import system
import tasks
import server/config
import server/listener
import ./relay
import ./talk

data Options is cli.Cli {
  listen: net.Address,  // where callers dial in
  roster: cli.File,     // the file that lists each caller's name, role and token
}

fn serve(address: net.Address, roster: Path) {
  has_listened = listener.serve(
    address.host,
    address.port,
    talk.options,
    port => Console.line("listening on {address.line_with_port(port)}"),
    connection => talk.handle_connection(edit connection),
    talk.send_goodbye,
    background: () => config.reload_tokens(roster, 1s),
  )
  if not has_listened { tasks.quit(1) }
}

// The exit code is 2 for a bad option or roster, and 1 for any other failure.
fn main() {
  system.private_file_modes()  // so that this machine's other users can't read what it saves
  options = cli.read<Options>("relay")
  var tokens = config.LiveTokensState.new(config.tokens_from_file(options.roster.path()))
  with config.LiveTokens = edit tokens, relay.Shared = relay.new() {
    serve(options.listen, options.roster.path())
  }
}
