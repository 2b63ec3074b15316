// relay --listen HOST:PORT
//
// A support chat relay. README.md describes its protocol.
import cli
import net
import tasks
import server/listener
import ./relay { Shared }
import ./talk

// Carries chats between readers and agents.
data Options is cli.Cli {
  listen: net.Address,  // where everyone dials in
}

// The exit code is 2 for a bad setting, and 1 for any other failure.
fn main() {
  Options { listen: address } = cli.read<Options>("relay")
  with Shared = relay.new() {
    has_listened = listener.serve(
      address.host,
      address.port,
      talk.options,
      port => Console.line("listening on {address.line_with_port(port)}"),
      connection => talk.handle_connection(edit connection),
      talk.send_goodbye,
    )
    if not has_listened { tasks.quit(1) }
  }
}
