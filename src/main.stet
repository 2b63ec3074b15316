// relay --listen HOST:PORT [--limit 60s] [--reader-turn 5s] [--agent-turn 20s]
//
// A support chat relay. README.md describes its protocol.
import cli
import net
import tasks
import server/listener
import ./agent { Policy }
import ./outboxes { Outboxes }
import ./relay { Relay, Shared }
import ./staff
import ./talk

// Nothing gets into an outbox without a proof that its client may hear it.
claim never uses Outboxes.tell except [Relay.tell]

const defaults = Policy {}

// Carries chats between readers and agents.
data Options is cli.Cli {
  listen: net.Address,  // where everyone dials in
  limit: Duration = defaults.limit,  // the longest projected reply time that allows a new reader
  reader_turn: Duration = defaults.reader_turn,  // a reader's turn, until some are measured
  agent_turn: Duration = defaults.agent_turn,  // an agent's turn, until some are measured
}

// The exit code is 2 for a bad setting, and 1 for any other failure.
fn main() {
  Options { listen: address, limit, reader_turn, agent_turn } = cli.read<Options>("relay")
  if not 1s <= agent_turn <= limit {
    fail cli.invalid("relay", "--agent-turn has to be between 1s and --limit")
  }

  if reader_turn < 0s { fail cli.invalid("relay", "--reader-turn can't be negative") }

  members = staff.from_env()
  quota = talk.reader_quota()
  with Shared = relay.new(Policy { limit, reader_turn, agent_turn }) {
    has_listened = listener.serve(
      address.host,
      address.port,
      talk.options,
      port => Console.line("listening on {address.line_with_port(port)}"),
      connection => talk.handle_connection(edit connection, members, quota),
      talk.send_goodbye,
      background: look_every_second,
    )
    if not has_listened { tasks.quit(1) }
  }
}

// Room also comes from a reply being sent, or just from time passing.
fn look_every_second() {
  // Between any two waits there's a whole look, unless it crashes, and never just a step of one.
  claim before wait_a_second() {
    after wait_a_second() returned true { relay.look_for_room returned _ or log_crash called }
  }

  claim never uses Relay.place_some except [relay.look_for_room]

  while wait_a_second() {
    tasks.isolated(relay.look_for_room) catch why { log_crash(why) }
  }
}

// A claim can't name a function of `tasks`, so this stands for one. It returns false if the relay
// is shutting down.
fn wait_a_second() -> Bool { tasks.sleep(1s) is :woke }

fn log_crash(why: tasks.StopReport) { Log.line("couldn't look for room: {why}") }
