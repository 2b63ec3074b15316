// Handles one connection: it learns who is calling, and then runs their commands and sends them
// their outbox.
import net
import tasks
import server/listener
import ./outboxes { ClientId, Outboxes }
import ./protocol { Farewell, Notice, Refusal, max_line_size }
import ./relay { Relay, Role }
import ./staff { Staff }
import ./transcript

pub const options: listener.Options = listener.Options {
  read_timeout: 10m,  // Some terminals send a line a key at a time.
  shutdown_timeout: 4s,
  max_connections: 10_000,
  files_per_connection: 0,
  memory_per_connection: 2 * transcript.max_lines * max_line_size,  // with buffers, as measured

  // A command or a hang-up runs in its client's task, but what it costs depends on the whole desk.
  // A limit here would cut that client off for the others' work, so the quotas are the only bound.
  limits: tasks.Limits { cpu: :per_slice(forever) },
}

// Readers are turned away once this many clients are connected. They need no token and may wait
// forever, so the last tenth of the connections is kept for the staff.
pub fn reader_quota() -> Int {
  // That's nine tenths of however many fit, to within one connection.
  claim any listener.Options.effective_max_connections(_) returned total {
    0 <= 9 * total - 10 * result < 10
  }

  options.effective_max_connections() * 9 / 10
}

// However a connection ends, even in a panic, its Session is dropped and the cleanup runs.
unique type Session { client: ClientId, role: Role } cleanup disconnect(client, role)

fn disconnect(client: ClientId, role: Role) {
  relay.change((state, now) => state.disconnect(client, role, now))
}

pub fn handle_connection(edit connection: listener.Connection, staff: Staff, quota: Int) {
  connection.mark_idle()
  greeting = connection.read_line(max_line_size)
  session = open_session(connection.socket, greeting, staff, quota) catch farewell {
    return connection.send(Notice.bye(farewell).line())
  }

  connection.idle_timeout = forever  // People wait in silence. TCP keepalive drops a dead peer.
  converse(edit connection, session)
}

fn open_session(socket: net.Conn, greeting: [u8], staff: Staff, quota: Int) -> Session
    fails Farewell {
  match protocol.parse_greeting(greeting) else fail Farewell.bad_greeting {
    :reader(name) => {
      client = relay.change((state, now) => {
        if state.client_count() >= quota { fail Farewell.full }
        state.connect_reader(name, now)
      })

      Session { client, role: :reader }
    }
    :agent(token) => {
      name = staff.agent_name(socket, token)
      client = relay.change((state, now) => state.connect_agent(name, now))
      Session { client, role: :agent(name) }
    }
    :supervisor(token) => {
      name = staff.supervisor_name(socket, token)
      client = relay.change((state, _) => state.connect_supervisor(name))
      Session { client, role: :supervisor }
    }
  }
}

fn converse(edit connection: listener.Connection, session: Session) {
  // However long someone who has signed in is silent between lines, that never times them out.
  proved require connection.idle_timeout == forever

  claim before Outboxes.take_output(_, owner) { owner == session.client }

  client = session.client
  var is_too_long = false
  loop {
    if relay.has_output(client) {
      output = relay.change((state, _) => state.take_output(client))
      connection.send(output.text)
      if output.is_last { return }
    }

    handle_next_line(edit connection, session, edit is_too_long) catch Refusal(refusal) {
      relay.change((state, _) => state.refuse(client, refusal))
    }
  }
}

// Waits for a command and runs it, but returns sooner if there's output to send. A line that's too
// long is dropped a piece in each call, with `is_too_long` set until it ends, so that it can't hold
// the output up.
fn handle_next_line(
  edit connection: listener.Connection,
  session: Session,
  edit is_too_long: Bool,
) {
  client = session.client
  connection.mark_idle()
  input = connection.read_line_or(
    max_line_size,
    outboxes.wake_key(client),
    () => relay.has_output(client),
  ) catch :too_long {
    connection.skip(max_line_size)
    is_too_long = true
    return
  }

  line = input else return
  if replace(edit is_too_long, false) { fail Refusal.too_long }
  relay.change((state, now) => run_command(edit state, session, line, now))
}

fn run_command(edit state: Relay, session: Session, line: [u8], now: MonotonicTime) {
  // A client acts only as who it signed in as, and never once it has been told `bye`.
  claim before Relay.obey_reader(_, reader, _, _) {
    session.role is :reader and reader == session.client
  }

  claim before Relay.obey_agent(_, name, _, _) { session.role is :agent(hers) and name == hers }
  claim before Relay.obey_supervisor(_, client, _, _) {
    session.role is :supervisor and client == session.client
  }

  claim (old state).may_act(session.client) or identical(state, old state)

  if not state.may_act(session.client) { return }
  match session.role {
    :reader => {
      command = protocol.parse_reader_command(line) else fail Refusal.bad_command
      state.obey_reader(session.client, command, now)
    }
    :agent(name) => {
      command = protocol.parse_agent_command(line) else fail Refusal.bad_command
      state.obey_agent(name, command, now)
    }
    :supervisor => {
      command = protocol.parse_supervisor_command(line) else fail Refusal.bad_command
      state.obey_supervisor(session.client, command, now)
    }
  }
}

// The listener calls this whenever a connection ends, unless handle_connection returned normally.
pub fn send_goodbye(socket: net.Conn, reason: listener.EndReason) {
  farewell: Farewell = match reason {
    :full => :full
    :idle => :timeout
    :draining => :shutdown
    :too_long => :bad_greeting
    :stopped(_) | :closed | :aborted => return
  }

  _ = Net.write(socket, Notice.bye(farewell).line())
}
