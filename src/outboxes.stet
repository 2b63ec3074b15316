// What each client has yet to be sent. Only a client's own task writes to its socket, so its lines
// stay in order and a slow client delays nobody else.
import shared_state { Queue, Table, Tx, Visitor }
import tasks
import ./protocol { Notice }

// A client that falls further behind than this is disconnected.
const max_outbox_size = 8 << 20

// This leaves room in an agent's outbox for all that her open chats can add before she answers.
const max_backlog = 1 << 20

const output_added = tasks.Notify.new()

// Stands for one connection, and is never used again.
pub type ClientId = Int

// If `is_last` is set, the connection ends after this text.
pub data Output { text: Text, is_last: Bool }

type Outbox { lines: Queue<Text> = Queue(), size: Int = 0, is_ending: Bool = false }

fn Outbox.visit_tables(edit self, edit visitor: Visitor) { @lines.visit(edit visitor) }

pub type Outboxes {
  outboxes: Table<ClientId, Outbox> = Table(),
  pub readonly last_id: ClientId = 0,
  to_wake: List<ClientId> = [],
}
  claim every pub method except [open] { @last_id == old @last_id }

pub fn Outboxes.new() -> Outboxes { Outboxes {} }

pub fn Outboxes.visit_tables(edit self, edit visitor: Visitor) {
  @outboxes.visit_with_rows(edit visitor, Outbox.visit_tables)
}

pub fn Outboxes.open(edit self) -> ClientId {
  claim result > old @last_id and result == @last_id

  @last_id += 1
  @outboxes.put(@last_id, Outbox {})
  @last_id
}

pub fn Outboxes.remove(edit self, client: ClientId) { @outboxes.remove(client) }

pub fn Outboxes.count(self) -> Int { @outboxes.size() }

// A `bye` is the last thing that a client is sent.
pub fn Outboxes.tell(edit self, client: ClientId, notice: Notice) {
  claim every other: ClientId {
    other == client or identical(@outboxes.get(other), (old @outboxes).get(other))
  }

  edit outbox = @outboxes.at_to_edit(client)
  if outbox.is_ending { return }
  if outbox.lines.is_empty() { @to_wake.push(client) }

  line = notice.line()
  outbox.size += line.size
  overflows = outbox.size > max_outbox_size
  outbox.is_ending = overflows or notice is :bye(_)
  outbox.lines.push_back(if overflows { Notice.bye(:too_slow).line() } else { line })
}

// Whether the client has been told `bye`, though it may not have been sent yet.
pub fn Outboxes.is_ending(self, client: ClientId) -> Bool { @outboxes.at(client).is_ending }

// Whether the client is reading what it's sent fast enough to be given more to do.
pub fn Outboxes.keeps_up(self, client: ClientId) -> Bool {
  @outboxes.get(client) is some(outbox) and outbox.size <= max_backlog and not outbox.is_ending
}

pub fn Outboxes.has_output(self, client: ClientId) -> Bool {
  not @outboxes.at(client).lines.is_empty()
}

pub fn Outboxes.take_output(edit self, client: ClientId) -> Output {
  var text = ""
  @outboxes.at(client).lines.each(line => text.add(line))
  is_ending = @is_ending(client)
  @outboxes.put(client, Outbox { is_ending })
  Output { text, is_last: is_ending }
}

// What a client's task waits on.
pub fn wake_key(client: ClientId) -> tasks.Notify { output_added.derive(client) }

pub fn Outboxes.wake_recipients(edit self, edit tx: Tx) {
  for client in replace(edit @to_wake, []) { tx.wake_all(wake_key(client)) }
}
