// The state that all connections share, and what each command does to it.
import shared_state { SharedState, Visitor }
import ./outboxes { ClientId, Outboxes, Output }
import ./protocol { ReaderCommand, ReaderName, Refusal }

pub shared port Shared = SharedState<Relay>

pub type Relay { outboxes: Outboxes = Outboxes() }

fn Relay.visit_tables(edit self, edit visitor: Visitor) { @outboxes.visit_tables(edit visitor) }

pub fn new() -> SharedState<Relay> { shared_state.new(Relay {}, Relay.visit_tables) }

// Makes one change, and wakes the clients that it wrote to. If it fails, nothing changes.
pub fn change<R: Owned, E>(apply: pure fn(edit Relay, MonotonicTime) -> R fails E) -> R fails E {
  now = Clock.monotonic()
  shared_state.change(Shared, (state, tx) => {
    outcome = apply(edit state, now)
    state.outboxes.wake_recipients(edit tx)
    outcome
  })
}

pub fn has_output(client: ClientId) -> Bool {
  shared_state.read(Shared, state => state.outboxes.has_output(client))
}

pub fn Relay.take_output(edit self, client: ClientId) -> Output { @outboxes.take_output(client) }

// A client that has been told `bye` can't act, even by a line that was already on its way.
pub fn Relay.may_act(self, client: ClientId) -> Bool { not @outboxes.is_ending(client) }

pub fn Relay.refuse(edit self, client: ClientId, refusal: Refusal) {
  @outboxes.tell(client, :error(refusal))
}

// Runs when a connection ends, and is safe to repeat.
pub fn Relay.disconnect(edit self, client: ClientId) { @outboxes.remove(client) }

pub fn Relay.connect_reader(edit self, name: ReaderName) -> ClientId {
  reader = @outboxes.open()
  @outboxes.tell(reader, :welcome(name))
  reader
}

pub fn Relay.obey_reader(edit self, reader: ClientId, command: ReaderCommand) {
  match command {
    :quit => @outboxes.tell(reader, :bye(:quit))
  }
}
