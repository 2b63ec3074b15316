// The state that all connections share. Its parts, in relay/, say what each command does to it.
import shared_state { SharedState, Table, Visitor }
import tasks
import ./agent { Policy }
import ./board
import ./chat { is_report_of }
import ./desk { Desk, Target }
import ./outboxes { ClientId, Outboxes, Output }
import ./protocol {
  AgentCommand, Farewell, Notice, ReaderCommand, ReaderName, Refusal, SupervisorCommand,
}
import ./scorecard { Outcome, Scorecard }
import ./transcript { Line, Transcript }

part relay/readers, relay/agents, relay/supervisors
part relay/passes, relay/room, relay/waits, relay/specs

pub shared port Shared = SharedState<Relay>

pub type Role = reader | agent(name: Text) | supervisor

type Reader { name: ReaderName, transcript: Transcript = Transcript() }

pub type Relay {
  desk: Desk,
  readers: Table<ClientId, Reader> = Table(),
  agent_clients: Table<Text, ClientId> = Table(),
  scorecards: Table<Text, Scorecard> = Table(),  // for each agent who has ever signed in
  supervisors: List<ClientId> = [],
  outboxes: Outboxes = Outboxes(),
}
  // A connection belongs to one person, so what's meant for one can't reach another.
  claim every id: ClientId {
    if @readers.has(id) { id <= @outboxes.last_id }
  }
  claim every id in @supervisors { id <= @outboxes.last_id and not @readers.has(id) }
  claim every name: Text {
    if @agent_clients.get(name) is some(id) {
      id <= @outboxes.last_id
        and not @readers.has(id)
        and not @supervisors.has(id)
        and every other: Text { other == name or @agent_clients.get(other) != id }
    }
  }

  // A reader who is connected is in the line or in a chat, and one who has left isn't.
  claim every id: ClientId { @readers.has(id) == @desk.has_reader(id) }

  // Only an agent who is signed in can have a chat.
  claim every name: Text {
    if @desk.agents.has(name) { @agent_clients.has(name) }
  }

  // The claims on `pub` methods don't bind the private helpers. So a long helper makes some of them
  // again for itself, and its callers' proofs use that.

  // No change leaves an agent with a new reader unless it leaves her working.
  claim every pub method {
    every id: ClientId { @stays_or_goes_to_worker(old self, id) }
  }

  // A chat's lines change only by a command, or as its reader's connection ends.
  claim every pub method except [obey_reader, obey_agent, disconnect] {
    every id: ClientId { @keeps_chat(old self, id) }
  }

  // Only a command of her own sets an agent working.
  claim every pub method except [obey_agent] {
    every name: Text {
      if @desk.is_working(name) { (old @desk).is_working(name) }
    }
  }

  // The methods that can move a chat each claim just when an agent becomes away, and that they
  // report any wait that they end. The others make nobody away and end no wait. Today those are
  // just `take_output`, `refuse` and `connect_supervisor`.
  claim every pub method except [
    connect_reader,
    connect_agent,
    obey_reader,
    obey_agent,
    obey_supervisor,
    disconnect,
    place_some,
  ] {
    @sends_nobody_away(old self) and every id: ClientId { @keeps_wait(old self, id) }
  }

  // Only the staff's commands add a pass, and each of these claims which.
  claim every pub method except [obey_agent, obey_supervisor] {
    every id: ClientId { @adds_no_pass(old self, id) }
  }

  // A supervisor is one until her connection ends.
  claim every pub method except [disconnect] {
    every id in old @supervisors { @supervisors.has(id) }
  }

  // An agent's record is never wiped.
  claim every method {
    every name: Text {
      if (old @scorecards).get(name) is some(earlier) {
        @scorecards.get(name) is some(card) and card.includes(earlier)
      }
    }
  }

fn Relay.visit_tables(edit self, edit visitor: Visitor) {
  @desk.visit_tables(edit visitor)
  @readers.visit(edit visitor)
  @agent_clients.visit(edit visitor)
  @scorecards.visit(edit visitor)
  @outboxes.visit_tables(edit visitor)
}

pub fn new(policy: Policy) -> SharedState<Relay> {
  shared_state.new(Relay { desk: Desk(policy) }, Relay.visit_tables)
}

// Makes one change, and wakes the clients that it wrote to. If it fails, nothing changes.
pub fn change<R: Owned, E>(apply: pure fn(edit Relay, MonotonicTime) -> R fails E) -> R fails E {
  now = Clock.monotonic()
  shared_state.change(Shared, (state, tx) => {
    outcome = apply(edit state, now)
    state.outboxes.wake_recipients(edit tx)
    outcome
  })
}

pub fn has_output(client: ClientId) -> Bool {
  shared_state.read(Shared, state => state.outboxes.has_output(client))
}

pub fn Relay.take_output(edit self, client: ClientId) -> Output { @outboxes.take_output(client) }

pub fn Relay.client_count(self) -> Int { @outboxes.count() }

// A client that has been told `bye` can't act, even by a line that was already on its way.
pub fn Relay.may_act(self, client: ClientId) -> Bool { not @outboxes.is_ending(client) }

// Every notice goes through here, as main.stet claims.
fn Relay.tell(edit self, client: ClientId, notice: Notice) {
  proved require @may_hear(client, notice)
  claim before Outboxes.tell(_, to, said) { to == client and said == notice }

  @outboxes.tell(client, notice)
}

fn Relay.tell_agent(edit self, name: Str, notice: Notice) {
  proved require if @agent_clients.get(name) is some(client) { @may_hear(client, notice) }

  @tell(@agent_clients.at(name), notice)
}

pub fn Relay.refuse(edit self, client: ClientId, refusal: Refusal) {
  @tell(client, :error(refusal))
}

// Runs when a connection ends, and is safe to repeat.
pub fn Relay.disconnect(edit self, client: ClientId, role: Role, now: MonotonicTime) {
  claim every id: ClientId { id == client or @keeps_chat(old self, id) }
  claim every id in old @supervisors { id == client or @supervisors.has(id) }
  claim every id: ClientId { @keeps_or_reports_wait(old self, id, now) }

  // Whoever had this connection is gone, and no other agent is signed out.
  claim if role is :reader { not @readers.has(client) }
  claim every name: Text {
    hers = (old @agent_clients).get(name)
    @agent_clients.get(name) == if role == :agent(name) and hers == client { none } else { hers }
  }

  claim every name: Text {
    not @agent_clients.has(name) or @heeds_absence(old self, name, now)
  }

  match role {
    :reader => if @readers.has(client) { @dismiss_reader(client, :quit, now) }
    :agent(name) => if @agent_clients.get(name) == client { @dismiss_agent(name, :quit, now) }
    :supervisor => @supervisors.retain(other => other != client)
  }

  @outboxes.remove(client)
}
