// The state that all connections share, and what each command does to it.
import shared_state { SharedState, Table, Visitor }
import ./agent { Policy }
import ./board
import ./chat { is_report_of }
import ./desk { Desk, Target }
import ./outboxes { ClientId, Outboxes, Output }
import ./protocol {
  AgentCommand, Farewell, Notice, ReaderCommand, ReaderName, Refusal, SupervisorCommand,
}
import ./scorecard { Outcome, Scorecard }
import ./transcript { Line, Transcript }

pub shared port Shared = SharedState<Relay>

// One change gives at most this many readers a new agent, so that in a rush its draft stays small
// and other clients are soon served. It's enough for an agent to take 50 passed chats, and for the
// line to fill the room that they leave.
const max_placed = 100

pub type Role = reader | agent(name: Text) | supervisor

type Reader { name: ReaderName, transcript: Transcript = Transcript() }

pub type Relay {
  desk: Desk,
  readers: Table<ClientId, Reader> = Table(),
  agent_clients: Table<Text, ClientId> = Table(),
  scorecards: Table<Text, Scorecard> = Table(),  // for each agent who has ever signed in
  supervisors: List<ClientId> = [],
  outboxes: Outboxes = Outboxes(),
}
  // A connection belongs to one person, so what's meant for one can't reach another.
  claim every id: ClientId {
    if @readers.has(id) { id <= @outboxes.last_id }
  }
  claim every id in @supervisors { id <= @outboxes.last_id and not @readers.has(id) }
  claim every name: Text {
    if @agent_clients.get(name) is some(id) {
      id <= @outboxes.last_id
        and not @readers.has(id)
        and not @supervisors.has(id)
        and every other: Text { other == name or @agent_clients.get(other) != id }
    }
  }

  // A reader who is connected is in the line or in a chat, and one who has left isn't.
  claim every id: ClientId { @readers.has(id) == @desk.has_reader(id) }

  // Only an agent who is signed in can have a chat.
  claim every name: Text {
    if @desk.agents.has(name) { @agent_clients.has(name) }
  }

  // No step leaves an agent with a new reader unless it leaves her working.
  claim every pub method {
    every id: ClientId { @stays_or_goes_to_worker(old self, id) }
  }

  // A chat's lines change only by a command, or as its reader's connection ends.
  claim every pub method except [obey_reader, obey_agent, disconnect] {
    every id: ClientId { @keeps_chat(old self, id) }
  }

  // Only a command of her own sets an agent working.
  claim every pub method except [obey_agent] {
    every name: Text {
      if @desk.is_working(name) { (old @desk).is_working(name) }
    }
  }

  // Only a reader's leaving or moving makes an agent away, and each of these claims just when.
  claim every pub method except [
    connect_reader,
    connect_agent,
    obey_reader,
    obey_agent,
    obey_supervisor,
    disconnect,
    look_for_room,
  ] { @sends_nobody_away(old self) }

  // These are the only ways for a wait to end, and each claims to report it.
  claim every pub method except [
    connect_reader,
    connect_agent,
    obey_reader,
    obey_agent,
    obey_supervisor,
    disconnect,
    look_for_room,
  ] {
    every id: ClientId { @keeps_wait(old self, id) }
  }

  // Only the staff's commands add a pass, and each of these claims which.
  claim every pub method except [obey_agent, obey_supervisor] {
    every id: ClientId { @adds_no_pass(old self, id) }
  }

  // A supervisor is one until her connection ends.
  claim every pub method except [disconnect] {
    every id in old @supervisors { @supervisors.has(id) }
  }

  // An agent's record is never wiped.
  claim every method {
    every name: Text {
      if (old @scorecards).get(name) is some(earlier) {
        @scorecards.get(name) is some(card) and card.includes(earlier)
      }
    }
  }

fn Relay.visit_tables(edit self, edit visitor: Visitor) {
  @desk.visit_tables(edit visitor)
  @readers.visit(edit visitor)
  @agent_clients.visit(edit visitor)
  @scorecards.visit(edit visitor)
  @outboxes.visit_tables(edit visitor)
}

pub fn new(policy: Policy) -> SharedState<Relay> {
  shared_state.new(Relay { desk: Desk(policy) }, Relay.visit_tables)
}

// Makes one change, and wakes the clients that it wrote to. If it fails, nothing changes.
pub fn change<R: Owned, E>(apply: pure fn(edit Relay, MonotonicTime) -> R fails E) -> R fails E {
  now = Clock.monotonic()
  shared_state.change(Shared, (state, tx) => {
    outcome = apply(edit state, now)
    state.outboxes.wake_recipients(edit tx)
    outcome
  })
}

pub fn has_output(client: ClientId) -> Bool {
  shared_state.read(Shared, state => state.outboxes.has_output(client))
}

pub fn Relay.take_output(edit self, client: ClientId) -> Output { @outboxes.take_output(client) }

pub fn Relay.client_count(self) -> Int { @outboxes.count() }

// A client that has been told `bye` can't act, even by a line that was already on its way.
pub fn Relay.may_act(self, client: ClientId) -> Bool { not @outboxes.is_ending(client) }

// Every notice goes through here, as main.stet claims.
fn Relay.tell(edit self, client: ClientId, notice: Notice) {
  proved require @may_hear(client, notice)
  claim before Outboxes.tell(_, to, said) { to == client and said == notice }

  @outboxes.tell(client, notice)
}

// Who may be told each thing, and what has to be true for it to be said.
spec fn Relay.may_hear(self, client: ClientId, notice: Notice) -> Bool {
  match notice {
    :from_reader(chat, text) => @is_agent_of(client, chat)
      and @lines_of(chat).last() == Line { from: :reader, text }
    :earlier(chat, line) => @is_agent_of(client, chat) and @lines_of(chat).has(line)
    :open(chat, name) =>
      @is_agent_of(client, chat) and @readers.get(chat)?.name == name and @outboxes.keeps_up(client)
    :from_agent(name, text) => @desk.agent_of.get(client) == name
      and @lines_of(client).last() == Line { from: :agent, text }
    :agent(name) => @desk.agent_of.get(client) == name
    :waiting(place) => place >= 1 and @desk.line.get(place - 1) == client
    :wait_ended(_, name, chat, _) => @supervisors.has(client) and @desk.agent_of.get(chat) == name
    :passed(chat, to) => @desk.agent_of.get(chat) == to
    :moved(_, chat, to) => @supervisors.has(client) and @desk.agent_of.get(chat) == to
    :passing(chat, target) => @desk.passes.get(chat) == target
    :kept(chat) => not @desk.passes.has(chat)
    :board(rows) => any now: MonotonicTime { rows == board.rows(@desk, @scorecards, now) }
    :welcome(_) | :error(_) | :bye(_) | :shift(_) | :shift_over | :closed(_) => true
  }
}

spec fn was_told(client: ClientId, notice: Notice) -> Bool {
  Outboxes.tell(client: client, notice: notice) called
}

spec fn Relay.is_agent_of(self, client: ClientId, chat: ClientId) -> Bool {
  @desk.agent_of.get(chat) is some(name) and @agent_clients.get(name) == client
}

spec fn Relay.lines_of(self, chat: ClientId) -> [Line] {
  if @readers.get(chat) is some(reader) { reader.transcript.lines } else { [] }
}

// Whether the reader hasn't been dismissed, and nothing has been said in his chat.
spec fn Relay.keeps_chat(self, earlier: Relay, chat: ClientId) -> Bool {
  (@readers.has(chat) or not earlier.readers.has(chat))
    and @lines_of(chat) == earlier.lines_of(chat)
}

// Whether the chat, if it was open, still has the same agent, or one to whom it counted as passed.
spec fn Relay.keeps_agent_unless_passed(self, earlier: Relay, chat: ClientId) -> Bool {
  was = earlier.desk.agent_of.get(chat) else return true
  name = @desk.agent_of.get(chat) else return false
  name == was
    or (earlier.desk.passes.get(chat) is some(target) and target.includes(name))
    or (@desk.is_away(was) and earlier.desk.wait_of(chat) is not none)
}

spec fn Relay.ends_no_chat(self, earlier: Relay) -> Bool {
  every id: ClientId { @desk.agent_of.has(id) or not earlier.desk.agent_of.has(id) }
}

// Whether the chat has no pass that it didn't have before.
spec fn Relay.adds_no_pass(self, earlier: Relay, chat: ClientId) -> Bool {
  not @desk.passes.has(chat) or @desk.passes.get(chat) == earlier.desk.passes.get(chat)
}

// Whether the chat's agent, if it has a new one, is working.
spec fn Relay.stays_or_goes_to_worker(self, earlier: Relay, chat: ClientId) -> Bool {
  name = @desk.agent_of.get(chat) else return true
  earlier.desk.agent_of.get(chat) == name or @desk.is_working(name)
}

// Whether her last command is as it was, and so is her shift unless she's now away.
spec fn Relay.keeps_shift_unless_away(self, earlier: Relay, name: Text) -> Bool {
  @desk.agents.get(name)?.last_command == earlier.desk.agents.get(name)?.last_command
    and (@desk.is_away(name)
      or @desk.agents.get(name)?.shift == earlier.desk.agents.get(name)?.shift)
}

spec fn Relay.sends_nobody_away(self, earlier: Relay) -> Bool {
  every name: Text {
    if @desk.is_away(name) { earlier.desk.is_away(name) }
  }
}

// Whether she has become away if a reader left her while she seemed absent, and not otherwise.
spec fn Relay.heeds_absence(self, earlier: Relay, name: Text, now: MonotonicTime) -> Bool {
  @desk.is_away(name)
    == (earlier.desk.is_away(name) or any id: ClientId {
      earlier.desk.seems_absent(name, id, now) and @desk.agent_of.get(id) != name
    })
}

spec fn Relay.adds_line(self, earlier: Relay, chat: ClientId, line: Line) -> Bool {
  @lines_of(chat) == earlier.lines_of(chat).last_items(49) + [line]
}

// Whether the agent's line has been kept, and passed to its reader.
spec fn Relay.carries(self, earlier: Relay, name: Str, chat: ClientId, text: Str) -> Bool {
  @adds_line(earlier, chat, Line { from: :agent, text }) and was_told(chat, :from_agent(name, text))
}

pub fn Relay.refuse(edit self, client: ClientId, refusal: Refusal) {
  @tell(client, :error(refusal))
}

// Runs when a connection ends, and is safe to repeat.
pub fn Relay.disconnect(edit self, client: ClientId, role: Role, now: MonotonicTime) {
  claim every id: ClientId { id == client or @keeps_chat(old self, id) }
  claim every id in old @supervisors { id == client or @supervisors.has(id) }
  claim every id: ClientId { @keeps_or_reports_wait(old self, id, now) }

  // Whoever had this connection is gone, and no other agent is signed out.
  claim if role is :reader { not @readers.has(client) }
  claim every name: Text {
    hers = (old @agent_clients).get(name)
    @agent_clients.get(name) == if role == :agent(name) and hers == client { none } else { hers }
  }

  claim every name: Text {
    not @agent_clients.has(name) or @heeds_absence(old self, name, now)
  }

  match role {
    :reader => if @readers.has(client) { @dismiss_reader(client, :quit, now) }
    :agent(name) => if @agent_clients.get(name) == client { @dismiss_agent(name, :quit, now) }
    :supervisor => @supervisors.retain(other => other != client)
  }

  @outboxes.remove(client)
}

// Moves passed chats, and takes from the line whenever none can move, until neither is possible.
// Returns false if it stopped at `max_placed`, and then the relay's regular look does the rest.
pub fn Relay.look_for_room(edit self, now: MonotonicTime) -> ignorable Bool {
  claim every id: ClientId { @stays_or_goes_to_worker(old self, id) }
  claim every id: ClientId { @keeps_agent_unless_passed(old self, id) }
  claim every id: ClientId { @keeps_or_reports_wait(old self, id, now) }
  claim every id: ClientId { @adds_no_pass(old self, id) }
  claim every name: Text { @heeds_absence(old self, name, now) }
  claim every name: Text { @keeps_shift_unless_away(old self, name) }

  claim Relay.place_one.calls.size <= 100
  claim if result { @is_settled(now) } else { Relay.place_one.calls.size == 100 }

  for _ in 0..max_placed {
    // A chat is as it was, or has gone to an agent who won't lose it before this ends.
    invariant every id: ClientId {
      @desk.keeps_place(old @desk, id) or @is_placed(old self, id, now)
    }

    invariant every id: ClientId {
      @desk.keeps_place(old @desk, id) or (old self).is_reported(:unanswered, id, now)
    }

    invariant every id: ClientId { @adds_no_pass(old self, id) }
    invariant every name: Text { @keeps_shift_unless_away(old self, name) }
    invariant every name: Text { @heeds_absence(old self, name, now) }
    invariant every id: ClientId { @keeps_agent_unless_passed(old self, id) }

    if @place_one(now) is none { return true }
  }

  false
}

// Returns the reader who was given a new agent, if anyone could be.
fn Relay.place_one(edit self, now: MonotonicTime) -> ClientId? {
  claim if result is none { @is_settled(now) }
  claim if result is some(reader) {
    @is_placed(old self, reader, now) and (old self).is_reported(:unanswered, reader, now)
  }

  claim every name: Text {
    if (old @desk).is_present(name, now) { @desk.is_present(name, now) }
  }

  claim every id: ClientId { id == result or @desk.keeps_place(old @desk, id) }
  claim every id: ClientId { @keeps_agent_unless_passed(old self, id) }
  claim every id: ClientId { @adds_no_pass(old self, id) }
  claim every name: Text { @keeps_shift_unless_away(old self, name) }
  claim every name: Text {
    @desk.is_away(name)
      == ((old @desk).is_away(name)
        or (result is some(reader) and (old @desk).seems_absent(name, reader, now)))
  }

  behind = @agents_behind()
  if @desk.next_move(behind, now) is some(move) {
    @move_chat(move.reader, move.agent, now)
    return move.reader
  }

  made = try @desk.assign_next(behind, now)
  @introduce(made.reader, made.agent)
  made.reader
}

// Whether the reader has a new agent, and no reason to move on from her.
spec fn Relay.is_placed(self, earlier: Relay, reader: ClientId, now: MonotonicTime) -> Bool {
  @desk.agent_of.get(reader) is some(name)
    and earlier.desk.agent_of.get(reader) != name
    and @desk.is_present(name, now)
    and not @desk.passes.has(reader)
}

// Whether no passed chat could move, and no agent has room for a reader in the line.
spec fn Relay.is_settled(self, now: MonotonicTime) -> Bool {
  opaque
  every name: Text {
    if @desk.agents.get(name) is some(one) and not @is_behind(name) {
      (@desk.line.is_empty() or not one.has_room(@desk.policy.reader_turn, @desk.policy, now))
        and every id: ClientId { not @desk.could_take(name, id, now) }
    }
  }
}

fn Relay.introduce(edit self, reader: ClientId, name: Str) {
  proved require @desk.agent_of.get(reader) == name and not @is_behind(name)

  agent = @agent_clients.at(name)
  @tell(agent, :open(reader, @readers.at(reader).name))
  @tell(reader, :agent(name))

  // Going by index saves copying the transcript.
  for at in 0..@readers.at(reader).transcript.lines.size {
    @tell(agent, :earlier(reader, @readers.at(reader).transcript.lines[at]))
  }
}

// They get nobody until they catch up, or readers who came and went could fill their outboxes.
fn Relay.agents_behind(self) -> List<Text> {
  claim every name: Text { result.has(name) == @is_behind(name) }

  @agent_clients.keys_where((_, client) => not @outboxes.keeps_up(client))
}

spec fn Relay.is_behind(self, name: Text) -> Bool {
  @agent_clients.get(name) is some(client) and not @outboxes.keeps_up(client)
}

// Readers

pub fn Relay.connect_reader(edit self, name: ReaderName, now: MonotonicTime) -> ClientId {
  // The line goes by number, and his is later than everyone's who dialed in before him.
  claim @readers.has(result)
  claim every id: ClientId {
    if (old @readers).has(id) { id < result }
  }

  claim every id: ClientId { @keeps_or_reports_wait(old self, id, now) }
  claim every agent: Text { @heeds_absence(old self, agent, now) }

  reader = @outboxes.open()
  @readers.put(reader, Reader { name })
  @desk.add_reader(reader)
  @tell(reader, :welcome(name))
  @tell_place(reader)

  // If others are ahead of him, there was no room a moment ago, and looking again is costly.
  if @desk.line.size == 1 { @look_for_room(now) }
  reader
}

pub fn Relay.obey_reader(edit self, reader: ClientId, command: ReaderCommand, now: MonotonicTime) {
  claim every id: ClientId { id == reader or @keeps_chat(old self, id) }
  claim every id: ClientId { @keeps_or_reports_wait(old self, id, now) }

  // What he says is kept, and is passed to his agent if he has one.
  claim if succeeds and command is :say(text) {
    @adds_line(old self, reader, Line { from: :reader, text })
  }

  claim if succeeds and command is :say(text) and @desk.agent_of.get(reader) is some(name) {
    @agent_clients.get(name) is some(client) and was_told(client, :from_reader(reader, text))
  }

  // In a chat, his wait runs from his first unanswered line.
  claim if succeeds and command is :say(_) and @desk.agent_of.has(reader) {
    if (old @desk).wait_of(reader) is some(wait) {
      @desk.wait_of(reader) == wait
    } else {
      @desk.has_fresh_wait(reader, carried_from: none, now)
    }
  }

  claim if command is :quit {
    not @readers.has(reader) and every name: Text { @heeds_absence(old self, name, now) }
  } else {
    @sends_nobody_away(old self)
  }

  // He's refused only after 50 unanswered lines.
  claim if fails {
    lines = (old self).lines_of(reader)
    lines.size == 50 and every line in lines { line.from is :reader }
  }

  match command {
    :say(text) => @carry_from_reader(reader, text, now)
    :quit => @dismiss_reader(reader, :quit, now)
  }
}

fn Relay.carry_from_reader(edit self, reader: ClientId, text: Str, now: MonotonicTime) {
  if not @readers.at_to_edit(reader).transcript.add_from_reader(text) {
    fail Refusal.wait_for_reply
  }

  // If he's still in the line, his agent will get this from the transcript.
  name: Text = @desk.agent_of.get(reader) else return
  @desk.reader_wrote(reader, now)
  @tell_agent(name, :from_reader(reader, text))
}

fn Relay.tell_place(edit self, reader: ClientId) {
  ahead = @desk.line.find(reader) else panic("he has just joined the line")
  @tell(reader, :waiting(ahead + 1))
}

fn Relay.dismiss_reader(edit self, reader: ClientId, farewell: Farewell, now: MonotonicTime) {
  claim not @readers.has(reader)
  claim every name: Text {
    if farewell is :quit or not (old @desk).seems_absent(name, reader, now) {
      @heeds_absence(old self, name, now)
    }
  }

  claim every name: Text { @keeps_shift_unless_away(old self, name) }

  claim every name: Text {
    if @desk.is_working(name) { (old @desk).is_working(name) }
  }

  claim every id: ClientId { id == reader or @keeps_chat(old self, id) }
  claim every id: ClientId { id == reader or @keeps_agent_unless_passed(old self, id) }
  claim every id: ClientId { @stays_or_goes_to_worker(old self, id) }
  claim every id: ClientId { @keeps_or_reports_wait(old self, id, now) }
  claim every id: ClientId { @adds_no_pass(old self, id) }

  his_agent: Text? = @desk.agent_of.get(reader)
  if his_agent is some(name) { @report_wait(:unanswered, name, reader, now) }
  went_away = farewell is :quit and @desk.mark_away_if_absent(reader, now)
  @desk.remove_reader(reader, now)
  @readers.remove(reader)
  @tell(reader, :bye(farewell))

  name = his_agent else return
  @tell_agent(name, :closed(reader))
  @follow_up_lost_chat(name, went_away)
  prove every id: ClientId { id == reader or @desk.keeps_place(old @desk, id) }
  prove every id: ClientId { @adds_no_pass(old self, id) }
  prove every other: Text { @keeps_shift_unless_away(old self, other) }
  @look_for_room(now)
}

// Agents

// A second connection replaces her first, which may have died without the relay noticing.
pub fn Relay.connect_agent(edit self, name: Str, now: MonotonicTime) -> ClientId {
  claim every id: ClientId { @keeps_or_reports_wait(old self, id, now) }

  // No chat can go back to her from before she signed in.
  claim every id: ClientId { @desk.came_from.get(id) != name }

  claim not @desk.is_away(name)
  claim every other: Text { other == name or @heeds_absence(old self, other, now) }

  if @agent_clients.has(name) { @dismiss_agent(name, :replaced, now) }
  client = @outboxes.open()
  @agent_clients.put(name, client)
  @desk.add_agent(name, now)
  if not @scorecards.has(name) { @scorecards.put(name, Scorecard()) }
  @tell(client, :welcome(name))
  client
}

pub fn Relay.obey_agent(edit self, name: Str, command: AgentCommand, now: MonotonicTime) {
  // She can act on any chat of her own, and no other. The refusal gives nothing away. In a chat of
  // hers, only a nudge to a waiting reader, or a pass or `back` to an unavailable agent, is
  // refused.
  claim if chat_named(command) is some(chat) and (old @desk).agent_of.get(chat) != name {
    fails Refusal.no_such_chat
  } else if command is :nudge(chat, _) and (old @desk).wait_of(chat) is not none {
    fails Refusal.reply_first
  } else if command is :back(chat) and (old self).back_to(chat, now) is none {
    fails Refusal.not_available
  } else if command is :pass(chat, target) and (old self).is_unavailable(target, chat) {
    fails Refusal.not_available
  } else {
    succeeds
  }

  claim if fails { identical(self, old self) }
  claim every id: ClientId { id == chat_named(command) or @keeps_chat(old self, id) }
  claim every id: ClientId {
    (old @desk).agent_of.get(id) == name or @keeps_agent_unless_passed(old self, id)
  }

  // What she says is kept, and is passed to its reader.
  claim if succeeds and command is :say(chat, text) | :nudge(chat, text) {
    @carries(old self, name, chat, text)
  }

  // Her `say` ends its reader's wait, and no wait ends unreported.
  claim if succeeds and command is :say(chat, _) { @desk.wait_of(chat) is none }
  claim every id: ClientId {
    outcome: Outcome = if command is :say(_, _) { :replied } else { :unanswered }
    @keeps_wait(old self, id) or (old self).is_reported(outcome, id, now)
  }

  // A nudge never ends a wait, or changes a projection.
  claim if command is :nudge(_, _) {
    every id: ClientId { @desk.wait_of(id) == (old @desk).wait_of(id) }
  }

  claim if command is :nudge(_, _) { @desk.keeps_projections(old @desk) }

  claim if succeeds and command is :close(chat) { not @readers.has(chat) }
  claim if command is :quit { not @agent_clients.has(name) }

  // Only `pass` adds a pass, and just the one that it names. `keep` withdraws it.
  claim every id: ClientId {
    @adds_no_pass(old self, id)
      or (@desk.passes.get(id) is some(target) and command == :pass(id, target))
  }

  claim if succeeds and command is :keep(chat) { not @desk.passes.has(chat) }

  // A pass never leaves a reader without an agent.
  claim if command is :pass(_, _) | :keep(_) | :back(_) { @ends_no_chat(old self) }

  // `back` leaves the chat with the agent it last came from, and with no pass.
  claim if succeeds and command is :back(chat) {
    @desk.agent_of.get(chat) == (old @desk).came_from.get(chat) and not @desk.passes.has(chat)
  }

  // A move that follows her command can make a colleague away, but never her.
  claim every other: Text { other == name or @heeds_absence(old self, other, now) }
  claim if @desk.is_away(name) { (old @desk).is_away(name) }

  // Any command that's accepted shows that she's there.
  claim if succeeds and command is not :quit { @desk.agents.get(name)?.last_command == now }

  // Only `ready` sets her working, and `finish` stops her.
  claim if command is :ready { @desk.is_working(name) }
  claim if command is :finish { not @desk.is_working(name) }
  claim every other: Text {
    if @desk.is_working(other) {
      (old @desk).is_working(other) or (other == name and command is :ready)
    }
  }

  @check_command(name, command, now)
  @desk.note_command(name, now)  // This comes first, or a move that she causes could make her away.
  prove every other: Text {
    every id: ClientId {
      @desk.seems_absent(other, id, now)
        == (other != name and (old @desk).seems_absent(other, id, now))
    }
  }

  match command {
    :ready => {
      @desk.start_shift(name)
      @tell_agent(name, :shift(:working))
      @look_for_room(now)
    }
    :finish => {
      @desk.finish_shift(name)
      @tell_agent(name, :shift(:finishing))
      @tell_if_shift_is_over(name)
      @lapse_passes_to(name)
    }
    :say(chat, text) => @carry_from_agent(name, chat, text, now)
    :nudge(chat, text) => @carry_nudge(name, chat, text)
    :close(chat) => @dismiss_reader(chat, :closed, now)
    :pass(chat, target) => {
      @pass_chat(chat, target)
      @look_for_room(now)
    }
    :keep(chat) => @keep_chat(chat)
    :back(chat) => {
      @move_chat(chat, @back_to(chat, now) else panic("it was just checked"), now)
      @look_for_room(now)
    }
    :quit => @dismiss_agent(name, :quit, now)
  }
}

fn Relay.check_command(self, name: Str, command: AgentCommand, now: MonotonicTime) {
  match command {
    :ready | :finish | :quit => {}
    :say(chat, _) | :close(chat) | :keep(chat) => @check_is_hers(name, chat)
    :nudge(chat, _) => {
      @check_is_hers(name, chat)
      if @desk.agents.at(name).delay_of(chat, now) is not none { fail Refusal.reply_first }
    }
    :pass(chat, target) => {
      @check_is_hers(name, chat)
      @check_target(chat, target)
    }
    :back(chat) => {
      @check_is_hers(name, chat)
      if @back_to(chat, now) is none { fail Refusal.not_available }
    }
  }
}

spec fn chat_named(command: AgentCommand) -> ClientId? {
  match command {
    :say(chat, _) | :nudge(chat, _) | :close(chat) | :pass(chat, _) | :keep(chat) | :back(chat) =>
      chat
    :ready | :finish | :quit => none
  }
}

fn Relay.carry_from_agent(edit self, name: Str, reader: ClientId, text: Str, now: MonotonicTime) {
  proved require @desk.agent_of.get(reader) == name

  claim @carries(old self, name, reader, text) and @desk.wait_of(reader) is none
  claim every id: ClientId { id == reader or @keeps_chat(old self, id) }
  claim every id: ClientId {
    @keeps_wait(old self, id) or (old self).is_reported(:replied, id, now)
  }

  claim @desk.keeps_shifts(old @desk)

  @readers.at_to_edit(reader).transcript.add_from_agent(text)
  @report_wait(:replied, name, reader, now)
  @desk.agent_wrote_to(reader, now)
  @tell(reader, :from_agent(name, text))
}

// A nudge is no part of a turn, so it ends no wait and isn't measured.
fn Relay.carry_nudge(edit self, name: Str, reader: ClientId, text: Str) {
  proved require @desk.agent_of.get(reader) == name

  claim @carries(old self, name, reader, text)
  claim every id: ClientId { id == reader or @keeps_chat(old self, id) }

  @readers.at_to_edit(reader).transcript.add_from_agent(text)
  @tell(reader, :from_agent(name, text))
}

fn Relay.check_is_hers(self, name: Str, chat: ClientId) {
  if @desk.agent_of.get(chat) != name { fail Refusal.no_such_chat }
}

fn Relay.tell_agent(edit self, name: Str, notice: Notice) {
  proved require if @agent_clients.get(name) is some(client) { @may_hear(client, notice) }

  @tell(@agent_clients.at(name), notice)
}

// Call it straight after she's told that a chat has closed or moved.
fn Relay.follow_up_lost_chat(edit self, name: Str, went_away: Bool) {
  if not went_away { return @tell_if_shift_is_over(name) }
  @tell_agent(name, :shift(:away))
  @lapse_passes_to(name)
}

fn Relay.tell_if_shift_is_over(edit self, name: Str) {
  agent = @desk.agents.at(name)
  if agent.shift is :finishing and agent.chats.is_empty() { @tell_agent(name, :shift_over) }
}

fn Relay.dismiss_agent(edit self, name: Str, farewell: Farewell, now: MonotonicTime) {
  claim not @agent_clients.has(name)
  claim every other: Text {
    other == name or @agent_clients.get(other) == (old @agent_clients).get(other)
  }

  claim every other: Text { other == name or @heeds_absence(old self, other, now) }
  claim every other: Text {
    if @desk.is_working(other) { (old @desk).is_working(other) }
  }

  claim every id: ClientId { @keeps_chat(old self, id) }
  claim every id: ClientId { @stays_or_goes_to_worker(old self, id) }
  claim every id: ClientId {
    (old @desk).agent_of.get(id) == name or @keeps_agent_unless_passed(old self, id)
  }

  claim every id: ClientId { @keeps_or_reports_wait(old self, id, now) }
  claim every id: ClientId { @adds_no_pass(old self, id) }

  stranded = @desk.agents.at(name).chats.map(chat => chat.reader)
  prove every id: ClientId { stranded.has(id) == (@desk.agent_of.get(id) == name) }
  for at, reader in stranded {
    invariant every id in stranded[..at] { (old self).is_reported(:unanswered, id, now) }

    @report_wait(:unanswered, name, reader, now)
  }

  @desk.remove_agent(name, now)
  @tell_agent(name, :bye(farewell))
  @agent_clients.remove(name)
  for reader in stranded { @tell_place(reader) }
  @lapse_passes_to(name)
  @look_for_room(now)
}

// Supervisors

pub fn Relay.connect_supervisor(edit self, name: Str) -> ClientId {
  claim @supervisors == old @supervisors + [result]

  client = @outboxes.open()
  @supervisors.push(client)
  @tell(client, :welcome(name))
  client
}

pub fn Relay.obey_supervisor(
  edit self,
  client: ClientId,
  command: SupervisorCommand,
  now: MonotonicTime,
) {
  // She can pass or keep any open chat, and a refusal changes nothing.
  claim if command is :pass(chat, _) | :keep(chat) and not (old @desk).agent_of.has(chat) {
    fails Refusal.no_such_chat
  } else if command is :pass(chat, target) and (old self).is_unavailable(target, chat) {
    fails Refusal.not_available
  } else {
    succeeds
  }

  claim if fails { identical(self, old self) }
  claim every id: ClientId { @keeps_or_reports_wait(old self, id, now) }

  // Only `pass` adds a pass, and just the one that it names. `keep` withdraws it.
  claim every id: ClientId {
    @adds_no_pass(old self, id)
      or (@desk.passes.get(id) is some(target) and command == :pass(id, target))
  }

  claim if succeeds and command is :keep(chat) { not @desk.passes.has(chat) }

  // A pass never leaves a reader without an agent.
  claim @ends_no_chat(old self)

  // Her commands aren't an agent's, so they don't show that anyone is there.
  claim every name: Text { @heeds_absence(old self, name, now) }
  claim every name: Text { @keeps_shift_unless_away(old self, name) }

  match command {
    :board => @show_board(client, now)
    :pass(chat, target) => {
      @check_is_open(chat)
      @check_target(chat, target)
      @pass_chat(chat, target)
      @tell(client, :passing(chat, target))
      @look_for_room(now)
    }
    :keep(chat) => {
      @check_is_open(chat)
      @keep_chat(chat)
      @tell(client, :kept(chat))
    }
    :quit => @tell(client, :bye(:quit))
  }
}

fn Relay.show_board(edit self, client: ClientId, now: MonotonicTime) {
  // The board is made without the readers' table, which holds all that was said.
  claim before Outboxes.tell(_, to, notice) {
    to == client and notice is :board(rows) and rows == board.rows(old @desk, old @scorecards, now)
  }

  @tell(client, :board(board.rows(@desk, @scorecards, now)))
}

fn Relay.check_is_open(self, chat: ClientId) {
  if not @desk.agent_of.has(chat) { fail Refusal.no_such_chat }
}

// Reports the reader's wait for a reply, if he has one. Call it just before that wait is ended.
fn Relay.report_wait(edit self, outcome: Outcome, name: Str, reader: ClientId, now: MonotonicTime) {
  proved require @desk.agent_of.get(reader) == name

  claim before Outboxes.tell(_, _, notice) {
    notice is :wait_ended(_, _, chat, delay) and is_report_of(delay, (old @desk).wait_of(chat), now)
  }

  // Her record gets the same figures, and they're judged by the desk's own limit.
  claim before Scorecard.record(_, _, delay, limit) {
    is_report_of(delay, (old @desk).wait_of(reader), now) and limit == (old @desk).policy.limit
  }

  claim (old self).is_reported(outcome, reader, now)

  delay = @desk.agents.at(name).delay_of(reader, now) else return
  @scorecards.at_to_edit(name).record(outcome, delay, @desk.policy.limit)
  for client in copy @supervisors { @tell(client, :wait_ended(outcome, name, reader, delay)) }
}

// Whether every supervisor has been told of the reader's wait, if he has one, as ending now.
spec fn Relay.is_reported(self, outcome: Outcome, reader: ClientId, now: MonotonicTime) -> Bool {
  if @desk.agent_of.get(reader) is some(name) and @desk.wait_of(reader) is some(wait) {
    delay = wait.report(now)
    every client in @supervisors { was_told(client, :wait_ended(outcome, name, reader, delay)) }
  } else {
    true
  }
}

// Whether the reader's wait, if he had one, goes on as it was.
spec fn Relay.keeps_wait(self, earlier: Relay, reader: ClientId) -> Bool {
  earlier.desk.wait_of(reader) is none or @desk.wait_of(reader) == earlier.desk.wait_of(reader)
}

spec fn Relay.keeps_or_reports_wait(
  self,
  earlier: Relay,
  reader: ClientId,
  now: MonotonicTime,
) -> Bool {
  @keeps_wait(earlier, reader) or earlier.is_reported(:unanswered, reader, now)
}

// Passes

fn Relay.check_target(self, chat: ClientId, target: Target) {
  :agent(name) = target else return
  if not @desk.is_working(name) or @desk.agent_of.get(chat) == name { fail Refusal.not_available }
}

spec fn Relay.is_unavailable(self, target: Target, chat: ClientId) -> Bool {
  target is :agent(name) and (not @desk.is_working(name) or @desk.agent_of.get(chat) == name)
}

fn Relay.pass_chat(edit self, chat: ClientId, target: Target) {
  claim @desk.passes.get(chat) == target
  claim every id: ClientId { id == chat or @adds_no_pass(old self, id) }

  @desk.pass(chat, target)
  @tell_agent(@desk.agent_of.at(chat), :passing(chat, target))
}

fn Relay.keep_chat(edit self, chat: ClientId) {
  claim not @desk.passes.has(chat)
  claim every id: ClientId {
    id == chat or @desk.passes.get(id) == (old @desk).passes.get(id)
  }

  @desk.keep(chat)
  @tell_agent(@desk.agent_of.at(chat), :kept(chat))
}

// Call it whenever the agent has stopped working.
fn Relay.lapse_passes_to(edit self, name: Str) {
  claim every id: ClientId {
    asked = (old @desk).passes.get(id)
    if asked == :agent(name) { not @desk.passes.has(id) } else { @desk.passes.get(id) == asked }
  }

  lapsed = @desk.passes_to(name)
  for at, chat in lapsed {
    invariant every id: ClientId {
      if lapsed[..at].has(id) {
        not @desk.passes.has(id)
      } else {
        @desk.passes.get(id) == (old @desk).passes.get(id)
      }
    }

    @keep_chat(chat)

    // Without this step, the proof needs the longer search.
    prove every id: ClientId {
      lapsed[..at + 1].has(id) == (lapsed[..at].has(id) or id == chat)
    }
  }
}

// Whom `back` would send the chat to. Like any move, it needs an agent who can take him now.
fn Relay.back_to(self, chat: ClientId, now: MonotonicTime) -> Text? {
  claim every name: Text {
    (result == name) == (@desk.could_take_back(name, chat, now) and not @is_behind(name))
  }

  name = try @desk.previous_agent_with_room(chat, now)
  if @outboxes.keeps_up(@agent_clients.at(name)) { name } else { none }
}

fn Relay.move_chat(edit self, reader: ClientId, to: Str, now: MonotonicTime) {
  proved require @desk.could_take(to, reader, now) or @desk.could_take_back(to, reader, now)
  proved require not @is_behind(to)

  claim @desk.agent_of.get(reader) == to and not @desk.passes.has(reader)
  claim @desk.is_present(to, now)
  claim (old self).is_reported(:unanswered, reader, now)
  claim every id: ClientId { id == reader or @desk.keeps_place(old @desk, id) }
  claim every id: ClientId { @adds_no_pass(old self, id) }
  claim every name: Text { @keeps_shift_unless_away(old self, name) }
  claim every name: Text {
    @desk.is_away(name)
      == ((old @desk).is_away(name) or (old @desk).seems_absent(name, reader, now))
  }

  from: Text = @desk.agent_of.at(reader)
  @report_wait(:unanswered, from, reader, now)
  went_away = @desk.mark_away_if_absent(reader, now)
  @desk.move_chat(reader, to, now)
  @introduce(reader, to)
  for client in copy @supervisors { @tell(client, :moved(from, reader, to)) }
  @tell_agent(from, :passed(reader, to))
  @follow_up_lost_chat(from, went_away)
}
