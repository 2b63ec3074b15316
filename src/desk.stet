// Who is where: the agents, the line of waiting readers, and which agent takes the next one.
// The desk can't see the outboxes, so the relay tells it which agents are `behind`.
import shared_state { Table, Visitor }
import ./agent { Agent, Policy }
import ./chat { Wait }
import ./outboxes { ClientId }
import ./pace { Pace }

// Whom a chat is passed to.
pub type Target = anyone | agent(name: Text)

pub spec fn Target.includes(self, name: Text) -> Bool { self is :anyone or self == :agent(name) }

pub type Desk {
  pub readonly policy: Policy,
  pub readonly agents: Table<Text, Agent> = Table(),
  pub readonly agent_of: Table<ClientId, Text> = Table(),  // by reader, for each open chat
  pub readonly line: List<ClientId> = [],
  pub readonly passes: Table<ClientId, Target> = Table(),   // by reader, as `pass` asked
  pub readonly came_from: Table<ClientId, Text> = Table(),  // by reader, whom he last moved from
}
  // Every open chat has exactly one agent: the one that `agent_of` names has it, and no other does.
  claim every reader: ClientId {
    every name: Text {
      (@agents.get(name) is some(one) and one.serves(reader)) == (@agent_of.get(reader) == name)
    }
  }

  // Nobody is both waiting and chatting.
  claim every reader in @line { @agent_of.get(reader) is none }

  // A pass doesn't outlive its chat.
  claim every reader: ClientId {
    if @passes.has(reader) { @agent_of.has(reader) }
  }

  // An open chat can only have come from another agent, who is still signed in.
  claim every reader: ClientId {
    if @came_from.get(reader) is some(name) {
      @agents.has(name) and @agent_of.has(reader) and @agent_of.get(reader) != name
    }
  }

  // The line is in the order that readers dialed in, since ids count up.
  claim every j in 0..@line.size {
    every i in 0..j { @line[i] < @line[j] }
  }

  // Nobody is forgotten.
  claim every pub method except [remove_reader] {
    every id: ClientId {
      if (old self).has_reader(id) { @has_reader(id) }
    }
  }

  // Only `add_reader` lets anyone in.
  claim every pub method except [add_reader] {
    every id: ClientId {
      if @has_reader(id) { (old self).has_reader(id) }
    }
  }

  // Only these give a reader to an agent.
  claim every pub method except [assign_next, move_chat] {
    every id: ClientId {
      @agent_of.get(id) is none or @agent_of.get(id) == (old @agent_of).get(id)
    }
  }

  // Only these begin or end a wait. Nothing else can change its start or its projection.
  claim every pub method except [
    assign_next,
    move_chat,
    reader_wrote,
    agent_wrote_to,
    remove_reader,
    remove_agent,
  ] {
    every id: ClientId { @wait_of(id) == (old self).wait_of(id) }
  }

  // While a reader goes on waiting, nothing restarts the time that he has gone unanswered.
  claim every pub method {
    every id: ClientId {
      if (old self).wait_of(id) is some(was) and @wait_of(id) is some(wait) {
        wait.unanswered_since == was.unanswered_since
      }
    }
  }

  // An agent who is away or has finished stays so until she starts again.
  claim every pub method except [start_shift] {
    every name: Text {
      if @is_working(name) { (old self).is_working(name) }
    }
  }

  // Nothing else makes her away.
  claim every pub method except [mark_away_if_absent] {
    every name: Text {
      if @is_away(name) { (old self).is_away(name) }
    }
  }

  // Only `pass` adds or changes a pass.
  claim every pub method except [pass] {
    every id: ClientId {
      not @passes.has(id) or @passes.get(id) == (old @passes).get(id)
    }
  }

  // A chat remembers whom it last moved from, until it closes or she signs out.
  claim every pub method {
    every id: ClientId { @tracks_moves(old self, id) }
  }

  claim every pub method { @policy == old @policy }

pub fn Desk.new(policy: Policy) -> Desk { Desk { policy } }

pub fn Desk.visit_tables(edit self, edit visitor: Visitor) {
  @agents.visit(edit visitor)
  @agent_of.visit(edit visitor)
  @passes.visit(edit visitor)
  @came_from.visit(edit visitor)
}

pub fn Desk.has_reader(self, reader: ClientId) -> Bool {
  @agent_of.has(reader) or @line.has(reader)
}

pub fn Desk.is_working(self, name: Str) -> Bool { @agents.get(name)?.shift == :working }

pub spec fn Desk.is_away(self, name: Str) -> Bool { @agents.get(name)?.shift == :away }

// Whether the agent is to become away if the reader gives up or is moved now.
pub spec fn Desk.seems_absent(self, name: Str, reader: ClientId, now: MonotonicTime) -> Bool {
  opaque

  claim result
    == (@agent_of.get(reader) == name
      and @is_working(name)
      and @wait_of(reader) is some(wait)
      and now - wait.began > @policy.limit
      and @agents.get(name)?.last_command is some(last)
      and now - last > @policy.limit)

  @agents.get(name) is some(one) and one.seems_absent(reader, @policy.limit, now)
}

// Whether she's working, and would still be whichever of her readers left her now.
pub spec fn Desk.is_present(self, name: Str, now: MonotonicTime) -> Bool {
  opaque

  claim if result { @is_working(name) }

  @is_working(name) and every id: ClientId { not @seems_absent(name, id, now) }
}

// Whether the reader has the same agent, if any, and the same wait.
pub spec fn Desk.keeps_place(self, earlier: Desk, reader: ClientId) -> Bool {
  @agent_of.get(reader) == earlier.agent_of.get(reader)
    and @wait_of(reader) == earlier.wait_of(reader)
}

spec fn Desk.tracks_moves(self, earlier: Desk, reader: ClientId) -> Bool {
  name = @agent_of.get(reader) else return not @came_from.has(reader)
  if earlier.agent_of.get(reader) != name {
    @came_from.get(reader) == earlier.agent_of.get(reader)
  } else if earlier.came_from.get(reader) is some(from) and @agents.has(from) {
    @came_from.get(reader) == from
  } else {
    not @came_from.has(reader)
  }
}

pub spec fn Desk.keeps_shifts(self, earlier: Desk) -> Bool {
  every name: Text {
    @agents.get(name)?.shift == earlier.agents.get(name)?.shift
      and @agents.get(name)?.last_command == earlier.agents.get(name)?.last_command
  }
}

pub spec fn Desk.keeps_projections(self, earlier: Desk) -> Bool {
  every name: Text {
    if earlier.agents.get(name) is some(was) {
      @agents.get(name) is some(one) and one.keeps_projections(was, @policy)
    }
  }
}

// Returns none unless the reader is in a chat, and waiting for a reply.
pub spec fn Desk.wait_of(self, reader: ClientId) -> Wait? {
  (try @agents.get(try @agent_of.get(reader))).wait_of(reader)
}

pub spec fn Desk.has_fresh_wait(
  self,
  reader: ClientId,
  unanswered_since: MonotonicTime?,
  now: MonotonicTime,
) -> Bool {
  @agent_of.get(reader) is some(name)
    and @agents.get(name) is some(one)
    and one.has_fresh_wait(reader, unanswered_since, now)
}

// Puts the reader in the line, unless he already has a place.
pub fn Desk.add_reader(edit self, reader: ClientId) {
  claim every id: ClientId {
    @has_reader(id) == ((old self).has_reader(id) or id == reader)
  }

  if @has_reader(reader) { return }
  @line.insert(@line.partition_point(other => other < reader), reader)
}

// Closes the reader's chat, or takes him out of the line.
pub fn Desk.remove_reader(edit self, reader: ClientId, now: MonotonicTime) {
  claim every id: ClientId {
    @has_reader(id) == ((old self).has_reader(id) and id != reader)
  }

  claim every id: ClientId { id == reader or @keeps_place(old self, id) }
  claim @keeps_shifts(old self)

  if @agent_of.get(reader) is some(name) {
    @agents.at_to_edit(name).close_chat(reader, now)
    @agent_of.remove(reader)
    @passes.remove(reader)
    @came_from.remove(reader)
  } else {
    @line.retain(other => other != reader)
  }
}

pub fn Desk.add_agent(edit self, name: Str, now: MonotonicTime) {
  require not @agents.has(name)

  @agents.put(name, Agent(@policy, now))
}

// Closes her chats. Their readers go back into the line, ahead of all who dialed in after them.
pub fn Desk.remove_agent(edit self, name: Str, now: MonotonicTime) {
  claim every other: Text {
    @agents.has(other) == ((old @agents).has(other) and other != name)
  }

  // Other agents and their chats go on as they were.
  claim every other: Text {
    other == name or identical(@agents.get(other), (old @agents).get(other))
  }

  claim every id: ClientId {
    if (old @agent_of).get(id) != name {
      @agent_of.get(id) == (old @agent_of).get(id) and @wait_of(id) == (old self).wait_of(id)
    }
  }

  while @agents.at(name).chats.first()?.reader is some(reader) {
    invariant every other: Text { @agents.has(other) == (old @agents).has(other) }

    // Without these three steps, the proof needs the longer search.
    invariant every id: ClientId { @tracks_moves(old self, id) }
    invariant every id: ClientId { @has_reader(id) == (old self).has_reader(id) }
    invariant every other: Text {
      other == name or identical(@agents.get(other), (old @agents).get(other))
    }

    invariant every id: ClientId {
      @keeps_place(old self, id) or ((old @agent_of).get(id) == name and not @agent_of.has(id))
    }

    @remove_reader(reader, now)
    @add_reader(reader)
  }

  @agents.remove(name)
  forget_moves_from(edit @came_from, name)
}

fn forget_moves_from(edit came_from: Table<ClientId, Text>, name: Str) {
  claim every id: ClientId {
    if (old came_from).get(id) == name {
      not came_from.has(id)
    } else {
      came_from.get(id) == (old came_from).get(id)
    }
  }

  chats = came_from.keys_where((_, from) => from == name)
  prove every id in chats { came_from.get(id) == name }
  prove every id: ClientId { chats.has(id) or came_from.get(id) != name }
  for at, chat in chats {
    invariant every id: ClientId {
      if chats[..at].has(id) {
        not came_from.has(id)
      } else {
        came_from.get(id) == (old came_from).get(id)
      }
    }

    came_from.remove(chat)
  }
}

pub fn Desk.start_shift(edit self, name: Str) {
  claim every other: Text {
    @is_working(other) == ((old self).is_working(other) or other == name)
  }

  @agents.at_to_edit(name).start_shift()
}

pub fn Desk.finish_shift(edit self, name: Str) {
  claim every other: Text {
    @is_working(other) == ((old self).is_working(other) and other != name)
  }

  @agents.at_to_edit(name).finish_shift()
}

pub fn Desk.note_command(edit self, name: Str, now: MonotonicTime) {
  claim @agents.get(name)?.last_command == now
  claim @keeps_projections(old self)
  claim every other: Text {
    other == name or identical(@agents.get(other), (old @agents).get(other))
  }

  claim every other: Text {
    @agents.has(other) == (old @agents).has(other)
      and @is_working(other) == (old self).is_working(other)
  }

  // She no longer seems absent, and nobody else is any different.
  claim every other: Text {
    every id: ClientId {
      @seems_absent(other, id, now) == (other != name and (old self).seems_absent(other, id, now))
    }
  }

  claim every other: Text {
    every id: ClientId {
      @could_take_back(other, id, now) == (old self).could_take_back(other, id, now)
    }
  }

  @agents.at_to_edit(name).note_command(now)
}

// Call it just before a reader who gives up is removed, or one who was passed is moved. Returns
// whether that made his agent away.
pub fn Desk.mark_away_if_absent(edit self, reader: ClientId, now: MonotonicTime) -> Bool {
  claim every name: Text {
    @is_away(name) == ((old self).is_away(name) or (old self).seems_absent(name, reader, now))
  }

  claim every name: Text {
    if (old self).could_take(name, reader, now) { @could_take(name, reader, now) }
  }

  claim every name: Text {
    if (old self).could_take_back(name, reader, now) { @could_take_back(name, reader, now) }
  }

  name = @agent_of.get(reader) else return false
  @agents.at_to_edit(name).mark_away_if_absent(reader, @policy.limit, now)
}

pub fn Desk.reader_wrote(edit self, reader: ClientId, now: MonotonicTime) {
  claim if (old self).wait_of(reader) is some(wait) {
    @wait_of(reader) == wait
  } else {
    @has_fresh_wait(reader, unanswered_since: none, now)
  }

  claim every id: ClientId { id == reader or @wait_of(id) == (old self).wait_of(id) }

  @agents.at_to_edit(@agent_of.at(reader)).reader_wrote(reader, now)
}

pub fn Desk.agent_wrote_to(edit self, reader: ClientId, now: MonotonicTime) {
  claim @wait_of(reader) is none
  claim every id: ClientId { id == reader or @wait_of(id) == (old self).wait_of(id) }

  @agents.at_to_edit(@agent_of.at(reader)).wrote_to(reader, @policy, now)
}

pub fn Desk.pass(edit self, reader: ClientId, target: Target) {
  require @agent_of.has(reader)

  @passes.put(reader, target)
}

pub fn Desk.keep(edit self, reader: ClientId) { @passes.remove(reader) }

// Whom the chat counts as passed to. A reader who is waiting for an absent agent may go to anyone.
pub fn Desk.pass_of(self, reader: ClientId) -> Target? {
  claim if @agent_of.get(reader) is some(name) and @is_away(name) and @wait_of(reader) is not none {
    result == :anyone
  } else {
    result == @passes.get(reader)
  }

  agent = @agents.at(try @agent_of.get(reader))
  if agent.shift is :away and agent.owes_reply(reader) { return :anyone }
  @passes.get(reader)
}

// The chats that may count as passed, in order. One may be listed twice.
fn Desk.move_candidates(self) -> List<ClientId> {
  claim result.is_sorted()
  claim every id: ClientId { @pass_of(id) is none or result.has(id) }

  (@chats_with_passes() + @unattended_chats()).sorted()
}

fn Desk.chats_with_passes(self) -> List<ClientId> {
  claim every id: ClientId { result.has(id) or not @passes.has(id) }

  @passes.keys()
}

fn Desk.unattended_chats(self) -> List<ClientId> {
  claim every id: ClientId {
    if @agent_of.get(id) is some(name) and @is_away(name) { result.has(id) }
  }

  away = @agents.keys_where((_, one) => one.shift is :away)
  prove every name: Text {
    if @agents.get(name) is some(one) and one.shift is :away { away.has(name) }
  }

  chats = away.flat_map(name => @agents.at(name).chats.map(chat => chat.reader))
  prove every name in away {
    every chat in @agents.at(name).chats { chats.has(chat.reader) }
  }

  chats
}

// The chats whose passes name the agent, in order.
pub fn Desk.passes_to(self, name: Str) -> List<ClientId> {
  claim every id: ClientId { result.has(id) == (@passes.get(id) == :agent(name)) }

  chats = @passes.keys_where((_, target) => target == :agent(name))
  prove every id in chats { @passes.get(id) == :agent(name) }
  prove every id: ClientId { chats.has(id) or @passes.get(id) != :agent(name) }
  chats.sorted()
}

pub data Assignment { reader: ClientId, agent: Text }

// Whether the chat counts as passed to the agent, and she has room for its reader's own turns.
pub spec fn Desk.could_take(self, name: Text, reader: ClientId, now: MonotonicTime) -> Bool {
  opaque
  target = @pass_of(reader) else return false
  target.includes(name)
    and @agent_of.get(reader) != name
    and @agents.get(name) is some(one)
    and one.has_room(@reader_pace(reader).quick_turn(), @policy, now)
}

// The lowest-numbered passed chat that can move to an agent who isn't `behind`, and to whom.
pub fn Desk.next_move(self, behind: [Text], now: MonotonicTime) -> Assignment? {
  claim if result is some(move) {
    @could_take(move.agent, move.reader, now) and not behind.has(move.agent)
  }

  claim every id: ClientId {
    every name: Text {
      if @could_take(name, id, now) and not behind.has(name) {
        result is some(move) and move.reader <= id
      }
    }
  }

  // With `*`, he goes to the colleague who has most room for him.
  claim if result is some(move) { @is_usual_choice(move.agent, move.reader, behind, now) }

  // Many readers have the same turn, and it's costly to ask every agent about each of them.
  var unwanted_turns = Set<Duration>()
  candidates = @move_candidates()
  for at, reader in candidates {
    invariant every id in candidates[..at] {
      every name: Text { behind.has(name) or not @could_take(name, id, now) }
    }

    invariant every turn: Duration {
      every name: Text {
        if unwanted_turns.has(turn) and @agents.get(name) is some(one) {
          behind.has(name) or not one.has_room(turn, @policy, now)
        }
      }
    }

    target = @pass_of(reader) else continue
    turn = @reader_pace(reader).quick_turn()
    if unwanted_turns.has(turn) { continue }
    if @taker_of(reader, behind, now) is some(agent) { return Assignment { reader, agent } }

    // His own agent wasn't asked, and she might take a colleague's reader.
    own = @agents.at(@agent_of.at(reader))
    if target is :anyone and not own.has_room(turn, @policy, now) { unwanted_turns.add(turn) }
  }

  none
}

fn Desk.taker_of(self, reader: ClientId, behind: [Text], now: MonotonicTime) -> Text? {
  claim if result is some(name) {
    @could_take(name, reader, now) and not behind.has(name)
  } else {
    every name: Text { behind.has(name) or not @could_take(name, reader, now) }
  }

  claim if result is some(name) { @is_usual_choice(name, reader, behind, now) }

  target = try @pass_of(reader)
  reader_turn = @reader_pace(reader).quick_turn()
  ruled_out = behind + [@agent_of.at(reader)]
  name: Text = match target {
    :anyone => try @roomiest_agent(reader_turn, ruled_out, now)
    :agent(named) => named
  }

  if ruled_out.has(name) or not @agents.at(name).has_room(reader_turn, @policy, now) { return none }
  name
}

spec fn Desk.is_usual_choice(
  self,
  name: Text,
  reader: ClientId,
  behind: [Text],
  now: MonotonicTime,
) -> Bool {
  own = @agent_of.get(reader) else return false
  @pass_of(reader) != :anyone
    or @is_roomiest(name, @reader_pace(reader).quick_turn(), behind + [own], now)
}

fn Desk.reader_pace(self, reader: ClientId) -> Pace {
  @agents.at(@agent_of.at(reader)).reader_pace(reader)
}

// Whether the chat last moved from the agent, and she has room for its reader's own turns.
pub spec fn Desk.could_take_back(self, name: Text, reader: ClientId, now: MonotonicTime) -> Bool {
  opaque

  claim if result { @came_from.get(reader) == name }

  @came_from.get(reader) == name
    and @agents.get(name) is some(one)
    and one.has_room(@reader_pace(reader).quick_turn(), @policy, now)
}

pub fn Desk.previous_agent_with_room(self, reader: ClientId, now: MonotonicTime) -> Text? {
  claim every name: Text { (result == name) == @could_take_back(name, reader, now) }

  name = try @came_from.get(reader)
  if not @agents.at(name).has_room(@reader_pace(reader).quick_turn(), @policy, now) { return none }
  name
}

// Closes the reader's chat and opens it with an agent who has room, keeping his measured turns.
pub fn Desk.move_chat(edit self, reader: ClientId, to: Str, now: MonotonicTime) {
  proved require @could_take(to, reader, now) or @could_take_back(to, reader, now)

  // It moves that reader and nobody else, and his pass is used up.
  claim @agent_of.get(reader) == to and not @passes.has(reader)
  claim every id: ClientId { id == reader or @agent_of.get(id) == (old @agent_of).get(id) }
  claim every id: ClientId { id == reader or @passes.get(id) == (old @passes).get(id) }
  claim @keeps_shifts(old self)

  // She's working, and the projected reply times for all of her chats stay within the limit.
  claim @is_present(to, now)
  claim every reply in @agents.at(to).coming_replies(now) {
    reply.sent_at - reply.asked_at <= @policy.limit
  }

  // He keeps his measured turns. A new wait begins for him, and nobody else's changes.
  claim identical(@reader_pace(reader), (old self).reader_pace(reader))
  claim @has_fresh_wait(reader, (old self).wait_of(reader)?.unanswered_since, now)
  claim every id: ClientId { id == reader or @wait_of(id) == (old self).wait_of(id) }

  measured = @reader_pace(reader)
  from: Text = @agent_of.at(reader)
  unanswered_since = @agents.at(from).unanswered_since(reader)
  @agents.at_to_edit(from).close_chat(reader, now)
  _ = @agents.at_to_edit(to).take_reader(reader, measured, @policy, now, unanswered_since)
  @agent_of.put(reader, to)
  @came_from.put(reader, from)
  @passes.remove(reader)
}

// Gives the first reader in the line to an agent, if one has room and isn't `behind`.
pub fn Desk.assign_next(edit self, behind: [Text], now: MonotonicTime) -> Assignment? {
  // An agent who could take a passed chat isn't given someone from the line instead.
  proved require every id: ClientId {
    every name: Text { behind.has(name) or not @could_take(name, id, now) }
  }

  // It moves the reader that it says, and nobody else.
  claim every id: ClientId {
    if result is some(made) and id == made.reader {
      @agent_of.get(id) == made.agent
    } else {
      @agent_of.get(id) == (old @agent_of).get(id)
    }
  }

  claim if result is none { identical(self, old self) }
  claim if result is some(made) { not (old @agent_of).has(made.reader) }

  // He was waiting, and nobody who dialed in before him still is.
  claim if result is some(made) {
    (old @line).has(made.reader) and every other in @line { made.reader < other }
  }

  // She's working, and was before, so an agent who is finishing her shift gets nobody new.
  claim if result is some(made) { @is_present(made.agent, now) }
  claim @keeps_shifts(old self)

  // The projected reply times for all of that agent's chats stay within the limit.
  claim if result is some(made) {
    every reply in @agents.at(made.agent).coming_replies(now) {
      reply.sent_at - reply.asked_at <= @policy.limit
    }
  }

  // Nobody is left waiting while an agent has room.
  claim if result is none and not (old @line).is_empty() {
    every name: Text {
      if (old @agents).get(name) is some(one) {
        behind.has(name) or not one.has_room(@policy.reader_turn, @policy, now)
      }
    }
  }

  // He goes to the agent who has most room.
  claim if result is some(made) {
    (old self).is_roomiest(made.agent, @policy.reader_turn, behind, now)
  }

  // His first wait begins now, and nobody else's changes.
  claim if result is some(made) { @has_fresh_wait(made.reader, unanswered_since: none, now) }
  claim every id: ClientId {
    id == result?.reader or @wait_of(id) == (old self).wait_of(id)
  }

  reader = try @line.first()
  name = try @roomiest_agent(@policy.reader_turn, behind, now)
  if not @agents.at(name).has_room(@policy.reader_turn, @policy, now) { return none }
  _ = @agents.at_to_edit(name).take_reader(reader, Pace(@policy.reader_turn), @policy, now)
  @agent_of.put(reader, name)
  _ = @line.remove(0)
  Assignment { reader, agent: name }
}

// Of the agents who are taking readers, the one whose longest projected delay would be shortest. In
// a tie, it's whoever has gone longest without a new reader.
fn Desk.roomiest_agent(
  self,
  reader_turn: Duration,
  ruled_out: [Text],
  now: MonotonicTime,
) -> Text? {
  claim if result is some(name) {
    @is_roomiest(name, reader_turn, ruled_out, now) and @agents.at(name).is_available()
  } else {
    every name: Text {
      if @agents.get(name) is some(one) { ruled_out.has(name) or not one.is_available() }
    }
  }

  names = @agents.keys_where((name, one) => one.is_available() and not ruled_out.has(name))
  prove every name in names {
    @agents.get(name) is some(one) and one.is_available() and not ruled_out.has(name)
  }

  prove every name: Text {
    if @agents.get(name) is some(one) and one.is_available() {
      ruled_out.has(name) or names.has(name)
    }
  }

  try names.min_by(name => {
    one = @agents.at(name)
    (one.delay_with_another(reader_turn, @policy, now), one.last_assigned, name[..])
  })
}

spec fn Desk.is_roomiest(
  self,
  name: Text,
  reader_turn: Duration,
  ruled_out: [Text],
  now: MonotonicTime,
) -> Bool {
  chosen = @agents.get(name) else return false
  hers = chosen.delay_with_another(reader_turn, @policy, now)
  not ruled_out.has(name) and every other_name: Text {
    if @agents.get(other_name) is some(other)
        and other.is_available()
        and not ruled_out.has(other_name) {
      theirs = other.delay_with_another(reader_turn, @policy, now)
      hers < theirs or (hers == theirs and chosen.last_assigned <= other.last_assigned)
    }
  }
}
