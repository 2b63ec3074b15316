// The terms that the relay's claims are written in. None of this is run.
part of relay

// Who is told what

// Who may be told each thing, and what has to be true for it to be said.
spec fn Relay.may_hear(self, client: ClientId, notice: Notice) -> Bool {
  match notice {
    :from_reader(chat, text) => @is_agent_of(client, chat)
      and @lines_of(chat).last() == Line { from: :reader, text }
    :earlier(chat, line) => @is_agent_of(client, chat) and @lines_of(chat).has(line)
    :open(chat, name) =>
      @is_agent_of(client, chat) and @readers.get(chat)?.name == name and @outboxes.keeps_up(client)
    :from_agent(name, text) => @desk.agent_of.get(client) == name
      and @lines_of(client).last() == Line { from: :agent, text }
    :agent(name) => @desk.agent_of.get(client) == name
    :waiting(place) => place >= 1 and @desk.line.get(place - 1) == client
    :wait_ended(_, name, chat, _) => @supervisors.has(client) and @desk.agent_of.get(chat) == name
    :passed(chat, to) => @desk.agent_of.get(chat) == to
    :moved(_, chat, to) => @supervisors.has(client) and @desk.agent_of.get(chat) == to
    :passing(chat, target) => @desk.passes.get(chat) == target
    :kept(chat) => not @desk.passes.has(chat)
    :board(rows) => any now: MonotonicTime { rows == board.rows(@desk, @scorecards, now) }
    :welcome(_) | :error(_) | :bye(_) | :shift(_) | :shift_over | :closed(_) => true
  }
}

spec fn was_told(client: ClientId, notice: Notice) -> Bool {
  Outboxes.tell(client: client, notice: notice) called
}

spec fn Relay.is_agent_of(self, client: ClientId, chat: ClientId) -> Bool {
  @desk.agent_of.get(chat) is some(name) and @agent_clients.get(name) == client
}

spec fn Relay.lines_of(self, chat: ClientId) -> [Line] {
  if @readers.get(chat) is some(reader) { reader.transcript.lines } else { [] }
}

// Whether the reader hasn't been dismissed, and nothing has been said in his chat.
spec fn Relay.keeps_chat(self, earlier: Relay, chat: ClientId) -> Bool {
  (@readers.has(chat) or not earlier.readers.has(chat))
    and @lines_of(chat) == earlier.lines_of(chat)
}

spec fn Relay.adds_line(self, earlier: Relay, chat: ClientId, line: Line) -> Bool {
  @lines_of(chat) == earlier.lines_of(chat).last_items(49) + [line]
}

// Whether the agent's line has been kept, and passed to its reader.
spec fn Relay.carries(self, earlier: Relay, name: Str, chat: ClientId, text: Str) -> Bool {
  @adds_line(earlier, chat, Line { from: :agent, text }) and was_told(chat, :from_agent(name, text))
}

// Commands

spec fn chat_named(command: AgentCommand) -> ClientId? {
  match command {
    :say(chat, _) | :nudge(chat, _) | :close(chat) | :pass(chat, _) | :keep(chat) | :back(chat) =>
      chat
    :ready | :finish | :quit => none
  }
}

spec fn Relay.is_unavailable(self, target: Target, chat: ClientId) -> Bool {
  target is :agent(name) and (not @desk.is_working(name) or @desk.agent_of.get(chat) == name)
}

// Who has which chat

// Whether the chat, if it was open, still has the same agent, or one to whom it counted as passed.
spec fn Relay.keeps_agent_unless_passed(self, earlier: Relay, chat: ClientId) -> Bool {
  was = earlier.desk.agent_of.get(chat) else return true
  name = @desk.agent_of.get(chat) else return false
  name == was
    or (earlier.desk.passes.get(chat) is some(target) and target.includes(name))
    or (@desk.is_away(was) and earlier.desk.wait_of(chat) is not none)
}

spec fn Relay.ends_no_chat(self, earlier: Relay) -> Bool {
  every id: ClientId { @desk.agent_of.has(id) or not earlier.desk.agent_of.has(id) }
}

// Whether the chat has no pass that it didn't have before.
spec fn Relay.adds_no_pass(self, earlier: Relay, chat: ClientId) -> Bool {
  not @desk.passes.has(chat) or @desk.passes.get(chat) == earlier.desk.passes.get(chat)
}

// Whether the chat's agent, if it has a new one, is working.
spec fn Relay.stays_or_goes_to_worker(self, earlier: Relay, chat: ClientId) -> Bool {
  name = @desk.agent_of.get(chat) else return true
  earlier.desk.agent_of.get(chat) == name or @desk.is_working(name)
}

// Whether the reader has a new agent, and no reason to move on from her.
spec fn Relay.is_placed(self, earlier: Relay, reader: ClientId, now: MonotonicTime) -> Bool {
  @desk.agent_of.get(reader) is some(name)
    and earlier.desk.agent_of.get(reader) != name
    and @desk.is_present(name, now)
    and not @desk.passes.has(reader)
}

// Whether no passed chat could move, and no agent has room for a reader in the line.
spec fn Relay.is_settled(self, now: MonotonicTime) -> Bool {
  opaque
  every name: Text {
    if @desk.agents.get(name) is some(one) and not @is_behind(name) {
      (@desk.line.is_empty() or not one.has_room(@desk.policy.reader_turn, @desk.policy, now))
        and every id: ClientId { not @desk.could_take(name, id, now) }
    }
  }
}

spec fn Relay.is_behind(self, name: Text) -> Bool {
  @agent_clients.get(name) is some(client) and not @outboxes.keeps_up(client)
}

// Shifts

// Whether her last command is as it was, and so is her shift unless she's now away.
spec fn Relay.keeps_shift_unless_away(self, earlier: Relay, name: Text) -> Bool {
  @desk.agents.get(name)?.last_command == earlier.desk.agents.get(name)?.last_command
    and (@desk.is_away(name)
      or @desk.agents.get(name)?.shift == earlier.desk.agents.get(name)?.shift)
}

spec fn Relay.sends_nobody_away(self, earlier: Relay) -> Bool {
  every name: Text {
    if @desk.is_away(name) { earlier.desk.is_away(name) }
  }
}

// Whether she has become away if a reader left her while she seemed absent, and not otherwise.
spec fn Relay.heeds_absence(self, earlier: Relay, name: Text, now: MonotonicTime) -> Bool {
  @desk.is_away(name)
    == (earlier.desk.is_away(name) or any id: ClientId {
      earlier.desk.seems_absent(name, id, now) and @desk.agent_of.get(id) != name
    })
}

// Waits

// Whether every supervisor has been told of the reader's wait, if he has one, as ending now.
spec fn Relay.is_reported(self, outcome: Outcome, reader: ClientId, now: MonotonicTime) -> Bool {
  if @desk.agent_of.get(reader) is some(name) and @desk.wait_of(reader) is some(wait) {
    delay = wait.report(now)
    every client in @supervisors { was_told(client, :wait_ended(outcome, name, reader, delay)) }
  } else {
    true
  }
}

// Whether the reader's wait, if he had one, goes on as it was.
spec fn Relay.keeps_wait(self, earlier: Relay, reader: ClientId) -> Bool {
  earlier.desk.wait_of(reader) is none or @desk.wait_of(reader) == earlier.desk.wait_of(reader)
}

spec fn Relay.keeps_or_reports_wait(
  self,
  earlier: Relay,
  reader: ClientId,
  now: MonotonicTime,
) -> Bool {
  @keeps_wait(earlier, reader) or earlier.is_reported(:unanswered, reader, now)
}
