// An agent signs in, works her shift and leaves.
part of relay

// A second connection replaces her first, which may have died without the relay noticing.
pub fn Relay.connect_agent(edit self, name: Str, now: MonotonicTime) -> ClientId {
  claim every id: ClientId { @keeps_or_reports_wait(old self, id, now) }

  // No chat can go back to her from before she signed in.
  claim every id: ClientId { @desk.came_from.get(id) != name }

  claim not @desk.is_away(name)
  claim every other: Text { other == name or @heeds_absence(old self, other, now) }

  if @agent_clients.has(name) { @dismiss_agent(name, :replaced, now) }
  client = @outboxes.open()
  @agent_clients.put(name, client)
  @desk.add_agent(name, now)
  if not @scorecards.has(name) { @scorecards.put(name, Scorecard()) }
  @tell(client, :welcome(name))
  client
}

pub fn Relay.obey_agent(edit self, name: Str, command: AgentCommand, now: MonotonicTime) {
  // She can act on any chat of her own, and no other. The refusal gives nothing away. In a chat of
  // hers, only a nudge to a waiting reader, or a pass or `back` to an unavailable agent, is
  // refused.
  claim if chat_named(command) is some(chat) and (old @desk).agent_of.get(chat) != name {
    fails Refusal.no_such_chat
  } else if command is :nudge(chat, _) and (old @desk).wait_of(chat) is not none {
    fails Refusal.reply_first
  } else if command is :back(chat) and (old self).back_to(chat, now) is none {
    fails Refusal.not_available
  } else if command is :pass(chat, target) and (old self).is_unavailable(target, chat) {
    fails Refusal.not_available
  } else {
    succeeds
  }

  claim if fails { identical(self, old self) }
  claim every id: ClientId { id == chat_named(command) or @keeps_chat(old self, id) }
  claim every id: ClientId {
    (old @desk).agent_of.get(id) == name or @keeps_agent_unless_passed(old self, id)
  }

  // What she says is kept, and is passed to its reader.
  claim if succeeds and command is :say(chat, text) | :nudge(chat, text) {
    @carries(old self, name, chat, text)
  }

  // Her `say` ends its reader's wait, and no wait ends unreported.
  claim if succeeds and command is :say(chat, _) { @desk.wait_of(chat) is none }
  claim every id: ClientId {
    outcome: Outcome = if command is :say(_, _) { :replied } else { :unanswered }
    @keeps_wait(old self, id) or (old self).is_reported(outcome, id, now)
  }

  // A nudge never ends a wait, or changes a projection.
  claim if command is :nudge(_, _) {
    every id: ClientId { @desk.wait_of(id) == (old @desk).wait_of(id) }
  }

  claim if command is :nudge(_, _) { @desk.keeps_projections(old @desk) }

  claim if succeeds and command is :close(chat) { not @readers.has(chat) }
  claim if command is :quit { not @agent_clients.has(name) }

  // Only `pass` adds a pass, and just the one that it names. `keep` withdraws it.
  claim every id: ClientId {
    @adds_no_pass(old self, id)
      or (@desk.passes.get(id) is some(target) and command == :pass(id, target))
  }

  claim if succeeds and command is :keep(chat) { not @desk.passes.has(chat) }

  // A pass never leaves a reader without an agent.
  claim if command is :pass(_, _) | :keep(_) | :back(_) { @ends_no_chat(old self) }

  // `back` leaves the chat with the agent it last came from, and with no pass.
  claim if succeeds and command is :back(chat) {
    @desk.agent_of.get(chat) == (old @desk).came_from.get(chat) and not @desk.passes.has(chat)
  }

  // A move that follows her command can make a colleague away, but never her.
  claim every other: Text { other == name or @heeds_absence(old self, other, now) }
  claim if @desk.is_away(name) { (old @desk).is_away(name) }

  // Any command that's accepted shows that she's there.
  claim if succeeds and command is not :quit { @desk.agents.get(name)?.last_command == now }

  // Only `ready` sets her working, and `finish` stops her.
  claim if command is :ready { @desk.is_working(name) }
  claim if command is :finish { not @desk.is_working(name) }
  claim every other: Text {
    if @desk.is_working(other) {
      (old @desk).is_working(other) or (other == name and command is :ready)
    }
  }

  // A command is checked first, so that a refusal changes nothing. It's noted before it's carried
  // out, or a move that she causes could make her away.
  match command {
    :ready => {
      @desk.note_command(name, now)
      @desk.start_shift(name)
      @tell_agent(name, :shift(:working))
      @place_some(now)
    }
    :finish => {
      @desk.note_command(name, now)
      @desk.finish_shift(name)
      @tell_agent(name, :shift(:finishing))
      @tell_if_shift_is_over(name)
      @lapse_passes_to(name)
    }
    :say(chat, text) => {
      @check_is_hers(name, chat)
      @desk.note_command(name, now)
      @carry_from_agent(name, chat, text, now)
    }
    :nudge(chat, text) => {
      @check_is_hers(name, chat)
      if @desk.agents.at(name).owes_reply(chat) { fail Refusal.reply_first }
      @desk.note_command(name, now)
      @carry_nudge(name, chat, text)
    }
    :close(chat) => {
      @check_is_hers(name, chat)
      @desk.note_command(name, now)
      @dismiss_reader(chat, :closed, now)
    }
    :pass(chat, target) => @obey_pass(:agent(name), chat, target, now)
    :keep(chat) => @obey_keep(:agent(name), chat, now)
    :back(chat) => {
      @check_is_hers(name, chat)
      to = @back_to(chat, now) else fail Refusal.not_available
      @desk.note_command(name, now)
      @move_chat(chat, to, now)
      @place_some(now)
    }
    :quit => @dismiss_agent(name, :quit, now)
  }
}

fn Relay.check_is_hers(self, name: Str, chat: ClientId) {
  if @desk.agent_of.get(chat) != name { fail Refusal.no_such_chat }
}

fn Relay.carry_from_agent(edit self, name: Str, reader: ClientId, text: Str, now: MonotonicTime) {
  proved require @desk.agent_of.get(reader) == name

  claim @carries(old self, name, reader, text) and @desk.wait_of(reader) is none
  claim every id: ClientId { id == reader or @keeps_chat(old self, id) }
  claim every id: ClientId {
    @keeps_wait(old self, id) or (old self).is_reported(:replied, id, now)
  }

  claim @desk.keeps_shifts(old @desk)

  @readers.at_to_edit(reader).transcript.add_from_agent(text)
  @report_wait(:replied, name, reader, now)
  @desk.agent_wrote_to(reader, now)
  @tell(reader, :from_agent(name, text))
}

// A nudge is no part of a turn, so it ends no wait and isn't measured.
fn Relay.carry_nudge(edit self, name: Str, reader: ClientId, text: Str) {
  proved require @desk.agent_of.get(reader) == name

  claim @carries(old self, name, reader, text)
  claim every id: ClientId { id == reader or @keeps_chat(old self, id) }

  @readers.at_to_edit(reader).transcript.add_from_agent(text)
  @tell(reader, :from_agent(name, text))
}

// Call it straight after she's told that a chat has closed or moved.
fn Relay.follow_up_lost_chat(edit self, name: Str, went_away: Bool) {
  if not went_away { return @tell_if_shift_is_over(name) }
  @tell_agent(name, :shift(:away))
  @lapse_passes_to(name)
}

fn Relay.tell_if_shift_is_over(edit self, name: Str) {
  agent = @desk.agents.at(name)
  if agent.shift is :finishing and agent.chats.is_empty() { @tell_agent(name, :shift_over) }
}

fn Relay.dismiss_agent(edit self, name: Str, farewell: Farewell, now: MonotonicTime) {
  claim not @agent_clients.has(name)
  claim every other: Text {
    other == name or @agent_clients.get(other) == (old @agent_clients).get(other)
  }

  claim every other: Text { other == name or @heeds_absence(old self, other, now) }
  claim every other: Text {
    if @desk.is_working(other) { (old @desk).is_working(other) }
  }

  claim every id: ClientId { @keeps_chat(old self, id) }
  claim every id: ClientId { @stays_or_goes_to_worker(old self, id) }
  claim every id: ClientId {
    (old @desk).agent_of.get(id) == name or @keeps_agent_unless_passed(old self, id)
  }

  claim every id: ClientId { @keeps_or_reports_wait(old self, id, now) }
  claim every id: ClientId { @adds_no_pass(old self, id) }

  stranded = @desk.agents.at(name).chats.map(chat => chat.reader)
  prove every id: ClientId { stranded.has(id) == (@desk.agent_of.get(id) == name) }
  for at, reader in stranded {
    invariant every id in stranded[..at] { (old self).is_reported(:unanswered, id, now) }

    @report_wait(:unanswered, name, reader, now)
  }

  @desk.remove_agent(name, now)
  @tell_agent(name, :bye(farewell))
  @agent_clients.remove(name)
  for reader in stranded { @tell_place(reader) }
  @lapse_passes_to(name)
  @place_some(now)
}
