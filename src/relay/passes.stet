// Passing a chat, sending it back, and the move that either leads to.
part of relay

// Who has sent a `pass` or a `keep`.
type Asker = agent(name: Str) | supervisor(client: ClientId)

fn Relay.obey_pass(edit self, asker: Asker, chat: ClientId, target: Target, now: MonotonicTime) {
  @check_may_ask(asker, chat)
  @check_target(chat, target)
  if asker is :agent(name) { @desk.note_command(name, now) }
  @pass_chat(chat, target)
  if asker is :supervisor(client) { @tell(client, :passing(chat, target)) }
  @place_some(now)
}

fn Relay.obey_keep(edit self, asker: Asker, chat: ClientId, now: MonotonicTime) {
  @check_may_ask(asker, chat)
  if asker is :agent(name) { @desk.note_command(name, now) }
  @keep_chat(chat)
  if asker is :supervisor(client) { @tell(client, :kept(chat)) }
}

fn Relay.check_may_ask(self, asker: Asker, chat: ClientId) {
  match asker {
    :agent(name) => @check_is_hers(name, chat)
    :supervisor(_) => if not @desk.agent_of.has(chat) { fail Refusal.no_such_chat }
  }
}

fn Relay.check_target(self, chat: ClientId, target: Target) {
  :agent(name) = target else return
  if not @desk.is_working(name) or @desk.agent_of.get(chat) == name { fail Refusal.not_available }
}

fn Relay.pass_chat(edit self, chat: ClientId, target: Target) {
  claim @desk.passes.get(chat) == target
  claim every id: ClientId { id == chat or @adds_no_pass(old self, id) }

  @desk.pass(chat, target)
  @tell_agent(@desk.agent_of.at(chat), :passing(chat, target))
}

fn Relay.keep_chat(edit self, chat: ClientId) {
  claim not @desk.passes.has(chat)
  claim every id: ClientId {
    id == chat or @desk.passes.get(id) == (old @desk).passes.get(id)
  }

  @desk.keep(chat)
  @tell_agent(@desk.agent_of.at(chat), :kept(chat))
}

// Call it whenever the agent has stopped working.
fn Relay.lapse_passes_to(edit self, name: Str) {
  claim every id: ClientId {
    asked = (old @desk).passes.get(id)
    if asked == :agent(name) { not @desk.passes.has(id) } else { @desk.passes.get(id) == asked }
  }

  lapsed = @desk.passes_to(name)
  for at, chat in lapsed {
    invariant every id: ClientId {
      if lapsed[..at].has(id) {
        not @desk.passes.has(id)
      } else {
        @desk.passes.get(id) == (old @desk).passes.get(id)
      }
    }

    @keep_chat(chat)

    // Without this step, the proof needs the longer search.
    prove every id: ClientId {
      lapsed[..at + 1].has(id) == (lapsed[..at].has(id) or id == chat)
    }
  }
}

// Whom `back` would send the chat to. Like any move, it needs an agent who can take him now.
fn Relay.back_to(self, chat: ClientId, now: MonotonicTime) -> Text? {
  claim every name: Text {
    (result == name) == (@desk.could_take_back(name, chat, now) and not @is_behind(name))
  }

  name = try @desk.previous_agent_with_room(chat, now)
  if @outboxes.keeps_up(@agent_clients.at(name)) { name } else { none }
}

fn Relay.move_chat(edit self, reader: ClientId, to: Str, now: MonotonicTime) {
  proved require @desk.could_take(to, reader, now) or @desk.could_take_back(to, reader, now)
  proved require not @is_behind(to)

  claim @desk.agent_of.get(reader) == to and not @desk.passes.has(reader)
  claim @desk.is_present(to, now)
  claim (old self).is_reported(:unanswered, reader, now)
  claim every id: ClientId { id == reader or @desk.keeps_place(old @desk, id) }
  claim every id: ClientId { @adds_no_pass(old self, id) }
  claim every name: Text { @keeps_shift_unless_away(old self, name) }
  claim every name: Text {
    @desk.is_away(name)
      == ((old @desk).is_away(name) or (old @desk).seems_absent(name, reader, now))
  }

  from: Text = @desk.agent_of.at(reader)
  @report_wait(:unanswered, from, reader, now)
  went_away = @desk.mark_away_if_absent(reader, now)
  @desk.move_chat(reader, to, now)
  @introduce(reader, to)
  for client in copy @supervisors { @tell(client, :moved(from, reader, to)) }
  @tell_agent(from, :passed(reader, to))
  @follow_up_lost_chat(from, went_away)
}
