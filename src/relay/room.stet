// Looking for room: giving passed chats, and readers in the line, to the agents who can take them.
part of relay

// One step gives at most this many readers a new agent, so that in a rush its draft stays small
// and other clients are soon served. It's enough for an agent to take 50 passed chats, and for the
// line to fill the room that they leave.
const max_placed = 100

// A whole look. In a rush it takes many steps, and clients are served between them.
pub fn look_for_room() {
  // It goes on until a step leaves nobody who could be placed, or the relay is shutting down.
  claim last Relay.place_some returned true or last serve_clients returned false

  while not change((state, now) => state.place_some(now)) and serve_clients() {}
}

// A claim can't name a function of `tasks`, so this stands for one. It returns false if the relay
// is shutting down.
fn serve_clients() -> Bool { tasks.yield_now() }

// One step of a look, which is all that a command or a hang-up takes. It moves passed chats, and
// takes from the line whenever none can move. Returns true once neither is possible, or false if it
// stopped at `max_placed`.
pub fn Relay.place_some(edit self, now: MonotonicTime) -> ignorable Bool {
  claim every id: ClientId { @keeps_agent_unless_passed(old self, id) }
  claim every id: ClientId { @keeps_or_reports_wait(old self, id, now) }
  claim every name: Text { @heeds_absence(old self, name, now) }
  claim every name: Text { @keeps_shift_unless_away(old self, name) }

  claim Relay.place_one.calls.size <= 100
  claim if result { @is_settled(now) } else { Relay.place_one.calls.size == 100 }

  for _ in 0..max_placed {
    // A chat is as it was, or has gone to an agent who won't lose it before this ends.
    invariant every id: ClientId {
      @desk.keeps_place(old @desk, id) or @is_placed(old self, id, now)
    }

    invariant every id: ClientId {
      @desk.keeps_place(old @desk, id) or (old self).is_reported(:unanswered, id, now)
    }

    invariant every id: ClientId { @adds_no_pass(old self, id) }
    invariant every name: Text { @keeps_shift_unless_away(old self, name) }
    invariant every name: Text { @heeds_absence(old self, name, now) }
    invariant every id: ClientId { @keeps_agent_unless_passed(old self, id) }

    if @place_one(now) is none { return true }
  }

  false
}

// Returns the reader who was given a new agent, if anyone could be.
fn Relay.place_one(edit self, now: MonotonicTime) -> ClientId? {
  claim if result is none { @is_settled(now) }
  claim if result is some(reader) {
    @is_placed(old self, reader, now) and (old self).is_reported(:unanswered, reader, now)
  }

  claim every name: Text {
    if (old @desk).is_present(name, now) { @desk.is_present(name, now) }
  }

  claim every id: ClientId { id == result or @desk.keeps_place(old @desk, id) }
  claim every id: ClientId { @keeps_agent_unless_passed(old self, id) }
  claim every id: ClientId { @adds_no_pass(old self, id) }
  claim every name: Text { @keeps_shift_unless_away(old self, name) }
  claim every name: Text {
    @desk.is_away(name)
      == ((old @desk).is_away(name)
        or (result is some(reader) and (old @desk).seems_absent(name, reader, now)))
  }

  behind = @agents_behind()
  if @desk.next_move(behind, now) is some(move) {
    @move_chat(move.reader, move.agent, now)
    return move.reader
  }

  made = try @desk.assign_next(behind, now)
  @introduce(made.reader, made.agent)
  made.reader
}

fn Relay.introduce(edit self, reader: ClientId, name: Str) {
  proved require @desk.agent_of.get(reader) == name and not @is_behind(name)

  agent = @agent_clients.at(name)
  @tell(agent, :open(reader, @readers.at(reader).name))
  @tell(reader, :agent(name))

  // Going by index saves copying the transcript.
  for at in 0..@readers.at(reader).transcript.lines.size {
    @tell(agent, :earlier(reader, @readers.at(reader).transcript.lines[at]))
  }
}

// They get nobody until they catch up, or readers who came and went could fill their outboxes.
fn Relay.agents_behind(self) -> List<Text> {
  claim every name: Text { result.has(name) == @is_behind(name) }

  @agent_clients.keys_where((_, client) => not @outboxes.keeps_up(client))
}
