// A reader dials in, writes and leaves.
part of relay

pub fn Relay.connect_reader(edit self, name: ReaderName, now: MonotonicTime) -> ClientId {
  // The line goes by number, and his is later than everyone's who dialed in before him.
  claim @readers.has(result)
  claim every id: ClientId {
    if (old @readers).has(id) { id < result }
  }

  claim every id: ClientId { @keeps_or_reports_wait(old self, id, now) }
  claim every agent: Text { @heeds_absence(old self, agent, now) }

  reader = @outboxes.open()
  @readers.put(reader, Reader { name })
  @desk.add_reader(reader)
  @tell(reader, :welcome(name))
  @tell_place(reader)

  // If others are ahead of him, there was no room a moment ago, or a rush hasn't cleared yet. The
  // regular look sees to both, and looking for each reader who dials in would be costly.
  if @desk.line.size == 1 { @place_some(now) }
  reader
}

pub fn Relay.obey_reader(edit self, reader: ClientId, command: ReaderCommand, now: MonotonicTime) {
  claim every id: ClientId { id == reader or @keeps_chat(old self, id) }
  claim every id: ClientId { @keeps_or_reports_wait(old self, id, now) }

  // What he says is kept, and is passed to his agent if he has one.
  claim if succeeds and command is :say(text) {
    @adds_line(old self, reader, Line { from: :reader, text })
  }

  claim if succeeds and command is :say(text) and @desk.agent_of.get(reader) is some(name) {
    @agent_clients.get(name) is some(client) and was_told(client, :from_reader(reader, text))
  }

  // In a chat, his wait runs from his first unanswered line.
  claim if succeeds and command is :say(_) and @desk.agent_of.has(reader) {
    if (old @desk).wait_of(reader) is some(wait) {
      @desk.wait_of(reader) == wait
    } else {
      @desk.has_fresh_wait(reader, unanswered_since: none, now)
    }
  }

  claim if command is :quit {
    not @readers.has(reader) and every name: Text { @heeds_absence(old self, name, now) }
  } else {
    @sends_nobody_away(old self)
  }

  // He's refused only after 50 unanswered lines.
  claim if fails {
    lines = (old self).lines_of(reader)
    lines.size == 50 and every line in lines { line.from is :reader }
  }

  match command {
    :say(text) => @carry_from_reader(reader, text, now)
    :quit => @dismiss_reader(reader, :quit, now)
  }
}

fn Relay.carry_from_reader(edit self, reader: ClientId, text: Str, now: MonotonicTime) {
  if not @readers.at_to_edit(reader).transcript.add_from_reader(text) {
    fail Refusal.wait_for_reply
  }

  // If he's still in the line, his agent will get this from the transcript.
  name: Text = @desk.agent_of.get(reader) else return
  @desk.reader_wrote(reader, now)
  @tell_agent(name, :from_reader(reader, text))
}

fn Relay.tell_place(edit self, reader: ClientId) {
  ahead = @desk.line.find(reader) else panic("he has just joined the line")
  @tell(reader, :waiting(ahead + 1))
}

fn Relay.dismiss_reader(edit self, reader: ClientId, farewell: Farewell, now: MonotonicTime) {
  claim not @readers.has(reader)
  claim every name: Text {
    if farewell is :quit or not (old @desk).seems_absent(name, reader, now) {
      @heeds_absence(old self, name, now)
    }
  }

  claim every name: Text { @keeps_shift_unless_away(old self, name) }

  claim every name: Text {
    if @desk.is_working(name) { (old @desk).is_working(name) }
  }

  claim every id: ClientId { id == reader or @keeps_chat(old self, id) }
  claim every id: ClientId { id == reader or @keeps_agent_unless_passed(old self, id) }
  claim every id: ClientId { @stays_or_goes_to_worker(old self, id) }
  claim every id: ClientId { @keeps_or_reports_wait(old self, id, now) }
  claim every id: ClientId { @adds_no_pass(old self, id) }

  his_agent: Text? = @desk.agent_of.get(reader)
  if his_agent is some(name) { @report_wait(:unanswered, name, reader, now) }
  went_away = farewell is :quit and @desk.mark_away_if_absent(reader, now)
  @desk.remove_reader(reader, now)
  @readers.remove(reader)
  @tell(reader, :bye(farewell))

  name = his_agent else return
  @tell_agent(name, :closed(reader))
  @follow_up_lost_chat(name, went_away)
  prove every id: ClientId { id == reader or @desk.keeps_place(old @desk, id) }
  prove every id: ClientId { @adds_no_pass(old self, id) }
  prove every other: Text { @keeps_shift_unless_away(old self, other) }
  @place_some(now)
}
