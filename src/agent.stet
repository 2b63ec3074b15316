// One agent and her chats, and whether she has room for another.
import ./chat { Chat, Delay, Wait, is_report_of }
import ./outboxes { ClientId }
import ./pace { Pace }
import ./projection { Reply, Rhythm }

// All the unanswered lines of this many chats fit in her outbox.
const max_chats = 50

// The limit on a projected reply time, and the turns that are assumed until some are measured.
// A new reader is taken to be quick, since the relay doesn't move a chat just because he turns out
// to be.
pub data Policy { limit: Duration = 60s, reader_turn: Duration = 5s, agent_turn: Duration = 20s }
  where 1s <= agent_turn <= limit, reader_turn >= 0s

pub type Shift = arriving | working | away | finishing

pub type Agent {
  pub readonly shift: Shift = :arriving,
  pub readonly chats: List<Chat> = [],
  pub readonly last_assigned: MonotonicTime,
  pub readonly last_command: MonotonicTime,  // the latest that was accepted
  free_since: MonotonicTime,  // her last `say`, or losing the chat that she was answering
  pace: Pace,  // This is over all of her chats, and is the guess for her next one.
}
  // A reader has at most one chat with her.
  claim every j in 0..@chats.size {
    every i in 0..j { @chats[i].reader != @chats[j].reader }
  }

  // Only `take_reader` gives her anyone.
  claim every pub method except [take_reader] {
    every id: ClientId {
      if @serves(id) { (old self).serves(id) }
    }
  }

  // Nothing else costs her her place in a tie.
  claim every pub method except [take_reader] { @last_assigned == old @last_assigned }

  // Only she starts or finishes her shift, and only absence interrupts it.
  claim every pub method except [start_shift, finish_shift, mark_away_if_absent] {
    @shift == old @shift
  }

pub fn Agent.new(policy: Policy, now: MonotonicTime) -> Agent {
  Agent { last_assigned: now, last_command: now, free_since: now, pace: Pace(policy.agent_turn) }
}

pub fn Agent.serves(self, reader: ClientId) -> Bool { @chats.any(chat => chat.reader == reader) }

pub fn Agent.owes_reply(self, reader: ClientId) -> Bool {
  claim result == (@wait_of(reader) is not none)

  @chats.any(chat => chat.reader == reader and chat.turn is :agent)
}

// Returns none unless the reader is waiting for her reply.
pub spec fn Agent.wait_of(self, reader: ClientId) -> Wait? {
  claim every chat in @chats {
    if chat.reader == reader { result == chat.wait() }
  }

  claim result is none or any chat in @chats { chat.reader == reader }

  at = try @chats.find_where(chat => chat.reader == reader)
  @chats[at].wait()
}

// Whether the reader's wait begins now, with the delay that's now projected for his next reply.
// `unanswered_since` is none unless it carries on from an earlier wait.
pub spec fn Agent.has_fresh_wait(
  self,
  reader: ClientId,
  unanswered_since: MonotonicTime?,
  now: MonotonicTime,
) -> Bool {
  any at, chat in @chats {
    chat.reader == reader
      and chat.wait() is some(wait)
      and wait.began == now
      and wait.unanswered_since == (unanswered_since else now)
      and wait.has_total == (unanswered_since is not none)
      and wait.projected == projection.next_delay(@coming_replies(now), at)
  }
}

// Whether she's to become away if the reader gives up or is moved now.
pub spec fn Agent.seems_absent(
  self,
  reader: ClientId,
  limit: Duration,
  now: MonotonicTime,
) -> Bool {
  @shift is :working
    and @wait_of(reader) is some(wait)
    and now - wait.began > limit
    and now - @last_command > limit
}

// Whether her chats, her measured turns and all that's projected from them are as they were.
pub spec fn Agent.keeps_projections(self, earlier: Agent, policy: Policy) -> Bool {
  identical(@chats, earlier.chats)
    and identical(@pace, earlier.pace)
    and every time: MonotonicTime {
      @coming_replies(time) == earlier.coming_replies(time) and every turn: Duration {
        @replies_with_another(turn, policy, time)
          == earlier.replies_with_another(turn, policy, time)
      }
    }
}

pub fn Agent.start_shift(edit self) { @shift = :working }

pub fn Agent.finish_shift(edit self) { @shift = :finishing }

pub fn Agent.note_command(edit self, now: MonotonicTime) { @last_command = now }

// Call it as the reader gives up or moves, before his chat closes. Returns whether she became away.
pub fn Agent.mark_away_if_absent(
  edit self,
  reader: ClientId,
  limit: Duration,
  now: MonotonicTime,
) -> Bool {
  claim result == (old self).seems_absent(reader, limit, now)
  claim identical(self, Agent { ..old self, shift: if result { :away } else { old @shift } })

  delay = @delay_of(reader, now) else return false
  is_absent = @shift is :working and delay.real > limit and now - @last_command > limit
  if is_absent { @shift = :away }
  is_absent
}

pub fn Agent.coming_replies(self, now: MonotonicTime) -> List<Reply> {
  // The limit is judged by the whole projection, of all her chats.
  claim result == projection.coming_replies(@chats.map(chat => chat.rhythm(now)), @free_since - now)

  projection.coming_replies(@rhythms(now), @free_since - now)
}

fn Agent.rhythms(self, now: MonotonicTime) -> List<Rhythm> { @chats.map(chat => chat.rhythm(now)) }

// The longest that any of her readers is projected to wait if she takes one more, whose turn is
// `reader_turn`.
pub fn Agent.delay_with_another(
  self,
  reader_turn: Duration,
  policy: Policy,
  now: MonotonicTime,
) -> Duration {
  claim every reply in @replies_with_another(reader_turn, policy, now) {
    reply.sent_at - reply.asked_at <= result
  }

  claim any reply in @replies_with_another(reader_turn, policy, now) {
    reply.sent_at - reply.asked_at == result
  }

  projection.worst_delay(@replies_with_another(reader_turn, policy, now))
    else panic("every chat has a reply")
}

fn Agent.replies_with_another(
  self,
  reader_turn: Duration,
  policy: Policy,
  now: MonotonicTime,
) -> List<Reply> {
  projection.coming_replies(@rhythms(now) + [@newcomer(reader_turn, policy)], @free_since - now)
}

fn Agent.newcomer(self, reader_turn: Duration, policy: Policy) -> Rhythm {
  // If slow turns in past chats could keep her from having any, she'd never be measured again.
  usual = @pace.slow_turn()
  agent_turn = if @chats.is_empty() { min(usual, policy.limit) } else { usual }
  Rhythm { asks_at: 0s, reader_turn, agent_turn }
}

// Whether she's a candidate for the next reader, before any projection.
pub fn Agent.is_available(self) -> Bool { @shift is :working and @chats.size < max_chats }

pub fn Agent.has_room(self, reader_turn: Duration, policy: Policy, now: MonotonicTime) -> Bool {
  // Only her shift, the quota or a late reply can keep a reader from her.
  claim result
    or @shift is not :working
    or @chats.size >= 50
    or any reply in @replies_with_another(reader_turn, policy, now) {
      reply.sent_at - reply.asked_at > policy.limit
    }

  // However slow she has been, she's never kept idle.
  claim if @shift is :working and @chats.is_empty() and @free_since <= now and reader_turn >= 0s {
    result
  }

  @is_available() and @delay_with_another(reader_turn, policy, now) <= policy.limit
}

// Opens a chat with the reader if she has room, and returns whether she had. If he's being moved
// while he's waiting, `unanswered_since` is when he began to.
pub fn Agent.take_reader(
  edit self,
  reader: ClientId,
  reader_pace: Pace,
  policy: Policy,
  now: MonotonicTime,
  unanswered_since: MonotonicTime? = none,
) -> Bool {
  proved require not @serves(reader)
  claim result == (old self).has_room(reader_pace.quick_turn(), policy, now)
  claim if not result { identical(self, old self) }
  claim every id: ClientId {
    @serves(id) == ((old self).serves(id) or (result and id == reader))
  }

  // An agent who is away, is finishing her shift or hasn't started it gets nobody new.
  claim if result { old @shift is :working }

  // The projected reply times of all her chats, the new one included, stay within the limit.
  claim if result {
    every reply in @coming_replies(now) { reply.sent_at - reply.asked_at <= policy.limit }
  }

  // Whatever is projected, she gets nobody while a reader of hers has really waited too long.
  claim if result {
    every chat in @chats {
      if chat.turn is :agent { now - chat.turn_began <= policy.limit }
    }
  }

  // His measured turns come with him.
  claim if result { identical(@reader_pace(reader), reader_pace) }

  // His wait begins as the chat opens, and nobody else's changes.
  claim if result {
    @has_fresh_wait(reader, unanswered_since, now) and @last_assigned == now
  }

  claim every id: ClientId { id == reader or @wait_of(id) == (old self).wait_of(id) }

  reader_turn = reader_pace.quick_turn()
  if not @has_room(reader_turn, policy, now) { return false }
  guess = @newcomer(reader_turn, policy)
  projected = projection.next_delay(@replies_with_another(reader_turn, policy, now), @chats.size)
  @chats.push(Chat(reader, reader_pace, guess.agent_turn, projected, unanswered_since, now))
  @last_assigned = now
  prove @rhythms(now) == (old self).rhythms(now) + [guess]
  prove @coming_replies(now) == (old self).replies_with_another(reader_turn, policy, now)
  prove every at, chat in @chats {
    if chat.turn is :agent { @rhythms(now)[at].asks_at == chat.turn_began - now }
  }

  prove every rhythm in @rhythms(now) { -rhythm.asks_at <= policy.limit }
  true
}

pub fn Agent.close_chat(edit self, reader: ClientId, now: MonotonicTime) {
  claim every id: ClientId { @serves(id) == ((old self).serves(id) and id != reader) }
  claim every id: ClientId { id == reader or @wait_of(id) == (old self).wait_of(id) }

  if @is_answering(reader) { @free_since = now }
  @chats.retain(chat => chat.reader != reader)
}

// As in the projection, she's taken to be writing to whoever has waited longest.
fn Agent.is_answering(self, reader: ClientId) -> Bool {
  @chats.filter(chat => chat.turn is :agent).min_by(chat => chat.turn_began)?.reader == reader
}

pub fn Agent.reader_wrote(edit self, reader: ClientId, now: MonotonicTime) {
  claim every id: ClientId { @serves(id) == (old self).serves(id) }

  // A wait runs from his first unanswered line.
  claim if (old self).wait_of(reader) is some(wait) {
    @wait_of(reader) == wait
  } else {
    @has_fresh_wait(reader, unanswered_since: none, now)
  }

  claim every id: ClientId { id == reader or @wait_of(id) == (old self).wait_of(id) }

  at = @position_of(reader)
  if @chats[at].turn is :agent { return }  // He has been waiting since his first line.
  @chats[at].end_reader_turn(now)
  projected = projection.next_delay(@coming_replies(now), at)
  @chats[at].note_projection(projected)
}

pub fn Agent.wrote_to(edit self, reader: ClientId, policy: Policy, now: MonotonicTime) {
  claim every id: ClientId { @serves(id) == (old self).serves(id) }

  // Her line ends his wait, and nobody else's.
  claim @wait_of(reader) is none
  claim every id: ClientId { id == reader or @wait_of(id) == (old self).wait_of(id) }

  at = @position_of(reader)
  edit chat = @chats[at]

  // Until she was free she was in another chat, and the projection adds that wait for itself.
  work = now - max(chat.turn_began, @free_since)
  chat.agent_wrote(edit @pace, work, policy.agent_turn, now)
  @free_since = now
}

// Returns none unless the reader is waiting for her reply.
pub fn Agent.delay_of(self, reader: ClientId, now: MonotonicTime) -> Delay? {
  claim is_report_of(result, @wait_of(reader), now)

  @chats[@position_of(reader)].delay(now)
}

// Returns none unless the reader is waiting for her reply.
pub fn Agent.unanswered_since(self, reader: ClientId) -> MonotonicTime? {
  claim result == @wait_of(reader)?.unanswered_since

  chat = @chats[@position_of(reader)]
  if chat.turn is :agent { chat.unanswered_since } else { none }
}

pub fn Agent.reader_pace(self, reader: ClientId) -> Pace {
  @chats[@position_of(reader)].reader_pace
}

fn Agent.position_of(self, reader: ClientId) -> Int {
  @chats.find_where(chat => chat.reader == reader) else panic("only her own readers reach her")
}
