// One open chat: whose turn it is, and how long each side takes over a turn.
import ./outboxes { ClientId }
import ./pace { Pace }
import ./projection { Rhythm }

pub type Side = reader | agent

// How long a reader was projected to wait for a reply, and how long he really has. If this wait
// began by moving him while he was waiting, `total` is how long he has gone unanswered in all.
pub data Delay { projected: Duration, real: Duration, total: Duration? = none }

// When a reader began to wait for a reply, and the delay that was projected for it. A wait has a
// total if it began by moving him while he was waiting, and only then is `unanswered_since`
// earlier.
pub spec data Wait {
  began: MonotonicTime,
  projected: Duration,
  unanswered_since: MonotonicTime,
  has_total: Bool,
}

// The true report of the wait.
pub spec fn Wait.report(self, now: MonotonicTime) -> Delay {
  total: Duration? = if @has_total { now - @unanswered_since } else { none }
  Delay { projected: @projected, real: now - @began, total }
}

// Whether `delay` is a true report of the wait, or else there's neither.
pub spec fn is_report_of(delay: Delay?, wait: Wait?, now: MonotonicTime) -> Bool {
  if wait is some(one) { delay == one.report(now) } else { delay is none }
}

// The turn that the agent's next line in a chat will be part of.
type Measuring =
  | first_turn(so_far: Duration)  // It has been too quick to measure.
  | new_turn                      // The reader has written since her last line.
  | recorded_turn(number: Int)    // This is its number in her pace over all chats.

pub type Chat {
  pub readonly reader: ClientId,
  pub readonly turn: Side,
  pub readonly turn_began: MonotonicTime,
  pub readonly reader_pace: Pace,
  agent_pace: Pace,
  measuring: Measuring = :first_turn(0s),

  // These are of the reader's latest wait, as in `Wait`.
  pub readonly projected: Duration,
  pub readonly unanswered_since: MonotonicTime,
  pub readonly has_total: Bool,
}

// A chat opens with the reader waiting to be greeted, and with a guess at the agent's turn.
// `unanswered_since` is none unless he's being moved while he's waiting.
pub fn Chat.new(
  reader: ClientId,
  take reader_pace: Pace,
  agent_turn: Duration,
  projected: Duration,
  unanswered_since: MonotonicTime?,
  now: MonotonicTime,
) -> Chat {
  Chat {
    reader,
    turn: :agent,
    turn_began: now,
    reader_pace,
    agent_pace: Pace(agent_turn),
    projected,
    unanswered_since: unanswered_since else now,
    has_total: unanswered_since is not none,
  }
}

pub spec fn Chat.wait(self) -> Wait? {
  if @turn is :reader { return none }
  Wait {
    began: @turn_began,
    projected: @projected,
    unanswered_since: @unanswered_since,
    has_total: @has_total,
  }
}

pub fn Chat.end_reader_turn(edit self, now: MonotonicTime) {
  require @turn is :reader

  @reader_pace.record(now - @turn_began)
  @turn = :agent
  @turn_began = now
  @unanswered_since = now
  @has_total = false
  @measuring = :new_turn
}

pub fn Chat.note_projection(edit self, delay: Duration) { @projected = delay }

// Returns none unless the reader is waiting for a reply.
pub fn Chat.delay(self, now: MonotonicTime) -> Delay? {
  if @turn is :reader { return none }
  Delay {
    projected: @projected,
    real: now - @turn_began,
    total: if @has_total { now - @unanswered_since } else { none },
  }
}

// `work` is how long she spent on the line, and `overall` is her pace over all chats. A line that
// follows one of her own is part of the same turn, so "One moment, please" doesn't make her look
// quick or the reader slow. Her first turn may be only a greeting, so it's measured only once it
// has taken longer than `longest_unmeasured`.
pub fn Chat.agent_wrote(
  edit self,
  edit overall: Pace,
  work: Duration,
  longest_unmeasured: Duration,
  now: MonotonicTime,
) {
  // A quick first turn changes neither pace, and a slow one is the latest turn in both.
  claim if old @measuring is :first_turn(so_far) {
    if so_far + work <= longest_unmeasured {
      identical(overall, old overall) and identical(@agent_pace, old @agent_pace)
    } else {
      overall.turns.last() == so_far + work and @agent_pace.turns.last() == so_far + work
    }
  }

  match @measuring {
    :first_turn(so_far) if so_far + work <= longest_unmeasured =>
      @measuring = :first_turn(so_far + work)
    :first_turn(so_far) => @record_agent_turn(edit overall, so_far + work)
    :new_turn => @record_agent_turn(edit overall, work)
    :recorded_turn(number) => {
      @agent_pace.extend(@agent_pace.last_number, work)
      overall.extend(number, work)
    }
  }

  @turn = :reader
  @turn_began = now
}

fn Chat.record_agent_turn(edit self, edit overall: Pace, turn: Duration) {
  @agent_pace.record(turn)
  overall.record(turn)
  @measuring = :recorded_turn(overall.last_number)
}

pub fn Chat.rhythm(self, now: MonotonicTime) -> Rhythm {
  usual = @reader_pace.quick_turn()
  agent_turn = @agent_pace.slow_turn()
  elapsed = now - @turn_began
  match @turn {
    :agent => Rhythm { asks_at: -elapsed, reader_turn: usual, agent_turn }
    :reader if elapsed <= usual => Rhythm {
      asks_at: usual - elapsed,
      reader_turn: usual,
      agent_turn,
    }

    // He's slower than was thought, so he's given as long again as he's overdue. If every such
    // reader were expected at once, slow typists would leave no more room than quick ones.
    :reader => Rhythm { asks_at: elapsed - usual, reader_turn: elapsed, agent_turn }
  }
}
