// One open chat: whose turn it is, and how long each side takes over a turn.
import ./outboxes { ClientId }
import ./pace { Pace }
import ./projection { Rhythm }

pub type Side = reader | agent

// How long a reader was projected to wait for a reply, and how long he really has.
pub data Delay { projected: Duration, real: Duration }

// When a reader began to wait for a reply, and the delay that was projected for it.
pub spec data Wait { began: MonotonicTime, projected: Duration }

// Whether `delay` is a true report of the wait, or else there's neither.
pub spec fn is_report_of(delay: Delay?, wait: Wait?, now: MonotonicTime) -> Bool {
  Wait { began, projected } = wait else return delay is none
  delay is some(shown) and shown.real == now - began and shown.projected == projected
}

pub type Chat {
  pub readonly reader: ClientId,
  pub readonly turn: Side,
  pub readonly turn_began: MonotonicTime,
  pub readonly reader_pace: Pace,
  agent_pace: Pace,
  pub readonly projected: Duration,  // the delay projected as the reader's latest wait began
  turn_number: Int = 0,              // of her latest turn here, in her pace over all chats
  greeting: Duration? = 0s,          // her first turn so far, until it's measured or over
}

// A chat opens with the reader waiting to be greeted, and with a guess at the agent's turn.
pub fn Chat.new(
  reader: ClientId,
  take reader_pace: Pace,
  agent_turn: Duration,
  projected: Duration,
  now: MonotonicTime,
) -> Chat {
  Chat {
    reader,
    turn: :agent,
    turn_began: now,
    reader_pace,
    agent_pace: Pace(agent_turn),
    projected,
  }
}

pub spec fn Chat.wait(self) -> Wait? {
  if @turn is :agent { Wait { began: @turn_began, projected: @projected } } else { none }
}

pub fn Chat.end_reader_turn(edit self, now: MonotonicTime) {
  require @turn is :reader

  @reader_pace.record(now - @turn_began)
  @turn = :agent
  @turn_began = now
  @greeting = none
}

pub fn Chat.note_projection(edit self, delay: Duration) { @projected = delay }

// Returns none unless the reader is waiting for a reply.
pub fn Chat.delay(self, now: MonotonicTime) -> Delay? {
  if @turn is :reader { return none }
  Delay { projected: @projected, real: now - @turn_began }
}

// `work` is how long she spent on the line, and `overall` is her pace over all chats. A line that
// follows one of her own is part of the same turn, so "One moment, please" doesn't make her look
// quick or the reader slow. Her first turn may be only a greeting, so it's measured only once it
// has taken longer than `longest_greeting`.
pub fn Chat.agent_wrote(
  edit self,
  edit overall: Pace,
  work: Duration,
  longest_greeting: Duration,
  now: MonotonicTime,
) {
  // A quick greeting changes neither pace, and a slow one is the latest turn in both.
  claim if old @greeting is some(so_far) {
    if so_far + work <= longest_greeting {
      identical(overall, old overall) and identical(@agent_pace, old @agent_pace)
    } else {
      overall.turns.last() == so_far + work and @agent_pace.turns.last() == so_far + work
    }
  }

  if @greeting is some(so_far) {
    @greeting = so_far + work
    if so_far + work > longest_greeting { @measure(edit overall, so_far + work) }
  } else if @turn is :agent {
    @measure(edit overall, work)
  } else {
    @agent_pace.extend(@agent_pace.last_number, work)
    overall.extend(@turn_number, work)
  }

  @turn = :reader
  @turn_began = now
}

fn Chat.measure(edit self, edit overall: Pace, turn: Duration) {
  @agent_pace.record(turn)
  overall.record(turn)
  @turn_number = overall.last_number
  @greeting = none
}

pub fn Chat.rhythm(self, now: MonotonicTime) -> Rhythm {
  usual = @reader_pace.quick_turn()
  agent_turn = @agent_pace.slow_turn()
  elapsed = now - @turn_began
  match @turn {
    :agent => Rhythm { asks_at: -elapsed, reader_turn: usual, agent_turn }
    :reader if elapsed <= usual => Rhythm {
      asks_at: usual - elapsed,
      reader_turn: usual,
      agent_turn,
    }

    // He's slower than was thought, so he's given as long again as he's overdue. If every such
    // reader were expected at once, slow typists would leave no more room than quick ones.
    :reader => Rhythm { asks_at: elapsed - usual, reader_turn: elapsed, agent_turn }
  }
}
