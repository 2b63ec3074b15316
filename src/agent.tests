import random

const policy = Policy {}

fn at(elapsed: Duration) -> MonotonicTime { MonotonicTime.distant_past() + elapsed }

fn Agent.take_new_reader(
  edit self,
  reader: ClientId,
  settings: Policy,
  now: MonotonicTime,
) -> Bool {
  @take_reader(reader, Pace(settings.reader_turn), settings, now)
}

fn working_with(readers: [ClientId]) -> Agent {
  var agent = Agent(policy, at(0s))
  agent.start_shift()
  for reader in readers { expect agent.take_new_reader(reader, policy, at(0s)) }
  agent
}

test "she takes readers up to the limit exactly" {
  var agent = working_with([1, 2])
  expect agent.delay_with_another(policy.reader_turn, policy, at(0s)) == 60s
  expect not agent.take_new_reader(3, Policy { limit: 60s - 1us }, at(0s))
  expect agent.take_new_reader(3, policy, at(0s))
  expect not agent.take_new_reader(4, policy, at(0s))

  agent.close_chat(2, at(0s))
  expect agent.take_new_reader(4, policy, at(0s))
  expect agent.chats.map(chat => chat.reader) == [1, 3, 4]
}

test "her room is judged by the turns that a reader brings with him" {
  var agent = working_with([])
  expect agent.take_reader(1, Pace(100s), policy, at(0s))
  agent.wrote_to(1, policy, at(20s))

  // The first would write again just as her other reader does, and the second always misses him.
  strict = Policy { limit: 30s }
  expect not agent.take_reader(2, Pace(80s), strict, at(20s))
  expect agent.take_reader(2, Pace(100s), strict, at(20s))
  expect agent.rhythms(at(20s))[1] == Rhythm { asks_at: 0s, reader_turn: 100s, agent_turn: 20s }
}

test "she has room only while she's working" {
  var agent = Agent(policy, at(0s))
  expect not agent.has_room(policy.reader_turn, policy, at(0s))
  agent.start_shift()
  expect agent.has_room(policy.reader_turn, policy, at(0s))
  agent.finish_shift()
  expect not agent.has_room(policy.reader_turn, policy, at(0s))
}

test "time that she spent on one reader isn't part of her turn with another" {
  var agent = working_with([1, 2])
  agent.wrote_to(1, policy, at(25s))
  agent.wrote_to(2, policy, at(55s))
  expect agent.rhythms(at(55s)).map(rhythm => rhythm.agent_turn) == [25s, 30s]
}

test "several lines in a row are one turn, on either side" {
  var agent = working_with([1])
  agent.wrote_to(1, policy, at(2s))
  agent.wrote_to(1, policy, at(40s))
  agent.reader_wrote(1, at(45s))
  agent.reader_wrote(1, at(46s))
  expect agent.rhythms(at(50s)) == [Rhythm { asks_at: -5s, reader_turn: 5s, agent_turn: 40s }]
  expect agent.newcomer(policy.reader_turn, policy).agent_turn == 40s
}

test "an agent who first asks everyone to hold on isn't taken to be quick" {
  var agent = working_with([1, 2, 3])
  for reader in 1..=3 { agent.wrote_to(reader, policy, at(reader * 2s)) }
  for reader in 1..=3 { agent.wrote_to(reader, policy, at(6s + reader * 38s)) }
  for reader in 1..=3 { agent.close_chat(reader, at(2m)) }

  // Each of her turns took 40 s, so the second of two new readers would wait for 80.
  expect agent.take_new_reader(4, policy, at(2m))
  expect not agent.has_room(policy.reader_turn, policy, at(2m))
  expect agent.delay_with_another(policy.reader_turn, policy, at(2m)) == 80s
}

type Seat = Int where 1 <= it <= 3

// She spends a while on a line to one reader, who may write back at once.
data Job { reader: Seat, seconds: u8, is_answered: Bool }
data TrueTurn { reader: ClientId, took: Duration }

test "however she moves between chats, each turn is the time that she gave it" (jobs: List<Job>) {
  var agent = working_with([1, 2, 3]), elapsed = 0s
  var turns = List<TrueTurn>(), unmeasured = Map.of(agent.chats, chat => (chat.reader, 0s))
  var in_first_turn = Set.of(unmeasured.keys())
  for job in jobs {
    elapsed += Int(job.seconds) * 1s
    agent.wrote_to(job.reader, policy, at(elapsed))
    if edit unmeasured.get(job.reader) is some(took) {
      took += Int(job.seconds) * 1s
      if took > policy.agent_turn or not in_first_turn.has(job.reader) {
        turns.push(TrueTurn { reader: job.reader, took })
        unmeasured.swap_remove(job.reader)
      }
    } else {
      edit turn = turns.last_where(one => one.reader == job.reader) else panic("she has had a turn")
      turn.took += Int(job.seconds) * 1s
    }

    if job.is_answered {
      agent.reader_wrote(job.reader, at(elapsed))
      unmeasured[job.reader] = 0s
      in_first_turn.swap_remove(job.reader)
    }

    expect agent.pace.turns == ([policy.agent_turn] + turns.map(one => one.took)).last_items(15)
  }
}

// She greets a new reader in one or more lines, and he may then get a real answer.
type LineSeconds = Int where 0 <= it <= 30
data Meeting { greeting: LineSeconds, more_lines: List<LineSeconds>, is_answered: Bool }

test "however she greets, she never looks quicker than her answers are" (meetings: List<Meeting>) {
  var agent = working_with([]), elapsed = 0s
  for reader, meeting in meetings {
    expect agent.take_new_reader(reader, policy, at(elapsed))
    for seconds in [meeting.greeting] + meeting.more_lines {
      elapsed += seconds * 1s
      agent.wrote_to(reader, policy, at(elapsed))
    }

    if meeting.is_answered {
      agent.reader_wrote(reader, at(elapsed))
      elapsed += policy.agent_turn
      agent.wrote_to(reader, policy, at(elapsed))
    }

    expect agent.rhythms(at(elapsed))[0].agent_turn >= policy.agent_turn
    agent.close_chat(reader, at(elapsed))
    expect agent.newcomer(policy.reader_turn, policy).agent_turn >= policy.agent_turn
  }
}

test "a reader is expected after his usual turn, or if he's overdue, after as long again" {
  var agent = working_with([1])
  agent.wrote_to(1, policy, at(20s))
  expect agent.rhythms(at(22s)) == [Rhythm { asks_at: 3s, reader_turn: 5s, agent_turn: 20s }]
  expect agent.rhythms(at(25s)) == [Rhythm { asks_at: 0s, reader_turn: 5s, agent_turn: 20s }]
  expect agent.rhythms(at(60s)) == [Rhythm { asks_at: 35s, reader_turn: 40s, agent_turn: 20s }]
}

test "a slow agent still gets one reader at a time" (minutes: u16) {
  var agent = working_with([1])
  now = at(61s + Int(minutes) * 1m)
  agent.wrote_to(1, policy, now)
  expect not agent.has_room(policy.reader_turn, policy, now)
  agent.close_chat(1, now)
  expect agent.take_new_reader(2, policy, now)
  expect not agent.has_room(policy.reader_turn, policy, now)
}

test "an agent with nothing to do has room, whatever the settings" (settings: Policy) {
  var agent = Agent(settings, at(0s))
  agent.start_shift()
  expect agent.has_room(settings.reader_turn, settings, at(1s))
}

test "a wait keeps the projection that was made as it began" {
  var agent = working_with([1, 2])
  expect agent.delay_of(2, at(3s)) == Delay { projected: 40s, real: 3s }

  agent.wrote_to(1, policy, at(5s))
  expect agent.delay_of(1, at(6s)) is none
  expect agent.delay_of(2, at(6s)) == Delay { projected: 40s, real: 6s }

  agent.reader_wrote(1, at(10s))
  agent.reader_wrote(1, at(50s))
  expect agent.delay_of(1, at(70s)) == Delay { projected: 35s, real: 60s }
}

// A reader leaves this many seconds after his chat opens, whether or not he's waiting.
type Stay = Int where 1 <= it <= 120
type ReaderSeconds = Int where 1 <= it <= 300
data Visit { id: ClientId, writes_at: Int, leaves_at: Int }

test "if everyone keeps their rhythm, no reply is later than projected, whoever leaves" (
  reader_seconds: ReaderSeconds,
  stays: List<Stay>,
) {
  settings = Policy { reader_turn: reader_seconds * 1s }
  var agent = working_with([]), visits = List<Visit>(), arrived = 0, worked = 0, second = 0
  while arrived < stays.size or not visits.is_empty() {
    second += 1
    now = at(second * 1s)
    if edit visits.min_by(one => one.writes_at) is some(first) and first.writes_at < second {
      worked += 1
      if worked == 20 {
        expect agent.delay_of(first.id, now) is some(delay) and delay.real <= delay.projected
        agent.wrote_to(first.id, policy, now)
        first.writes_at = second + reader_seconds
      }

      if worked == 20 or first.leaves_at == second { worked = 0 }
    }

    for visit in visits {
      if visit.leaves_at == second { agent.close_chat(visit.id, now) }
    }

    visits.retain(visit => visit.leaves_at > second)
    for visit in visits {
      if visit.writes_at == second { agent.reader_wrote(visit.id, now) }
    }

    if arrived < stays.size and agent.take_new_reader(arrived, settings, now) {
      visits.push(Visit { id: arrived, writes_at: second, leaves_at: second + stays[arrived] })
      arrived += 1
    }

    expect agent.pace.turns.all(turn => turn == 20s)
  }
}

// A shift with an endless line of readers, who each want eight replies. Every turn takes
// between half and one and a half times what's usual for that side.
type Caller { id: ClientId, writes_at: Int, replies_left: Int = 8 }
data Workload { mean_chats: F64, replies: Int, late: Int }

fn work_a_shift(
  reader_seconds: Int,
  agent_seconds: Int,
  shift_seconds: Int = 4 * 3_600,
  seed: u64 = 1,
) -> Workload {
  var rng = random.new(seed), agent = working_with([]), callers = List<Caller>()
  var work_left = agent_seconds, chat_seconds = 0, replies = 0, late = 0
  for second in 0..shift_seconds {
    now = at(second * 1s)
    if callers.find_min_by(one => one.writes_at) is some(first)
        and callers[first].writes_at < second {
      work_left -= 1
      if work_left == 0 {
        edit caller = callers[first]
        agent.wrote_to(caller.id, policy, now)
        replies += 1
        if second - caller.writes_at > 60 { late += 1 }
        caller.writes_at = second + roughly(reader_seconds, edit rng)
        caller.replies_left -= 1
        if caller.replies_left == 0 { agent.close_chat(callers.remove(first).id, now) }
        work_left = roughly(agent_seconds, edit rng)
      }
    }

    for caller in callers {
      if caller.writes_at == second { agent.reader_wrote(caller.id, now) }
    }

    if agent.take_new_reader(second, policy, now) {
      callers.push(Caller { id: second, writes_at: second })
    }

    chat_seconds += callers.size
  }

  Workload { mean_chats: F64(chat_seconds) / F64(shift_seconds), replies, late }
}

fn roughly(seconds: Int, edit rng: random.Rng) -> Int { seconds / 2 + rng.below(seconds + 1) }

test "she's given twice as many slow typists as quick readers, and they're still less work" {
  quick = work_a_shift(reader_seconds: 4, agent_seconds: 20)
  slow = work_a_shift(reader_seconds: 240, agent_seconds: 20)
  expect quick.mean_chats >= 2.0 and slow.mean_chats >= 2.0 * quick.mean_chats
  expect slow.replies < quick.replies / 2
}

test "though turns vary, 19 in 20 real replies are within the limit" {
  load = work_a_shift(reader_seconds: each(4, 30, 120, 240), agent_seconds: each(10, 20))
  expect load.late * 20 <= load.replies
}

test "README.md's figures for late replies hold, to within 3 in 100" {
  (agent_seconds, minutes, shifts, percent) =
    each((30, 480, 4, 7), (50, 480, 4, 33), (20, 14, 100, 20), (30, 14, 100, 75), (50, 14, 100, 95))
  loads = List.filled_by(shifts, i => work_a_shift(4, agent_seconds, minutes * 60, u64(i + 1)))
  late = 100 * loads.sum(load => load.late) / loads.sum(load => load.replies)
  expect (late - percent).abs() <= 3
}
