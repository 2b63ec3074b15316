// A plain version of one agent's paces and projections, written from README.md and NOTES.md. It
// shares no code with the relay, so that one slip can't change both. Times are in whole seconds.

pub data Settings { limit: Int, reader_turn: Int, agent_turn: Int }

// One turn of hers in a chat, which is all the lines that she writes in a row.
pub data Answer { seconds: Int = 0, is_measured: Bool = false }

pub data ModelChat {
  id: Int,
  is_waiting: Bool = true,
  since: Int,  // when the present turn began
  projected: Int = 0,
  waited_before: Int? = none,  // how long he had gone unanswered when he was moved here
  reader_turns: List<Int>,
  guess: Int,  // at her turn, as the chat opened
  answers: List<Answer> = [],
  pass: Text? = none,      // an agent's name, or "*"
  came_from: Int? = none,  // the connection of the agent whom it moved from
}

pub data ModelTurn { chat: Int?, seconds: Int }

pub data ModelAgent {
  shift: Text = "arriving",
  chats: List<ModelChat> = [],
  turns: List<ModelTurn>,
  free_since: Int,
  last_reader: Int,
  last_command: Int = 0,
}

pub fn ModelAgent.new(settings: Settings, now: Int) -> ModelAgent {
  guess = ModelTurn { chat: none, seconds: settings.agent_turn }
  ModelAgent { turns: [guess], free_since: now, last_reader: now }
}

fn quicker_quartile(turns: [Int]) -> Int {
  latest = turns.last_items(15).sorted()
  latest[latest.size / 4]
}

fn slower_quartile(turns: [Int]) -> Int { -quicker_quartile(turns.map(turn => -turn)) }

pub fn ModelChat.agent_turn(self) -> Int {
  measured = @answers.filter(answer => answer.is_measured).map(answer => answer.seconds)
  slower_quartile([@guess] + measured)
}

pub fn ModelChat.reader_turn(self, now: Int) -> Int {
  max(quicker_quartile(@reader_turns), if @is_waiting { 0 } else { now - @since })
}

fn ModelChat.writes_at(self, now: Int) -> Int {
  if @is_waiting { return @since }
  due = @since + quicker_quartile(@reader_turns)
  now + min((due - now).abs(), 300)
}

// The coming delays of each chat, in order.
pub fn ModelAgent.delays(self, now: Int) -> List<List<Int>> {
  var delays = @chats.map(_ => List<Int>()), free_at = @free_since
  var inbox = List.filled_by(@chats.size, at => (@chats[at].writes_at(now), Int(at)))
  while not inbox.is_empty() {
    inbox.sort()
    (written, at) = inbox.remove(0)
    free_at = max(now, max(free_at, written) + max(1, @chats[at].agent_turn()))
    delays[at].push(free_at - written)
    next = free_at + @chats[at].reader_turn(now)
    if next <= now + 300 { inbox.push((next, at)) }
  }

  delays
}

pub fn ModelAgent.worst(self, now: Int) -> Int? { @delays(now).flat_map(delays => delays).max() }

pub fn ModelAgent.worst_with_another(
  self,
  reader_turns: [Int],
  settings: Settings,
  now: Int,
) -> Int {
  var busier = copy self
  busier.open(0, reader_turns, settings, now)
  busier.worst(now) else panic("she has a chat")
}

pub fn ModelAgent.open(edit self, id: Int, reader_turns: [Int], settings: Settings, now: Int) {
  var guess = slower_quartile(@turns.map(turn => turn.seconds))
  if @chats.is_empty() { guess = min(guess, settings.limit) }
  @chats.push(ModelChat { id, since: now, reader_turns, guess })

  @project(@chats.size - 1, now)
  @last_reader = now
}

pub fn ModelAgent.target(self, at: Int) -> Text? {
  if @shift == "away" and @chats[at].is_waiting { "*" } else { @chats[at].pass }
}

pub fn ModelAgent.close(edit self, at: Int, now: Int) -> ModelChat {
  inbox = @chats.filter(chat => chat.is_waiting).sorted_by(chat => chat.since)
  if inbox.first()?.id == @chats[at].id { @free_since = now }
  @chats.remove(at)
}

fn ModelAgent.project(edit self, at: Int, now: Int) {
  delays = @delays(now)
  @chats[at].projected = delays[at][0]
}

pub fn ModelAgent.hear(edit self, at: Int, now: Int) {
  edit chat = @chats[at]
  if chat.is_waiting { return }
  chat.reader_turns.push(now - chat.since)
  chat.is_waiting = true
  chat.since = now
  @project(at, now)
}

pub fn ModelAgent.answer(edit self, at: Int, settings: Settings, now: Int) {
  edit chat = @chats[at]
  if chat.is_waiting { chat.answers.push(Answer {}) }
  chat.answers[chat.answers.size - 1].seconds += min(now - chat.since, now - @free_since)
  chat.is_waiting = false
  chat.waited_before = none
  chat.since = now
  @free_since = now

  // Her first turn in a chat is taken for a greeting, unless it's longer than --agent-turn.
  is_greeting = chat.answers.size == 1 and chat.answers[0].seconds <= settings.agent_turn
  if not is_greeting { @measure_answer(at) }
}

// The first time that an answer is measured, it becomes her latest turn. After that it only grows.
fn ModelAgent.measure_answer(edit self, at: Int) {
  edit chat = @chats[at]
  edit answer = chat.answers[chat.answers.size - 1]
  if not answer.is_measured {
    answer.is_measured = true
    @turns.push(ModelTurn { chat: chat.id, seconds: 0 })
  }

  edit turn = @turns.last_where(one => one.chat == chat.id) else panic("she has had a turn")
  turn.seconds = answer.seconds
}
