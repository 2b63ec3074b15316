// Plays generated days at the desk, and checks the rules from the clients' side: by what each of
// them has sent and been told, and nothing in the relay's state. Each line that they're told also
// has to be just what model.tests works out.
import random
import ./model { Model }
import ./model_agent { Settings }

type Name = ann | bea | cy
type Pick = Int where 0 <= it < 6
type Seconds = Int where 0 <= it <= 40
type Request = pass_to(Name) | pass_to_anyone | keep

type Step =
  | dial_in
  | reader_says(Pick)
  | reader_quits(Pick)
  | reader_drops(Pick)
  | sign_in_again(Name)
  | agent_drops(Name)
  | ready(Name)
  | finish(Name)
  | agent_says(Name, Pick)
  | agent_nudges(Name, Pick)
  | agent_closes(Name, Pick)
  | agent_asks(Name, Pick, Request)
  | agent_sends_back(Name, Pick)
  | supervise
  | supervisor_asks(Pick, Request)
  | supervisor_drops(Pick)
  | elapse(Seconds)

type ReaderView {
  id: ClientId,
  agent: Text? = none,
  owed_since: Int? = none,
  unanswered_since: Int? = none,  // when he began to wait, if he has been moved since
  passed_to: Text? = none,        // as the staff last asked, since he got this agent
  came_from: Text? = none,        // whom he last moved from
  is_sent_back: Bool = false,     // by a `back` that he hasn't yet heard of
  said: List<Text> = [],          // each line of his chat, after the side that wrote it
}

type AgentView {
  client: ClientId,
  is_working: Bool = false,
  is_away: Bool = false,
  chats: Set<ClientId> = Set(),
}

type Sent = Map<ClientId, List<Text>>

const first_reader = 4  // A supervisor and two agents dial in before him.

type Day {
  relay: Relay,
  model: Model,
  secret: Text,  // This is in every line of the first reader's chat.
  sent: Sent = Map(),
  second: Int = 0,
  steps_taken: Int = 0,
  supervisors: List<ClientId> = [],
  readers: List<ReaderView> = [],
  agents: Map<Text, AgentView> = Map(),
  due: List<(ClientId, Text)> = [],  // the messages and reports that this step has to deliver
}

fn Day.now(self) -> MonotonicTime { MonotonicTime.distant_past() + @second * 1s }

fn Day.words_in(self, chat: ClientId) -> Text {
  "{if chat == first_reader { @secret } else { "line" }} {@steps_taken}"
}

fn Day.take_step(edit self, step: Step) {
  @steps_taken += 1
  match step {
    :dial_in => @dial_in()
    :reader_says(at) => @reader_says(at)
    :reader_quits(at) => @reader_leaves(at, says_quit: true)
    :reader_drops(at) => @reader_leaves(at, says_quit: false)
    :sign_in_again(who) => @sign_in(who.name)
    :agent_drops(who) => @agent_drops(who.name)
    :ready(who) => @set_shift(who.name, is_working: true)
    :finish(who) => @set_shift(who.name, is_working: false)
    :agent_says(who, at) => @agent_says(who.name, at)
    :agent_nudges(who, at) => @agent_nudges(who.name, at)
    :agent_closes(who, at) => @agent_closes(who.name, at)
    :agent_asks(who, at, request) => if @agents.get(who.name)?.client is some(client) {
      @ask(client, who, at, request)
    }
    :agent_sends_back(who, at) => @send_back(who.name, at)
    :supervise => @supervise()
    :supervisor_asks(at, request) => @ask(@next_supervisor(), none, at, request)
    :supervisor_drops(at) => @supervisor_drops(at)
    :elapse(seconds) => @elapse(seconds)
  }
}

fn Day.elapse(edit self, seconds: Int) {
  @model.elapse(seconds)
  @second += seconds
  @relay.place_some(@now())
}

// Readers

fn Day.dial_in(edit self) {
  name: ReaderName = "Rita{@steps_taken}"
  id = @relay.connect_reader(name, @now())
  @model.dial_in(id, name)
  @readers.push(ReaderView { id })
}

fn Day.reader_says(edit self, at: Int) {
  reader: ReaderView = @readers.get(at) else return
  words = @words_in(reader.id)
  if not @model.reader_says(reader.id, words) {
    expect @relay.obey_reader(reader.id, :say(words), @now()) fails :wait_for_reply
    return
  }

  @relay.obey_reader(reader.id, :say(words), @now())
  @readers[at].said.push("reader {words}")
  name = reader.agent else return
  @due.push((@agents[name].client, "from {reader.id} {words}"))
  @readers[at].owed_since = reader.owed_since else @second
}

fn Day.reader_leaves(edit self, at: Int, says_quit: Bool) {
  if at >= @readers.size { return }
  @end_wait("unanswered", at)
  id = @readers.remove(at).id
  @model.reader_leaves(id)
  if says_quit { @relay.obey_reader(id, :quit, @now()) }
  @relay.disconnect(id, :reader, @now())
}

// Agents

fn Day.sign_in(edit self, name: Str) {
  @end_waits_for(name)
  previous = @agents.get(name)?.client
  @agents[name] = AgentView { client: @relay.connect_agent(name, @now()) }
  @model.sign_in(name, @agents[name].client)
  if previous is some(client) { @relay.disconnect(client, :agent(name), @now()) }
}

fn Day.agent_drops(edit self, name: Str) {
  view = @agents.swap_remove(name) else return
  @end_waits_for(name)
  @model.sign_out(name)
  @relay.disconnect(view.client, :agent(name), @now())
}

fn Day.set_shift(edit self, name: Str, is_working: Bool) {
  if not @agents.has(name) { @sign_in(name) }
  @model.set_shift(name, if is_working { "working" } else { "finishing" })
  @agents[name].is_working = is_working
  @relay.obey_agent(name, if is_working { :ready } else { :finish }, @now())
}

fn Day.agent_says(edit self, name: Str, at: Int) {
  id = @readers.get(at)?.id else return
  words = @words_in(id)
  if not @act_on_chat(name, at, :say(id, words)) { return }
  @model.agent_says(id, words)
  @expect_delivery(name, at, words)
  @end_wait("replied", at)
}

fn Day.agent_nudges(edit self, name: Str, at: Int) {
  reader: ReaderView = @readers.get(at) else return
  words = @words_in(reader.id)
  if reader.agent == name and reader.owed_since is not none {
    expect @relay.obey_agent(name, :nudge(reader.id, words), @now()) fails :reply_first
    return
  }

  board = @read_board()
  if not @act_on_chat(name, at, :nudge(reader.id, words)) { return }
  expect @read_board() == board
  @model.agent_nudges(reader.id, words)
  @expect_delivery(name, at, words)
}

fn Day.expect_delivery(edit self, name: Str, at: Int, words: Str) {
  @readers[at].said.push("agent {words}")
  @due.push((@readers[at].id, "from {name} {words}"))
}

fn Day.agent_closes(edit self, name: Str, at: Int) {
  id = @readers.get(at)?.id else return
  if not @act_on_chat(name, at, :close(id)) { return }
  expect @relay.take_output(id).text == "bye closed\n"
  @end_wait("unanswered", at)
  @model.agent_closes(id)
  _ = @readers.remove(at)
}

// Returns whether the chat was hers. If it wasn't, the command has to be refused.
fn Day.act_on_chat(edit self, name: Str, at: Int, command: AgentCommand) -> Bool {
  now = @now()
  if @readers[at].agent != name {
    expect @relay.obey_agent(name, command, now) fails :no_such_chat
    return false
  }

  @relay.obey_agent(name, command, now)
  true
}

// Passes

// Sends `pass` or `keep` for the agent, or for a supervisor if there's none.
fn Day.ask(edit self, client: ClientId, agent: Name?, at: Int, request: Request) {
  reader: ReaderView = @readers.get(at) else return
  target: Text? = match request {
    :pass_to(who) => who.name
    :pass_to_anyone => "*"
    :keep => none
  }

  line = if target is some(word) { "pass {reader.id} {word}" } else { "keep {reader.id}" }
  if reader.agent is none or (agent is some(who) and reader.agent != who.name) {
    expect @send(client, agent, line) fails :no_such_chat
  } else if @model.ask(client, reader.id, target) {
    @send(client, agent, line)
    @readers[at].passed_to = target
  } else {
    expect @send(client, agent, line) fails :not_available
  }
}

fn Day.send(edit self, client: ClientId, agent: Name?, line: Str) {
  now = @now()
  if agent is some(who) {
    @relay.obey_agent(who.name, protocol.parse_agent_command(line) else panic("bad line"), now)
  } else {
    command = protocol.parse_supervisor_command(line) else panic("bad line")
    @relay.obey_supervisor(client, command, now)
  }
}

fn Day.send_back(edit self, name: Str, at: Int) {
  reader: ReaderView = @readers.get(at) else return
  now = @now()
  if reader.agent == name and not @model.send_back(reader.id) {
    expect @relay.obey_agent(name, :back(reader.id), now) fails :not_available
  } else if @act_on_chat(name, at, :back(reader.id)) {
    @readers[at].is_sent_back = true
  }
}

// Supervisors

fn Day.supervise(edit self) {
  client = @relay.connect_supervisor("sue")
  @model.supervise(client, "sue")
  @supervisors.push(client)
}

// The first one stays all day, so that no report goes unchecked.
fn Day.supervisor_drops(edit self, at: Int) {
  if 0 < at < @supervisors.size {
    @relay.disconnect(@supervisors.remove(at), :supervisor, @now())
  }
}

// They take it in turns to send commands.
fn Day.next_supervisor(self) -> ClientId { @supervisors[@steps_taken % @supervisors.size] }

fn Day.read_board(edit self) -> Text {
  asker = @next_supervisor()
  @relay.obey_supervisor(asker, :board, @now())
  @relay.take_output(asker).text
}

// What each client has to be told

fn Day.end_wait(edit self, outcome: Str, at: Int) {
  since = @readers[at].owed_since.take() else return
  name = @readers[at].agent else panic("only an agent can owe a reply")
  total = if @readers[at].unanswered_since.take() is some(first) {
    " total={@second - first}.0"
  } else {
    ""
  }

  for client in @supervisors {
    @due.push((client, "{outcome} {name} {@readers[at].id} real={@second - since}.0{total}"))
  }
}

fn Day.end_waits_for(edit self, name: Str) {
  for at in 0..@readers.size {
    if @readers[at].agent == name { @end_wait("unanswered", at) }
  }
}

fn checked_output(
  edit relay: Relay,
  edit expected: Model,
  edit sent: Sent,
  client: ClientId,
) -> List<Text> {
  lines = relay.take_output(client).text.lines().map(line => copy line)
  expect lines == expected.take_lines(client)
  sent.get_or_insert(client, []).extend(lines)
  lines
}

// Updates each client's view from its output, and returns the messages and reports in it.
fn Day.listen(edit self) -> List<(ClientId, Text)> {
  var heard = List<(ClientId, Text)>()
  for _, edit view in @agents {
    for line in checked_output(edit @relay, edit @model, edit @sent, view.client) {
      match line.words().list() {
        ["shift", shift] => {
          view.is_away = shift == "away"
          if view.is_away { view.is_working = false }
        }
        ["welcome" | "passing" | "kept", ..] => {}
        ["open", chat, _] => expect view.is_working and view.chats.add(number(chat))
        ["closed", chat] | ["passed", chat, _] => expect view.chats.swap_remove(number(chat))
        ["earlier", chat, ..] => {
          expect view.chats.has(number(chat))
          heard.push((view.client, line))
        }
        else => heard.push((view.client, line))
      }
    }
  }

  for at in 0..@readers.size {
    id = @readers[at].id
    for line in checked_output(edit @relay, edit @model, edit @sent, id) {
      match line.words().list() {
        ["welcome", _] => {}
        ["waiting", _] => @readers[at].agent = none
        ["agent", name] => @meet_agent(at, name)
        else => heard.push((id, line))
      }
    }
  }

  for client in @supervisors {
    for line in checked_output(edit @relay, edit @model, edit @sent, client) {
      // Only the model can tell what should have been projected.
      facts = line.words().filter(word => not word.starts_with("projected="))
      if facts[0] is not "welcome" | "passing" | "kept" { heard.push((client, facts.join(" "))) }
    }
  }

  heard
}

fn Day.meet_agent(edit self, at: Int, name: Str) {
  reader: ReaderView = @readers[at]
  if reader.agent is some(from) {
    expect from != name and @may_move(reader, from, name)
    @end_wait("unanswered", at)
    for client in @supervisors { @due.push((client, "passed {from} {reader.id} {name}")) }
  }

  for said in reader.said.last_items(50) {
    @due.push((@agents[name].client, "earlier {reader.id} {said}"))
  }

  @readers[at] = ReaderView { ..reader, agent: name, owed_since: @second, passed_to: none }
  @readers[at].came_from = reader.agent
  @readers[at].is_sent_back = false
  @readers[at].unanswered_since = reader.unanswered_since else reader.owed_since
}

// A chat moves only if it's sent back or passed, or its reader is waiting for an agent who is away.
fn Day.may_move(self, reader: ReaderView, from: Str, to: Str) -> Bool {
  if reader.is_sent_back { return reader.came_from == to }
  is_left_waiting = @agents[from].is_away and reader.owed_since is not none
  reader.passed_to == to or reader.passed_to == "*" or is_left_waiting
}

fn number(chat: Str) -> Int { chat.to_int() else panic("not a chat's number") }

fn Day.play(edit self, step: Step) {
  @take_step(step)
  heard = @listen()
  expect heard.sorted() == @due.sorted()
  @due = []

  asker = @next_supervisor()
  @relay.obey_supervisor(asker, :board, @now())
  @model.show_board(asker)
  _ = checked_output(edit @relay, edit @model, edit @sent, asker)

  // Both sides agree on who has each chat, and nobody waits while an agent sits idle.
  for name, view in @agents {
    hers = @readers.filter(reader => reader.agent == name).map(reader => reader.id)
    expect view.chats == Set.of(hers)
    if view.is_working and hers.is_empty() {
      expect @readers.all(reader => reader.agent is not none)
    }
  }
}

table Setup | limit: Int | reader_turn: Int | agent_turn: Int {
  usual     | 60         | 5                | 20
  strict    | 25         | 0                | 10
  relaxed   | 100        | 90               | 25
}

// A supervisor is watching, and Ann and Bea are working. Cy may come later.
fn Day.new(setup: Setup, secret: Str = "card 4242") -> Day {
  settings = Settings {
    limit: setup.limit,
    reader_turn: setup.reader_turn,
    agent_turn: setup.agent_turn,
  }

  policy = Policy {
    limit: setup.limit * 1s,
    reader_turn: setup.reader_turn * 1s,
    agent_turn: setup.agent_turn * 1s,
  }

  var day = Day { relay: Relay { desk: Desk(policy) }, model: Model(settings), secret }
  day.play(:supervise)
  for who in [Name.ann, :bea] {
    day.play(:sign_in_again(who))
    day.play(:ready(who))
  }

  day
}

fn play_day(setup: Setup, steps: [Step], secret: Str = "card 4242") -> ignorable Sent {
  var day = Day(setup, secret)
  for _ in 0..5 { day.play(:dial_in) }
  for step in steps { day.play(step) }
  day.sent
}

// Generated lists are short, and end chats early. So there are three kinds of day as well.
// - A long day is mostly talk, so that paces settle and transcripts fill up.
// - In a slack day the agents are often silent for about the limit, and readers give up. Time
//   passes by fives, so that some silences and waits are exactly the limit.
// - In a crowded day a long line keeps the agents full, so that passes pile up, and wait or lapse.
table DayKind | steps: Int | agents: Int | first_readers: Int | longest_pause: Int
    | pause_unit: Int {
  long    | 600 | 2 | 0  | 15 | 1
  slack   | 200 | 2 | 0  | 40 | 5
  crowded | 150 | 3 | 10 | 40 | 1
}

// The odds of each step, in each kind of day.
table StepKind      | long: Int | slack: Int | crowded: Int {
  dial_in           | 4         | 7          | 3
  reader_says       | 60        | 3          | 2
  reader_quits      | 0         | 3          | 2
  reader_drops      | 1         | 3          | 0
  sign_in_again     | 1         | 1          | 1
  agent_drops       | 1         | 0          | 0
  ready             | 8         | 3          | 6
  finish            | 1         | 1          | 2
  agent_says        | 80        | 5          | 3
  agent_nudges      | 20        | 4          | 0
  agent_closes      | 2         | 2          | 0
  supervise         | 1         | 0          | 0
  supervisor_passes | 0         | 0          | 17
  supervisor_drops  | 1         | 0          | 0
  elapse            | 40        | 12         | 4
}

fn StepKind.odds(self, day: DayKind) -> Int {
  match day {
    :long => @long
    :slack => @slack
    :crowded => @crowded
  }
}

fn draw_day(day: DayKind, seed: u64) -> List<Step> {
  var rng = random.new(seed)
  kinds = StepKind.all.flat_map(kind => List.filled(kind.odds(day), kind))
  List.filled(day.first_readers, Step.dial_in)
    + List.filled_by(day.steps, _ => draw_step(kinds[rng.below(kinds.size)], day, edit rng))
}

fn draw_step(kind: StepKind, day: DayKind, edit rng: random.Rng) -> Step {
  who = Name.all[rng.below(day.agents)]

  // Unless the desk is crowded, it's the first few readers who have chats.
  at = if day is :crowded { rng.below(6) } else { min(rng.below(6), rng.below(6)) }
  match kind {
    :dial_in => :dial_in
    :reader_says => :reader_says(at)
    :reader_quits => :reader_quits(at)
    :reader_drops => :reader_drops(at)
    :sign_in_again => :sign_in_again(who)
    :agent_drops => :agent_drops(who)
    :ready => :ready(who)
    :finish => :finish(who)
    :agent_says => :agent_says(who, at)
    :agent_nudges => :agent_nudges(who, at)
    :agent_closes => :agent_closes(who, at)
    :supervise => :supervise
    :supervisor_passes => :supervisor_asks(at, :pass_to(who))
    :supervisor_drops => :supervisor_drops(at)
    :elapse => :elapse(day.pause_unit * rng.below(day.longest_pause / day.pause_unit + 1))
  }
}

// The odds of what `with_passes` adds after a step.
table Extra       | odds: Int {
  ready           | 1
  dial_in         | 1
  supervisor_asks | 4
  agent_asks      | 4
  cy_says         | 5
  nothing         | 15
}

// The same day, but Cy works too, and chats are often passed and kept.
fn with_passes(steps: [Step], seed: u64) -> List<Step> {
  var rng = random.new(~seed), mixed = List<Step>()
  extras = Extra.all.flat_map(extra => List.filled(extra.odds, extra))
  for step in steps {
    mixed.push(step)
    who = Name.all[rng.below(Name.all.size)]
    at = rng.below(6)
    request = draw_request(edit rng)
    match extras[rng.below(extras.size)] {
      :ready => mixed.push(:ready(who))
      :dial_in => mixed.push(:dial_in)
      :supervisor_asks => mixed.push(:supervisor_asks(at, request))
      :agent_asks => mixed.push(:agent_asks(who, at, request))
      :cy_says => mixed.push(:agent_says(:cy, at))
      :nothing => {}
    }
  }

  mixed
}

fn draw_request(edit rng: random.Rng) -> Request {
  requests = [
    Request.keep,
    :pass_to_anyone,
    :pass_to_anyone,
    :pass_to(:ann),
    :pass_to(:bea),
    :pass_to(:cy),
  ]
  requests[rng.below(requests.size)]
}

// Now and then, one or more of the agents try to send the same chat back.
fn with_backs(steps: [Step], seed: u64) -> List<Step> {
  var rng = random.new(seed +% 1), mixed = List<Step>()
  for step in steps {
    mixed.push(step)
    if rng.below(4) > 0 { continue }
    at = rng.below(6)
    for who in Name.all {
      if rng.below(3) > 0 { mixed.push(:agent_sends_back(who, at)) }
    }
  }

  mixed
}

test "whatever happens, each line reaches just whom it should" (steps: List<Step>) {
  for setup in Setup.all { play_day(setup, steps) }
}

test "the same holds over a long day" (setup: Setup, seed: u64) {
  play_day(setup, draw_day(:long, seed))
}

test "the same holds when agents wander off" (setup: Setup, seed: u64) {
  play_day(setup, draw_day(:slack, seed))
}

test "the same holds when chats are passed" (setup: Setup, seed: u64) {
  play_day(setup, with_passes(draw_day(:long, seed)[..300], seed))
}

test "the same holds when chats are passed and agents wander off" (setup: Setup, seed: u64) {
  play_day(setup, with_passes(draw_day(:slack, seed), seed))
}

test "the same holds when passes have to wait" (setup: Setup, seed: u64) {
  play_day(setup, with_passes(draw_day(:crowded, seed), seed))
}

test "the same holds when chats are sent back" (setup: Setup, seed: u64) {
  steps = draw_day(DayKind.all[Int(seed % 3)], seed)
  play_day(setup, with_backs(with_passes(steps[..150], seed), seed))
}

// Rita is handed round the agents, and none of them answers her.
data Hop { after: Seconds, by_supervisor: Bool }

test "however often a reader is moved, his whole wait is told, and is late on some record" (
  hops: List<Hop>,
) {
  var day = Day(:usual)
  day.play(:dial_in)
  for hop in hops {
    (from, to) = if day.readers[0].agent == "ann" {
      (Name.ann, Name.bea)
    } else {
      (Name.bea, Name.ann)
    }

    day.play(:elapse(hop.after))
    day.play(
      if hop.by_supervisor {
        :supervisor_asks(0, :pass_to(to))
      } else {
        :agent_asks(from, 0, :pass_to(to))
      }
    )
  }

  day.sent.clear()
  day.play(:reader_quits(0))
  heard = day.sent[day.supervisors[0]]
  expect heard[0].ends_with("{if hops.is_empty() { "real" } else { "total" }}={day.second}.0")
  expect heard.count(row => row.contains(" late=1 ")) == Int(day.second > 60)
}

// Ann has one reader. Returns what Ann is sent in the last step.
fn last_sent_to_ann(steps: [Step]) -> List<Text> {
  var day = Day(:usual)
  day.play(:dial_in)
  for step in steps {
    day.sent.clear()
    day.play(step)
  }

  day.sent[day.agents["ann"].client]
}

test "only a reader who leaves after too long a wait makes a working agent away" {
  leave = each(Step.reader_quits(0), Step.reader_drops(0))
  minute = List.filled(2, Step.elapse(30))
  expect last_sent_to_ann(minute + [:elapse(1), leave]) == ["closed 4", "shift away"]
  expect last_sent_to_ann(minute + [leave]) == ["closed 4"]
  expect last_sent_to_ann(minute + [:elapse(30), :agent_closes(:ann, 0)]) == ["closed 4"]

  answered = [Step.elapse(20), :agent_says(:ann, 0)] + List.filled(29, Step.elapse(20))
  expect last_sent_to_ann(answered + [leave]) == ["closed 4"]

  finishing = [Step.elapse(1), :finish(:ann), :elapse(29)] + minute
  expect last_sent_to_ann(finishing + [leave]) == ["closed 4", "shift over"]
}

// Ann's pass waits for 90 s, in which she says nothing.
const stale_pass: List<Step> = [
  :finish(:bea),
  :agent_asks(:ann, 0, :pass_to_anyone),
  :elapse(30),
  :elapse(30),
  :elapse(30),
]

test "a move makes her away as a hanging up would, even if she once asked for it" {
  expect last_sent_to_ann(stale_pass + [:ready(:bea)]) == ["passed 4 bea", "shift away"]
  expect last_sent_to_ann(stale_pass[..4] + [:ready(:bea)]) == ["passed 4 bea"]
}

test "her own command counts before the move that it leads to" {
  command = each(AgentCommand.ready, :close(4), :pass(4, :anyone))
  start = MonotonicTime.distant_past()
  var state = Relay { desk: Desk(Policy {}) }
  (ann, _) = (state.connect_agent("ann", start), state.connect_agent("bea", start))
  state.obey_agent("ann", :ready, start)
  for _ in 0..6 { _ = state.connect_reader("Rita", start) }
  state.obey_agent("bea", :ready, start)

  // Bea has no room until she answers her own readers, and the relay doesn't look just then.
  state.obey_agent("ann", :pass(3, :anyone), start)
  for chat in 6..=8 {
    state.obey_agent("bea", :say(chat, "Hello"), start)
    state.obey_reader(chat, :say("No paper"), start)
    state.obey_agent("bea", :say(chat, "Sorry"), start)
  }

  expect not state.take_output(ann).text.contains("passed")

  state.obey_agent("ann", command, start + 61s)
  heard = state.take_output(ann).text
  expect heard.contains("passed 3 bea\n") and not heard.contains("away")
}

// Bea answers and closes each chat at once. Ann does nothing, and her readers give up whenever they
// like, once they've waited too long.
test "readers are sent to an empty chair for no longer than the limit" (setup: Setup, seed: u64) {
  var day = Day(setup), rng = random.new(seed), sent_to_ann = List<Int>()
  for _ in 0..20 {
    day.play(:dial_in)
    day.play(:elapse(rng.below(41)))
    for at in reverse 0..day.readers.size {
      since = day.readers[at].owed_since else continue
      if day.readers[at].agent == "bea" {
        day.play(:agent_says(:bea, at))
        day.play(:agent_closes(:bea, at))
        continue
      }

      sent_to_ann.push(since)
      if day.second - since > setup.limit and rng.below(2) == 0 {
        day.play(if rng.below(2) == 0 { :reader_quits(at) } else { :reader_drops(at) })
      }
    }
  }

  expect sent_to_ann.all(second => second <= setup.limit)
}

test "a full transcript is handed over, without the lines that were refused" {
  flood = List.filled(52, Step.reader_says(0))
  play_day(
    :usual,
    flood + [:agent_says(:ann, 0), :reader_says(0), :agent_drops(:ann), :ready(:ann)],
  )
}

// This isn't a scene, since two runs of one differ by some milliseconds, and the figures show that.
test "what's said in a chat makes no difference to what anyone else is sent" (later: List<Step>) {
  steps = [Step.reader_says(0), :agent_says(:ann, 0), :agent_says(:bea, 0)] + later
  one = play_day(:usual, steps, secret: "card 4242")
  other = play_day(:usual, steps, secret: "x".repeat(2_000))
  for client, lines in one {
    is_party = client == first_reader or lines.any(line => line.starts_with("open {first_reader} "))
    expect (lines != other[client]) == is_party
  }
}

test "a chat isn't moved to an agent who is behind, until she catches up" {
  now = MonotonicTime.distant_past()
  var state = Relay { desk: Desk(Policy { limit: 1h }) }
  (ann, bea) = (state.connect_agent("ann", now), state.connect_agent("bea", now))
  state.obey_agent("ann", :ready, now)
  readers = List.filled_by(12, _ => state.connect_reader("Rita", now))
  state.obey_agent("bea", :ready, now)

  // Eleven full transcripts are just over 1 MiB.
  target = each(Target.anyone, Target.agent("bea"))
  for reader in readers {
    for _ in 0..50 { state.obey_reader(reader, :say("x".repeat(2_000)), now) }
    state.obey_agent("ann", :pass(reader, target), now)
  }

  expect state.take_output(ann).text.count("passed ") == 11
  expect state.take_output(bea).text.count("open ") == 11
  state.place_some(now)
  expect state.take_output(ann).text == "passed {readers[11]} bea\n"
}

test "a chat doesn't go back to an agent who is behind, until she catches up" {
  now = MonotonicTime.distant_past()
  var state = Relay { desk: Desk(Policy {}) }
  (ann, bea) = (state.connect_agent("ann", now), state.connect_agent("bea", now))
  for name in ["ann", "bea"] { state.obey_agent(name, :ready, now) }
  rita = state.connect_reader("Rita", now)
  state.obey_agent("ann", :pass(rita, :anyone), now)
  for _ in 0..50 { state.obey_reader(rita, :say("x".repeat(2_000)), now) }

  // Ann reads nothing, and is sent the full transcript each time.
  for _ in 0..11 {
    _ = state.take_output(bea)
    for name in ["bea", "ann"] { state.obey_agent(name, :back(rita), now) }
  }

  expect state.obey_agent("bea", :back(rita), now) fails :not_available
  expect not state.take_output(ann).is_last
  state.obey_agent("bea", :back(rita), now)
  expect state.take_output(ann).text.starts_with("open {rita} Rita\n")
}

test "nothing that readers write can fill an agent's outbox" {
  now = MonotonicTime.distant_past()
  longest = "x".repeat(2_048 - "say ".size)
  var state = Relay { desk: Desk(Policy { limit: 1h }) }
  ann = state.connect_agent("ann", now)
  state.obey_agent("ann", :ready, now)

  // Some readers keep their chats, and hold their lines back until the others have come and gone.
  stayers = List.filled_by(each(0, 49), _ => state.connect_reader("Rita", now))
  visitors = List.filled_by(90, _ => state.connect_reader("Mal", now))
  for reader in visitors + stayers {
    for _ in 0..50 { state.obey_reader(reader, :say(longest), now) }
    state.disconnect(reader, :reader, now)
  }

  expect not state.take_output(ann).is_last

  // Once she has caught up, she's given readers again.
  sam = state.connect_reader("Sam", now)
  expect state.take_output(ann).text == "open {sam} Sam\n"
}
