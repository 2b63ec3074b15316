// A plain version of the relay, which works out every line that each client should be sent. Like
// model_agent.tests, it shares no code with the real one.
import ./model_agent { ModelAgent, ModelChat, Settings }

data ModelReader { name: Text, said: List<Text> = [] }
data EndedWait { outcome: Text, projected: Int, real: Int, waited_before: Int }

pub type Model {
  settings: Settings,
  now: Int = 0,
  readers: Map<Int, ModelReader> = Map(),
  agents: Map<Text, ModelAgent> = Map(),
  clients: Map<Text, Int> = Map(),  // by agent, her latest connection
  supervisors: Set<Int> = Set(),
  waits: Map<Text, List<EndedWait>> = Map(),
  unread: Map<Int, List<Text>> = Map(),
}

pub fn Model.new(settings: Settings) -> Model { Model { settings } }

pub fn Model.take_lines(edit self, client: Int) -> List<Text> {
  @unread.swap_remove(client) else []
}

fn Model.tell(edit self, client: Int, line: Str) { @unread.get_or_insert(client, []).push(line) }

// The reader's agent, and his position among her chats.
fn Model.chat_of(self, id: Int) -> (Text, Int)? {
  for name, agent in @agents {
    if agent.chats.find_where(chat => chat.id == id) is some(at) { return (name, at) }
  }

  none
}

fn Model.line(self) -> List<Int> { @readers.keys().filter(id => @chat_of(id) is none).sorted() }

fn Model.tell_place(edit self, id: Int) {
  @tell(id, "waiting {@line().count(other => other <= id)}")
}

fn Model.assign(edit self) {
  @lapse()
  while @move_one() or @take_from_line() {}
}

fn Model.take_from_line(edit self) -> Bool {
  id = @line().first() else return false
  name = @choose(@agents.keys(), [@settings.reader_turn]) else return false
  @open(id, name, [@settings.reader_turn])
  true
}

fn Model.choose(self, names: [Text], reader_turns: [Int]) -> Text? {
  var offers = List<(Int, Int, Text)>()
  for name in names {
    agent = @agents[name]
    worst = agent.worst_with_another(reader_turns, @settings, @now)
    if agent.shift == "working" and agent.chats.size < 50 and worst <= @settings.limit {
      offers.push((worst, agent.last_reader, name))
    }
  }

  offers.sort()
  offers.first()?.2
}

fn Model.open(edit self, id: Int, name: Str, reader_turns: [Int]) {
  @agents[name].open(id, reader_turns, @settings, @now)
  @tell(id, "agent {name}")
  @tell(@clients[name], "open {id} {@readers[id].name}")
  for said in copy @readers[id].said.last_items(50) { @tell(@clients[name], "earlier {id} {said}") }
}

fn Model.end_wait(edit self, outcome: Str, name: Str, chat: ModelChat) {
  if not chat.is_waiting { return }
  wait = EndedWait {
    outcome,
    projected: chat.projected,
    real: @now - chat.since,
    waited_before: chat.waited_before else 0,
  }

  @waits.get_or_insert(name, []).push(wait)
  for client in @supervisors.keys() {
    @tell(client, "{outcome} {name} {chat.id} {@wait_figures(chat)}")
  }
}

fn Model.wait_figures(self, chat: ModelChat) -> Text {
  real = @now - chat.since
  total = chat.waited_before.map(before => " total={before + real}.0") else ""
  "projected={chat.projected}.0 real={real}.0{total}"
}

fn EndedWait.is_late(self, limit: Int) -> Bool {
  @real > limit or 0 <= limit - @waited_before < @real
}

pub fn Model.elapse(edit self, seconds: Int) {
  @now += seconds
  @assign()
}

// Readers

pub fn Model.dial_in(edit self, id: Int, name: Str) {
  @readers[id] = ModelReader { name }
  @tell(id, "welcome {name}")
  @tell_place(id)
  if @line() == [id] { @assign() }
}

// Returns false if the line has to be refused.
pub fn Model.reader_says(edit self, id: Int, words: Str) -> Bool {
  if @readers[id].said.last_items(50).count(said => said.starts_with("reader ")) == 50 {
    return false
  }

  @readers[id].said.push("reader {words}")
  if @chat_of(id) is some((name, at)) {
    @agents[name].hear(at, @now)
    @tell(@clients[name], "from {id} {words}")
  }

  true
}

pub fn Model.reader_leaves(edit self, id: Int) { @end_chat(id, by_reader: true) }

fn Model.end_chat(edit self, id: Int, by_reader: Bool) {
  @readers.swap_remove(id)
  (name, at) = @chat_of(id) else return
  chat = @agents[name].close(at, @now)
  @end_wait("unanswered", name, chat)
  @tell(@clients[name], "closed {id}")
  if by_reader { @judge_absence(name, chat) }
  @tell_if_over(name)
  @assign()
}

fn Model.judge_absence(edit self, name: Str, lost: ModelChat) {
  quiet_for = @now - max(lost.since, @agents[name].last_command)
  if lost.is_waiting and quiet_for > @settings.limit and @agents[name].shift == "working" {
    @agents[name].shift = "away"
    @tell(@clients[name], "shift away")
  }
}

// Agents

pub fn Model.sign_in(edit self, name: Str, client: Int) {
  @sign_out(name)
  @agents[name] = ModelAgent(@settings, @now)
  @clients[name] = client
  @tell(client, "welcome {name}")
}

pub fn Model.sign_out(edit self, name: Str) {
  agent = @agents.swap_remove(name) else return
  for chat in agent.chats {
    @end_wait("unanswered", name, chat)
    @tell_place(chat.id)
  }

  @assign()
}

pub fn Model.set_shift(edit self, name: Str, shift: Str) {
  @agents[name].last_command = @now
  @agents[name].shift = shift
  @tell(@clients[name], "shift {shift}")
  @tell_if_over(name)
  if shift == "working" { @assign() } else { @lapse() }
}

fn Model.tell_if_over(edit self, name: Str) {
  if @agents[name].shift == "finishing" and @agents[name].chats.is_empty() {
    @tell(@clients[name], "shift over")
  }
}

pub fn Model.agent_says(edit self, id: Int, words: Str) {
  (name, at) = @chat_of(id) else panic("the chat is open")
  @agents[name].last_command = @now
  @readers[id].said.push("agent {words}")
  @end_wait("replied", name, @agents[name].chats[at])
  @agents[name].answer(at, @settings, @now)
  @tell(id, "from {name} {words}")
}

pub fn Model.agent_nudges(edit self, id: Int, words: Str) {
  (name, _) = @chat_of(id) else panic("the chat is open")
  @agents[name].last_command = @now
  @readers[id].said.push("agent {words}")
  @tell(id, "from {name} {words}")
}

pub fn Model.agent_closes(edit self, id: Int) {
  (name, _) = @chat_of(id) else panic("the chat is open")
  @agents[name].last_command = @now
  @end_chat(id, by_reader: false)
}

// Passes

// Plays `pass`, or `keep` if there's no target. Returns false if the target has to be refused.
pub fn Model.ask(edit self, asker: Int, id: Int, target: Text?) -> Bool {
  (name, at) = @chat_of(id) else panic("the chat is open")
  if target is some(other) and other != "*" {
    if other == name or @agents.get(other)?.shift != "working" { return false }
  }

  if asker == @clients[name] { @agents[name].last_command = @now }
  @agents[name].chats[at].pass = target
  answer = if target is some(other) { "passing {id} {other}" } else { "kept {id}" }
  for client in Set.of([asker, @clients[name]]) { @tell(client, answer) }
  if target is not none { @assign() }
  true
}

fn Model.move_one(edit self) -> Bool {
  for id in @readers.keys().sorted() {
    (from, at) = @chat_of(id) else continue
    chat = @agents[from].chats[at]
    target = @agents[from].target(at) else continue
    colleagues = @agents.keys().filter(name => name != from and (target == "*" or target == name))
    to = @choose(colleagues, chat.reader_turns) else continue
    @move(id, to)
    return true
  }

  false
}

// Returns false if there's nobody to take the chat back.
pub fn Model.send_back(edit self, id: Int) -> Bool {
  (name, at) = @chat_of(id) else panic("the chat is open")
  chat = @agents[name].chats[at]
  previous = @agents.keys().filter(other => @clients[other] == chat.came_from)
  to = @choose(previous, chat.reader_turns) else return false
  @agents[name].last_command = @now
  @move(id, to)
  @assign()
  true
}

fn Model.move(edit self, id: Int, to: Str) {
  (from, at) = @chat_of(id) else panic("the chat is open")
  chat = @agents[from].close(at, @now)
  @tell(@clients[from], "passed {id} {to}")
  @judge_absence(from, chat)
  @tell_if_over(from)
  @open(id, to, chat.reader_turns)
  edit moved = @agents[to].chats[@agents[to].chats.size - 1]
  moved.came_from = @clients[from]
  if chat.is_waiting {
    moved.waited_before = (chat.waited_before else 0) + @now - chat.since
  }

  @end_wait("unanswered", from, chat)
  for client in @supervisors.keys() { @tell(client, "passed {from} {id} {to}") }
  @lapse()
}

fn Model.lapse(edit self) {
  for id in @readers.keys().sorted() {
    (name, at) = @chat_of(id) else continue
    target = @agents[name].chats[at].pass else continue
    if target == "*" or @agents.get(target)?.shift == "working" { continue }
    @agents[name].chats[at].pass = none
    @tell(@clients[name], "kept {id}")
  }
}

// Supervisors

pub fn Model.supervise(edit self, client: Int, name: Str) {
  @supervisors.add(client)
  @tell(client, "welcome {name}")
}

pub fn Model.show_board(edit self, client: Int) {
  var rows: List<Text> = ["desk limit={@settings.limit}.0 waiting={@line().size}"]
  for name in @clients.keys().sorted() { rows += @agent_rows(name) + [@record_row(name)] }
  for row in rows { @tell(client, row) }
  @tell(client, "end")
}

fn Model.agent_rows(self, name: Str) -> List<Text> {
  agent = @agents.get(name) else return []
  var rows: List<Text> = [
    "agent {name} shift={agent.shift} chats={agent.chats.size}"
      + " projected_worst={figure(agent.worst(@now))}"
      + " with_another={agent.worst_with_another([@settings.reader_turn], @settings, @now)}.0",
  ]

  for at, chat in agent.chats {
    turns = "reader_turn={chat.reader_turn(@now)}.0 agent_turn={chat.agent_turn()}.0"
    var row = if chat.is_waiting {
      "chat {name} {chat.id} turn=agent {turns} {@wait_figures(chat)}"
    } else {
      "chat {name} {chat.id} turn=reader {turns} projected={agent.delays(@now)[at][0]}.0 real=-"
    }

    if agent.target(at) is some(target) { row += " passing={target}" }
    rows.push(row)
  }

  rows
}

fn Model.record_row(self, name: Str) -> Text {
  waits: List<EndedWait> = @waits.get(name) else []
  replies = waits.filter(wait => wait.outcome == "replied")
  "record {name} replies={replies.size} unanswered={waits.size - replies.size}"
    + " late={waits.count(wait => wait.is_late(@settings.limit))}"
    + " projected_mean={mean(replies.map(wait => wait.projected))}"
    + " real_mean={mean(replies.map(wait => wait.real))}"
    + " real_worst={figure(waits.map(wait => wait.real).max())}"
}

fn figure(seconds: Int?) -> Text { seconds.map(whole => "{whole}.0") else "-" }

fn mean(seconds: [Int]) -> Text {
  if seconds.is_empty() { return "-" }
  (F64(seconds.sum()) / F64(seconds.size)).to_fixed(1)
}
