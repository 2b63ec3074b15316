// Plays a day at the desk, and checks the rules from the clients' side: by what each of them has
// sent and been told, and nothing in the relay's state. Each line that they're told also has to be
// just what model.tests works out.
import ../agent { Policy }
import ../outboxes { ClientId }
import ../protocol { AgentCommand, ReaderName }
import ../relay { Relay, new_relay }
import ./model { Model }
import ./model_agent { Settings }
import ./steps { Name, Request, Step }

pub data ReaderView {
  id: ClientId,
  agent: Text? = none,
  owed_since: Int? = none,        // when his present wait began
  unanswered_since: Int? = none,  // if he was moved while he was waiting
  passed_to: Text? = none,        // as the staff last asked, since he got this agent
  came_from: Text? = none,        // whom he last moved from
  is_sent_back: Bool = false,     // by a `back` that he hasn't yet heard of
  said: List<Text> = [],          // each line of his chat, after the side that wrote it
}

pub data AgentView {
  client: ClientId,
  is_working: Bool = false,
  is_away: Bool = false,
  chats: Set<ClientId> = Set(),
}

pub type Sent = Map<ClientId, List<Text>>

pub const first_reader = 4  // A supervisor and two agents dial in before him.

pub type Day {
  relay: Relay,
  model: Model,
  secret: Text,  // This is in every line of the first reader's chat.
  pub sent: Sent = Map(),
  pub readonly second: Int = 0,
  steps_taken: Int = 0,
  pub readonly supervisors: List<ClientId> = [],
  pub readonly readers: List<ReaderView> = [],
  pub readonly agents: Map<Text, AgentView> = Map(),
  due: List<(ClientId, Text)> = [],  // the messages and reports that this step has to deliver
}

fn Day.now(self) -> MonotonicTime { MonotonicTime.distant_past() + @second * 1s }

fn Day.words_in(self, chat: ClientId) -> Text {
  "{if chat == first_reader { @secret } else { "line" }} {@steps_taken}"
}

fn Day.take_step(edit self, step: Step) {
  @steps_taken += 1
  match step {
    :dial_in => @dial_in()
    :reader_says(at) => @reader_says(at)
    :reader_quits(at) => @reader_leaves(at, says_quit: true)
    :reader_drops(at) => @reader_leaves(at, says_quit: false)
    :sign_in_again(who) => @sign_in(who.name)
    :agent_drops(who) => @agent_drops(who.name)
    :ready(who) => @set_shift(who.name, is_working: true)
    :finish(who) => @set_shift(who.name, is_working: false)
    :agent_says(who, at) => @agent_says(who.name, at)
    :agent_nudges(who, at) => @agent_nudges(who.name, at)
    :agent_closes(who, at) => @agent_closes(who.name, at)
    :agent_asks(who, at, request) => if @agents.get(who.name)?.client is some(client) {
      @ask(client, who, at, request)
    }
    :agent_sends_back(who, at) => @send_back(who.name, at)
    :supervise => @supervise()
    :supervisor_asks(at, request) => @ask(@next_supervisor(), none, at, request)
    :supervisor_drops(at) => @supervisor_drops(at)
    :elapse(seconds) => @elapse(seconds)
  }
}

fn Day.elapse(edit self, seconds: Int) {
  @model.elapse(seconds)
  @second += seconds
  @relay.place_some(@now())
}

// Readers

fn Day.dial_in(edit self) {
  name: ReaderName = "Rita{@steps_taken}"
  id = @relay.connect_reader(name, @now())
  @model.dial_in(id, name)
  @readers.push(ReaderView { id })
}

fn Day.reader_says(edit self, at: Int) {
  reader: ReaderView = @readers.get(at) else return
  words = @words_in(reader.id)
  if not @model.reader_says(reader.id, words) {
    expect @relay.obey_reader(reader.id, :say(words), @now()) fails :wait_for_reply
    return
  }

  @relay.obey_reader(reader.id, :say(words), @now())
  @readers[at].said.push("reader {words}")
  name = reader.agent else return
  @due.push((@agents[name].client, "from {reader.id} {words}"))
  @readers[at].owed_since = reader.owed_since else @second
}

fn Day.reader_leaves(edit self, at: Int, says_quit: Bool) {
  if at >= @readers.size { return }
  @end_wait("unanswered", at)
  id = @readers.remove(at).id
  @model.reader_leaves(id)
  if says_quit { @relay.obey_reader(id, :quit, @now()) }
  @relay.disconnect(id, :reader, @now())
}

// Agents

fn Day.sign_in(edit self, name: Str) {
  @end_waits_for(name)
  previous = @agents.get(name)?.client
  @agents[name] = AgentView { client: @relay.connect_agent(name, @now()) }
  @model.sign_in(name, @agents[name].client)
  if previous is some(client) { @relay.disconnect(client, :agent(name), @now()) }
}

fn Day.agent_drops(edit self, name: Str) {
  view = @agents.swap_remove(name) else return
  @end_waits_for(name)
  @model.sign_out(name)
  @relay.disconnect(view.client, :agent(name), @now())
}

fn Day.set_shift(edit self, name: Str, is_working: Bool) {
  if not @agents.has(name) { @sign_in(name) }
  @model.set_shift(name, if is_working { "working" } else { "finishing" })
  @agents[name].is_working = is_working
  @relay.obey_agent(name, if is_working { :ready } else { :finish }, @now())
}

fn Day.agent_says(edit self, name: Str, at: Int) {
  id = @readers.get(at)?.id else return
  words = @words_in(id)
  if not @act_on_chat(name, at, :say(id, words)) { return }
  @model.agent_says(id, words)
  @expect_delivery(name, at, words)
  @end_wait("replied", at)
}

fn Day.agent_nudges(edit self, name: Str, at: Int) {
  reader: ReaderView = @readers.get(at) else return
  words = @words_in(reader.id)
  if reader.agent == name and reader.owed_since is not none {
    expect @relay.obey_agent(name, :nudge(reader.id, words), @now()) fails :reply_first
    return
  }

  board = @read_board()
  if not @act_on_chat(name, at, :nudge(reader.id, words)) { return }
  expect @read_board() == board
  @model.agent_nudges(reader.id, words)
  @expect_delivery(name, at, words)
}

fn Day.expect_delivery(edit self, name: Str, at: Int, words: Str) {
  @readers[at].said.push("agent {words}")
  @due.push((@readers[at].id, "from {name} {words}"))
}

fn Day.agent_closes(edit self, name: Str, at: Int) {
  id = @readers.get(at)?.id else return
  if not @act_on_chat(name, at, :close(id)) { return }
  expect @relay.take_output(id).text == "bye closed\n"
  @end_wait("unanswered", at)
  @model.agent_closes(id)
  _ = @readers.remove(at)
}

// Returns whether the chat was hers. If it wasn't, the command has to be refused.
fn Day.act_on_chat(edit self, name: Str, at: Int, command: AgentCommand) -> Bool {
  now = @now()
  if @readers[at].agent != name {
    expect @relay.obey_agent(name, command, now) fails :no_such_chat
    return false
  }

  @relay.obey_agent(name, command, now)
  true
}

// Passes

// Sends `pass` or `keep` for the agent, or for a supervisor if there's none.
fn Day.ask(edit self, client: ClientId, agent: Name?, at: Int, request: Request) {
  reader: ReaderView = @readers.get(at) else return
  target: Text? = match request {
    :pass_to(who) => who.name
    :pass_to_anyone => "*"
    :keep => none
  }

  line = if target is some(word) { "pass {reader.id} {word}" } else { "keep {reader.id}" }
  if reader.agent is none or (agent is some(who) and reader.agent != who.name) {
    expect @send(client, agent, line) fails :no_such_chat
  } else if @model.ask(client, reader.id, target) {
    @send(client, agent, line)
    @readers[at].passed_to = target
  } else {
    expect @send(client, agent, line) fails :not_available
  }
}

fn Day.send(edit self, client: ClientId, agent: Name?, line: Str) {
  now = @now()
  if agent is some(who) {
    @relay.obey_agent(who.name, protocol.parse_agent_command(line) else panic("bad line"), now)
  } else {
    command = protocol.parse_supervisor_command(line) else panic("bad line")
    @relay.obey_supervisor(client, command, now)
  }
}

fn Day.send_back(edit self, name: Str, at: Int) {
  reader: ReaderView = @readers.get(at) else return
  now = @now()
  if reader.agent == name and not @model.send_back(reader.id) {
    expect @relay.obey_agent(name, :back(reader.id), now) fails :not_available
  } else if @act_on_chat(name, at, :back(reader.id)) {
    @readers[at].is_sent_back = true
  }
}

// Supervisors

fn Day.supervise(edit self) {
  client = @relay.connect_supervisor("sue")
  @model.supervise(client, "sue")
  @supervisors.push(client)
}

// The first one stays all day, so that no report goes unchecked.
fn Day.supervisor_drops(edit self, at: Int) {
  if 0 < at < @supervisors.size {
    @relay.disconnect(@supervisors.remove(at), :supervisor, @now())
  }
}

// They take it in turns to send commands.
fn Day.next_supervisor(self) -> ClientId { @supervisors[@steps_taken % @supervisors.size] }

fn Day.read_board(edit self) -> Text {
  asker = @next_supervisor()
  @relay.obey_supervisor(asker, :board, @now())
  @relay.take_output(asker).text
}

// What each client has to be told

fn Day.end_wait(edit self, outcome: Str, at: Int) {
  since = @readers[at].owed_since.take() else return
  name = @readers[at].agent else panic("only an agent can owe a reply")
  total = if @readers[at].unanswered_since.take() is some(first) {
    " total={@second - first}.0"
  } else {
    ""
  }

  for client in @supervisors {
    @due.push((client, "{outcome} {name} {@readers[at].id} real={@second - since}.0{total}"))
  }
}

fn Day.end_waits_for(edit self, name: Str) {
  for at in 0..@readers.size {
    if @readers[at].agent == name { @end_wait("unanswered", at) }
  }
}

fn checked_output(
  edit relay: Relay,
  edit expected: Model,
  edit sent: Sent,
  client: ClientId,
) -> List<Text> {
  lines = relay.take_output(client).text.lines().map(line => copy line)
  expect lines == expected.take_lines(client)
  sent.get_or_insert(client, []).extend(lines)
  lines
}

// Updates each client's view from its output, and returns the messages and reports in it.
fn Day.listen(edit self) -> List<(ClientId, Text)> {
  var heard = List<(ClientId, Text)>()
  for _, edit view in @agents {
    for line in checked_output(edit @relay, edit @model, edit @sent, view.client) {
      match line.words().list() {
        ["shift", shift] => {
          view.is_away = shift == "away"
          if view.is_away { view.is_working = false }
        }
        ["welcome" | "passing" | "kept", ..] => {}
        ["open", chat, _] => expect view.is_working and view.chats.add(number(chat))
        ["closed", chat] | ["passed", chat, _] => expect view.chats.swap_remove(number(chat))
        ["earlier", chat, ..] => {
          expect view.chats.has(number(chat))
          heard.push((view.client, line))
        }
        else => heard.push((view.client, line))
      }
    }
  }

  for at in 0..@readers.size {
    id = @readers[at].id
    for line in checked_output(edit @relay, edit @model, edit @sent, id) {
      match line.words().list() {
        ["welcome", _] => {}
        ["waiting", _] => @readers[at].agent = none
        ["agent", name] => @meet_agent(at, name)
        else => heard.push((id, line))
      }
    }
  }

  for client in @supervisors {
    for line in checked_output(edit @relay, edit @model, edit @sent, client) {
      // Only the model can tell what should have been projected.
      facts = line.words().filter(word => not word.starts_with("projected="))
      if facts[0] is not "welcome" | "passing" | "kept" { heard.push((client, facts.join(" "))) }
    }
  }

  heard
}

fn Day.meet_agent(edit self, at: Int, name: Str) {
  reader: ReaderView = @readers[at]
  if reader.agent is some(from) {
    expect from != name and @may_move(reader, from, name)
    @end_wait("unanswered", at)
    for client in @supervisors { @due.push((client, "passed {from} {reader.id} {name}")) }
  }

  for said in reader.said.last_items(50) {
    @due.push((@agents[name].client, "earlier {reader.id} {said}"))
  }

  @readers[at] = ReaderView { ..reader, agent: name, owed_since: @second, passed_to: none }
  @readers[at].came_from = reader.agent
  @readers[at].is_sent_back = false
  @readers[at].unanswered_since = reader.unanswered_since else reader.owed_since
}

// A chat moves only if it's sent back or passed, or its reader is waiting for an agent who is away.
fn Day.may_move(self, reader: ReaderView, from: Str, to: Str) -> Bool {
  if reader.is_sent_back { return reader.came_from == to }
  is_left_waiting = @agents[from].is_away and reader.owed_since is not none
  reader.passed_to == to or reader.passed_to == "*" or is_left_waiting
}

fn number(chat: Str) -> Int { chat.to_int() else panic("not a chat's number") }

pub fn Day.play(edit self, step: Step) {
  @take_step(step)
  heard = @listen()
  expect heard.sorted() == @due.sorted()
  @due = []

  asker = @next_supervisor()
  @relay.obey_supervisor(asker, :board, @now())
  @model.show_board(asker)
  _ = checked_output(edit @relay, edit @model, edit @sent, asker)

  // Both sides agree on who has each chat, and nobody waits while an agent sits idle.
  for name, view in @agents {
    hers = @readers.filter(reader => reader.agent == name).map(reader => reader.id)
    expect view.chats == Set.of(hers)
    if view.is_working and hers.is_empty() {
      expect @readers.all(reader => reader.agent is not none)
    }
  }
}

pub table Setup | limit: Int | reader_turn: Int | agent_turn: Int {
  usual         | 60         | 5                | 20
  strict        | 25         | 0                | 10
  relaxed       | 100        | 90               | 25
}

// A supervisor is watching, and Ann and Bea are working. Cy may come later.
pub fn Day.new(setup: Setup, secret: Str = "card 4242") -> Day {
  settings = Settings {
    limit: setup.limit,
    reader_turn: setup.reader_turn,
    agent_turn: setup.agent_turn,
  }

  policy = Policy {
    limit: setup.limit * 1s,
    reader_turn: setup.reader_turn * 1s,
    agent_turn: setup.agent_turn * 1s,
  }

  var day = Day { relay: new_relay(policy), model: Model(settings), secret }
  day.play(:supervise)
  for who in [Name.ann, :bea] {
    day.play(:sign_in_again(who))
    day.play(:ready(who))
  }

  day
}

pub fn play_day(setup: Setup, steps: [Step], secret: Str = "card 4242") -> ignorable Sent {
  var day = Day(setup, secret)
  for _ in 0..5 { day.play(:dial_in) }
  for step in steps { day.play(step) }
  day.sent
}
