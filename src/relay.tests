// Plays generated days at the desk, and checks the rules from the clients' side: by what each of
// them has sent and been told, and nothing in the relay's state.
import random

type Name = ann | bea
type Pick = Int where 0 <= it < 6
type Seconds = Int where 0 <= it <= 40

type Step =
  | dial_in
  | reader_says(Pick)
  | reader_drops(Pick)
  | sign_in_again(Name)
  | ready(Name)
  | finish(Name)
  | agent_says(Name, Pick)
  | agent_closes(Name, Pick)
  | pass(Seconds)

type ReaderView {
  id: ClientId,
  agent: Text? = none,
  owed_since: Int? = none,
  said: List<Text> = [],  // each line of his chat, after the side that wrote it
}

type AgentView { client: ClientId, is_working: Bool = false, chats: Set<ClientId> = Set() }

type Day {
  relay: Relay = Relay { desk: Desk(Policy {}) },
  second: Int = 0,
  steps_taken: Int = 0,
  supervisor: ClientId = 0,
  readers: List<ReaderView> = [],
  agents: Map<Text, AgentView> = Map(),
  due: List<(ClientId, Text)> = [],  // the messages and reports that this step has to deliver
}

fn Day.now(self) -> MonotonicTime { MonotonicTime.distant_past() + @second * 1s }

fn Day.take_step(edit self, step: Step) {
  now = @now()
  @steps_taken += 1
  words = "line {@steps_taken}"
  match step {
    :dial_in => @readers.push(ReaderView { id: @relay.connect_reader("Rita{@steps_taken}", now) })
    :reader_says(at) => {
      reader: ReaderView = @readers.get(at) else return
      @relay.obey_reader(reader.id, :say(words), now) catch :wait_for_reply { return }
      @readers[at].said.push("reader {words}")
      name = reader.agent else return
      @due.push((@agents[name].client, "from {reader.id} {words}"))
      @readers[at].owed_since = reader.owed_since else @second
    }
    :reader_drops(at) => if at < @readers.size {
      @end_wait("unanswered", at)
      @relay.disconnect(@readers.remove(at).id, :reader, now)
    }
    :sign_in_again(who) => {
      for at in 0..@readers.size {
        if @readers[at].agent == who.name { @end_wait("unanswered", at) }
      }

      previous = @agents.get(who.name)?.client
      @agents[who.name] = AgentView { client: @relay.connect_agent(who.name, now) }
      if previous is some(client) { @relay.disconnect(client, :agent(who.name), now) }
    }
    :ready(who) | :finish(who) => {
      @agents[who.name].is_working = step is :ready(_)
      @relay.obey_agent(who.name, if step is :ready(_) { :ready } else { :finish }, now)
    }
    :agent_says(who, at) => {
      id = @readers.get(at)?.id else return
      if not @act_on_chat(who.name, at, :say(id, words)) { return }
      @readers[at].said.push("agent {words}")
      @due.push((id, "from {who.name} {words}"))
      @end_wait("replied", at)
    }
    :agent_closes(who, at) => {
      id = @readers.get(at)?.id else return
      if not @act_on_chat(who.name, at, :close(id)) { return }
      expect @relay.take_output(id).text == "bye closed\n"
      @end_wait("unanswered", at)
      _ = @readers.remove(at)
    }
    :pass(seconds) => {
      @second += seconds
      @relay.assign_waiting(@now())
    }
  }
}

// Returns whether the chat was hers. If it wasn't, the command has to be refused.
fn Day.act_on_chat(edit self, name: Str, at: Int, command: AgentCommand) -> Bool {
  now = @now()
  if @readers[at].agent != name {
    expect @relay.obey_agent(name, command, now) fails :no_such_chat
    return false
  }

  @relay.obey_agent(name, command, now)
  true
}

fn Day.end_wait(edit self, outcome: Str, at: Int) {
  since = @readers[at].owed_since.take() else return
  name = @readers[at].agent else panic("only an agent can owe a reply")
  @due.push((@supervisor, "{outcome} {name} {@readers[at].id} real={@second - since}.0"))
}

// Updates each client's view from its output, and returns the messages and reports in it.
fn Day.listen(edit self) -> List<(ClientId, Text)> {
  var heard = List<(ClientId, Text)>()
  for edit reader in @readers {
    for line in @relay.take_output(reader.id).text.lines() {
      match line.words().list() {
        ["welcome", _] => {}
        ["waiting", _] => reader.agent = none
        ["agent", name] => {
          expect reader.agent is none
          reader.agent = name
          reader.owed_since = @second
          for said in reader.said.last_items(50) {
            @due.push((@agents[name].client, "earlier {reader.id} {said}"))
          }
        }
        else => heard.push((reader.id, line))
      }
    }
  }

  for _, edit view in @agents {
    for line in @relay.take_output(view.client).text.lines() {
      match line.words().list() {
        ["welcome" | "shift", _] => {}
        ["open", chat, _] => expect view.is_working and view.chats.add(number(chat))
        ["closed", chat] => expect view.chats.swap_remove(number(chat))
        ["earlier", chat, ..] => {
          expect view.chats.has(number(chat))
          heard.push((view.client, line))
        }
        else => heard.push((view.client, line))
      }
    }
  }

  for line in @relay.take_output(@supervisor).text.lines() {
    facts = line.words().filter(word => not word.starts_with("projected="))
    heard.push((@supervisor, facts.join(" ")))
  }

  heard
}

fn number(chat: Str) -> Int { chat.to_int() else panic("not a chat's number") }

fn Day.play(edit self, step: Step) {
  @take_step(step)
  heard = @listen()
  expect heard.sorted() == @due.sorted()
  @due = []

  // Both sides agree on who has each chat, and nobody waits while an agent sits idle.
  for name, view in @agents {
    hers = @readers.filter(reader => reader.agent == name).map(reader => reader.id)
    expect view.chats == Set.of(hers)
    if view.is_working and hers.is_empty() {
      expect @readers.all(reader => reader.agent is not none)
    }
  }
}

fn play_day(steps: [Step]) {
  var day = Day {}
  day.supervisor = day.relay.connect_supervisor("sue")
  _ = day.relay.take_output(day.supervisor)
  for who in Name.all {
    day.play(:sign_in_again(who))
    day.play(:ready(who))
  }

  for _ in 0..5 { day.play(:dial_in) }
  for step in steps { day.play(step) }
}

test "whatever happens, each line reaches just whom it should" (steps: List<Step>) {
  play_day(steps)
}

// Generated lists are short, and end chats early. These days are mostly talk, so that paces settle
// and transcripts fill up.
fn long_day(seed: u64) -> List<Step> {
  var rng = random.new(seed)
  List.filled_by(600, _ => {
    who = Name.all[rng.below(2)]
    at = min(rng.below(6), rng.below(6))
    step: Step = match rng.below(200) {
      0 => :sign_in_again(who)
      1 => :finish(who)
      2 => :reader_drops(at)
      3..=4 => :agent_closes(who, at)
      5..=8 => :dial_in
      9..=19 => :ready(who)
      20..=59 => :pass(rng.below(16))
      60..=119 => :reader_says(at)
      else => :agent_says(who, at)
    }

    step
  })
}

test "the same holds over a long day" (seed: u64) { play_day(long_day(seed)) }
