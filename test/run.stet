// Runs the built relay on real sockets, with the largest handover, a flood, a crowd and a
// full house.
import net
import settings
import tasks
import ./rig { Client, Setup, connect, dial, token, with_relay }

const agent_count = 3
const chats_per_agent = 50
const transcript_lines = 50

// With such a limit, only the quota of chats holds an agent back.
const roomy = Setup { descriptors: 1_024, agents: agent_count, limit: 1h }
const cramped = Setup { ..roomy, descriptors: 256 }

fn main() {
  port = settings.port("PORT") else panic("PORT isn't set")
  with_relay(port, roomy, () => {
    hand_over_full_transcripts(port)
    outlast_a_flood(port)
    serve_a_crowd(port)
  })

  with_relay(port, roomy, () => admit_nine_tenths(port))

  // These are the ways to hold a connection with no token.
  openings: List<Text> = [
    "",
    "reader Ma",
    "reader Mal\n",
    "reader Mal\nquit\n",
    "agent guess\n",
  ]

  tasks.each_index(openings.size, i => {
    own_port = net.Port(Int(port) + i)
    with_relay(own_port, cramped, () => sign_in_to_a_full_house(own_port, openings[i]))
  })
}

// One agent is given the most chats that she can have, each with the longest transcript, and passes
// them all to a colleague, who sends them back.
fn hand_over_full_transcripts(port: net.Port) {
  longest = "x".repeat(2_048 - "say ".size)
  var readers = List<Client>()
  for _ in 0..=chats_per_agent {
    var reader = dial(port, "reader Rita")
    _ = reader.hear("waiting ")
    for _ in 0..=transcript_lines { reader.say("say {longest}") }
    _ = reader.hear("error wait_for_reply")
    reader.ask("say {longest}x", "error too_long")
    readers.push(reader)
  }

  var agent = dial(port, "agent {token("a0")}")
  agent.ask("ready", "shift working")
  hear_full_chats(edit agent, longest)
  for chat in 1..=chats_per_agent { agent.ask("pass {chat} *", "passing {chat} *") }

  agent.ask("finish", "shift finishing")
  var colleague = dial(port, "agent {token("a1")}")
  colleague.ask("ready", "shift working")
  hear_full_chats(edit colleague, longest)
  for chat in 1..=chats_per_agent { _ = agent.hear("passed {chat} a1") }

  // The colleague is at her quota, so one more chat stays where it is.
  last = chats_per_agent + 1
  agent.say("ready\npass {last} a1\nkeep {last}")
  for line in ["shift over", "shift working"] { _ = agent.hear(line) }
  _ = agent.hear("open {last} Rita")
  for _ in 0..transcript_lines { _ = agent.hear("earlier {last} ") }
  _ = agent.hear("passing {last} a1")
  _ = agent.hear("kept {last}")

  // That chat leaves room for all but one of the others.
  for chat in 1..chats_per_agent {
    colleague.ask("back {chat}", "passed {chat} a0")
    hear_full_chat(edit agent, chat, longest)
  }

  colleague.ask("back {chats_per_agent}", "error not_available")

  colleague.ask("quit", "bye quit")
  agent.ask("quit", "bye quit")
  for edit reader in readers {
    reader.say("quit")
    _ = reader.wait_for("bye quit")
  }
}

fn hear_full_chats(edit agent: Client, line: Str) {
  for chat in 1..=chats_per_agent { hear_full_chat(edit agent, chat, line) }
}

fn hear_full_chat(edit agent: Client, chat: Int, line: Str) {
  _ = agent.hear("open {chat} Rita")
  for _ in 0..transcript_lines { _ = agent.hear("earlier {chat} reader {line}") }
}

// A stranger dials in again and again, and writes 30 MB while the agent reads nothing.
fn outlast_a_flood(port: net.Port) {
  var agent = dial(port, "agent {token("a0")}"), reader = dial(port, "reader Rita")
  agent.ask("ready", "shift working")
  chat: Text = agent.hear("open ").trim_suffix(" Rita")
  _ = reader.hear("waiting 1")
  _ = reader.hear("agent a0")

  visit = "say {"x".repeat(2_000)}\n".repeat(transcript_lines) + "quit"
  for _ in 0..300 {
    var stranger = dial(port, "reader Mal")
    stranger.say(visit)
    _ = stranger.wait_for("bye quit")
  }

  agent.say("say {chat} Hello\nclose {chat}\nquit")
  _ = agent.wait_for("bye ")
  _ = reader.hear("from a0 Hello")
  _ = reader.hear("bye closed")
}

// More readers dial in together than the agents can hold, and each has to hear his own words back.
fn serve_a_crowd(port: net.Port) {
  tasks.cancel_when(
    () => tasks.each_index(agent_count * chats_per_agent + 250, i => chat_as_reader(port, i)),
    () => tasks.each_index(agent_count, i => echo_as_agent(port, "a{i}") catch e {
      if not tasks.is_canceled() { panic("an agent was cut off: {e}") }
    }),
  )
}

fn chat_as_reader(port: net.Port, number: Int) {
  var reader = dial(port, "reader Rita")
  _ = reader.hear("waiting ")
  agent = reader.hear("agent ")
  for turn in 0..20 {
    reader.ask("say {number} {turn}.", "from {agent} {number} {turn}.")
  }
}

fn echo_as_agent(port: net.Port, name: Str) {
  var agent = dial(port, "agent {token(name)}")
  agent.say("ready")
  loop {
    message = agent.wait_for("from ")
    agent.say("say {message}")
  }
}

// Readers dial in one by one and stay, until one is turned away.
fn fill_with_readers(port: net.Port) -> List<Client> {
  var readers = List<Client>()
  loop {
    var reader = connect(port)
    reader.say("reader Rita")
    match reader.hear("") {
      "welcome Rita" => readers.push(reader)
      "bye full" => return readers
      other => panic("a reader heard {other}")
    }
  }
}

// 1,024 file descriptors allow 704 connections.
fn admit_nine_tenths(port: net.Port) {
  readers = fill_with_readers(port)
  _ = dial(port, "agent {token("a0")}")
  if readers.size != 633 { panic("{readers.size} readers got in, and not 633") }
}

// Readers take all the connections that they can get, before any of the staff has come. Then
// strangers try for the rest, and each sends `opening` and no more.
fn sign_in_to_a_full_house(port: net.Port, opening: Str) {
  var readers = fill_with_readers(port)
  if readers.size < cramped.descriptors / 4 { panic("only {readers.size} readers got in") }
  var others = List<Client>()
  for _ in readers.size..cramped.descriptors {
    var stranger = connect(port)
    stranger.connection.send(opening)
    stranger.connection.flush()
    others.push(stranger)
  }

  // A stranger keeps his place for five seconds, in case he's about to say who he is.
  _ = tasks.sleep(7s)
  others.push(dial(port, "supervisor {token("sue")}"))
  for i in 0..agent_count { others.push(dial(port, "agent {token("a{i}")}")) }

  // She signs in a second time, as she would if her first connection had died.
  var agent = dial(port, "agent {token("a0")}")
  agent.say("ready")
  _ = readers[0].hear("waiting 1")
  _ = readers[0].hear("agent a0")
}
