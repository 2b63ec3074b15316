// Runs the built relay through a rush, in which many agents get room at once for a long line. Just
// then somebody sends a command or hangs up, and that has to have its usual effect.
import net
import settings
import tasks
import ./rig { Client, Setup, dial, token }

// Each reader in the line has written `lines` of the longest size.
data Rush { agents: Int = 70, waiting: Int, lines: Int = 50 }

type Act = ann_closes | rita_hangs_up | ann_hangs_up

fn main() {
  port = settings.port("PORT") else panic("PORT isn't set")
  play(port, Rush { waiting: 800 }, :ann_closes)
  for act in [Act.rita_hangs_up, :ann_hangs_up] { play(port, Rush { waiting: 3_500 }, act) }
}

fn play(port: net.Port, rush: Rush, act: Act) {
  rig.with_relay(port, Setup { descriptors: 16_384, agents: rush.agents }, () => {
    var cast = open_desk(port)
    var agents = List.filled_by(rush.agents, i => start_work(port, "a{i}"))
    var line = List.filled_by(rush.waiting, _ => join_line(port, rush.lines))
    answer_quickly(edit agents)
    tasks.cancel_when_with(
      edit agents,
      () => {
        cast.perform(act)

        // Nobody can have more than 50 chats.
        if rush.waiting <= rush.agents * 40 {
          for edit reader in line { _ = reader.hear("agent ") }
        }
      },
      lent => tasks.each(edit lent, (_, agent) => keep_reading(edit agent.client)),
    )
  })
}

type Cast { sue: Client, ann: Client, bea: Client, rita: Client, rob: Client }

// Ann has greeted Rita and Rob, in chats 4 and 5, and is finishing.
fn open_desk(port: net.Port) -> Cast {
  sue = dial(port, "supervisor {token("sue")}")
  var ann = dial(port, "agent {token("ann")}")
  bea = dial(port, "agent {token("bea")}")
  var rita = dial(port, "reader Rita"), rob = dial(port, "reader Rob")
  ann.say("ready\nsay 4 Hello\nsay 5 Hello\nfinish")
  _ = ann.wait_for("shift finishing")
  _ = rita.wait_for("from ann Hello")
  _ = rob.wait_for("from ann Hello")
  Cast { sue, ann, bea, rita, rob }
}

fn Cast.perform(edit self, act: Act) {
  match act {
    :ann_closes => {
      @ann.say("close 4")
      _ = @ann.hear("closed 4")
      _ = @rita.hear("bye closed")
      @expect_chats(["ann 5"])
    }
    :rita_hangs_up => {
      @rita.hang_up()
      _ = @ann.hear("closed 4")
      @expect_chats(["ann 5"])
    }
    :ann_hangs_up => {
      @ann.hang_up()
      @expect_new_agents()
      if @board().any(row => row.starts_with("agent ann ")) { panic("Ann is still signed in") }
    }
  }
}

fn Cast.expect_new_agents(edit self) {
  for start in ["waiting ", "agent a"] {
    _ = @rita.hear(start)
    _ = @rob.hear(start)
  }
}

// The board has to show just these of Rita's and Rob's chats, each after its agent's name.
fn Cast.expect_chats(edit self, expected: [Str]) {
  shown = @board().filter_map(row => {
    ["chat", name, chat, ..] = row.words().list() else return none
    if chat is "4" | "5" { "{name} {chat}" } else { none }
  })

  if shown.join(", ") != expected.join(", ") { panic("the board has {shown}") }
}

fn Cast.board(edit self) -> List<Text> {
  @sue.say("board")
  _ = @sue.wait_for("desk ")
  var rows = List<Text>()
  while rows.last() != "end" { rows.push(@sue.hear("")) }
  rows
}

type Chat { number: Text, reader: Client }
type Agent { client: Client, chats: List<Chat> }

// Three readers fill her, and leave no colleague with room for the next.
fn start_work(port: net.Port, name: Str) -> Agent {
  var client = dial(port, "agent {token(name)}")
  client.say("ready")
  chats = List.filled_by(3, _ => {
    reader = dial(port, "reader Ray")
    Chat { number: client.wait_for("open ").trim_suffix(" Ray"), reader }
  })

  Agent { client, chats }
}

fn join_line(port: net.Port, lines: Int) -> Client {
  var reader = dial(port, "reader Lee")
  _ = reader.hear("waiting ")

  // The refusal shows that the relay has read all the rest.
  reader.say("say {"x".repeat(2_044)}\n".repeat(lines) + "?")
  _ = reader.hear("error bad_command")
  reader
}

// Four instant answers in each chat give every agent room for 50.
fn answer_quickly(edit agents: [Agent]) {
  for round in 1..=4 {
    for edit agent in agents {
      for chat in agent.chats { agent.client.say("say {chat.number} Yes") }
    }

    for edit agent in agents {
      for edit chat in agent.chats {
        _ = chat.reader.wait_for("from ")
        if round == 4 { continue }
        chat.reader.say("say Well")
        _ = agent.client.wait_for("from ")
      }
    }
  }
}

fn keep_reading(edit agent: Client) {
  _ = agent.wait_for("bye ") catch _ {}
  if not tasks.is_canceled() { panic("an agent was cut off") }
}
