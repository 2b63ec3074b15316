// Runs the built relay through a rush, in which many agents get room at once for a long line. Just
// then somebody sends a command or hangs up, and that has to have its usual effect.
import net
import settings
import tasks
import ./rig { Client, Setup, dial, token }

const max_chats = 50
const first_chats = 3  // what each agent has before the rush

// Each reader in the line has written `lines` of the longest size.
pub data Rush { agents: Int = 70, waiting: Int, lines: Int = 50, memory: Text? = none }

// These are the ways in which one client can set off a look for room. `back` is left out, since it
// needs an agent with room, and in a rush the regular look may fill her at any moment. So it would
// have no one right answer.
pub type Act =
  | ann_closes
  | ann_passes
  | ann_quits
  | ann_hangs_up
  | ann_signs_in_again
  | bea_is_ready
  | sue_passes
  | rita_quits
  | rita_hangs_up

fn main() {
  port = settings.port("PORT") else panic("PORT isn't set")
  for act in [Act.ann_closes, :ann_passes, :sue_passes, :rita_quits, :ann_signs_in_again] {
    play(port, Rush { waiting: 800 }, act)
  }

  for act in [Act.rita_hangs_up, :ann_hangs_up] { play(port, Rush { waiting: 3_500 }, act) }

  // With this little memory, these are all the readers that the quota lets in.
  for act in [Act.ann_closes, :ann_hangs_up] {
    play(port, Rush { agents: 35, waiting: 444, memory: "256M" }, act)
  }
}

pub fn play(port: net.Port, rush: Rush, act: Act) {
  Console.print("{act.name}, with {rush.agents} agents and {rush.waiting} in the line")
  rig.with_relay(
    port,
    Setup { descriptors: 16_384, agents: rush.agents, memory: rush.memory },
    () => {
      var cast = open_desk(port)
      var agents = List.filled_by(rush.agents, i => start_work(port, "a{i}"))
      var line = List.filled_by(rush.waiting, _ => join_line(port, rush.lines))
      answer_quickly(edit agents)
      tasks.cancel_when_with(
        edit agents,
        () => {
          cast.perform(act, port)

          // The whole line gets agents, if there's room for Ann's two readers as well.
          if rush.waiting + 2 <= rush.agents * (max_chats - first_chats) {
            for edit reader in line { _ = reader.hear("agent ") }
          }

          // If everyone hung up together, that second rush would hold up the relay's shutdown.
          while line.pop() is some(reader) { leave(reader) }
        },
        lent => tasks.each(edit lent, (_, agent) => keep_reading(edit agent.client)),
      )
    },
  )
}

type Cast { sue: Client, ann: Client, bea: Client, rita: Client, rob: Client }

// Ann has greeted Rita and Rob, in chats 4 and 5, and is finishing.
fn open_desk(port: net.Port) -> Cast {
  sue = dial(port, "supervisor {token("sue")}")
  var ann = dial(port, "agent {token("ann")}")
  bea = dial(port, "agent {token("bea")}")
  var rita = dial(port, "reader Rita"), rob = dial(port, "reader Rob")
  ann.say("ready\nsay 4 Hello\nsay 5 Hello\nfinish")
  _ = ann.wait_for("shift finishing")
  _ = rita.wait_for("from ann Hello")
  _ = rob.wait_for("from ann Hello")
  Cast { sue, ann, bea, rita, rob }
}

fn Cast.perform(edit self, act: Act, port: net.Port) {
  match act {
    :ann_closes => {
      @ann.ask("close 4", "closed 4")
      _ = @rita.hear("bye closed")
      @expect_only_rob()
    }
    :ann_passes => {
      @ann.ask("pass 4 *", "passing 4 *")
      @expect_rita_moved()
    }
    :ann_quits => {
      @ann.ask("quit", "bye quit")
      @expect_ann_gone()
    }
    :ann_hangs_up => {
      @ann.hang_up()
      @expect_ann_gone()
    }
    :ann_signs_in_again => {
      _ = dial(port, "agent {token("ann")}")
      _ = @ann.hear("bye replaced")
      @expect_new_agents()
    }
    :bea_is_ready => @bea.ask("ready", "shift working")
    :sue_passes => {
      @sue.say("pass 4 *")
      _ = @sue.wait_for("passing 4 *")
      _ = @ann.hear("passing 4 *")
      @expect_rita_moved()
    }
    :rita_quits => {
      @rita.ask("quit", "bye quit")
      _ = @ann.hear("closed 4")
      @expect_only_rob()
    }
    :rita_hangs_up => {
      @rita.hang_up()
      _ = @ann.hear("closed 4")
      @expect_only_rob()
    }
  }
}

fn Cast.expect_rita_moved(edit self) {
  name = @rita.hear("agent ")
  _ = @ann.hear("passed 4 {name}")
  @ann.ask("close 5", "closed 5")
}

fn Cast.expect_ann_gone(edit self) {
  @expect_new_agents()
  if @board().any(row => row.starts_with("agent ann ")) { panic("Ann is still signed in") }
}

fn Cast.expect_new_agents(edit self) {
  for start in ["waiting ", "agent a"] {
    _ = @rita.hear(start)
    _ = @rob.hear(start)
  }
}

fn Cast.expect_only_rob(edit self) {
  chats = @board().filter(row => row.starts_with("chat ann "))
  if chats.size != 1 or not chats[0].starts_with("chat ann 5 ") { panic("Ann has {chats}") }
}

fn Cast.board(edit self) -> List<Text> {
  @sue.say("board")
  _ = @sue.wait_for("desk ")
  var rows = List<Text>()
  while rows.last() != "end" { rows.push(@sue.hear("")) }
  rows
}

type Chat { number: Text, reader: Client }
type Agent { client: Client, chats: List<Chat> }

// Three readers fill her, and leave no colleague with room for the next.
fn start_work(port: net.Port, name: Str) -> Agent {
  var client = dial(port, "agent {token(name)}")
  client.say("ready")
  chats = List.filled_by(first_chats, _ => {
    reader = dial(port, "reader Ray")
    Chat { number: client.wait_for("open ").trim_suffix(" Ray"), reader }
  })

  Agent { client, chats }
}

fn join_line(port: net.Port, lines: Int) -> Client {
  var reader = dial(port, "reader Lee")
  _ = reader.hear("waiting ")

  // The refusal shows that the relay has read all the rest.
  reader.ask("say {"x".repeat(2_044)}\n".repeat(lines) + "?", "error bad_command")
  reader
}

fn leave(take reader: Client) {
  reader.say("quit")
  _ = reader.wait_for("bye quit")
}

// Four instant answers in each chat give every agent room for 50.
fn answer_quickly(edit agents: [Agent]) {
  for round in 1..=4 {
    for edit agent in agents {
      for chat in agent.chats { agent.client.say("say {chat.number} Yes") }
    }

    for edit agent in agents {
      for edit chat in agent.chats {
        _ = chat.reader.wait_for("from ")
        if round == 4 { continue }
        chat.reader.say("say Well")
        _ = agent.client.wait_for("from ")
      }
    }
  }
}

fn keep_reading(edit agent: Client) {
  _ = agent.wait_for("bye ") catch _ {}
  if not tasks.is_canceled() { panic("an agent was cut off") }
}
