// A rush with every act, and the rushes that fill the quota of connections. They take too long for
// the gate, so run them with
//     stet build && PROGRAM=tmp/main PORT=7000 stet run slow/largest_rush.stet
import net
import settings
import ../test/rig { Setup, dial, token }
import ../test/rush { Act, Rush }

fn main() {
  port = settings.port("PORT") else panic("PORT isn't set")

  for act in Act.all { rush.play(port, Rush { waiting: 800 }, act) }

  // The most text to hand over.
  rush.play(port, Rush { waiting: 8_715 }, :ann_hangs_up)

  // With no text, no agent falls behind, and so there are the most projections to make.
  rush.play(port, Rush { agents: 220, waiting: 8_115, lines: 0 }, :ann_closes)

  rig.with_relay(
    port,
    Setup { descriptors: 16_384, agents: 0, limit: 1h },
    () => report_to_a_crowd(port),
  )
}

// Bea's `ready` moves all of Ann's 50 chats, and the rest of the connections are supervisors'.
fn report_to_a_crowd(port: net.Port) {
  Console.print("bea_is_ready, with 9948 supervisors")
  var readers = List.filled_by(50, _ => dial(port, "reader Rita"))
  var ann = dial(port, "agent {token("ann")}"), bea = dial(port, "agent {token("bea")}")
  ann.say("ready")
  for chat in 1..=50 { ann.say("pass {chat} *") }
  _ = ann.wait_for("passing 50 *")

  var supervisors = List.filled_by(9_948, _ => dial(port, "supervisor {token("sue")}"))
  bea.ask("ready", "shift working")
  for edit reader in readers { _ = reader.wait_for("agent bea") }
  for edit sue in supervisors { _ = sue.wait_for("passed ann 50 bea") }
}
