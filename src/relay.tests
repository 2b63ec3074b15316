// These tests drive the Relay directly, for what neither a scene nor a generated day can arrange:
// a client that reads nothing, or many commands with no regular look between them.

pub fn new_relay(policy: Policy) -> Relay { Relay { desk: Desk(policy) } }

test "her own command counts before the move that it leads to" {
  command = each(AgentCommand.ready, :close(4), :pass(4, :anyone))
  start = MonotonicTime.distant_past()
  var state = new_relay(Policy {})
  (ann, _) = (state.connect_agent("ann", start), state.connect_agent("bea", start))
  state.obey_agent("ann", :ready, start)
  for _ in 0..6 { _ = state.connect_reader("Rita", start) }
  state.obey_agent("bea", :ready, start)

  // Bea has no room until she answers her own readers, and the relay doesn't look just then.
  state.obey_agent("ann", :pass(3, :anyone), start)
  for chat in 6..=8 {
    state.obey_agent("bea", :say(chat, "Hello"), start)
    state.obey_reader(chat, :say("No paper"), start)
    state.obey_agent("bea", :say(chat, "Sorry"), start)
  }

  expect not state.take_output(ann).text.contains("passed")

  state.obey_agent("ann", command, start + 61s)
  heard = state.take_output(ann).text
  expect heard.contains("passed 3 bea\n") and not heard.contains("away")
}

test "a chat isn't moved to an agent who is behind, until she catches up" {
  now = MonotonicTime.distant_past()
  var state = new_relay(Policy { limit: 1h })
  (ann, bea) = (state.connect_agent("ann", now), state.connect_agent("bea", now))
  state.obey_agent("ann", :ready, now)
  readers = List.filled_by(12, _ => state.connect_reader("Rita", now))
  state.obey_agent("bea", :ready, now)

  // Eleven full transcripts are just over 1 MiB.
  target = each(Target.anyone, Target.agent("bea"))
  for reader in readers {
    for _ in 0..50 { state.obey_reader(reader, :say("x".repeat(2_000)), now) }
    state.obey_agent("ann", :pass(reader, target), now)
  }

  expect state.take_output(ann).text.count("passed ") == 11
  expect state.take_output(bea).text.count("open ") == 11
  state.place_some(now)
  expect state.take_output(ann).text == "passed {readers[11]} bea\n"
}

test "a chat doesn't go back to an agent who is behind, until she catches up" {
  now = MonotonicTime.distant_past()
  var state = new_relay(Policy {})
  (ann, bea) = (state.connect_agent("ann", now), state.connect_agent("bea", now))
  for name in ["ann", "bea"] { state.obey_agent(name, :ready, now) }
  rita = state.connect_reader("Rita", now)
  state.obey_agent("ann", :pass(rita, :anyone), now)
  for _ in 0..50 { state.obey_reader(rita, :say("x".repeat(2_000)), now) }

  // Ann reads nothing, and is sent the full transcript each time.
  for _ in 0..11 {
    _ = state.take_output(bea)
    for name in ["bea", "ann"] { state.obey_agent(name, :back(rita), now) }
  }

  expect state.obey_agent("bea", :back(rita), now) fails :not_available
  expect not state.take_output(ann).is_last
  state.obey_agent("bea", :back(rita), now)
  expect state.take_output(ann).text.starts_with("open {rita} Rita\n")
}

test "nothing that readers write can fill an agent's outbox" {
  now = MonotonicTime.distant_past()
  longest = "x".repeat(2_048 - "say ".size)
  var state = new_relay(Policy { limit: 1h })
  ann = state.connect_agent("ann", now)
  state.obey_agent("ann", :ready, now)

  // Some readers keep their chats, and hold their lines back until the others have come and gone.
  stayers = List.filled_by(each(0, 49), _ => state.connect_reader("Rita", now))
  visitors = List.filled_by(90, _ => state.connect_reader("Mal", now))
  for reader in visitors + stayers {
    for _ in 0..50 { state.obey_reader(reader, :say(longest), now) }
    state.disconnect(reader, :reader, now)
  }

  expect not state.take_output(ann).is_last

  // Once she has caught up, she's given readers again.
  sam = state.connect_reader("Sam", now)
  expect state.take_output(ann).text == "open {sam} Sam\n"
}

// Counts the `open` lines that these agents haven't yet been sent.
fn count_opened(agents: [Int]) -> Int {
  change((state, _) => agents.map(agent => state.take_output(agent).text.count("open ")).sum())
}

test "in a rush a command places the first hundred readers, and the next look all the rest"
    with Shared = new(Policy {}) {
  names: List<Text> = List.filled_by(7, i => "a{i}")
  agents = change((state, now) => {
    for _ in 0..400 { _ = state.connect_reader("Rita", now) }
    clients = names.map(name => state.connect_agent(name, now))
    for name in names { state.obey_agent(name, :ready, now) }

    // Each has three readers, and instant answers give her room for 50.
    for chat in 1..=21 {
      for _ in 0..4 {
        state.obey_reader(chat, :say("Well"), now)
        state.obey_agent(names[(chat - 1) / 3], :say(chat, "Yes"), now)
      }
    }

    clients
  })

  expect count_opened(agents) == 21
  change((state, now) => state.obey_agent("a0", :close(1), now))
  expect count_opened(agents) == 100
  look_for_room()
  expect count_opened(agents) == 7 * 50 - 20 - 100
}
