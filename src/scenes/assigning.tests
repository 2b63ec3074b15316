// The line, who is given the next reader, and when the relay looks for room.
import tasks
import server/scenarios { checkpoint, close, wait }
import ../main {
  board_row, dial_in, open_desk, receive, say_ready, send, sign_in, start_work, wait_until,
  with_relay,
}

// The line

test "a reader waits until an agent is ready, and only she can close the chat" with scenarios {
  with_relay(() => {
    expect dial_in("rita") == "waiting 1\n"
    sign_in("ann")
    sign_in("bea")
    wait(5s)
    expect send("ann", "ready") == "shift working\nopen 1 rita\n"
    expect send("bea", "close 1") == "error no_such_chat\n"
    expect receive("rita") == "agent ann\n"
    expect send("ann", "close 1\nclose 1") == "closed 1\nerror no_such_chat\n"
    expect receive("rita") == "bye closed\n"
  })
}

test "a reader's place is told only as he joins, and an agent may finish before she starts"
    with scenarios {
  with_relay(() => {
    open_desk()
    for ahead, name in ["Rita", "Tom", "Uma"] { expect dial_in(name) == "waiting {ahead + 1}\n" }
    expect send("Tom", "quit") == "bye quit\n"
    expect receive("Uma") == ""
    expect dial_in("Vic") == "waiting 3\n"
    expect send("ann", "finish") == "shift finishing\nshift over\n"
    expect send("ann", "ready") == "shift working\nopen 4 Rita\nopen 6 Uma\nopen 7 Vic\n"
  })
}

test "a lost agent's reader goes back to the head of the line" with scenarios {
  with_relay(["--limit", "30s"], () => {
    start_work("ann")
    start_work("bea")
    for name in ["rita", "sam", "tom"] { _ = dial_in(name) }
    close("ann")
    expect receive("rita") == "waiting 1\n"
    expect send("bea", "close 4") == "open 4 sam\nclosed 4\nopen 3 rita\n"
    expect receive("rita") == "agent bea\n"
  })
}

test "each of a lost agent's readers is told his own place" with scenarios {
  with_relay(() => {
    start_work("ann")
    for name in ["rita", "sam", "tom"] { _ = dial_in(name) }
    expect dial_in("uma") == "waiting 1\n"
    close("ann")
    for ahead, name in ["rita", "sam", "tom"] { expect receive(name) == "waiting {ahead + 1}\n" }
    expect dial_in("vic") == "waiting 5\n"
  })
}

// Room

test "readers who dial in at once don't overfill an agent" with scenarios {
  with_relay(() => {
    start_work("ann")
    replies = simulate(only: [], () => tasks.map_index(5, i => dial_in("r{i}")))
    expect replies.count(reply => reply.ends_with("agent ann\n")) == 3
    expect receive("ann").lines().size == 3
  })
}

test "a reader who drops makes room for the next" with scenarios {
  with_relay(["--limit", "15s", "--agent-turn", "10s"], () => {
    start_work("ann")
    expect dial_in("rita") == "waiting 1\nagent ann\n"
    expect dial_in("sam") == "waiting 1\n"
    expect dial_in("tom") == "waiting 2\n"
    close("rita")
    expect receive("ann") == "open 2 rita\nclosed 2\nopen 3 sam\n"
  })
}

test "an agent who has left a reader waiting gets nobody new" with scenarios {
  with_relay(() => {
    start_work("ann")
    _ = dial_in("rita")
    wait(61s)
    expect dial_in("sam") == "waiting 1\n"
  })
}

test "time spent on readers who gave up isn't taken for work on the next" with scenarios {
  with_relay(["--reader-turn", "5m"], () => {
    start_work("ann")
    for name in ["rita", "sam", "tom", "uma", "vic", "wes"] { _ = dial_in(name) }
    for name in ["rita", "sam"] {
      wait(19s)
      expect send(name, "quit") == "bye quit\n"
    }

    // She's only now turning to Tom, so Wes would wait for four turns of 20 s.
    expect receive("vic") == "agent ann\n"
    expect receive("wes") == ""
  })
}

// The regular look

test "a gap is noticed within a second, whenever it opens" with scenarios {
  with_relay(["--limit", "30s", "--reader-turn", "2m"], () => {
    start_work("ann")
    for name in ["rita", "sam"] { _ = dial_in(name) }
    wait(each(500ms, 1s, 1500ms, 2s, 5s) - 100ms)
    expect receive("sam") == ""
    expect send("ann", "say 2 Hello").starts_with("open 2 rita\n")
    wait(900ms)
    expect receive("sam") == "agent ann\n"
  })
}

// The numbers of the chats that these lines open.
fn opened_chats(lines: Str) -> List<Int> {
  lines.lines().filter_map(line => (try line.strip_prefix("open ")).cut(' ').0.to_int())
}

test "a regular look takes all its steps without a pause" with scenarios {
  agents = ["ann", "bea", "cy"]
  with_relay(() => {
    start = checkpoint().at  // The relay looks at each whole second from now.
    open_desk()
    sign_in("cy")
    for name in agents { say_ready(name) }
    _ = tasks.map_index(160, i => {
      wait(i * 1ms)
      dial_in("r{i + 5}")
    })

    expect board_row("desk") == "desk limit=60.0 waiting=151"
    chats = agents.map(name => opened_chats(receive(name)))

    // Four quick answers in each chat give every agent room for 50.
    wait_until(start, 5s + 50ms)
    for round in 0..4 {
      if round > 0 {
        _ = tasks.map(chats.flat_map(hers => hers), chat => send("r{chat}", "say Well"))
      }

      _ = tasks.map_index(agents.size, i => {
        send(agents[i], chats[i].map(chat => "say {chat} Yes").join("\n"))
      })
    }

    expect board_row("desk") == "desk limit=60.0 waiting=151"
    wait_until(start, 6s + 50ms)
    expect board_row("desk") == "desk limit=60.0 waiting=10"
    expect agents.map(name => opened_chats(receive(name)).size).sum() == 141
  })
}
