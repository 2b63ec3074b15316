// Undoing a move with `back`.
import tasks
import server/scenarios { checkpoint, wait }
import ../main {
  board_row, dial_in, open_with_rita, receive, say_ready, send, send_at, sign_in, start_work,
  with_relay,
}

fn pass_rita(from: Str, to: Str) {
  expect send(from, "pass 4 {to}") == "passing 4 {to}\npassed 4 {to}\n"
  expect receive(to) == "open 4 Rita\n"
  expect receive("Rita") == "agent {to}\n"
  expect receive("sue").ends_with("passed {from} 4 {to}\n")
}

// Bea's `back 4` is refused, and nobody else hears of it.
fn expect_back_refused() {
  for name in ["ann", "bea", "sue", "Rita"] { _ = receive(name) }
  expect send("bea", "back 4") == "error not_available\n"
  for name in ["ann", "sue", "Rita"] { expect receive(name) == "" }
}

// Accepted

test "`back` returns a chat with all that was said, and a new wait begins" with scenarios {
  with_relay(() => {
    start = open_with_rita()
    say_ready("bea")
    _ = send("Rita", "say No paper")
    send_at(start, 20s, "ann", "say 4 Bea can help\npass 4 bea")
    send_at(start, 40s - 300ms, "bea", "say 4 Ann does deliveries")
    for name in ["Rita", "sue"] { _ = receive(name) }

    expect send("bea", "back 4") == "passed 4 ann\n"
    expect receive("Rita") == "agent ann\n"
    expect receive("sue") == "passed bea 4 ann\n"
    expect receive("ann").lines() == [
      "open 4 Rita",
      "earlier 4 reader No paper",
      "earlier 4 agent Bea can help",
      "earlier 4 agent Ann does deliveries",
    ]

    expect send("bea", "say 4 Bye") == "error no_such_chat\n"
    send_at(start, 50s, "ann", "say 4 Hello again")
    expect receive("sue") == "replied ann 4 projected=20.0 real=10.0\n"
  })
}

test "`back` undoes a supervisor's pass, and shows that its sender is there" with scenarios {
  with_relay(() => {
    start = open_with_rita()
    say_ready("bea")
    expect send_at(start, 10s, "sue", "pass 4 *").ends_with("passed ann 4 bea\n")
    expect receive("bea") == "open 4 Rita\n"
    expect send_at(start, 100s, "bea", "back 4") == "passed 4 ann\n"
    expect receive("sue")
      == "unanswered bea 4 projected=20.0 real=90.0 total=100.0\npassed bea 4 ann\n"
    expect board_row("agent bea").contains(" shift=working ")
  })
}

test "`back` takes the reader's turns along, and can end its sender's shift" with scenarios {
  with_relay(() => {
    open_with_rita()
    say_ready("bea")
    start = checkpoint().at
    pass_rita("ann", "bea")
    for round in 0..3 {
      send_at(start, round * 120s + 20s, "bea", "say 4 Yes?")
      send_at(start, round * 120s + 120s, "Rita", "say Well")
    }

    expect send_at(start, 370s, "bea", "finish") == "from 4 Well\nshift finishing\n"

    // Sue asks before any of the new wait would show.
    (answer, row) = tasks.all(
      () => send("bea", "back 4"),
      () => {
        wait(20ms)
        board_row("chat ann 4")
      },
    )

    expect answer == "passed 4 ann\nshift over\n"
    expect row
      == "chat ann 4 turn=agent reader_turn=100.0 agent_turn=20.0 projected=20.0 real=0.0 total=10.1"
  })
}

test "going back is a move, so a second `back` undoes it" with scenarios {
  with_relay(() => {
    open_with_rita()
    say_ready("bea")
    start_work("cy")
    pass_rita("ann", "bea")
    pass_rita("bea", "cy")
    expect send("cy", "back 4") == "passed 4 bea\n"
    expect send("bea", "back 4") == "open 4 Rita\npassed 4 cy\n"
    expect receive("ann") == ""
  })
}

test "`back` forgets the chat's pass silently, and the room that it leaves is used" with scenarios {
  with_relay(() => {
    open_with_rita()
    say_ready("bea")
    sign_in("cy")
    pass_rita("ann", "bea")
    _ = send("ann", "finish")
    _ = send("cy", "ready")
    for name in ["Tom", "Uma", "Vic", "Wes", "Xan"] { _ = dial_in(name) }
    _ = send("ann", "ready")

    // Bea and Cy are both full, and each has a chat waiting for the other.
    expect send("bea", "pass 4 cy").ends_with("passing 4 cy\n")
    expect send("cy", "pass 6 bea").ends_with("passing 6 bea\n")
    expect send("bea", "back 4") == "passed 4 ann\nopen 6 Tom\n"
    expect receive("cy") == "passed 6 bea\n"
    expect receive("ann") == "open 4 Rita\n"
    expect not board_row("chat ann 4").contains("passing")
  })
}

// Refused

test "`back` needs a chat that's the sender's, and that has moved" with scenarios {
  with_relay(() => {
    open_with_rita()
    say_ready("bea")
    expect send("ann", "back 4") == "error not_available\n"
    expect send("ann", "back 9") == "error no_such_chat\n"
    expect send("bea", "back 4") == "error no_such_chat\n"
    for line in ["back", "back 4 bea"] { expect send("ann", line) == "error bad_command\n" }
    for name in ["sue", "Rita"] { expect send(name, "back 4") == "error bad_command\n" }
  })
}

test "a chat can't go back to an agent who has signed out since, and its pass stays"
    with scenarios {
  with_relay(() => {
    open_with_rita()
    say_ready("bea")
    pass_rita("ann", "bea")
    _ = send("ann", "quit")
    expect send("bea", "pass 4 *") == "passing 4 *\n"
    expect send("bea", "back 4") == "error not_available\n"
    expect board_row("chat bea 4").ends_with(" passing=*")

    expect send("bea", "keep 4") == "kept 4\n"
    expect send("laptop", "agent ann-0123456789abcdef\nready") == "welcome ann\nshift working\n"
    expect send("bea", "back 4") == "error not_available\n"
  })
}

test "a chat can't go back to an agent who has signed in again" with scenarios {
  with_relay(() => {
    open_with_rita()
    say_ready("bea")
    pass_rita("ann", "bea")
    expect send("laptop", "agent ann-0123456789abcdef\nready") == "welcome ann\nshift working\n"
    expect send("bea", "back 4") == "error not_available\n"
  })
}

test "a chat can't go back once it has been through the line" with scenarios {
  with_relay(() => {
    open_with_rita()
    say_ready("bea")
    sign_in("cy")
    pass_rita("ann", "bea")
    _ = send("ann", "finish")
    _ = send("bea", "quit")
    expect receive("Rita") == "waiting 1\n"
    expect send("cy", "ready") == "shift working\nopen 4 Rita\n"
    _ = send("ann", "ready")
    expect send("cy", "back 4") == "error not_available\n"
  })
}

test "a chat can't go back to an agent who is finishing, until she's ready" with scenarios {
  with_relay(() => {
    open_with_rita()
    say_ready("bea")
    pass_rita("ann", "bea")
    _ = send("ann", "finish")
    expect_back_refused()
    say_ready("ann")
    expect send("bea", "back 4") == "passed 4 ann\n"
  })
}

test "a chat can't go back to an agent who is away, until she's ready" with scenarios {
  with_relay(() => {
    open_with_rita()
    say_ready("bea")
    wait(90s)
    _ = send("sue", "pass 4 bea")
    expect receive("ann") == "passing 4 bea\npassed 4 bea\nshift away\n"
    expect_back_refused()
    say_ready("ann")
    expect send("bea", "back 4") == "passed 4 ann\n"
  })
}

test "a chat can't go back to an agent who is full, until she has room" with scenarios {
  with_relay(() => {
    open_with_rita()
    say_ready("bea")
    pass_rita("ann", "bea")
    _ = send("bea", "finish")
    for name in ["Tom", "Uma", "Vic"] { expect dial_in(name) == "waiting 1\nagent ann\n" }
    expect_back_refused()
    expect send("ann", "close 5") == "closed 5\n"
    expect send("bea", "back 4") == "passed 4 ann\nshift over\n"
  })
}

test "a chat that's sent back as its old agent finishes never opens after that" with scenarios {
  with_relay(() => {
    open_with_rita()
    say_ready("bea")
    pass_rita("ann", "bea")
    (to_bea, to_ann, _) = simulate(
      only: [],
      () => tasks.all(
        () => send("bea", "back 4"),
        () => send("ann", "finish"),
        () => send("Rita", "say Hi"),
      ),
    )

    // Whoever has the chat in the end has Rita's line, once.
    bea = to_bea + receive("bea")
    ann = (to_ann + receive("ann")).replace("earlier 4 reader", "from 4")
    if bea.contains("error") {
      expect bea.lines().sorted() == ["error not_available", "from 4 Hi"]
      expect ann == "shift finishing\nshift over\n"
    } else {
      expect bea.trim_prefix("from 4 Hi\n") == "passed 4 ann\n"
      expect ann.count("from 4 Hi\n") == 1
      expect ann.replace("from 4 Hi\n", "") == "open 4 Rita\nshift finishing\n"
    }
  })
}
