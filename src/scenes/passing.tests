// Passing a chat with `pass`, and withdrawing that with `keep`.
import tasks
import server/scenarios { wait }
import ../main {
  board_row, dial_in, open_with_rita, receive, say_ready, send, send_at, sign_in, start_work,
  wait_until, with_relay,
}

// After `open_with_rita`, Ann is finishing, Bea is full with chats 5 to 7, and Wes is in the line.
fn open_full_desk() -> ignorable Int {
  start = open_with_rita()
  expect send("ann", "finish") == "shift finishing\n"
  say_ready("bea")
  for name in ["Tom", "Uma", "Vic"] { expect dial_in(name) == "waiting 1\nagent bea\n" }
  expect dial_in("Wes") == "waiting 1\n"
  expect receive("bea") == "open 5 Tom\nopen 6 Uma\nopen 7 Vic\n"
  start
}

// Rita waits from the start. Ann answers Tom, in chat 5, at 20 s and walks off. Bea starts work,
// and this returns at 90 s.
fn leave_rita_waiting() -> ignorable Int {
  start = open_with_rita()
  _ = dial_in("Tom")
  expect send_at(start, 20s, "ann", "say 5 Hello") == "open 5 Tom\n"
  for name in ["Tom", "sue"] { _ = receive(name) }
  wait_until(start, 90s - 100ms)
  say_ready("bea")
  start
}

// Asking

test "a pass needs a chat that's the asker's to pass, and a colleague who is working"
    with scenarios {
  with_relay(() => {
    open_with_rita()
    for name in ["bea", "ann", "zed"] {
      for asker in ["ann", "sue"] {
        expect send(asker, "pass 4 {name}") == "error not_available\n"
      }
    }

    for (name, line) in [
      ("ann", "pass 9 zed"),
      ("bea", "pass 4 *"),
      ("bea", "keep 4"),
      ("sue", "pass 9 *"),
      ("sue", "keep 9"),
    ] {
      expect send(name, line) == "error no_such_chat\n"
    }

    for (name, line) in [("ann", "pass 4"), ("ann", "pass 4 bea now"), ("Rita", "pass 4 *")] {
      expect send(name, line) == "error bad_command\n"
    }

    expect not board_row("chat ann 4").contains("passing")
    expect send("ann", "keep 4") == "kept 4\n"
  })
}

test "the board shows a chat's latest pass, and its reader is told nothing" with scenarios {
  with_relay(() => {
    open_full_desk()
    expect send("ann", "pass 4 *") == "passing 4 *\n"
    expect send("sue", "pass 4 bea") == "passing 4 bea\n"
    expect send("ann", "pass 4 zed") == "passing 4 bea\nerror not_available\n"
    expect board_row("chat ann 4").ends_with(" passing=bea")
    expect not board_row("chat bea 5").contains("passing")

    expect send("ann", "keep 4") == "kept 4\n"
    expect not board_row("chat ann 4").contains("passing")
    expect receive("Rita") == "" and receive("bea") == ""
  })
}

// Lapsing

test "a pass lapses when its agent finishes, and doesn't come back with her" with scenarios {
  with_relay(() => {
    start = open_full_desk()
    expect send("ann", "pass 4 bea") == "passing 4 bea\n"
    expect send("bea", "finish") == "shift finishing\n"
    expect receive("ann") == "kept 4\n"
    say_ready("bea")
    expect send_at(start, 10s, "bea", "close 5") == "closed 5\nopen 8 Wes\n"
    expect receive("Rita") == "" and receive("ann") == ""
  })
}

test "a pass lapses when its agent leaves, signs in again or becomes away" with scenarios {
  (connection, line) =
    each(("bea", "quit"), ("laptop", "agent bea-0123456789abcdef"), ("Tom", "quit"))
  with_relay(() => {
    open_full_desk()
    expect send("sue", "pass 4 bea") == "passing 4 bea\n"
    wait(90s)
    _ = send(connection, line)
    expect receive("ann") == "passing 4 bea\nkept 4\n"
    expect not receive("sue").contains("kept")
    expect not board_row("chat ann 4").contains("passing")
  })
}

test "a pass is forgotten when its reader goes back into the line" with scenarios {
  with_relay(() => {
    open_with_rita()
    expect send("ann", "pass 4 *") == "passing 4 *\n"
    expect send("laptop", "agent ann-0123456789abcdef\nready")
      == "welcome ann\nshift working\nopen 4 Rita\n"
    expect receive("ann") == "bye replaced\n"
    expect not board_row("chat ann 4").contains("passing")
  })
}

// Moving

test "a passed chat moves at once if there's room, and a new wait begins" with scenarios {
  with_relay(() => {
    start = open_with_rita()
    _ = send("Rita", "say No paper")

    // Each call takes 100 ms, and the pass is at 20 s.
    expect send_at(start, 20s - 200ms, "ann", "say 4 Bea can help") == "from 4 No paper\n"
    say_ready("bea")
    expect send("ann", "pass 4 bea") == "passing 4 bea\npassed 4 bea\n"
    expect receive("Rita") == "from ann Bea can help\nagent bea\n"
    expect receive("bea")
      == "open 4 Rita\nearlier 4 reader No paper\nearlier 4 agent Bea can help\n"
    expect receive("sue") == "replied ann 4 projected=20.0 real=19.8\npassed ann 4 bea\n"

    _ = send("Rita", "say Card 4242")
    expect send("ann", "say 4 Bye") == "error no_such_chat\n"
    expect send_at(start, 30s, "bea", "say 4 Hello") == "from 4 Card 4242\n"
    expect receive("sue") == "replied bea 4 projected=20.0 real=10.0\n"
  })
}

test "on a full desk a pass waits, and then goes ahead of the line" with scenarios {
  with_relay(() => {
    start = open_full_desk()
    expect send("ann", "pass 4 *") == "passing 4 *\n"
    expect board_row("chat ann 4").ends_with(" passing=*")
    expect send_at(start, 5s, "ann", "say 4 One moment") == ""
    expect receive("Rita") == "from ann One moment\n"

    expect send_at(start, 10s, "bea", "close 5")
      == "closed 5\nopen 4 Rita\nearlier 4 agent One moment\n"
    expect receive("Rita") == "agent bea\n"
    expect receive("ann") == "passed 4 bea\nshift over\n"
    expect receive("Wes") == ""
  })
}

test "a chat that's waiting for one agent holds up nobody" with scenarios {
  with_relay(() => {
    open_full_desk()
    expect send("ann", "pass 4 bea") == "passing 4 bea\n"
    sign_in("cy")
    expect send("cy", "ready") == "shift working\nopen 8 Wes\n"
    expect receive("Rita") == ""
    expect send("ann", "pass 4 *") == "passing 4 *\npassed 4 cy\nshift over\n"
  })
}

test "a supervisor's pass takes the reader's turns along, and leaves his wait on the record"
    with scenarios {
  with_relay(() => {
    start = open_with_rita()
    for round in 0..3 {
      send_at(start, round * 120s + 20s, "ann", "say 4 Yes?")
      send_at(start, round * 120s + 120s, "Rita", "say Well")
    }

    for name in ["ann", "sue"] { _ = receive(name) }
    wait_until(start, 370s - 100ms)
    say_ready("bea")
    heard = send("sue", "pass 4 *\nboard")
    expect heard.lines()[..3]
      == ["passing 4 *", "unanswered ann 4 projected=20.0 real=10.0", "passed ann 4 bea"]
    expect heard.contains(
      "chat bea 4 turn=agent reader_turn=100.0 agent_turn=20.0 projected=20.0 real=0.0 total=10.0\n"
    )
    expect heard.contains("agent ann shift=working ")
    expect heard.contains("record ann replies=3 unanswered=1 late=0 ")
    expect receive("ann") == "passing 4 *\npassed 4 bea\n"
  })
}

test "passed chats move in order of number, and a kept one stays" with scenarios {
  with_relay(() => {
    start = open_with_rita()
    for name in ["Tom", "Uma"] { _ = dial_in(name) }
    expect receive("ann") == "open 5 Tom\nopen 6 Uma\n"
    for chat in [6, 5, 4] { expect send("ann", "pass {chat} *") == "passing {chat} *\n" }
    expect send("sue", "keep 5") == "kept 5\n"
    expect receive("ann") == "kept 5\n"
    expect send_at(start, 10s, "bea", "ready") == "shift working\nopen 4 Rita\nopen 6 Uma\n"
    expect receive("Tom") == ""
  })
}

test "a chat that's passed two ways as its reader writes has one agent, who hears him once"
    with scenarios {
  with_relay(() => {
    open_with_rita()
    say_ready("bea")
    start_work("cy")
    (to_ann, _, to_rita) = simulate(
      only: [],
      () => tasks.all(
        () => send("ann", "pass 4 bea"),
        () => send("sue", "pass 4 cy"),
        () => send("Rita", "say Hi"),
      ),
    )

    // Sue's pass stands whichever comes first, since Ann can't pass a chat that she has lost.
    heard = ((to_ann + receive("ann")).trim_prefix("from 4 Hi\n"), to_rita + receive("Rita"))
    expect heard == ("passing 4 bea\npassed 4 bea\n", "agent bea\nagent cy\n")
      or heard == ("passing 4 cy\npassed 4 cy\nerror no_such_chat\n", "agent cy\n")
    expect receive("cy").replace("earlier 4 reader", "from 4") == "open 4 Rita\nfrom 4 Hi\n"
  })
}

// An absent agent

test "a supervisor's pass shows that an agent is absent, and her readers follow as they write"
    with scenarios {
  with_relay(() => {
    start = leave_rita_waiting()
    expect send("sue", "pass 4 *")
      == "passing 4 *\nunanswered ann 4 projected=20.0 real=90.0\npassed ann 4 bea\n"
    expect receive("ann") == "passing 4 *\npassed 4 bea\nshift away\n"
    expect send_at(start, 100s, "bea", "say 4 Hello") == "open 4 Rita\n"
    wait_until(start, 110s - 100ms)
    expect receive("Tom") == ""

    _ = send("Tom", "say Hello?")
    wait(800ms)
    expect receive("ann") == "from 5 Hello?\npassed 5 bea\n"
    expect receive("bea") == "open 5 Tom\nearlier 5 agent Hello\nearlier 5 reader Hello?\n"
  })
}

test "her own pass shows that she's there" with scenarios {
  with_relay(() => {
    leave_rita_waiting()
    expect send("ann", "pass 4 *") == "passing 4 *\npassed 4 bea\n"
    _ = send("Tom", "say Hello?")
    wait(5s)
    expect receive("ann") == "from 5 Hello?\n"
  })
}

test "an away agent can't keep a waiting reader, and her own pass applies again later"
    with scenarios {
  with_relay(() => {
    leave_rita_waiting()
    for name in ["Uma", "Vic", "Wes"] { expect dial_in(name) == "waiting 1\nagent bea\n" }
    _ = send("Rita", "quit")
    expect receive("ann") == "closed 4\nshift away\n"
    expect not board_row("chat ann 5").contains("passing")

    _ = send("Tom", "say Hello?")
    expect send("ann", "keep 5") == "from 5 Hello?\nkept 5\n"
    expect board_row("chat ann 5").ends_with(" passing=*")
    expect send("ann", "pass 5 bea") == "passing 5 bea\n"
    expect board_row("chat ann 5").ends_with(" passing=*")
    _ = send("ann", each("ready", "say 5 Sorry"))
    expect board_row("chat ann 5").ends_with(" passing=bea")
  })
}
