// What supervisors are told: how each wait ends, the board, and the records.
import server/scenarios { wait }
import ../main {
  board_row, dial_in, open_with_rita, receive, say_ready, send, send_at, start_work, supervise,
  wait_until, with_relay,
}

test "a supervisor is told how each wait ends" with scenarios {
  with_relay(() => {
    supervise()
    start_work("ann")
    for name in ["rita", "sam", "tom"] { _ = dial_in(name) }  // They arrive 0.1 s apart.
    wait(12s)
    _ = send("ann", "say 3 Hello\nsay 3 How can I help?")
    expect receive("sue") == "replied ann 3 projected=20.0 real=12.3\n"

    wait(70s)
    _ = send("sam", "quit")
    _ = send("ann", "quit")
    expect send("sue", "board").lines() == [
      "unanswered ann 4 projected=39.9 real=82.4",
      "unanswered ann 5 projected=59.8 real=82.3",
      "desk limit=60.0 waiting=2",
      "record ann replies=1 unanswered=2 late=2 projected_mean=20.0 real_mean=12.3 real_worst=82.4",
      "end",
    ]
  })
}

test "every supervisor is told of a wait, for as long as she stays" with scenarios {
  with_relay(() => {
    supervise()
    supervise("wall")
    start_work("ann")
    for name in ["rita", "sam"] { _ = dial_in(name) }
    _ = send("ann", "say 4 Hello")
    for name in ["sue", "wall"] {
      expect receive(name) == "replied ann 4 projected=20.0 real=0.2\n"
    }

    (leaves, stays) = each(("sue", "wall"), ("wall", "sue"))
    expect send(leaves, "quit") == "bye quit\n"
    _ = send("ann", "say 5 Hello")
    expect receive(stays) == "replied ann 5 projected=39.9 real=0.4\n"
  })
}

test "the board has each chat's projected delay beside its real one" with scenarios {
  with_relay(["--reader-turn", "30s"], () => {
    start_work("ann")
    for name in ["rita", "sam"] { _ = dial_in(name) }
    wait(9800ms)
    _ = send("ann", "say 2 Hello")
    supervise()
    expect send("sue", "board").lines() == [
      "desk limit=60.0 waiting=0",
      "agent ann shift=working chats=2 projected_worst=29.9 with_another=39.8",
      "chat ann 2 turn=reader reader_turn=30.0 agent_turn=20.0 projected=20.0 real=-",
      "chat ann 3 turn=agent reader_turn=30.0 agent_turn=20.0 projected=39.9 real=10.1",
      "record ann replies=1 unanswered=0 late=0 projected_mean=20.0 real_mean=10.0 real_worst=10.0",
      "end",
    ]

    // Chats go on once she has left.
    expect send("sue", "quit") == "bye quit\n"
    _ = send("ann", "say 3 Hello")
    expect receive("sam") == "from ann Hello\n"
  })
}

test "a reply is late if it took longer than --limit" with scenarios {
  (limit, real, late) = each(("30s", 45s, 1), ("2m", 90s, 0))
  with_relay(["--limit", limit], () => {
    start_work("ann")
    _ = dial_in("rita")
    wait(real)
    _ = send("ann", "say 2 Hello")
    supervise()
    expect send("sue", "board").contains("record ann replies=1 unanswered=0 late={late} ")
  })
}

test "an agent keeps her record when she signs in again" with scenarios {
  with_relay(() => {
    start_work("ann")
    _ = dial_in("rita")
    wait(70s)
    _ = send("ann", each("say 2 Hello", "say 2 Hello\nquit"))
    expect send("laptop", "agent ann-0123456789abcdef") == "welcome ann\n"
    supervise()
    expect send("sue", "board")
      .lines()
      .has(
        "record ann replies=1 unanswered=0 late=1 projected_mean=20.0 real_mean=70.1 real_worst=70.1"
      )
  })
}

// Totals

test "a supervisor is told how long a reader has gone unanswered, over all his moves"
    with scenarios {
  with_relay(() => {
    start = open_with_rita()
    say_ready("bea")
    send_at(start, 50s, "ann", "pass 4 bea")
    expect receive("sue") == "unanswered ann 4 projected=20.0 real=50.0\npassed ann 4 bea\n"
    send_at(start, 100s, "bea", "back 4")
    expect receive("sue")
      == "unanswered bea 4 projected=20.0 real=50.0 total=100.0\npassed bea 4 ann\n"
    wait_until(start, 120s)
    expect board_row("chat ann 4")
      == "chat ann 4 turn=agent reader_turn=5.0 agent_turn=20.0 projected=20.0 real=20.0 total=120.0"

    send_at(start, 150s, "ann", "say 4 Hello")
    expect receive("sue") == "replied ann 4 projected=20.0 real=50.0 total=150.0\n"
    expect board_row("record bea").contains(" late=1 ")
    expect board_row("record ann").contains(" late=0 ")

    send_at(start, 160s, "Rita", "say Well")
    send_at(start, 170s, "ann", "say 4 Yes")
    expect receive("sue") == "replied ann 4 projected=50.0 real=10.0\n"
  })
}

test "if a reader wasn't waiting when he was first moved, his total runs from that move"
    with scenarios {
  with_relay(() => {
    start = open_with_rita()
    say_ready("bea")
    send_at(start, 10s, "ann", "say 4 Hello")
    _ = receive("sue")
    send_at(start, 20s, "ann", "pass 4 bea")
    expect receive("sue") == "passed ann 4 bea\n"
    send_at(start, 50s, "bea", "back 4")
    expect receive("sue") == "unanswered bea 4 projected=20.0 real=30.0\npassed bea 4 ann\n"
    send_at(start, 90s, "ann", "say 4 Hello again")
    expect receive("sue") == "replied ann 4 projected=20.0 real=40.0 total=70.0\n"
    expect board_row("record ann").contains(" late=1 ")
    expect board_row("record bea").contains(" late=0 ")
  })
}

test "there's no total after the line, or after a move of a reader who wasn't waiting"
    with scenarios {
  with_relay(() => {
    start = open_with_rita()
    say_ready("bea")
    send_at(start, 50s, "ann", "pass 4 bea")
    _ = receive("sue")
    send_at(start, 55s, "bea", "quit")
    expect receive("sue") == "unanswered bea 4 projected=20.0 real=5.0 total=55.0\n"
    expect send_at(start, 75s, "ann", "say 4 Hello") == "open 4 Rita\n"
    expect receive("sue") == "replied ann 4 projected=20.0 real=20.0\n"

    expect send("laptop", "agent bea-0123456789abcdef\nready") == "welcome bea\nshift working\n"
    send_at(start, 80s, "ann", "pass 4 bea")
    send_at(start, 90s, "laptop", "say 4 Hello")
    expect receive("sue") == "passed ann 4 bea\nreplied bea 4 projected=20.0 real=10.0\n"
  })
}

test "a total comes before a pass on the board, and is reported when its reader quits"
    with scenarios {
  with_relay(() => {
    start = open_with_rita()
    say_ready("bea")
    send_at(start, 10s, "ann", "pass 4 bea\nfinish")
    expect send("bea", "pass 4 *") == "open 4 Rita\npassing 4 *\n"
    wait_until(start, 25s)
    expect board_row("chat bea 4")
      == "chat bea 4 turn=agent reader_turn=5.0 agent_turn=20.0"
        + " projected=20.0 real=15.0 total=25.0 passing=*"

    send_at(start, 30s, "Rita", "quit")
    expect receive("bea") == "closed 4\n"
    expect receive("sue") == "unanswered bea 4 projected=20.0 real=20.0 total=30.0\n"
  })
}
