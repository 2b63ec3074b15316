// Finishing a shift, and being taken for absent.
import tasks
import server/scenarios { checkpoint, close, wait, write_bytes }
import ../main {
  dial_in, open_desk, open_with_rita, receive, say_ready, send, send_at, start_work, wait_until,
  with_relay,
}

// Finishing

test "an agent who is finishing gets nobody new, and is told when she's done" with scenarios {
  with_relay(() => {
    start_work("ann")
    _ = dial_in("rita")
    expect send("ann", "finish") == "open 2 rita\nshift finishing\n"
    expect dial_in("sam") == "waiting 1\n"
    expect send("ann", "close 2") == "closed 2\nshift over\n"
    wait(1m)
    expect receive("sam") == ""
    expect send("ann", "ready") == "shift working\nopen 3 sam\n"
  })
}

test "a reader who dials in as she finishes is never opened after it" with scenarios {
  with_relay(() => {
    start_work("ann")
    (to_ann, _) =
      simulate(only: [], () => tasks.all(() => send("ann", "finish"), () => dial_in("rita")))
    wait(5s)
    heard = to_ann + receive("ann")
    expect heard == "open 2 rita\nshift finishing\n" or heard == "shift finishing\nshift over\n"
  })
}

// Away

test "once a reader has given up on an empty chair, the next goes to an agent who's there"
    with scenarios {
  with_relay(() => {
    open_desk()
    for name in ["ann", "bea"] { say_ready(name) }
    start = checkpoint().at
    expect dial_in("Rita") == "waiting 1\nagent ann\n"
    wait_until(start, 10s)
    expect dial_in("Tom") == "waiting 1\nagent bea\n"
    expect send_at(start, 35s, "bea", "say 5 Hello\nclose 5") == "open 5 Tom\nclosed 5\n"
    expect receive("sue") == "replied bea 5 projected=20.0 real=25.0\n"

    send_at(start, 90s, "Rita", "quit")
    wait_until(start, 91s)
    expect dial_in("Uma") == "waiting 1\nagent bea\n"
    expect receive("ann") == "open 4 Rita\nclosed 4\nshift away\n"
    expect receive("sue") == "unanswered ann 4 projected=20.0 real=90.0\n"
  })
}

test "an agent who is away gets nobody from the line until she's ready" with scenarios {
  with_relay(() => {
    start = open_with_rita()
    wait_until(start, 70s)
    expect dial_in("Tom") == "waiting 1\n"
    wait_until(start, 90s)
    close("Rita")
    wait(5s)
    expect receive("ann") == "closed 4\nshift away\n"

    rows = send("sue", "board")
    expect rows.contains(" waiting=1\nagent ann shift=away chats=0 ")
    expect send("ann", "ready") == "shift working\nopen 5 Tom\n"
  })
}

test "she's away only if she has been silent everywhere, and keeps her other chats" with scenarios {
  (quits_at, notice, shift) = each((90s, "", "working"), (111s, "shift away\n", "away"))
  with_relay(() => {
    start = open_with_rita()
    _ = dial_in("Tom")
    expect send_at(start, 50s, "ann", "say 5 Hello") == "open 5 Tom\n"
    send_at(start, quits_at, "Rita", "quit")
    expect receive("ann") == "closed 4\n" + notice

    expect send("ann", "say 5 Sorry") == ""
    expect receive("Tom") == "from ann Hello\nfrom ann Sorry\n"
    expect send("sue", "board").contains("agent ann shift={shift} chats=1 ")
  })
}

test "a line that's refused doesn't show that she's there" with scenarios {
  line = each("hello", "say 9 Hello", "nudge 4 Hello?", "close 9", "x".repeat(3_000))
  with_relay(() => {
    open_with_rita()
    wait(90s)
    expect send("ann", line).starts_with("error ")
    _ = send("Rita", "quit")
    expect receive("ann") == "closed 4\nshift away\n"
  })
}

test "a reader whom the relay cuts off has hung up" with scenarios {
  with_relay(() => {
    open_with_rita()
    _ = write_bytes("Rita", "say Hel", 100ms)
    wait(10m + 1s)
    expect receive("Rita") == "bye timeout\n"
    expect receive("ann") == "closed 4\nshift away\n"
  })
}

test "readers who give up together as she comes back leave her working" with scenarios {
  with_relay(() => {
    open_with_rita()
    _ = dial_in("Tom")
    _ = receive("ann")
    wait(90s)
    (to_ann, _, _) = simulate(
      only: [],
      () => tasks.all(() => send("ann", "ready"), () => send("Rita", "quit"), () => close("Tom")),
    )

    // She's away only if a reader left before her `ready` was read.
    heard = (to_ann + receive("ann")).replace("closed 5", "closed 4")
    expect heard == "shift working\nclosed 4\nclosed 4\n"
      or heard == "closed 4\nshift away\nshift working\nclosed 4\n"
      or heard == "closed 4\nshift away\nclosed 4\nshift working\n"
    expect dial_in("Uma") == "waiting 1\nagent ann\n"
  })
}
