// Signing in, the form of a line, silence, and how a connection ends.
import tasks
import server/scenarios { checkpoint, close, send_sigterm, wait, write_bytes }
import ../main {
  dial_in, open_with_rita, receive, send, sign_in, start_work, supervise, with_relay,
}

// Signing in

test "a reader dials in, may stay silent, and hangs up" with scenarios {
  with_relay(() => {
    expect send("rita", "reader Rita") == "welcome Rita\nwaiting 1\n"
    wait(20m)
    reply = write_bytes("rita", "quit\n", 1s)
    expect reply.bytes() == "bye quit\n" and reply.is_closed()
  })
}

test "a bad greeting closes the connection" with scenarios {
  with_relay(() => {
    reply = write_bytes("stranger", "{"hello".repeat(each(1, 1000))}\nreader Rita\n", 1s)
    expect reply.bytes() == "bye bad_greeting\n" and reply.is_closed()
  })
}

test "a caller who never says who he is gets a minute" with scenarios {
  with_relay(() => {
    expect receive("stranger") == ""
    wait(61s)
    expect receive("stranger") == "bye timeout\n"
  })
}

test "an agent needs her token" with scenarios {
  with_relay(() => {
    reply = write_bytes("stranger", "agent {each("", "ann", "bob-0123456789abcdef")}\nready\n", 1s)
    expect reply.bytes() == "bye bad_token\n" and reply.is_closed()
  })
}

test "a token or a command is good only for its own role" with scenarios {
  with_relay(() => {
    expect send("a", "supervisor ann-0123456789abcdef") == "bye bad_token\n"
    expect send("b", "agent sue-0123456789abcdef") == "bye bad_token\n"
    supervise()
    sign_in("ann")
    _ = dial_in("rita")
    for (name, command) in [("rita", "board"), ("ann", "board"), ("sue", "close 3")] {
      expect send(name, command) == "error bad_command\n"
    }
  })
}

test "signing in again replaces the old connection" with scenarios {
  with_relay(() => {
    start_work("ann")
    _ = dial_in("rita")
    expect send("laptop", "agent ann-0123456789abcdef") == "welcome ann\n"
    expect receive("ann") == "open 2 rita\nbye replaced\n"
    close("ann")
    expect send("laptop", "ready") == "shift working\nopen 2 rita\n"
  })
}

test "an agent who is replaced as she writes is heard before it or not at all" with scenarios {
  with_relay(() => {
    start_work("ann")
    _ = dial_in("rita")
    (to_laptop, _) = simulate(
      only: [],
      () => tasks.all(
        () => send("laptop", "agent ann-0123456789abcdef\nready"),
        () => send("ann", "say 2 Hello"),
      ),
    )
    reply = if to_laptop.ends_with("earlier 2 agent Hello\n") { "from ann Hello\n" } else { "" }
    expect receive("rita") == reply + "waiting 1\nagent ann\n"
  })
}

// Lines

test "a slip after the greeting doesn't cost the connection" with scenarios {
  with_relay(() => {
    _ = send("rita", "reader Rita")
    expect send("rita", "hello?") == "error bad_command\n"
    expect send("rita", "x".repeat(5000)) == "error too_long\n"
    expect send("rita", "quit") == "bye quit\n"
  })
}

test "a blank line or a word in capitals is no command, and no first line" with scenarios {
  with_relay(() => {
    open_with_rita()
    for name in ["sue", "ann", "Rita"] {
      for line in ["", "   ", "QUIT"] { expect send(name, line) == "error bad_command\n" }
    }

    expect send("Rita", "say Hello") == ""
    expect receive("ann") == "from 4 Hello\n"
    expect send("stranger", "") == "bye bad_greeting\n"
  })
}

test "direction marks are dropped from a line, but count towards its length" with scenarios {
  with_relay(() => {
    open_with_rita()
    expect send("Rita", "say שלום\u{200f}\nsay \u{202a}555 0100\u{202c}") == ""
    expect send("ann", "say 4 \u{202e}abc") == "from 4 שלום\nfrom 4 555 0100\n"
    expect receive("Rita") == "from ann abc\n"
    expect send("Tom", "reader Tom\u{200e}").starts_with("welcome Tom\n")

    for line in ["say \u{200f}", "say a\u{1b}b"] {
      expect send("Rita", line) == "error bad_command\n"
    }

    expect send("Rita", "say {"x".repeat(2_042)}\u{200f}") == "error too_long\n"
    expect send("Rita", "say a\u{200c}b") == ""
    expect receive("ann") == "open 5 Tom\nfrom 4 a\u{200c}b\n"
  })
}

test "wherever a line is paused, output goes on, and it counts as one line" with scenarios {
  size = each(20, 2_048, 2_049, 2_052, 4_096, 4_100, 7_000)
  line = "say 2 " + "x".repeat(size - 10) + "quit" + each("\n", "\r\n")
  pause_at = each(size / 2, line.size - 1)
  with_relay(() => {
    start_work("ann")
    _ = write_bytes("ann", line[..pause_at], 100ms)
    _ = dial_in("rita")
    expect receive("ann") == "open 2 rita\n"

    refusal = if size > 2_048 { "error too_long\n" } else { "" }
    expect send("ann", line[pause_at..] + "finish") == refusal + "shift finishing\n"
    expect receive("rita") == if size > 2_048 { "" } else { "from ann {line[6..size]}\n" }
  })
}

test "anyone may pause for ten minutes in any line, and no longer" with scenarios {
  (greeting, name) = each(
    ("reader Rita", "Rita"),
    ("agent ann-0123456789abcdef", "ann"),
    ("supervisor sue-0123456789abcdef", "sue"),
  )
  (pause, is_in_time) = each((10m - 1s, true), (10m + 1s, false))
  is_signed_in = each(false, true)
  (line, answer) = if is_signed_in { ("quit", "bye quit") } else { (greeting, "welcome {name}") }
  with_relay(() => {
    if is_signed_in { _ = send(name, greeting) }
    _ = write_bytes(name, line[..2], 100ms)
    wait(pause)
    if is_in_time {
      expect send(name, line[2..]).lines().first() == answer
    } else {
      expect receive(name) == "bye timeout\n"
    }
  })
}

// Staying and leaving

test "everyone who has signed in may be silent all day" with scenarios {
  with_relay(() => {
    open_with_rita()
    expect send("ann", "say 4 Hello\nfinish") == "shift finishing\n"
    expect dial_in("Tom") == "waiting 1\n"
    for name in ["sue", "Rita"] { _ = receive(name) }

    wait(9h)
    for name in ["sue", "ann", "Rita", "Tom"] { expect receive(name) == "" }
    expect send("Rita", "say Back") == ""
    expect receive("ann") == "from 4 Back\n"
    expect send("sue", "board").starts_with("desk limit=60.0 waiting=1\n")
  })
}

test "a reader and an agent who hang up together leave no chat behind" with scenarios {
  with_relay(() => {
    start_work("ann")
    _ = dial_in("rita")
    _ = simulate(
      only: [],
      () => tasks.all(
        () => send("ann", "say 2 Bye\nclose 2\nquit"),
        () => send("rita", "say Bye\nquit"),
      ),
    )
    start_work("bea")
    expect dial_in("sam") == "waiting 1\nagent bea\n"
  })
}

test "a shutdown says goodbye, and doesn't wait for a silent client" with scenarios {
  with_relay(() => {
    _ = send("rita", "reader Rita")
    since = checkpoint()
    send_sigterm()
    expect since.exit_codes() == [0]
    expect checkpoint().at - since.at < 1000
    expect receive("rita") == "bye shutdown\n"
  })
}
