// What readers and agents say to each other, with `say` and `nudge`.
import tasks
import server/scenarios { checkpoint, wait }
import ../main { dial_in, open_with_rita, receive, send, send_at, sign_in, start_work, with_relay }

test "README.md's first chat runs as shown" with scenarios {
  with_relay(() => {
    expect send("sue", "supervisor sue-0123456789abcdef") == "welcome sue\n"
    expect send("ann", "agent ann-0123456789abcdef") == "welcome ann\n"
    expect send("Rita", "reader Rita") == "welcome Rita\nwaiting 1\n"
    start = checkpoint().at
    expect send("ann", "ready") == "shift working\nopen 3 Rita\n"
    expect send("Rita", "say No paper today") == "agent ann\n"
    expect send_at(start, 12300ms, "ann", "say 3 Sorry!") == "from 3 No paper today\n"
    expect receive("sue") == "replied ann 3 projected=20.0 real=12.3\n"
    expect send("ann", "close 3") == "closed 3\n"
    expect receive("Rita") == "from ann Sorry!\nbye closed\n"
  })
}

test "a chat is carried between its reader and its agent, and nobody else" with scenarios {
  with_relay(() => {
    start_work("ann")
    sign_in("bea")
    for name in ["rita", "sam"] { _ = dial_in(name) }
    expect send("rita", "say No paper today") == ""
    expect send("bea", "say 3 Go away") == "error no_such_chat\n"
    expect send("ann", "say 3 Sorry!") == "open 3 rita\nopen 4 sam\nfrom 3 No paper today\n"
    expect receive("rita") == "from ann Sorry!\n"
    expect receive("sam") == "" and receive("bea") == ""
  })
}

test "an agent is shown what was said before she came" with scenarios {
  with_relay(() => {
    _ = send("rita", "reader rita\nsay No paper today")
    sign_in("ann")
    expect send("ann", "ready") == "shift working\nopen 1 rita\nearlier 1 reader No paper today\n"
    expect send("ann", "say 1 Where?\nquit\nsay 1 Gone") == "bye quit\n"
    expect send("rita", "say Elm Street") == "agent ann\nfrom ann Where?\nwaiting 1\n"

    sign_in("bea")
    expect send("bea", "ready").lines() == [
      "shift working",
      "open 1 rita",
      "earlier 1 reader No paper today",
      "earlier 1 agent Where?",
      "earlier 1 reader Elm Street",
    ]
  })
}

test "a reader can't flood an agent" with scenarios {
  with_relay(() => {
    start_work("ann")
    _ = dial_in("rita")
    expect send("rita", "say well?\n".repeat(50) + "say well?") == "error wait_for_reply\n"
    expect receive("ann") == "open 2 rita\n" + "from 2 well?\n".repeat(50)
  })
}

// Nudges

test "asking whether a reader is still there doesn't stop her work" with scenarios {
  with_relay(() => {
    start = open_with_rita()
    expect send_at(start, 20s, "ann", "say 4 Hello") == ""
    expect receive("Rita") == "from ann Hello\n"
    expect receive("sue") == "replied ann 4 projected=20.0 real=20.0\n"

    // Each call takes 100 ms, and the board is asked for at 140 s.
    expect send_at(start, 140s - 200ms, "ann", "nudge 4 Are you still there?") == ""
    expect receive("sue") == ""
    expect send("sue", "board")
      .contains("chat ann 4 turn=reader reader_turn=120.0 agent_turn=20.0 ")
    expect receive("Rita") == "from ann Are you still there?\n"
    expect dial_in("Tom") == "waiting 1\nagent ann\n"
  })
}

test "a nudge can't stand in for a reply, or go to another's reader" with scenarios {
  with_relay(() => {
    open_with_rita()
    expect send("ann", "nudge 4 Hello?") == "error reply_first\n"
    expect send("ann", "nudge 9 Hello?") == "error no_such_chat\n"
    expect send("ann", "nudge 4") == "error bad_command\n"
    expect send("bea", "nudge 4 Hello?") == "error no_such_chat\n"
    expect receive("Rita") == "" and receive("sue") == ""
  })
}

test "a nudge shows that she's there, and is handed over as her line" with scenarios {
  with_relay(() => {
    open_with_rita()
    _ = dial_in("Tom")
    _ = send("ann", "say 5 Hello")
    wait(90s)
    expect send("ann", "nudge 5 Hello?") == ""
    _ = send("Rita", "quit")
    expect send("ann", "quit") == "closed 4\nbye quit\n"

    expect send("bea", "ready").ends_with("earlier 5 agent Hello\nearlier 5 agent Hello?\n")
  })
}

test "a nudge that crosses a reader's line leaves him waiting for his reply" with scenarios {
  with_relay(() => {
    open_with_rita()
    _ = send("ann", "say 4 Hello")
    _ = receive("Rita")
    (to_ann, to_rita) = simulate(
      only: [],
      () => tasks.all(() => send("ann", "nudge 4 Hello?"), () => send("Rita", "say Yes")),
    )
    heard = (to_ann + receive("ann"), to_rita + receive("Rita"))
    expect heard == ("from 4 Yes\n", "from ann Hello?\n")
      or heard == ("from 4 Yes\nerror reply_first\n", "")
    expect send("sue", "board").contains("chat ann 4 turn=agent ")
  })
}
