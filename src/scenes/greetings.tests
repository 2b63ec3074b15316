// An agent's first turn in a chat, which is measured only if it's slow.
import tasks
import server/scenarios { wait }
import ../main {
  board_row, dial_in, open_with_rita, receive, say_ready, send, send_at, wait_until, with_relay,
}

test "a greeting that takes no longer than --agent-turn isn't one of her turns" with scenarios {
  with_relay(() => {
    start = open_with_rita()
    send_at(start, 2s, "ann", "say 4 Hello")
    send_at(start, 20s, "ann", "say 4 Your name?")
    for (asked, agent_turn) in [(25s, "20.0"), (40s, "20.0"), (55s, "10.0")] {
      send_at(start, asked, "Rita", "say Well")
      send_at(start, asked + 10s, "ann", "say 4 Yes")
      expect board_row("chat ann 4").contains(" agent_turn={agent_turn} ")
    }
  })
}

test "a quick greeting after a move isn't one of her turns either" with scenarios {
  with_relay(() => {
    start = open_with_rita()
    say_ready("bea")
    _ = send("ann", "pass 4 bea")
    send_at(start, 2s, "bea", "say 4 Hello")
    for (asked, agent_turn) in [(5s, "20.0"), (20s, "20.0"), (35s, "10.0")] {
      send_at(start, asked, "Rita", "say Well")
      send_at(start, asked + 10s, "bea", "say 4 Yes")
      expect board_row("chat bea 4").contains(" agent_turn={agent_turn} ")
    }
  })
}

test "a greeting whose lines add up to longer is measured whole" with scenarios {
  with_relay(() => {
    start = open_with_rita()
    send_at(start, 2s, "ann", "say 4 Hello")
    send_at(start, 30s, "ann", "say 4 Your name?")
    expect board_row("chat ann 4").contains(" agent_turn=30.0 ")
  })
}

// Ann works through her readers, oldest first, and each writes again a minute after her line.
data Caller { chat: Int, writes_at: Int, is_greeted: Bool = false }

test "quick greetings don't overfill an agent" with scenarios {
  set_time_limit(120s)
  with_relay(() => {
    start = open_with_rita()
    _ = tasks.map_index(39, i => {
      wait(i * 1ms)
      dial_in("r{i + 5}")
    })

    var callers: List<Caller> = [Caller { chat: 4, writes_at: 0 }], free_since = 0
    for second in 1..=420 {
      wait_until(start, second * 1s - 100ms)
      for line in receive("ann").lines() {
        ["open", chat, _] = line.words().list() else continue
        callers.push(Caller { chat: chat.to_int() else panic("no number"), writes_at: second - 1 })
      }

      if second == 180 { expect callers.size == 3 }
      expect callers.all(caller => second - caller.writes_at <= 60)
      edit first = callers.min_by(caller => caller.writes_at) else panic("she has readers")
      if second - max(free_since, first.writes_at) == if first.is_greeted { 20 } else { 2 } {
        expect send("ann", "say {first.chat} Yes") == ""
        first = Caller { chat: first.chat, writes_at: second + 60, is_greeted: true }
        free_since = second
      }

      for caller in callers {
        if caller.writes_at != second { continue }
        _ = send(if caller.chat == 4 { "Rita" } else { "r{caller.chat}" }, "say Well")
      }
    }

    expect receive("sue").starts_with("replied ann 4 projected=20.0 real=2.0\n")
  })
}
