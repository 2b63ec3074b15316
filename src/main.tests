// A scene runs the real main on a simulated network and clock. Here are the helpers that scenes
// share, and the scenes about the settings. The others are in scenes/, by subject.
import server/scenarios { checkpoint, run_command, wait, write_bytes }

const tokens = [
  "AGENT_TOKENS=ann:ann-0123456789abcdef,bea:bea-0123456789abcdef,cy:cy-0123456789abcdef",
  "SUPERVISOR_TOKENS=sue:sue-0123456789abcdef",
]

pub fn with_relay(flags: [Str] = [], scene: fn()) {
  scenarios.run(main, settings: tokens[..] + ["--listen", "127.0.0.1:8090"] + flags, scene)
}

// Sends a line on the named connection, and returns all that has arrived there. It takes 100 ms.
pub fn send(connection: Str, line: Str) -> Text {
  write_bytes(connection, "{line}\n", 100ms).bytes().utf8_lossy()
}

pub fn receive(connection: Str) -> Text { write_bytes(connection, "", 100ms).bytes().utf8_lossy() }

// `start` is a time from `checkpoint`, such as `open_with_rita` returns.
pub fn wait_until(start: Int, elapsed: Duration) { wait(elapsed - (checkpoint().at - start) * 1ms) }

// Sends the line when this long has passed since `start`.
pub fn send_at(start: Int, elapsed: Duration, connection: Str, line: Str) -> ignorable Text {
  wait_until(start, elapsed)
  send(connection, line)
}

pub fn sign_in(name: Str) {
  expect send(name, "agent {name}-0123456789abcdef") == "welcome {name}\n"
}

pub fn say_ready(name: Str) { expect send(name, "ready") == "shift working\n" }

pub fn start_work(name: Str) {
  sign_in(name)
  say_ready(name)
}

pub fn supervise(connection: Str = "sue") {
  expect send(connection, "supervisor sue-0123456789abcdef") == "welcome sue\n"
}

// Returns what the reader is told after the welcome.
pub fn dial_in(name: Str) -> Text { send(name, "reader {name}").trim_prefix("welcome {name}\n") }

// Asks for the board as Sue, and returns the row that begins with these words.
pub fn board_row(start: Str) -> Text {
  rows = send("sue", "board")
  rows.lines().first_where(row => row.starts_with("{start} ")) else panic("no row for {start}")
}

// Sue, Ann and Bea sign in, so the next connection is number 4.
pub fn open_desk() {
  supervise()
  for name in ["ann", "bea"] { sign_in(name) }
}

// After that only Ann starts work. Rita opens with her as chat 4, at the time that this returns.
pub fn open_with_rita() -> ignorable Int {
  open_desk()
  say_ready("ann")
  start = checkpoint().at
  expect dial_in("Rita") == "waiting 1\nagent ann\n"
  expect receive("ann") == "open 4 Rita\n"
  start
}

// The settings

test "bad settings are refused at the start" with scenarios {
  scenarios.run(main, autostart: false, settings: tokens, () => {
    setting = each(
      "--limit 10s",
      "--agent-turn 0s",
      "--reader-turn=-1s",
      "'AGENT_TOKENS=a b:0123456789abcdef'",
    )
    expect run_command("{setting} --listen 127.0.0.1:8090").exit_code == 2
  })
}

test "the settings are what a new chat is projected from" with scenarios {
  with_relay(["--limit", "45s", "--reader-turn", "7s", "--agent-turn", "12s"], () => {
    start_work("ann")
    _ = dial_in("rita")
    supervise()
    rows = send("sue", "board")
    expect rows.starts_with("desk limit=45.0 ")
    expect rows.contains("chat ann 2 turn=agent reader_turn=7.0 agent_turn=12.0 projected=12.0 ")
  })
}

test "with the smallest settings, an agent has one reader at a time" with scenarios {
  with_relay(["--limit", "1s", "--agent-turn", "1s", "--reader-turn", "0s"], () => {
    open_with_rita()
    expect dial_in("Tom") == "waiting 1\n"
    expect send("ann", "close 4") == "closed 4\nopen 5 Tom\n"
  })
}
