// These tests run the real main on a simulated network and clock.
import server/scenarios { checkpoint, send_sigterm, wait, write_bytes }

fn with_relay(scene: fn()) {
  scenarios.run(main, settings: ["--listen", "127.0.0.1:8090"], scene)
}

// Sends a line on the named connection, and returns all that has arrived there. It takes 100 ms.
fn send(connection: Str, line: Str) -> Text {
  write_bytes(connection, "{line}\n", 100ms).bytes().utf8_lossy()
}

fn receive(connection: Str) -> Text { write_bytes(connection, "", 100ms).bytes().utf8_lossy() }

test "a reader dials in, may stay silent, and hangs up" with scenarios {
  with_relay(() => {
    expect send("rita", "reader Rita") == "welcome Rita\n"
    wait(20m)
    reply = write_bytes("rita", "quit\n", 1s)
    expect reply.bytes() == "bye quit\n" and reply.is_closed()
  })
}

test "a bad greeting closes the connection" with scenarios {
  with_relay(() => {
    reply = write_bytes("stranger", "{"hello".repeat(each(1, 1000))}\nreader Rita\n", 1s)
    expect reply.bytes() == "bye bad_greeting\n" and reply.is_closed()
  })
}

test "a slip after the greeting doesn't cost the connection" with scenarios {
  with_relay(() => {
    _ = send("rita", "reader Rita")
    expect send("rita", "hello?") == "error bad_command\n"
    expect send("rita", "x".repeat(5000)) == "error too_long\n"
    expect send("rita", "quit") == "bye quit\n"
  })
}

test "a shutdown says goodbye, and doesn't wait for a silent client" with scenarios {
  with_relay(() => {
    _ = send("rita", "reader Rita")
    since = checkpoint()
    send_sigterm()
    expect since.exit_codes() == [0]
    expect checkpoint().at - since.at < 1000
    expect receive("rita") == "bye shutdown\n"
  })
}
