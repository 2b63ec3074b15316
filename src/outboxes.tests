test "a client gets its own lines once, in order, and nothing after a bye" {
  var outboxes = Outboxes()
  rita = outboxes.open()
  sam = outboxes.open()
  outboxes.tell(rita, :welcome("Rita"))
  outboxes.tell(rita, :bye(:quit))
  outboxes.tell(rita, :error(:bad_command))

  expect not outboxes.has_output(sam)
  expect outboxes.take_output(rita) == Output { text: "welcome Rita\nbye quit\n", is_last: true }
  expect not outboxes.has_output(rita)
}

test "only a client that falls too far behind is dropped" {
  var outboxes = Outboxes()
  prompt = outboxes.open()
  stalled = outboxes.open()
  large = Notice.welcome("x".repeat(max_outbox_size / 4))
  for _ in 0..5 {
    outboxes.tell(prompt, large)
    outboxes.tell(stalled, large)
    expect not outboxes.take_output(prompt).is_last
  }

  output = outboxes.take_output(stalled)
  expect output.is_last and output.text.ends_with("bye too_slow\n")
}
