test "an unanswered line is never pushed out" {
  var transcript = Transcript()
  transcript.add_from_agent("hello")
  for number in 1..=50 { expect transcript.add_from_reader("{number}") }
  expect not transcript.add_from_reader("51")
  expect transcript.lines.map(line => line.text) == List.filled_by(50, i => "{i + 1}")

  transcript.add_from_agent("sorry")
  expect transcript.add_from_reader("51")
  expect transcript.lines[0].text == "3"
}
