fn at(elapsed: Duration) -> MonotonicTime { MonotonicTime.distant_past() + elapsed }

fn desk_with(names: [Str], readers: Int) -> Desk {
  var desk = Desk(Policy {})
  for name in names {
    desk.add_agent(name, at(0s))
    desk.start_shift(name)
  }

  for reader in 1..=readers { desk.add_reader(reader) }
  desk
}

fn Desk.assign_all(edit self, now: MonotonicTime) -> Text {
  var made = List<Text>()
  while @assign_next(now) is some(one) { made.push("{one.reader}:{one.agent}") }
  made.join(" ")
}

test "readers are spread over the agents, and the rest wait" {
  var desk = desk_with(["ann", "bea"], 8)
  expect desk.assign_all(at(0s)) == "1:ann 2:bea 3:ann 4:bea 5:ann 6:bea"
  expect desk.line == [7, 8]

  desk.remove_reader(7)
  desk.remove_reader(4)
  expect desk.assign_all(at(0s)) == "8:bea"
}

test "idle agents take turns" {
  var desk = desk_with(["ann", "bea"], 1)
  expect desk.assign_all(at(1s)) == "1:ann"
  desk.remove_reader(1)
  desk.add_reader(2)
  expect desk.assign_all(at(2s)) == "2:bea"
}

test "an idle agent who is finishing neither gets a reader nor holds up the line" {
  var desk = desk_with(["ann", "bea"], 4)
  desk.finish_shift("ann")
  expect desk.assign_all(at(0s)) == "1:bea 2:bea 3:bea"
}

test "a lost agent's readers wait for room, ahead of later ones" {
  var desk = desk_with(["ann", "bea"], 7)
  _ = desk.assign_all(at(0s))
  desk.remove_agent("bea")
  expect desk.assign_all(at(0s)) == ""
  expect desk.line == [2, 4, 6, 7]

  desk.remove_agent("ann")
  expect desk.line == [1, 2, 3, 4, 5, 6, 7]
}
