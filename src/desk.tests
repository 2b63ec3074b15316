fn at(elapsed: Duration) -> MonotonicTime { MonotonicTime.distant_past() + elapsed }

fn desk_with(names: [Str], readers: Int, policy: Policy = Policy {}) -> Desk {
  var desk = Desk(policy)
  for name in names {
    desk.add_agent(name, at(0s))
    desk.start_shift(name)
  }

  for reader in 1..=readers { desk.add_reader(reader) }
  desk
}

fn Desk.assign_all(edit self, now: MonotonicTime) -> Text {
  var made = List<Text>()
  while @assign_next([], now) is some(one) { made.push("{one.reader}:{one.agent}") }
  made.join(" ")
}

test "readers are spread over the agents, and the rest wait" {
  var desk = desk_with(["ann", "bea"], 8)
  expect desk.assign_all(at(0s)) == "1:ann 2:bea 3:ann 4:bea 5:ann 6:bea"
  expect desk.line == [7, 8]

  desk.remove_reader(7, at(0s))
  desk.remove_reader(4, at(0s))
  expect desk.assign_all(at(0s)) == "8:bea"
}

test "idle agents take turns" {
  var desk = desk_with(["ann", "bea"], 1)
  expect desk.assign_all(at(1s)) == "1:ann"
  desk.remove_reader(1, at(1s))
  desk.add_reader(2)
  expect desk.assign_all(at(2s)) == "2:bea"
}

test "an idle agent who is finishing neither gets a reader nor holds up the line" {
  var desk = desk_with(["ann", "bea"], 4)
  desk.finish_shift("ann")
  expect desk.assign_all(at(0s)) == "1:bea 2:bea 3:bea"
}

test "a lost agent's readers wait for room, ahead of later ones" {
  var desk = desk_with(["ann", "bea"], 7)
  _ = desk.assign_all(at(0s))
  desk.remove_agent("bea", at(0s))
  expect desk.assign_all(at(0s)) == ""
  expect desk.line == [2, 4, 6, 7]

  desk.remove_agent("ann", at(0s))
  expect desk.line == [1, 2, 3, 4, 5, 6, 7]
}

// The readers write a minute apart, five times each. Returns the time of the last reply.
fn Desk.play_chats(
  edit self,
  readers: [ClientId],
  start: Duration,
  reader_turn: Duration,
  agent_turn: Duration,
) -> Duration {
  var replied = start
  for round in 0..5 {
    for place, reader in readers {
      asked = start + round * (reader_turn + agent_turn) + place * 1m
      replied = asked + agent_turn
      @reader_wrote(reader, at(asked))
      @agent_wrote_to(reader, at(replied))
    }
  }

  replied
}

test "an agent with four slow typists gets the reader, and not one with a single quick one" {
  var desk = desk_with(["bea"], 4, Policy { limit: 40s, agent_turn: 10s })
  expect desk.assign_all(at(0s)) == "1:bea 2:bea 3:bea 4:bea"
  desk.add_agent("ann", at(0s))
  desk.start_shift("ann")
  desk.add_reader(5)
  expect desk.assign_all(at(0s)) == "5:ann"

  // Bea has more room whether or not Ann has any.
  (agent_turn, ann_has_room) = each((30s, false), (18s, true))
  end = desk.play_chats([1, 2, 3, 4], start: 0s, reader_turn: 4m, agent_turn: 10s)
  _ = desk.play_chats([5], start: end + 2s - 5 * (agent_turn + 2s), reader_turn: 2s, agent_turn)
  expect desk.agents.at("ann").has_room(desk.policy.reader_turn, desk.policy, at(end))
    == ann_has_room
  desk.add_reader(6)
  expect desk.assign_all(at(end)) == "6:bea"
}

test "a passed chat that only its own agent has room for doesn't hold up one just like it" {
  var desk = desk_with(["ann", "bea"], 2)
  expect desk.assign_all(at(0s)) == "1:ann 2:bea"
  desk.finish_shift("bea")
  for reader in 1..=2 { desk.pass(reader, :anyone) }
  expect desk.next_move([], at(0s)) == Assignment { reader: 2, agent: "ann" }
}

test "a quick reader whom nobody has room for doesn't hold up a slow one" {
  var desk = desk_with(["ann"], 2)
  _ = desk.assign_all(at(0s))
  end = desk.play_chats([2], start: 0s, reader_turn: 10m, agent_turn: 20s)
  desk.finish_shift("ann")

  // Bea takes 20 s over a turn. Her three readers are all expected in five minutes, and a quick
  // reader would be writing then too.
  desk.add_agent("bea", at(end))
  desk.start_shift("bea")
  for reader in 3..=5 { desk.add_reader(reader) }
  expect desk.assign_all(at(end)) == "3:bea 4:bea 5:bea"
  for reader in 3..=5 { desk.agent_wrote_to(reader, at(end + (reader - 2) * 20s)) }

  for reader in 1..=2 { desk.pass(reader, :anyone) }
  expect desk.next_move([], at(end + 20m)) == Assignment { reader: 2, agent: "bea" }
}

// Reader 1 has moved from Ann to Bea, and then to Cy.
fn desk_after_two_moves() -> Desk {
  var desk = desk_with(["ann", "bea", "cy"], 1)
  expect desk.assign_all(at(0s)) == "1:ann" and desk.came_from.is_empty()
  for to in ["bea", "cy"] {
    desk.pass(1, :anyone)
    desk.move_chat(1, to, at(0s))
  }

  desk
}

test "a chat remembers whom it last moved from, until she signs out" {
  var desk = desk_after_two_moves()
  desk.finish_shift("bea")
  desk.remove_agent("ann", at(0s))
  expect desk.came_from.get(1) == "bea"

  desk.remove_agent("bea", at(0s))
  expect desk.came_from.is_empty()
}

test "a chat that ends or goes through the line forgets where it came from" {
  var desk = desk_after_two_moves()
  if each(true, false) {
    desk.remove_reader(1, at(0s))
  } else {
    desk.remove_agent("cy", at(0s))
    expect desk.assign_all(at(0s)) == "1:ann"
  }

  expect desk.came_from.is_empty()
}
