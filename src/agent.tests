const policy = Policy {}

fn at(elapsed: Duration) -> MonotonicTime { MonotonicTime.distant_past() + elapsed }

fn working_with(readers: [ClientId]) -> Agent {
  var agent = Agent(policy, at(0s))
  agent.start_shift()
  for reader in readers { expect agent.take_reader(reader, policy, at(0s)) }
  agent
}

test "she takes readers up to the limit exactly" {
  var agent = working_with([1, 2])
  expect agent.delay_with_another(policy, at(0s)) == 60s
  expect not agent.take_reader(3, Policy { limit: 60s - 1us }, at(0s))
  expect agent.take_reader(3, policy, at(0s))
  expect not agent.take_reader(4, policy, at(0s))

  agent.close_chat(2)
  expect agent.take_reader(4, policy, at(0s))
  expect agent.chats.map(chat => chat.reader) == [1, 3, 4]
}

test "she has room only while she's working" {
  var agent = Agent(policy, at(0s))
  expect not agent.has_room(policy, at(0s))
  agent.start_shift()
  expect agent.has_room(policy, at(0s))
  agent.finish_shift()
  expect not agent.has_room(policy, at(0s))
}

test "time that she spent on one reader isn't part of her turn with another" {
  var agent = working_with([1, 2])
  agent.wrote_to(1, at(25s))
  agent.wrote_to(2, at(55s))
  expect agent.rhythms(at(55s)).map(rhythm => rhythm.agent_turn) == [25s, 30s]
}

test "several lines in a row are one turn, on either side" {
  var agent = working_with([1])
  agent.wrote_to(1, at(2s))
  agent.wrote_to(1, at(40s))
  agent.reader_wrote(1, at(45s))
  agent.reader_wrote(1, at(46s))
  expect agent.rhythms(at(50s)) == [Rhythm { asks_at: -5s, reader_turn: 5s, agent_turn: 40s }]
  expect agent.newcomer(policy).agent_turn == 40s
}

test "a reader is expected after his usual turn, and from then on at any moment" {
  var agent = working_with([1])
  agent.wrote_to(1, at(20s))
  expect agent.rhythms(at(25s))[0].asks_at == 25s
  expect agent.rhythms(at(1h))[0].asks_at == 0s
}

test "a slow agent still gets one reader at a time" (minutes: u16) {
  var agent = working_with([1])
  now = at(61s + Int(minutes) * 1m)
  agent.wrote_to(1, now)
  expect not agent.has_room(policy, now)
  agent.close_chat(1)
  expect agent.take_reader(2, policy, now)
  expect not agent.has_room(policy, now)
}

test "an agent with nothing to do has room, whatever the settings" (settings: Policy) {
  var agent = Agent(settings, at(0s))
  agent.start_shift()
  expect agent.has_room(settings, at(1s))
}

test "a wait keeps the projection that was made as it began" {
  var agent = working_with([1, 2])
  expect agent.delay_of(2, at(3s)) == Delay { projected: 40s, real: 3s }

  agent.wrote_to(1, at(5s))
  expect agent.delay_of(1, at(6s)) is none
  expect agent.delay_of(2, at(6s)) == Delay { projected: 40s, real: 6s }

  agent.reader_wrote(1, at(10s))
  agent.reader_wrote(1, at(50s))
  expect agent.delay_of(1, at(70s)) == Delay { projected: 35s, real: 60s }
}
