const newcomer = Rhythm { asks_at: 0s, reader_turn: 30s, agent_turn: 20s }

fn worst(rhythms: [Rhythm], free_at: Duration = -1h) -> Duration? {
  worst_delay(coming_replies(rhythms, free_at))
}

test "a reader who has her to himself waits just her turn" {
  expect worst([]) is none
  expect worst([newcomer]) == 20s
  sent = coming_replies([newcomer], 0s).map(reply => reply.sent_at)
  expect sent == [20s, 70s, 120s, 170s, 220s, 270s, 320s]
}

test "readers who write together wait for each other" {
  expect worst([newcomer, newcomer, newcomer]) == 60s
}

test "four slow typists leave more room than one quick reader" {
  slow = [25s, 75s, 125s, 175s].map(asks_at => Rhythm { asks_at, reader_turn: 3m, agent_turn: 20s })
  quick = Rhythm { asks_at: 0s, reader_turn: 2s, agent_turn: 20s }
  expect worst(slow + [newcomer]) == 20s
  expect worst([quick, newcomer]) == 40s
}

test "a clash that's several turns away counts" {
  expect worst([Rhythm { asks_at: 199s, reader_turn: 4m, agent_turn: 45s }, newcomer]) == 64s
}

test "she can't have begun a reply before she sent her last line" {
  waiting = Rhythm { ..newcomer, asks_at: -15s }
  expect worst([waiting]) == 20s
  expect worst([waiting], free_at: -5s) == 30s
}

test "an overdue reply is as late as it already is" {
  expect worst([Rhythm { ..newcomer, asks_at: -90s }]) == 90s
}

test "instant turns end, and a very slow reader still counts" {
  expect coming_replies([Rhythm { asks_at: 0s, reader_turn: 0s, agent_turn: 0s }], 0s).size == 301
  expect worst([Rhythm { asks_at: 24h, reader_turn: 24h, agent_turn: 70s }]) == 70s
}

type Seconds = Int where 1 <= it <= 200
data ModelChat { writes_in: Seconds, reader_turn: Seconds, agent_turn: Seconds }
type ModelChats = List<ModelChat> where it.size <= 6

// Acts the chats out a second at a time, with a queue of the messages that she has to answer.
fn acted_out(chats: [ModelChat]) -> List<Reply> {
  var typing: List<Int> = chats.map(chat => Int(chat.writes_in))
  var inbox = Deque<(Size, Int)>(), worked = 0, replies = List<Reply>(), second = 0
  while second < 300 or not inbox.is_empty() {
    second += 1
    for edit left in typing { left -= 1 }
    if inbox.first() is some((chat, asked)) {
      worked += 1
      if worked == chats[chat].agent_turn {
        replies.push(Reply { chat, asked_at: asked * 1s, sent_at: second * 1s })
        typing[chat] = chats[chat].reader_turn
        worked = 0
        _ = inbox.pop_front()
      }
    }

    for chat, left in typing {
      if left == 0 and second <= 300 { inbox.push_back((chat, second)) }
    }
  }

  replies
}

test "the projection is what happens if everyone keeps their rhythm" (chats: ModelChats) {
  rhythms = chats.map(chat => Rhythm {
    asks_at: chat.writes_in * 1s,
    reader_turn: chat.reader_turn * 1s,
    agent_turn: chat.agent_turn * 1s,
  })

  expect coming_replies(rhythms, 0s) == acted_out(chats)
}
