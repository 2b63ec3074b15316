// Projects an agent's coming replies, by playing her chats forward at their present rhythms. She
// writes one reply at a time, to whoever has waited longest, and each reader writes again one turn
// after being answered.
//
// Every time here is counted from now, so one in the past is negative.

// Every message that's expected within this time has its reply projected.
pub const horizon = 5m

// Even a pasted reply takes a moment. This also bounds how many replies fit in the horizon.
const shortest_agent_turn = 1s

// `asks_at` is when the reader began to wait, or is expected to write next.
pub data Rhythm { asks_at: Duration, reader_turn: Duration, agent_turn: Duration }

// `chat` is a position in the list of rhythms.
pub data Reply { chat: Size, asked_at: Duration, sent_at: Duration }

pub fn Reply.delay(self) -> Duration { @sent_at - @asked_at }

// `free_at` is when she last sent a line, and so could turn to the next.
pub fn coming_replies(rhythms: [Rhythm], free_at: Duration) -> List<Reply> {
  // No chat is left out, and a reader's wait is counted from when it began.
  claim every chat, rhythm in rhythms { has_reply(result, chat, min(rhythm.asks_at, horizon)) }

  // No reply is in the past, or quicker than her turn in that chat.
  claim every reply in result { is_possible(reply, rhythms) }

  // She never writes two at once.
  claim is_one_at_a_time(result, rhythms)

  // However slow a reader is, there has to be room for one reply.
  var asks = rhythms.map(rhythm => min(rhythm.asks_at, horizon))
  var busy_until = free_at, replies = List<Reply>()
  while asks.find_min_by(at => at) is some(chat) and asks[chat] <= horizon {
    invariant every i in 0..rhythms.size {
      first_ask = min(rhythms[i].asks_at, horizon)
      asks[i] == first_ask or has_reply(replies, i, first_ask)
    }

    rhythm = rhythms[chat]
    starts_at = max(busy_until, asks[chat])
    busy_until = max(starts_at + max(rhythm.agent_turn, shortest_agent_turn), 0s)
    replies.push(Reply { chat, asked_at: asks[chat], sent_at: busy_until })
    asks[chat] = busy_until + rhythm.reader_turn
  }

  replies
}

spec fn has_reply(replies: [Reply], chat: Int, asked_at: Duration) -> Bool {
  any reply in replies { reply.chat == chat and reply.asked_at == asked_at }
}

spec fn is_possible(reply: Reply, rhythms: [Rhythm]) -> Bool {
  reply.sent_at >= 0s and is_a_turn_after(reply, reply.asked_at, rhythms)
}

spec fn is_one_at_a_time(replies: [Reply], rhythms: [Rhythm]) -> Bool {
  every i in 1..replies.size { is_a_turn_after(replies[i], replies[i - 1].sent_at, rhythms) }
}

spec fn is_a_turn_after(reply: Reply, start: Duration, rhythms: [Rhythm]) -> Bool {
  rhythms.get(reply.chat) is some(rhythm) and reply.sent_at >= start + rhythm.agent_turn
}

// Returns none if there are no replies.
pub fn worst_delay(replies: [Reply]) -> Duration? { replies.map(reply => reply.delay()).max() }

pub fn next_delay(replies: [Reply], chat: Int) -> Duration {
  next = replies.first_where(reply => reply.chat == chat) else panic("every chat has a reply")
  next.delay()
}
