// Projects an agent's coming replies, by playing her chats forward at their present rhythms. She
// writes one reply at a time, to whoever has waited longest, and each reader writes again one turn
// after being answered.
//
// Every time here is counted from now, so one in the past is negative.

// Every message that's expected within this time has its reply projected.
pub const horizon = 5m

// Even a pasted reply takes a moment. This also bounds how many replies fit in the horizon.
const shortest_agent_turn = 1s

// `asks_at` is when the reader began to wait, or is expected to write next.
pub data Rhythm { asks_at: Duration, reader_turn: Duration, agent_turn: Duration }

// `chat` is a position in the list of rhythms.
pub data Reply { chat: Size, asked_at: Duration, sent_at: Duration }

pub fn Reply.delay(self) -> Duration { @sent_at - @asked_at }

// `free_at` is when she was last done with a message, and so could turn to the next.
pub fn coming_replies(rhythms: [Rhythm], free_at: Duration) -> List<Reply> {
  // No chat is left out, and a reader's wait is counted from when it began.
  claim every chat, rhythm in rhythms { has_reply(result, chat, min(rhythm.asks_at, horizon)) }

  // No round is left out: a reader who would write again within five minutes is answered again.
  claim every i, reply in result {
    asks_at = reply.sent_at + rhythms[reply.chat].reader_turn
    asks_at > 5m or has_reply(result[i + 1..], reply.chat, asks_at)
  }

  // Each reply answers a message that was expected, and no other reader has waited longer.
  claim every i, reply in result { answers_oldest(reply, result[..i], rhythms) }

  // No delay is made up: she starts each reply as soon as she can, and takes just her turn.
  claim every i, reply in result {
    is_prompt(reply, if i == 0 { free_at } else { result[i - 1].sent_at }, rhythms)
  }

  // No reply is in the past, or quicker than her turn in that chat.
  claim every reply in result { is_possible(reply, rhythms) }

  // She never writes two at once.
  claim is_one_at_a_time(result, rhythms)

  // However slow a reader is, there has to be room for one reply.
  var asks = rhythms.map(rhythm => min(rhythm.asks_at, horizon))
  var busy_until = free_at, replies = List<Reply>()
  while asks.find_min_by(at => at) is some(chat) and asks[chat] <= horizon {
    invariant every i in 0..rhythms.size {
      first_ask = min(rhythms[i].asks_at, horizon)
      asks[i] == first_ask or has_reply(replies, i, first_ask)
    }

    invariant every i in 0..rhythms.size { asks[i] == next_ask(replies, i, rhythms[i]) }
    invariant every i, reply in replies {
      asks_at = reply.sent_at + rhythms[reply.chat].reader_turn
      asks[reply.chat] == asks_at or has_reply(replies[i + 1..], reply.chat, asks_at)
    }

    rhythm = rhythms[chat]
    starts_at = max(busy_until, asks[chat])
    busy_until = max(starts_at + max(rhythm.agent_turn, shortest_agent_turn), 0s)
    replies.push(Reply { chat, asked_at: asks[chat], sent_at: busy_until })
    asks[chat] = busy_until + rhythm.reader_turn
  }

  replies
}

spec fn has_reply(replies: [Reply], chat: Int, asked_at: Duration) -> Bool {
  any reply in replies { reply.chat == chat and reply.asked_at == asked_at }
}

// When the chat's reader writes next, once these replies have been sent.
spec fn next_ask(replies: [Reply], chat: Int, rhythm: Rhythm) -> Duration {
  last = replies.last() else return min(rhythm.asks_at, horizon)
  if last.chat == chat { return last.sent_at + rhythm.reader_turn }
  next_ask(replies[..replies.size - 1], chat, rhythm)
}

spec fn answers_oldest(reply: Reply, earlier: [Reply], rhythms: [Rhythm]) -> Bool {
  reply.asked_at <= horizon and every chat, rhythm in rhythms {
    asks_at = next_ask(earlier, chat, rhythm)
    if chat == reply.chat { reply.asked_at == asks_at } else { reply.asked_at <= asks_at }
  }
}

spec fn is_prompt(reply: Reply, free_at: Duration, rhythms: [Rhythm]) -> Bool {
  rhythm = rhythms.get(reply.chat) else return false
  reply.sent_at == max(max(free_at, reply.asked_at) + max(rhythm.agent_turn, 1s), 0s)
}

spec fn is_possible(reply: Reply, rhythms: [Rhythm]) -> Bool {
  reply.sent_at >= 0s and is_a_turn_after(reply, reply.asked_at, rhythms)
}

spec fn is_one_at_a_time(replies: [Reply], rhythms: [Rhythm]) -> Bool {
  every i in 1..replies.size { is_a_turn_after(replies[i], replies[i - 1].sent_at, rhythms) }
}

spec fn is_a_turn_after(reply: Reply, start: Duration, rhythms: [Rhythm]) -> Bool {
  rhythms.get(reply.chat) is some(rhythm) and reply.sent_at >= start + rhythm.agent_turn
}

// Returns none if there are no replies.
pub fn worst_delay(replies: [Reply]) -> Duration? { replies.map(reply => reply.delay()).max() }

pub fn next_delay(replies: [Reply], chat: Int) -> Duration {
  claim any i, reply in replies {
    reply.chat == chat
      and result == reply.sent_at - reply.asked_at
      and every earlier in replies[..i] { earlier.chat != chat }
  }

  next = replies.first_where(reply => reply.chat == chat) else panic("every chat has a reply")
  next.delay()
}
