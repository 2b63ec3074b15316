// What a supervisor sees: each agent and each chat, with projected delays beside real ones.
import shared_state { Table }
import ./agent { Agent, Policy }
import ./chat { Chat }
import ./desk { Desk, Target }
import ./projection
import ./protocol { figures, seconds, target_word }
import ./scorecard { Scorecard }

pub fn rows(desk: Desk, scorecards: Table<Text, Scorecard>, now: MonotonicTime) -> List<Text> {
  var board: List<Text> = ["desk limit={seconds(desk.policy.limit)} waiting={desk.line.size}"]
  for name in scorecards.keys().sorted() {
    if desk.agents.get(name) is some(agent) {
      board.push(agent_row(name, agent, desk.policy, now))
      replies = agent.coming_replies(now)
      for at, chat in agent.chats {
        pass = desk.pass_of(chat.reader)
        board.push(chat_row(name, chat, pass, projection.next_delay(replies, at), now))
      }
    }

    board.push(record_row(name, scorecards.at(name)))
  }

  board
}

fn agent_row(name: Str, agent: Agent, policy: Policy, now: MonotonicTime) -> Text {
  [
    "agent {name} shift={agent.shift.name} chats={agent.chats.size}",
    "projected_worst={seconds(projection.worst_delay(agent.coming_replies(now)))}",
    "with_another={seconds(agent.delay_with_another(policy.reader_turn, policy, now))}",
  ].join(" ")
}

fn chat_row(
  name: Str,
  chat: Chat,
  pass: Target?,
  next_delay: Duration,
  now: MonotonicTime,
) -> Text {
  rhythm = chat.rhythm(now)
  row = [
    "chat {name} {chat.reader} turn={chat.turn.name}",
    "reader_turn={seconds(rhythm.reader_turn)} agent_turn={seconds(rhythm.agent_turn)}",
    chat.delay(now).map(delay => figures(delay)) else "projected={seconds(next_delay)} real=-",
  ].join(" ")

  if pass is some(target) { "{row} passing={target_word(target)}" } else { row }
}

fn record_row(name: Str, card: Scorecard) -> Text {
  [
    "record {name} replies={card.replies} unanswered={card.unanswered} late={card.late}",
    "projected_mean={seconds(card.projected_mean())} real_mean={seconds(card.real_mean())}",
    "real_worst={seconds(card.worst)}",
  ].join(" ")
}
