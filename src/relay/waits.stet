// Reporting the end of a reader's wait, to the supervisors and in his agent's record.
part of relay

// Reports the reader's wait for a reply, if he has one. Call it just before that wait is ended.
fn Relay.report_wait(edit self, outcome: Outcome, name: Str, reader: ClientId, now: MonotonicTime) {
  proved require @desk.agent_of.get(reader) == name

  claim before Outboxes.tell(_, _, notice) {
    notice is :wait_ended(_, _, chat, delay) and is_report_of(delay, (old @desk).wait_of(chat), now)
  }

  // Her record gets the same figures, and they're judged by the desk's own limit.
  claim before Scorecard.record(_, _, delay, limit) {
    is_report_of(delay, (old @desk).wait_of(reader), now) and limit == (old @desk).policy.limit
  }

  claim (old self).is_reported(outcome, reader, now)

  delay = @desk.agents.at(name).delay_of(reader, now) else return
  @scorecards.at_to_edit(name).record(outcome, delay, @desk.policy.limit)
  for client in copy @supervisors { @tell(client, :wait_ended(outcome, name, reader, delay)) }
}
