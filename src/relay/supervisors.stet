// A supervisor signs in, reads the board and steers chats.
part of relay

pub fn Relay.connect_supervisor(edit self, name: Str) -> ClientId {
  claim @supervisors == old @supervisors + [result]

  client = @outboxes.open()
  @supervisors.push(client)
  @tell(client, :welcome(name))
  client
}

pub fn Relay.obey_supervisor(
  edit self,
  client: ClientId,
  command: SupervisorCommand,
  now: MonotonicTime,
) {
  // She can pass or keep any open chat, and a refusal changes nothing.
  claim if command is :pass(chat, _) | :keep(chat) and not (old @desk).agent_of.has(chat) {
    fails Refusal.no_such_chat
  } else if command is :pass(chat, target) and (old self).is_unavailable(target, chat) {
    fails Refusal.not_available
  } else {
    succeeds
  }

  claim if fails { identical(self, old self) }
  claim every id: ClientId { @keeps_or_reports_wait(old self, id, now) }

  // Only `pass` adds a pass, and just the one that it names. `keep` withdraws it.
  claim every id: ClientId {
    @adds_no_pass(old self, id)
      or (@desk.passes.get(id) is some(target) and command == :pass(id, target))
  }

  claim if succeeds and command is :keep(chat) { not @desk.passes.has(chat) }

  // A pass never leaves a reader without an agent.
  claim @ends_no_chat(old self)

  // Her commands aren't an agent's, so they don't show that anyone is there.
  claim every name: Text { @heeds_absence(old self, name, now) }
  claim every name: Text { @keeps_shift_unless_away(old self, name) }

  match command {
    :board => @show_board(client, now)
    :pass(chat, target) => @obey_pass(:supervisor(client), chat, target, now)
    :keep(chat) => @obey_keep(:supervisor(client), chat, now)
    :quit => @tell(client, :bye(:quit))
  }
}

fn Relay.show_board(edit self, client: ClientId, now: MonotonicTime) {
  // The board is made without the readers' table, which holds all that was said.
  claim before Outboxes.tell(_, to, notice) {
    to == client and notice is :board(rows) and rows == board.rows(old @desk, old @scorecards, now)
  }

  @tell(client, :board(board.rows(@desk, @scorecards, now)))
}
