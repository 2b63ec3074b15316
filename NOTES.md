# Notes

## Open questions
- Should an agent whose turns are longer than the limit get readers at all? Today she gets one at a time: when she has no chats, her turn is guessed to be at most the limit. So SPEC.md's first rule holds only by that guess, and supervisors see `projected=60.0` beside `real=120.0`. Going by her measured turn, one slow first reply would leave her idle until she signed in again.
- Should very slow or silent readers take up room? Today all who are expected in more than five minutes are projected to write together at five minutes. So with the defaults four of them fill an agent, even if they never clash. A longer projection would give her more readers, and cost more.
- Should there be a limit for each address? Today there's none on a private network, since a gateway may carry every reader. So one stranger can fill the line, and keep agents busy closing his chats. If he redials without a pause and goes on sending after `bye full`, he also ties up the staff's connections until he stops.
- SPEC.md gives no number for the limit. It is 60 seconds unless `--limit` says otherwise.
- SPEC.md doesn't say what happens when an agent's connection drops. Her chats can't stay open with no agent, and can't be forced on an agent who has no room. So they close, and their readers go back into the line.
- SPEC.md doesn't ask for anything to be saved, so nothing is. A restart ends every chat and forgets every rhythm.
- SPEC.md doesn't say whether waiting in the line is part of a reply time. It isn't: the first one runs from when the chat opens. Otherwise a reader who had waited past the limit could never be assigned. The same goes for a reader who has lost his agent.

## Rules that always hold
1. I'm given another reader only if the projected reply times of all my chats, the new one included, stay within the limit.
2. My open chat has exactly one agent.
3. Once I'm finishing my shift, I get nobody new.
4. I'm never forgotten: until I leave or my chat is closed, I'm in the line or in a chat.
5. Nobody who dialed in after me is taken from the line before me.
6. Only the agent who has my chat is sent what I wrote, and only she can answer me or close my chat.
7. The real delay that a supervisor sees is what the reader waited, and the projection beside it was made when that wait began.
8. Once I'm away, I get nobody new until I say `ready`, even as my reader leaves.
9. I'm made away only when I'm working, a reader of mine quits or hangs up while waiting for my reply, and both his wait and the time since my last accepted command are longer than the limit.
10. My nudge never ends a reader's wait, or changes a projection.

## Other rules
- A wait runs from the reader's first unanswered line to the agent's next `say` in that chat.
- An agent's `say` lines in a row in a chat are one turn, even if she wrote in other chats between them. The reader's turn runs from the last of them.
- An accepted nudge counts as a command, so it keeps her from being made away. A refused one doesn't.
- An agent is taken to be answering whoever has waited longest. If that chat ends, her next turn starts then.
- Any end of a reader's connection counts as hanging up, even a `bye timeout` or a `bye too_slow`.
- A new chat's guess at the agent's turn comes from her latest turns in all chats. If she has no chats, it's at most the limit, so a working agent is never idle while a reader waits.
- A reader who is overdue is expected after as long again as he's overdue, but always within five minutes. So abandoned chats take up room until the agent closes them. The relay never closes a chat for silence.
- An agent with more than 1 MiB of output waiting to be sent gets nobody new until she catches up.
- In a tie between agents, the reader goes to the one who has gone longest without a new one. Signing in counts as getting one, and a further tie goes by name.
- An agent who signs in again starts afresh: her readers go back into the line, her pace is forgotten, and she gets nobody until she says `ready`.
- A chat keeps its number when it passes to another agent, who is shown its last 50 lines. Its turns are measured afresh.
- A reader is told his place when he joins the line, and not again as it moves.
- `finish` takes effect when the relay reads it, so an `open` can still come before `shift finishing`. The relay doesn't read from a client while a write to it is blocked.
- A line with a control character other than a tab, or with a mark that changes the direction of text, is refused.
- Supervisors see figures, and never what was said.
- The quotas are 10,000 connections (fewer if memory or file descriptors are short), 50 chats for an agent, 100 bytes for a reader's name, and 8 MiB of unread output for a client.
- A reader is told `bye full` once nine tenths of the connections are in use. The rest are kept for agents and supervisors.
- A client has a minute to begin its greeting, and may pause for ten minutes in the middle of a line.
