# Notes

## Open questions
- SPEC.md gives no number for the limit. It is 60 seconds unless `--limit` says otherwise.
- SPEC.md doesn't say what happens when an agent's connection drops. Her chats can't stay open with no agent, and can't be forced on an agent who has no room. So they close, and their readers go back into the line.
- SPEC.md doesn't ask for anything to be saved, so nothing is. A restart ends every chat and forgets every rhythm.
- SPEC.md doesn't say whether waiting in the line is part of a reply time. It isn't: the first one runs from when the chat opens. Otherwise a reader who had waited past the limit could never be assigned.

## Rules that always hold
1. I'm given another reader only if the projected reply times of all my chats, the new one included, stay within the limit.
2. My open chat has exactly one agent.
3. Once I'm finishing my shift, I get nobody new.
4. I'm never forgotten: until I leave or my chat is closed, I'm in the line or in a chat.
5. Nobody who dialed in after me is taken from the line before me.
6. Only the agent who has my chat is sent what I wrote, and only she can answer me or close my chat.
7. The real delay that a supervisor sees is what the reader waited, and the projection beside it was made when that wait began.

## Other rules
- A wait runs from the reader's first unanswered line to the agent's next line in that chat.
- An agent's lines in a row in a chat are one turn, even if she wrote in other chats between them. The reader's turn runs from the last of them.
- An agent is taken to be answering whoever has waited longest. If that chat ends, her next turn starts then.
- A new chat's guess at the agent's turn comes from her latest turns in all chats. If she has no chats, it's at most the limit, so a working agent is never idle while a reader waits.
- A reader who is overdue is expected after as long again as he's overdue, but always within five minutes. So abandoned chats take up room until the agent closes them. The relay never closes a chat for silence.
- An agent with more than 1 MiB of output waiting to be sent gets nobody new until she catches up.
- In a tie between agents, the reader goes to the one who has gone longest without a new one. Signing in counts as getting one, and a further tie goes by name.
- An agent who signs in again starts afresh: her readers go back into the line, her pace is forgotten, and she gets nobody until she says `ready`.
- A chat keeps its number when it passes to another agent, who is shown its last 50 lines.
- A reader is told his place when he joins the line, and not again as it moves.
- Supervisors see figures, and never what was said.
- The quotas are 10,000 connections (fewer if memory or file descriptors are short), 50 chats for an agent, 100 bytes for a reader's name, and 8 MiB of unread output for a client.
- A reader is told `bye full` once nine tenths of the connections are in use. The rest are kept for agents and supervisors.
- A client has a minute to begin its greeting, and may pause for ten minutes in the middle of a line.
