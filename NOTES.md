# Notes

## Rules that always hold
1. I'm given another reader only if the projected reply times of all my chats, the new one included, stay within the limit.
2. My open chat has exactly one agent.
3. Once I'm finishing my shift, I get nobody new.
4. I'm never forgotten: until I leave or my chat is closed, I'm in the line or in a chat.
5. Nobody who dialed in after me is taken from the line before me.
6. Only the agent who has my chat is sent what I wrote, and only she can answer me or close my chat.
7. The real delay that a supervisor sees is what the reader waited, and the projection beside it was made when that wait began.
8. Once I'm away, I get nobody new until I say `ready`, even as my reader leaves.
9. I'm made away only when I'm working, a reader of mine quits, hangs up or is moved to a colleague while waiting for my reply, and both his wait and the time since my last accepted command are longer than the limit.
10. My nudge never ends a reader's wait, or changes a projection.
11. A pass never leaves me without an agent, or with two. Once I've moved, my old agent is sent nothing that I write.
12. No chat is moved to me unless I'm working and all my projected replies stay within the limit.
13. An agent who could take my passed chat isn't given someone from the line instead.
14. `back` sends my chat only to the agent it last came from.
15. A refused `back` changes nothing.
16. A quick greeting never makes me look quicker.
17. However often I'm moved, a supervisor is told how long I've gone unanswered.
18. However busy the desk, my command or hang-up takes effect, and others' handovers never cut me off.

## Other rules
- The limit is 60 seconds unless `--limit` says otherwise.
- Nothing is saved. A restart ends every chat and forgets every rhythm.
- When an agent's connection drops, her chats close, and their readers go back into the line.
- Time in the line isn't reply time, even for a reader who has lost his agent. His first wait runs from when the chat opens.
- A wait runs from the reader's first unanswered line to the agent's next `say` in that chat.
- A reader who is moved while he isn't waiting has no `total`, but is then waiting for his new agent. If he's moved again before she answers, his total runs from the first move.
- An agent's `say` lines in a row in a chat are one turn, even if she wrote in other chats between them. The reader's turn runs from the last of them.
- A first turn whose lines add up to more than `--agent-turn` is measured whole, as her latest turn, at the line that takes it over. One that isn't measured still ends his wait and begins his turn, and her next turn starts no earlier.
- Any end of a reader's connection is hanging up, even if the relay ends it.
- An agent's accepted `nudge`, `pass`, `keep` or `back` counts as a command, so it keeps her from being made away. A refused one doesn't, and nor does a supervisor's.
- Each accepted command of hers counts before any move that it leads to, so her own `ready` or `close` can't make her away either.
- An agent is taken to be answering whoever has waited longest. If that chat ends, her next turn starts then.
- A new chat's guess at the agent's turn comes from her latest turns in all chats. If she has no chats, it's at most the limit, however slow she has been, since leaving her idle would help no reader.
- Readers who are expected after five minutes are projected at five minutes. So with the defaults, four of them fill an agent.
- A reader who is overdue is expected after as long again as he's overdue. So abandoned chats take up room until the agent closes them. The relay never closes a chat for silence.
- An agent with more than 1 MiB of output waiting to be sent gets nobody new until she catches up.
- In a tie between agents, the reader goes to the one who has gone longest without a new one. Signing in counts as getting one, and a further tie goes by name.
- An agent who signs in again starts afresh: her readers go back into the line, her pace is forgotten, and she gets nobody until she says `ready`.
- A chat keeps its number when it goes to another agent, who is shown its last 50 lines. If it's moved, the reader's measured turns go with him, but not a turn that he hasn't finished. If he comes through the line, he's measured afresh.
- A pass waits for as long as it takes. It lapses if the agent that it names finishes, becomes away, signs out or signs in again, but not if she's only full or behind.
- Passes that lapse together are told in order of chat number. If it's a move that made their agent away, they're told after all the lines of that move.
- Passed chats move before anyone is taken from the line, lowest number first. The relay looks for a move again after each reader that it takes.
- An away agent's chat counts as passed to `*` only while its reader is waiting. What `pass` or `keep` said is remembered meanwhile, can lapse, and applies again once she replies or says `ready`.
- A chat may be passed back to an agent who had it before. She's then its new agent, and is shown its last 50 lines like any other.
- `back` is refused with `not_available` whenever a pass couldn't move the chat to that agent at once: she's finishing, away or behind, has 50 chats, or would have a late projected reply. It can be sent again later, even if she has finished or been away in between.
- `back` doesn't queue. It takes the agent's room ahead of any waiting pass, and of the line.
- A reader is told his place when he joins the line, and not again as it moves.
- `finish` takes effect when the relay reads it, so an `open` can still come before `shift finishing`. The relay doesn't read from a client while a write to it is blocked.
- A line with a control character other than a tab, or with a line or paragraph separator, is refused. Direction marks are dropped first, so they don't count towards the size of a reader's name. A name in the settings can't have one.
- Supervisors see figures, and never what was said.
- The quotas are 10,000 connections (fewer if memory or file descriptors are short), 50 chats for an agent, 100 bytes for a reader's name, and 8 MiB of unread output for a client.
- A reader is told `bye full` once nine tenths of the connections are in use. The rest are kept for agents and supervisors.
- The relay adds no limit for each address.
- A client has a minute to begin its greeting, and may pause for ten minutes in the middle of a line. Once signed in, it may be silent between lines for as long as it likes.
