# Notes

## Rules that always hold
1. I'm given a reader, from the line or by a move, only if the projected reply times of all my chats, his included, stay within the limit.
2. I'm given a reader only while I'm working. Once I'm finishing or away, I get nobody new until I say `ready`, even as my reader leaves.
3. My open chat has exactly one agent, however it's passed or sent back.
4. I'm never forgotten: until I leave or my chat is closed, I'm in the line or in a chat.
5. Nobody who dialed in after me is taken from the line before me.
6. Only the agent who has my chat now is sent what I write, and only she can answer me or close my chat.
7. A supervisor sees how long I really waited, beside the projection that was made when that wait began. However often I'm moved, she's also told how long I've gone unanswered.
8. I'm made away only when I'm working, a reader of mine quits, hangs up or is moved to a colleague while waiting for my reply, and both his wait and the time since my last accepted command are longer than the limit.
9. My nudge never ends a reader's wait, or changes a projection.
10. An agent who could take my passed chat isn't given someone from the line instead.
11. `back` sends my chat only to the agent it last came from, and a refused one changes nothing.
12. A quick greeting never makes me look quicker.
13. However busy the desk, my command or hang-up takes effect, and others' handovers never cut me off.

## Other rules
Measuring and projecting:
- Time in the line isn't reply time, even for a reader who has lost his agent.
- An agent's `say` lines in a row in a chat are one turn, even if she wrote in other chats between them. The reader's turn runs from the last of them.
- A first turn that's measured becomes her latest turn at the line that takes it over `--agent-turn`. One that isn't still ends his wait and begins his turn, and her next turn starts no earlier.
- An agent is taken to be answering whoever has waited longest. If that chat ends, her next turn starts then.
- A new chat's guess at the agent's turn comes from her latest turns in all chats.
- A reader who is overdue is expected after as long again as he's overdue. So abandoned chats take up room until the agent closes them. The relay never closes a chat for silence.

Assigning and moving:
- In a tie between agents, signing in counts as getting a reader, and a further tie goes by name.
- A reader is told his place when he joins the line, and not again as it moves.
- When an agent signs out or signs in again, her readers go back into the line. She comes back with her pace forgotten, and gets nobody until she says `ready`.
- A chat keeps its number when it goes to another agent, who is shown its last 50 lines even if she has had it before. A turn that the reader hasn't finished doesn't move with him, and if he comes through the line, he's measured afresh.
- A pass doesn't lapse because its agent is full or behind. Passes that lapse together are told in order of chat number, and after all the lines of a move that made their agent away.
- What `pass` or `keep` said of an away agent's chat is remembered, can lapse, and applies again once she replies or says `ready`.
- `back` takes the agent's room ahead of any waiting pass, and of the line. A refused one can be sent again, even if she has finished or been away in between.

Connections:
- `finish` takes effect when the relay reads it, so an `open` can still come before `shift finishing`. The relay doesn't read from a client while a write to it is blocked.
- A line may have a tab, but no other control character, and no line or paragraph separator. Direction marks don't count towards the size of a reader's name, and a name in the settings can't have one.
- The quotas are 10,000 connections (fewer if memory or file descriptors are short), 100 bytes for a reader's name, and 8 MiB of unread output for a client.
- A client has a minute to begin its first line.
