# Reviews

## 2027-01-08, of 5c6b7d5

I ran the built relay on real sockets, and found one bug. I tried:
- odd text and names, the edges of the line's length, wrong roles and tokens, half-closed connections, odd settings and a shutdown
- 112,000 random steps by four agents, a supervisor and nine readers at once, checked from the clients' side
- an agent on a slow link during a flood, and 150 MB through one connection
- 8,999 readers with full transcripts, handed to 200 agents who then all hung up
- the gaps that README.md and NOTES.md name, which are listed below if they could hurt someone

### Bug: on a very large desk, an ordinary `close` or `pass` cuts its sender off
**Input,** with the default settings:
1. Ann is given two readers, greets them, and says `finish`.
2. 70 other agents say `ready`, and are given three readers each.
3. 800 more readers dial in and wait. Each sends 50 lines of `say` and 2,044 bytes.
4. Within one second, the 70 answer each of their chats three times, and their readers write in between. That gives them all room.
5. Straight after that, before the relay's next look for room, Ann sends `close` for her first chat.

**Right answer:** Ann gets `closed CHAT`, its reader gets `bye closed`, and her other chat goes on. README.md says that `close` is accepted for any chat of hers, and she and everyone else are within every quota. That's what happens if she sends it 1.5 s later.

**What it did,** in three runs of three: Ann's connection was reset, with no `closed`, `error` or `bye`. The chat wasn't closed. Both her readers got `waiting`, and then other agents. The log has `task stopped: Memory (its limit is 65536 KB, …)`.

Her `pass CHAT *` does the same, and a supervisor's cuts the supervisor off. It happened with 55 agents, but not with 50, or with 600 readers. With `--limit 1h`, step 4 isn't needed: 70 agents said `ready` to a line of 3,500 such readers, and all began to read their output half a second before her `close`. An ordinary desk is unlikely to meet this, though the readers need no token.

### For the owner to decide
Each of these follows README.md or NOTES.md.
- **`back` fails just when it's most wanted.** With readers in the line, Ann's pass to Bea moved, and Ann was at once given the next reader. Bea's `back` then got `error not_available`. So it did when Ann passed her last chat and said `finish`. This is the open question in NOTES.md.
- **Moves hide a long wait.** Rita waited 150 s for her first answer, with a `pass` at 50 s and a `back` at 100 s. Sue was told `real=50.0` three times, and both records had `late=0`. Rule 7 says that she sees what the reader waited.
- **Patient readers stay with an empty chair.** Two had waited 130 s for Ann while Bea was idle. If Ann said `finish` before she left, even one's hanging up doesn't move the other, so a supervisor has to pass each.
- **The limit doesn't bind an agent who has no chats.** Ann took 90 s over every reply, and was given four readers in a row. The last three were projected at 60 s.
- **A late goodbye by `say` holds readers up.** Ann sent one after two minutes' silence, and closed the chat. She then had only one reader until she had answered him three times, though each reply took 10 s.
- **A stranger can shut the desk.** Six silent readers filled Ann, who would have had to close them. Silent connections up to the quota got the next reader `bye full`, and redialing got Ann the same on five tries of six.
- **Many waiting passes are slow.** On a full desk, half the agents said `finish` and passed their three chats to `*`. Answering them all took 0.4 s with 100 agents, 10 s with 300, and 74 s with 600.
- **Some ordinary text is refused.** A Hebrew line with a right-to-left mark gets only `error bad_command`, which doesn't tell the reader what to change.
- **A long chat's opening isn't handed over.** After 51 lines, Bea wasn't shown the first, which had the account number, or told that any was missing.
