# Reviews

## 2027-01-08, of 5c6b7d5

I ran the built relay on real sockets, and found one bug. I tried:
- odd text and names, the edges of the line's length, wrong roles and tokens, half-closed connections, odd settings and a shutdown
- 112,000 random steps by four agents, a supervisor and nine readers at once, checked from the clients' side
- an agent on a slow link during a flood, and 150 MB through one connection
- 8,999 readers with full transcripts, handed to 200 agents who then all hung up
- the gaps that README.md and NOTES.md name, which are listed below if they could hurt someone

### Bug: on a very large desk, an ordinary `close` or `pass` cuts its sender off
**Input,** with the default settings:
1. Ann is given two readers, greets them, and says `finish`.
2. 70 other agents say `ready`, and are given three readers each.
3. 800 more readers dial in and wait. Each sends 50 lines of `say` and 2,044 bytes.
4. Within one second, the 70 answer each of their chats three times, and their readers write in between. That gives them all room.
5. Straight after that, before the relay's next look for room, Ann sends `close` for her first chat.

**Right answer:** Ann gets `closed CHAT`, its reader gets `bye closed`, and her other chat goes on. README.md says that `close` is accepted for any chat of hers, and she and everyone else are within every quota. That's what happens if she sends it 1.5 s later.

**What it did,** in three runs of three: Ann's connection was reset, with no `closed`, `error` or `bye`. The chat wasn't closed. Both her readers got `waiting`, and then other agents. The log has `task stopped: Memory (its limit is 65536 KB, …)`.

Her `pass CHAT *` does the same, and a supervisor's cuts the supervisor off. It happened with 55 agents, but not with 50, or with 600 readers. With `--limit 1h`, step 4 isn't needed: 70 agents said `ready` to a line of 3,500 such readers, and all began to read their output half a second before her `close`. An ordinary desk is unlikely to meet this, though the readers need no token.

### For the owner to decide
Each of these follows README.md or NOTES.md.
- **`back` fails just when it's most wanted.** With readers in the line, Ann's pass to Bea moved, and Ann was at once given the next reader. Bea's `back` then got `error not_available`. So it did when Ann passed her last chat and said `finish`. This is the open question in NOTES.md.
- **Moves hide a long wait.** Rita waited 150 s for her first answer, with a `pass` at 50 s and a `back` at 100 s. Sue was told `real=50.0` three times, and both records had `late=0`. Rule 7 says that she sees what the reader waited.
- **Patient readers stay with an empty chair.** Two had waited 130 s for Ann while Bea was idle. If Ann said `finish` before she left, even one's hanging up doesn't move the other, so a supervisor has to pass each.
- **The limit doesn't bind an agent who has no chats.** Ann took 90 s over every reply, and was given four readers in a row. The last three were projected at 60 s.
- **A late goodbye by `say` holds readers up.** Ann sent one after two minutes' silence, and closed the chat. She then had only one reader until she had answered him three times, though each reply took 10 s.
- **A stranger can shut the desk.** Six silent readers filled Ann, who would have had to close them. Silent connections up to the quota got the next reader `bye full`, and redialing got Ann the same on five tries of six.
- **Many waiting passes are slow.** On a full desk, half the agents said `finish` and passed their three chats to `*`. Answering them all took 0.4 s with 100 agents, 10 s with 300, and 74 s with 600.
- **Some ordinary text is refused.** A Hebrew line with a right-to-left mark gets only `error bad_command`, which doesn't tell the reader what to change.
- **A long chat's opening isn't handed over.** After 51 lines, Bea wasn't shown the first, which had the account number, or told that any was missing.

## 2027-01-08, a second review, of 4285103

The code is as it was for the first review. I ran the built relay on real sockets, and found one more bug. I tried:
- hanging up, `quit` and signing in again during the largest handovers
- 14-minute shifts in real time, with 160 agents and 3,900 replies. Each `real` was within 0.1 s of the reader's own clock
- README.md's figures for late replies, in simulated eight-hour shifts, where they roughly hold
- a full relay with 64 to 512 MB of memory, 8,900 readers hanging up at once, and 24,000 chats one after another, which leaked nothing
- a real pause of over nine minutes in a line, while strangers fought for the last connections
- last words that cross a `close` or a hang-up, text that looks like HTTP or like the relay's own lines, odd chat numbers, and a restart on the same port

### Bug: on a very large desk, someone who has hung up can stay signed in, and keep their chats
It's met in the same kind of rush as the first review's bug, but this one lasts, and no client is told.

**Input,** with the default settings:
1. Ann says `ready`, is given Rita, Rob and Ray, and greets them.
2. 70 other agents say `ready`, and are given three readers each.
3. 3,500 more readers dial in and wait. Each sends 50 lines of `say` and 2,044 bytes.
4. Within one second, the 70 answer each of their chats three times, and their readers write in between. From then on they read their output as fast as it comes.
5. Straight after that, Ann closes her socket.

**Right answer:** Ann is signed out, and her readers get `waiting` and then other agents. NOTES.md says so of a dropped connection, and README.md lists "Whoever quits or hangs up keeps no chat" as proved. That's what happened with 800, 1,500 or 2,500 readers in the line.

**What it did:** three minutes later the board still had `agent ann shift=working chats=7`. She had been given four more readers, one of them about seven seconds after she hung up. Rita was told nothing, and her `say Hello?` was accepted and had no answer after 120 s, though the line was empty by then. Her readers were freed only when Ann signed in again. The log has `task stopped: Memory` several times, and then `cleanup failed`.

It depends on timing, and happened in 8 runs of 11:
- Ann hung up: 5 of 6, some with Ann finishing and not working.
- Ann sent `quit`: 1 of 1. Her connection was reset, and she stayed signed in.
- Rita hung up: 2 of 4. Ann got no `closed`, her `say` to Rita was accepted, and the chat stayed on the board until she closed it.

The first review's bug is still there too. It also resets a reader who sends `quit`, and an agent who is signing in again.

### For the owner to decide
Each of these follows README.md or NOTES.md. The first two can happen on a desk of any size.
- **A quick greeting overfills an agent.** Ann began her shift with 40 readers in the line. She took 2 s over each greeting and 20 s over each real answer, and her readers took 60 s. Each greeting counted as a turn, so she had nine readers within a minute. Of her next 23 replies, 20 were late, and they settled at 120 s. With 20 s greetings she had four readers, and no wait was more than a moment over 60 s.
- **The start of a shift is much worse than README.md's figures.** With readers in the line, every agent is given three at once. In the first 14 minutes, 14 in 100 replies were late if her turns took about 20 s and her readers' 4 s. With readers who took 30 s, it was 35 in 100 if she took about 30 s, and 91 at 50 s. Signing in again forgets her pace, so it starts this over.
- **A reader's last line can be lost as he hangs up.** If he closes his socket just as lines from his agent arrive, she may get `closed` without it. That was 1 of 300 such crossings, and 80 of 300 if he reset the connection. With 5 ms between them, none was lost.
