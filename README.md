# Room for Another Chat

This is a chat relay for a support desk, such as a newspaper's subscription desk. *Readers* dial in with their questions, *agents* answer them, and *supervisors* watch how long the answers take. Everyone connects over TCP and types lines of text.

Four slow typists can be less work than one quick, angry reader, so the relay doesn't give each agent a fixed number of chats. It measures how long each side takes over a turn, and projects when each of her coming replies will be sent. She gets another reader only if all of them would be within a limit, which is a minute by default. Until some agent has room, a reader waits in the line.

## A first chat

Build the relay and start it, with one agent called Ann and one supervisor called Sue:

    stet build
    AGENT_TOKENS=ann:ann-0123456789abcdef SUPERVISOR_TOKENS=sue:sue-0123456789abcdef \
      tmp/main --listen 127.0.0.1:7000

Open three more terminals, for Sue, Ann and a reader called Rita. Then type these lines in this order. Run `nc 127.0.0.1 7000` in each terminal just before its first line, since the relay waits only a minute for that line.

| Step | Who | Types | What appears |
|-|-|-|-|
| 1 | Sue | `supervisor sue-0123456789abcdef` | Sue sees `welcome sue`. |
| 2 | Ann | `agent ann-0123456789abcdef` | Ann sees `welcome ann`. |
| 3 | Rita | `reader Rita` | Rita sees `welcome Rita` and `waiting 1`. |
| 4 | Ann | `ready` | Ann sees `shift working` and `open 3 Rita`. Rita sees `agent ann`. |
| 5 | Rita | `say No paper today` | Ann sees `from 3 No paper today`. |
| 6 | Ann | `say 3 Sorry!` | Rita sees `from ann Sorry!`. Sue sees `replied ann 3 projected=20.0 real=12.3`. |
| 7 | Ann | `close 3` | Ann sees `closed 3`. Rita sees `bye closed`. |

The chat is number 3 because Rita was the third to sign in. If you go in another order, use the number that `open` gives. Sue's `real` is how many seconds you took from step 4 to step 6, so yours will differ. Press Ctrl-C in the first terminal to stop the relay.

## Running a desk

`AGENT_TOKENS` and `SUPERVISOR_TOKENS` are each a comma-separated list of `name:token`. Make real tokens from 16 random bytes. Readers need no token. The relay doesn't encrypt, so keep it on a network that you trust.

| Option | Default | Meaning |
|-|-|-|
| `--limit` | 60s | The longest projected reply time that still allows a new reader |
| `--reader-turn` | 5s | A new reader's turn, until some are measured |
| `--agent-turn` | 20s | An agent's turn, until some are measured. From 1s to the limit |

An agent says `ready` to start getting readers, answers each with `say`, and ends each chat with `close`. Near the end of her shift she says `finish`, and then gets nobody new. She can hand a chat to a colleague with `pass`.

**To ask "Are you still there?", use `nudge` and not `say`.** The relay can't tell a late `say` from the rest of a slow answer, so it adds all the silence to her turn, and that can keep new readers from her. A nudge changes no measured turn and no projection: the reader's turn runs on from her last `say` in that chat.

A supervisor is told of each wait as it ends, with the projected delay beside the real one. She can type `board` to see every agent and chat, and can pass any chat. She never sees what was said.

## How it decides

The relay times both sides' turns in every chat. From the last fifteen it takes a cautious figure: the reader's quicker quartile, and the agent's slower one. Time that she spent on another chat isn't part of her turn. The relay can't tell a greeting from an answer, so her first turn after each `open` is measured only if it takes longer than `--agent-turn`, counting all her `say` lines in a row.

For the first reader in the line, it plays each working agent's chats five minutes forward with that reader added. She answers one message at a time, oldest first, and each reader writes again one turn after his answer. The reader goes to the agent whose longest delay is shortest, if that's within the limit. Otherwise he waits, and the relay looks again every second.

A working agent becomes away when a reader of hers quits, hangs up or is moved to a colleague while waiting for her reply, and both his wait and the time since her last accepted command are longer than the limit. Any end of his connection is hanging up. She then gets nobody new until she says `ready`. Her measured turns and her record stay hers, as do her other chats until they move, and she can still use any command.

## Passing a chat

An agent can pass a chat of hers, and a supervisor any open chat, to a working colleague or to `*` for anyone. The pass waits until there's room, and meanwhile the chat is its agent's in every way. It lapses if the colleague stops working, signs out or signs in again.

Room is judged as for a new reader, but by this reader's measured turns, which go with him. Whenever the relay looks for room, it first moves the passed chats that can move, lowest number first, and takes from the line only when none can.

While an agent is away, each chat of hers whose reader is waiting counts as passed to `*`, whatever `pass` or `keep` has said. So if an agent has walked off and her readers are too patient to hang up, a supervisor can pass one who has waited longer than the limit. Once he has moved she's away, and the rest follow as there's room.

An agent can undo a move with `back`. The chat goes at once to the agent it last moved from, whatever moved it, and any pass on it is forgotten. That's a move like any other, so it can be undone in turn, and the other agent has to be working and have room. If she can't take it, `back` is refused and nothing waits. It's also refused if the chat came from the line, or she has since signed out or signed in again.

## The protocol

In the tables below, `>` marks a line that the client sends, and the others are what it's sent.

A client's line is at most 2,048 bytes of printable UTF-8, and ends in LF or CR LF. Direction marks (U+061C, U+200E, U+200F, U+202A to U+202E, and U+2066 to U+2069) are dropped from it, but count towards those bytes. The first line is `reader NAME`, `agent TOKEN` or `supervisor TOKEN`, and is answered by `welcome NAME`. Anyone can then `quit`, be silent between lines for as long as they like, or pause for up to ten minutes in the middle of one.

| Reader | |
|-|-|
| > `say TEXT` | Writes to his agent, or leaves it for her if he has none yet |
| `waiting PLACE` | He has joined the line, or is back in it because his agent left |
| `agent NAME` | His chat is open, or has moved to this agent |
| `from NAME TEXT` | His agent wrote |

| Agent | |
|-|-|
| > `ready` | Starts or resumes taking readers |
| > `finish` | Stops taking readers. Her open chats go on |
| > `say CHAT TEXT` | Writes to a reader |
| > `nudge CHAT TEXT` | Writes to a reader who isn't waiting for her reply, without its counting as a turn. He gets it, and it's kept, just as with `say` |
| > `close CHAT` | Ends a chat, and its reader's connection |
| > `pass CHAT AGENT` | Asks that a chat move to that agent, or with `*` to any colleague. It replaces the chat's earlier pass |
| > `keep CHAT` | Withdraws the pass, if there's one |
| > `back CHAT` | Moves a chat straight back to the agent it last moved from. The answer is `passed` |
| `shift working`, `shift finishing`, `shift over` | It's over when she's finishing and has no chats |
| `shift away` | She's taken to be absent. It comes straight after `closed` or `passed` |
| `open CHAT NAME` | She has a new reader, who is waiting for her first line |
| `earlier CHAT reader TEXT`, `earlier CHAT agent TEXT` | What was said before she came |
| `from CHAT TEXT` | A reader wrote |
| `closed CHAT` | She closed the chat, or its reader left |
| `passing CHAT AGENT` | She or a supervisor has asked for this pass |
| `kept CHAT` | She or a supervisor said `keep`, or the pass has lapsed |
| `passed CHAT AGENT` | The chat has moved, and is no longer hers |

| Supervisor | |
|-|-|
| `replied AGENT CHAT projected=S real=S` | A reader's wait ended in a reply |
| `unanswered AGENT CHAT projected=S real=S` | The chat ended or moved while he was waiting |
| > `pass CHAT AGENT`, > `keep CHAT` | As an agent's, for any open chat. The `passing` or `kept` also goes to its agent |
| `passed OLD_AGENT CHAT NEW_AGENT` | A chat has moved, and a new wait has begun |
| > `board` | Asks for the rows below, which are followed by `end` |
| `desk limit=S waiting=N` | How many readers are in the line |
| `agent AGENT shift=… chats=N projected_worst=S with_another=S` | Her longest coming delay, as things are and with one more reader. Her shift is `arriving` until she's `ready`, and then `working`, `away` or `finishing` |
| `chat AGENT CHAT turn=… reader_turn=S agent_turn=S projected=S real=S` | On the agent's turn, what was projected as the wait began, and the wait so far. On the reader's, the projection for his next wait. If the chat counts as passed, the row ends in `passing=AGENT` or `passing=*` |
| `record AGENT replies=N unanswered=N late=N projected_mean=S real_mean=S real_worst=S` | Her figures since the relay started. A wait is late if it was longer than `--limit`, or if its `total` went over that during it. The means are over replies only |

Times are in seconds, or `-` if there's none.

If a wait began by moving a reader who was already waiting, its `replied` or `unanswered` line and its `chat` row have `total=S` straight after `real=S`. That's how long he has gone unanswered, over all those moves. It ends when he's answered, his chat ends, or he goes back into the line.

`error REASON` means that a command did nothing: `bad_command`, `too_long`, `no_such_chat`, `reply_first` for a nudge to a reader who is waiting for her reply, `not_available` for a pass to an agent who isn't working or already has the chat, or for a `back` with nobody to take it, or `wait_for_reply` after 50 unanswered lines. `bye REASON` ends the connection: `quit`, `closed`, `replaced` (the agent signed in elsewhere), `bad_greeting`, `bad_token`, `try_later`, `too_slow`, `full`, `timeout` or `shutdown`.

## Limits

**Real replies can be late.** The limit binds only the projection. In simulated eight-hour shifts with the defaults, an agent whose turns take about 20 seconds carries about two readers who answer in four seconds, or four who take four minutes, and at least 19 in 20 of her replies are within the limit. More are late as her turns get closer to the limit: up to about 7 in 100 if they take about 30 seconds, and about a third at 50. The first 14 minutes are much worse if there's a line of quick readers: about 20 in 100 are late with 20-second turns, 75 at 30, and 95 at 50.

**An agent's first turns can mislead the relay.** A quick first answer is taken for a greeting, so an agent who settles every chat in one quick turn never comes to look quicker. And an agent who is slower than `--agent-turn` is overfilled as her shift starts, and whenever she signs in again, since she's given readers before she has been measured.

**The relay can be wrong both ways about absence.** A slow agent may be taken for absent, and readers who leave within the limit reveal nothing.

**A rush takes time to clear.** A look for room goes in steps of 100 readers, and clients are served between them. A command or a hang-up that leads to a look takes only the first step, and the next regular look, which comes every second, does the rest. With 200 to 1,000 agents and a full line, a rush takes about half a minute to clear.

**Many waiting passes are slow.** A look makes one projection for each working agent and each different turn among the readers passed to `*`. One takes about a microsecond with the defaults, so a hundred such readers and a hundred agents cost about 10 ms, but thousands and a thousand would stall the relay.

**Nothing is saved.** A restart ends every chat and forgets every measured turn.

**A stranger can keep the staff out.** A reader is told `bye full` once nine tenths of the connections are in use, which keeps the rest for agents and supervisors. But the relay adds no limit for each address, so a stranger who keeps redialing has to be stopped in front of it.

## What's proved, and what's tested

A rule that's *proved* has been checked by the compiler for every possible run of commands. One that's *only tested* has been tried on examples.

It's proved that an agent gets a reader only while she's working, and only if all her projected replies stay within the limit. It's proved that every open chat has exactly one agent, and that no reader is forgotten or overtaken in the line. It's also proved that a chat's words are addressed only to its reader and its agent, and that whenever a wait ends, its true figures are addressed to every supervisor.

Nothing proves that a real reply comes in time, since a projection is only a forecast. Measuring the turns that it's made from is only tested. So are signing in, reading what clients type, delivering lines to them, and coping with a crowd.

### In detail

An agent *has room* for a reader if she's working, has fewer than 50 chats, and would have every projected reply within the limit with him added. She's *behind* if over 1 MiB is waiting to be sent to her, or she has been told `bye`. To *look for room* is to move the passed chats that can move, and then take readers from the line.

The proofs all have these gaps:
- They take as given the clock, the estimated turns, when each reader is expected to write, when an agent became free, and who is behind.
- They say what a look for room does, but not which commands lead to one, or how long the relay pauses between regular looks.
- They begin once a command has been parsed or a connection has ended, and stop when a line is queued for a client.
- They cover only the commands and hang-ups that run to their end. One that crashes, or runs the whole process out of memory, changes nothing, and a command's sender is cut off without a `bye`. That no rush does so is only tested.

Proved, of assigning:
- A reader is assigned only if all that agent's projected replies, his included, are within the limit. But a working agent with no chats always has room, however slow she has been, since her turn is guessed to be at most the limit.
- The projection has a reply for each of her chats, and another each time that its reader would write again within five minutes. A reader who is expected later than that is taken to write at five minutes.
- In the projection she answers the oldest message first, one at a time, as soon as her estimated turn allows and never in the past.
- She gets nobody while she's behind, or while a reader of hers has been waiting for longer than the limit.
- A step of a look for room places at most 100 readers. Unless it has placed that many, it leaves nobody in the line while an agent has room and isn't behind.
- Between any two of its pauses the relay makes a regular look, which takes steps until one leaves nobody who could be placed. It stops short only if it crashes or is told to stop. That the regular looks are started, and are told to stop only by a shutdown, is only tested.
- Of the agents who could take him, the reader goes to the one whose longest projected delay would be shortest. In a tie, it's the one who has gone longest without a new reader.
- Nobody is taken from the line ahead of one who dialed in earlier.
- Every open chat has exactly one agent, who is signed in, and its reader isn't also in the line.
- A reader stays in the line or in a chat, even if his agent leaves. Only a command of his or hers, or the end of his connection, can dismiss him.
- Whoever quits or hangs up keeps no chat or place in the line, and nor does a reader whose chat is closed. The end of an agent's old connection doesn't sign her new one out.

Proved, of shifts:
- An agent who has said `finish`, is away, or hasn't started her shift gets nobody new until she says `ready`. That includes the moment when a reader's leaving makes her away.
- A working agent becomes away when a reader who is waiting for her reply quits, hangs up or is moved, and both his wait and the time since her last command are longer than the limit. Nothing else makes her away. That she's sent `shift away` is only tested.
- Each accepted command of hers restarts that time, before any move that it leads to. A refused one doesn't, and nor does a supervisor's. That nothing else restarts it is only tested.

Proved, of passing:
- A pass or a `back` never leaves a reader without an agent, or with two.
- A chat moves only to another agent who has room and isn't behind. Her room is judged by the reader's measured turns, which he keeps. With `*` she's chosen as for a new reader.
- A look for room moves a chat only as its pass asked, or because its reader is waiting and its agent is away.
- The lowest-numbered chat that can move goes first. Nobody is taken from the line while a chat could move, and a step leaves none that could, unless it has placed its 100.
- Only `pass` adds a pass, and only the one that it names. `keep` withdraws it, and it's gone once the chat moves or ends, or its reader goes back into the line. That it's answered, that it otherwise stays until there's room, and when it lapses are only tested.
- An agent may `pass` or `keep` only her own chats, and a supervisor any open chat. The only other refusal is of a pass to an agent who isn't working or already has the chat. A refusal changes nothing.

Proved, of sending back:
- A chat remembers the agent it last moved from until it ends, its reader goes back into the line, or she signs out or signs in again.
- `back` is accepted if the chat is the sender's, and the agent it last moved from has room for its reader and isn't behind. Otherwise it's refused, and changes nothing.
- An accepted `back` leaves the chat with that agent, and with no pass.

Proved, of what's said:
- A `from` or `earlier` line holds words of that chat, and is addressed only to its reader or to the agent who has it now. No connection stands for two people.
- An accepted `say` or `nudge` is added to the chat's last 50 lines, and addressed to the other side if the chat is open. A reader's is refused only after 50 unanswered lines.
- An agent may `say`, `nudge` or `close` in any chat of hers, except that a nudge to a reader who is waiting for her reply gets `reply_first`. For any other chat she gets `no_such_chat`. A refusal changes nothing.
- No command of hers takes a chat from another agent, unless that chat counts as passed.
- A nudge begins or ends no wait, and changes no agent's measured turns or projected replies, with or without another reader.
- `waiting` gives the reader's true place, and `agent` and `open` name the right people. `passed` names the chat's new agent.
- The board is made without access to what was said.

Proved, of what supervisors are told:
- A wait begins as the chat opens, or with the reader's first unanswered line, and the agent's next `say` ends it. It keeps the delay that was projected as it began.
- A move begins a new wait. If the reader was already waiting, it has a total, which runs from the start of the first wait in that run of moves. No other wait has one.
- However a wait ends, its projected and real delays, and any total, are addressed to every supervisor.
- A recorded wait counts as late if it was longer than the limit or its total went over the limit during it, and not otherwise. The counts in an agent's record never go down.

Proved, of connections:
- A client's commands run only in the name and role that it was signed in with. That it takes the right token to sign in is only tested.
- The quota for readers is nine tenths of the connections that fit, rounded down. That readers are turned away at it is only tested.
- The timeout for silence is turned off as a client signs in. That it then survives a long silence is only tested.

Only tested:
- Against a plain model that works out every line of generated days: timing the turns, which of them are greetings, estimating from them, which commands lead to a look for room, how lines are worded, that none is repeated or left out, the board, and the rest of the records. Those days are also played twice, with different words in one chat, and nobody outside it may be sent anything different.
- With full transcripts: when an agent is behind, and when she has caught up.
- On a simulated network: reading the settings and commands, dropping direction marks, signing in, noticing that a client has hung up, that a client who was told `bye` can't act, delivery, races between clients, nine hours of silence, pauses of up to ten minutes in a line, that the relay looks for room every second, and that it doesn't pause between a look's steps.
- On real sockets: the largest handover to one agent (from the line, by passes and by `back`), that commands, hang-ups and signing in again work in a rush (even on a full desk in 256 MB), a crowd, that a flood from readers doesn't get an agent cut off, that 633 readers get into a relay of 704 connections, and that the staff can sign in when strangers have taken every connection that they can and gone quiet.

Checked at run time: that the settings are in range, and the size of a reader's name.

## The code

| In src/ | What it does |
|-|-|
| main, talk, protocol, staff | They handle settings, connections, lines and tokens. main also runs the regular look. |
| relay | It holds the state that connections share, and the rules that every change keeps. |
| relay/readers, agents, supervisors | They carry out each role's commands. |
| relay/passes, room, waits | They pass and move chats, look for room, and report waits. |
| relay/specs | It defines the terms that the relay's claims use. |
| desk | It keeps the line, the passes, and who has which chat. |
| agent, projection | They project an agent's replies, and say whether she has room. |
| chat, pace | They measure turns. |
| transcript, outboxes | They keep what was said, and what each client has yet to be sent. |
| board, scorecard | They make what supervisors see. |

| Tests | What they do |
|-|-|
| src/scenes/, src/main.tests | They run the whole relay on a simulated network. main.tests has the shared helpers. |
| src/days/ | It plays generated days, and compares every line with a plain model. |
| The other .tests files in src/ | Each tests its own module directly. |
| test/ | Its scripts run the built relay on real sockets, with rig.stet's help. |
| slow/largest_rush.stet | It has the rushes that fill the quota of connections, and is run by hand. |

`stet prove --thorough` checks the proofs, and `stet test --thorough --scripts` runs every test but those in slow/.
