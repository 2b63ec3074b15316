# Room for Another Chat

A support relay that gives an agent another reader only when the rhythms of her chats leave enough gaps to answer everyone promptly. Readers, agents and supervisors dial in over TCP and speak in lines of text.

## Running it

    stet build
    AGENT_TOKENS=ann:ann-0123456789abcdef SUPERVISOR_TOKENS=sue:sue-0123456789abcdef \
      tmp/main --listen 127.0.0.1:7000

Each variable is a comma-separated list of `name:token`. Make real tokens from 16 random bytes. The relay doesn't encrypt, so keep it on a network that you trust. It saves nothing.

| Option | Default | Meaning |
|-|-|-|
| `--limit` | 60s | The longest projected reply time that still allows a new reader |
| `--reader-turn` | 5s | A new reader's turn, until some are measured |
| `--agent-turn` | 20s | An agent's turn, until some are measured. From 1s to the limit |

Run `nc 127.0.0.1 7000` in three terminals, and type the lines marked `>`:

    Reader                  Agent                          Supervisor
    > reader Rita
    welcome Rita                                           > supervisor sue-0123456789abcdef
    waiting 1               > agent ann-0123456789abcdef   welcome sue
                            welcome ann
                            > ready
                            shift working
    agent ann               open 1 Rita
    > say No paper today    from 1 No paper today
    from ann Sorry!         > say 1 Sorry!                 replied ann 1 projected=20.0 real=12.3
    bye closed              > close 1
                            closed 1

## How it decides

The relay times both sides' turns in every chat. From the last fifteen it takes a cautious figure: the reader's quicker quartile, and the agent's slower one. Time that she spent on another chat isn't part of her turn.

For the first reader in the line, it plays each working agent's chats five minutes forward with that reader added. She answers one message at a time, oldest first, and each reader writes again one turn after his answer. The reader goes to the agent whose longest delay is shortest, if that's within the limit. Otherwise he waits, and the relay looks again every second.

The limit binds the projection, so a real reply can still be late. In simulated shifts with the defaults, an agent whose turns take 10 to 30 seconds carries about two readers who answer in four seconds, or four who take four minutes, and at least 19 in 20 of her replies are within the limit. More are late as her turns get closer to the limit.

## The protocol

A client's line is at most 2,048 bytes of printable UTF-8, and ends in LF or CR LF. The first is `reader NAME`, `agent TOKEN` or `supervisor TOKEN`, and is answered by `welcome NAME`. Anyone can then `quit`.

| Reader | |
|-|-|
| > `say TEXT` | Writes to his agent, or leaves it for her if he has none yet |
| `waiting PLACE` | He has joined the line, or is back in it because his agent left |
| `agent NAME` | His chat is open |
| `from NAME TEXT` | His agent wrote |

| Agent | |
|-|-|
| > `ready` | Starts or resumes taking readers |
| > `finish` | Stops taking readers. Her open chats go on |
| > `say CHAT TEXT` | Writes to a reader |
| > `close CHAT` | Ends a chat, and its reader's connection |
| `shift working`, `shift finishing`, `shift over` | It's over when she's finishing and has no chats |
| `open CHAT NAME` | She has a new reader, who is waiting for her first line |
| `earlier CHAT reader TEXT`, `earlier CHAT agent TEXT` | What was said before she came |
| `from CHAT TEXT` | A reader wrote |
| `closed CHAT` | She closed the chat, or its reader left |

| Supervisor | |
|-|-|
| `replied AGENT CHAT projected=S real=S` | A reader's wait ended in a reply |
| `unanswered AGENT CHAT projected=S real=S` | The chat ended while he was waiting |
| > `board` | Asks for the rows below, which are followed by `end` |
| `desk limit=S waiting=N` | How many readers are in the line |
| `agent AGENT shift=… chats=N projected_worst=S with_another=S` | Her longest coming delay, as things are and with one more reader. Her shift is `arriving` until she's `ready` |
| `chat AGENT CHAT turn=… reader_turn=S agent_turn=S projected=S real=S` | On the agent's turn, what was projected as the wait began, and the wait so far. On the reader's, the projection for his next wait |
| `record AGENT replies=N unanswered=N late=N projected_mean=S real_mean=S real_worst=S` | Her figures since the relay started. The means are over replies only |

Times are in seconds, or `-` if there's none.

`error REASON` means that a command did nothing: `bad_command`, `too_long`, `no_such_chat`, or `wait_for_reply` after 50 unanswered lines. `bye REASON` ends the connection: `quit`, `closed`, `replaced` (the agent signed in elsewhere), `bad_greeting`, `bad_token`, `try_later`, `too_slow`, `full`, `timeout` or `shutdown`.

## What's proved, and what's tested

Proved, of the desk that makes every assignment:
- A reader is assigned only if every projected reply of that agent's, with the new chat included, is within the limit.
- That projection has a reply for each of her chats. None is in the past or quicker than her estimated turn, and she never writes two at once.
- She gets nobody while a reader of hers has already been waiting for longer than the limit.
- Every open chat has exactly one agent, and its reader isn't also in the line.
- An agent who is finishing her shift, or hasn't started it, gets nobody new.
- A reader stays in the line or in a chat until he's removed, even if his agent leaves. He's never taken from the line ahead of a reader with an earlier number.

Only tested: timing the turns and estimating from them, the rest of the projection (against a second-by-second model), which agent is chosen, that a reader does get assigned when there's room, that each command makes the right change at the desk, signing in, that messages reach only the other side of their chat, and the supervisors' figures.

## The code

| In src/ | |
|-|-|
| pace, chat | Measure turns |
| projection, agent | Project an agent's replies, and say whether she has room |
| desk | The line, and who has which chat |
| relay, transcript, outboxes | What each command does, and who is told |
| board, scorecard | What supervisors see |
| main, talk, protocol, staff | Settings, connections, lines and tokens |
