# Notes

## Open questions
- SPEC.md gives no number for the limit. It is 60 seconds unless `--limit` says otherwise.
- SPEC.md doesn't say what happens when an agent's connection drops. Her chats can't stay open with no agent, and can't be forced on an agent who has no room. So they close, and their readers go back into the line.
- SPEC.md doesn't ask for anything to be saved, so nothing is. A restart ends every chat and forgets every rhythm.

## Rules that always hold
1. I'm given another reader only if the projected reply times of all my chats, the new one included, stay within the limit.
2. My open chat has exactly one agent.
3. Once I'm finishing my shift, I get nobody new.
4. I'm never forgotten: until I leave or my chat is closed, I'm in the line or in a chat.
5. Nobody who dialed in after me is taken from the line before me.
6. Only my agent reads what I write, and only she can answer me or close my chat.
7. The real delay that a supervisor sees is what the reader waited, and the projection beside it was made when that wait began.
