# Notes

## Open questions
None.

## Rules that must always hold
1. The history has every cycle once, with one verdict that never changes. So each completed resume names
   exactly one reason, and every controller that isn't retired is told the same verdict.
2. A wake's sources are exactly those that were pending at its resume. Its reason is the one with the
   highest priority, or unknown if there were none.
3. However short memory is, an abort's sources are exactly those whose reports arrived during that cycle's
   entry, before the host said that it had moved on. Such a latch is never a wake reason. An abort is
   `unknown` only if the host cancelled before any arrived.
4. A datagram whose sequence number isn't newer than the last one accepted from its controller changes
   nothing, not even where that controller's verdicts are sent.
5. When memory is short, only a notice that would begin a cycle is refused for it. A cycle that's under
   way can finish, or be cancelled.
6. With `--data`, whatever the server has told anyone survives any stop. No accepted message is lost or
   counted twice, and all of these rules hold across restarts.
7. A start either uses every option that it was given, or is refused and leaves the run as it was, so
   that it retires nobody and brings nobody back.
8. A fresh run never begins on a damaged one, or in a folder that holds anything the server didn't put
   there, other than `lost+found`.
9. While a controller is retired, no new cycle is blamed on it. Retiring it doesn't change whether any
   other is pending, or where another's verdicts go.

## Other rules
- The plain text format in README.md is the team's own format that SPEC.md speaks of.
- A source that latched while the board was awake can be the next wake reason. It doesn't abort the
  suspend, and stays pending however an aborted cycle ends. If it's reported again during entry, that's
  a new latch, and an abort.
- An aborted cycle never counts as asleep, even if the host sleeps anyway. So its `resumed` clears nothing,
  and a source that latched after its `suspended` is still pending in the next cycle.
- Clearing a source doesn't undo its abort.
- A notice of a step that has already been taken is accepted, and changes only its controller's sequence
  number and address. That includes `cancelled` for a cycle that's asleep or over, and any notice
  about a cancelled cycle. `cancelled` for a cycle that hasn't begun is `early`.
- An `early` or `full` notice doesn't use up its sequence number, or change where verdicts go.
- Names are case-sensitive, and numbers may have leading zeros.
- A query with an unknown or repeated filter is an error.
- An abort that lasts through a restart can have up to 256 sources. A page of the history ends early if
  its next cycle wouldn't fit in the datagram.
- The log names only the first source of an abort, or `unknown` if it has none.
- With `--data`, a verdict is sent and logged only once it's saved. A crash just then can cost it its
  `verdict` datagrams as well as its log line.
- Files that look just like what a first start leaves when it crashes are taken for the server's own.
  Those are an empty `run.0` or `run.1`, or both with no whole record, and then perhaps `run.torn`.
- `--retire` may list more than 128 names, since those that the run has never heard from aren't remembered.
