# Notes

## Open questions
None.

## Rules that must always hold
1. Each completed resume names exactly one reason, and every controller that isn't retired is told the
   same one.
2. That reason is the highest-priority source pending at that moment, or unknown if none was.
3. A source that latched during suspend entry is recorded as an abort, and that latch is never a wake
   reason.
4. A datagram whose sequence number isn't newer than the last one accepted from its controller changes
   nothing, not even where that controller's verdicts are sent.
5. The history has every cycle, once. A cycle's verdict never changes, and every controller that isn't
   retired is told the same one.
6. A wake's sources are exactly those that were pending, and an abort's are exactly those that latched
   during its entry.
7. When memory is short, only a notice that would begin a cycle is refused for it. A cycle that's under
   way can finish, or be cancelled.
8. However short memory is, a source is blamed for an abort only if its report arrived during that
   cycle's entry, before the host said that it had moved on. An abort is `unknown` only if the host
   cancelled before any did.
9. With `--data`, whatever the server has told anyone survives any stop: no accepted message is lost or
   counted twice, and no verdict changes.
10. Every rule that holds within a run holds across its restarts.
11. A start that's refused leaves the run as it was, so it retires nobody and brings nobody back. A
    damaged run is never taken for a fresh one.
12. While a controller is retired, no new cycle is blamed on it.
13. Retiring one controller doesn't change whether any other is pending, or where its verdicts go.
14. A fresh run never begins in a folder that holds anything the server didn't put there, other than
    `lost+found`.
15. A start either uses every option that it was given, or is refused and leaves the run as it was.

## Other rules
- The plain text format in README.md is the team's own format that SPEC.md speaks of.
- Where SPEC.md says that a source latched, it means the moment that its report arrived.
- A source that latched while the board was awake, and wasn't cleared, is pending, and can be the wake
  reason.
- A source that was pending before entry began doesn't abort the suspend, and stays pending however an
  aborted cycle ends. If it's reported again during entry, that's a new latch, and an abort.
- Clearing a source doesn't undo its abort.
- A resume from sleep clears every pending source, and not just the reason.
- A notice of a step that has already been taken is accepted, and changes only its controller's sequence
  number and address. That includes `cancelled` for a cycle that's asleep or over, and any notice
  about a cancelled cycle.
- `cancelled` for a cycle that hasn't begun is `early`.
- An `early` or `full` notice doesn't use up its sequence number, or change where verdicts go.
- The log names only the first source of an abort, or `unknown` if it has none. Lines that aren't read
  in time are dropped.
- `history is full` is logged once for each start, even if there's room again and it runs out again.
- A query with an unknown or repeated filter is an error.
- With `--data`, an abort or an unknown wake is logged only once it's saved. A crash just then can cost
  it its log line and its `verdict` datagrams, since a restart repeats neither.
- Files that look just like what a first start leaves when it crashes are taken for the server's own.
  Those are an empty `run.0` or `run.1`, or both with no whole record, and then perhaps `run.torn`.
- Retiring a controller leaves the history as it was, even an abort that's still under way, and
  `history source=NAME` still finds its cycles.
- A retired controller keeps its sequence number and its address for when it's brought back.
- A name in `--retire` that the run has never heard from isn't remembered, and doesn't count toward the
  128 that may be retired. So the list itself may be longer than that.
- An abort that lasts through a restart can have up to 256 sources. A page of the history ends early if
  its next cycle wouldn't fit in the datagram.
- The exit code is 0 after SIGTERM, and 2 for a bad option, for a start that leaves out a controller that
  has been heard from without retiring it, or for one that would leave more than 128 retired. It's 1 for
  any other failure.
