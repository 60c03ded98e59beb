# Notes

## Open questions
- Should `--data` take a folder that has other files in it, but no run? Only a new or empty one is
  said to begin a fresh run, and those files could be what's left of a run, so the server exits with 1.
  A folder that has only `lost+found` counts as empty.

## Rules that must always hold
1. Each completed resume names exactly one reason, and every controller is told the same one.
2. That reason is the highest-priority source pending at that moment, or unknown if none was.
3. A source that latched during suspend entry is recorded as an abort, and that latch is never a wake
   reason.
4. A datagram whose sequence number isn't newer than the last one accepted from its controller changes
   nothing, not even where that controller's verdicts are sent.
5. The history has every cycle, once. A cycle's verdict never changes, and every controller is told
   the same one.
6. A wake's sources are exactly those that were pending, and an abort's are exactly those that latched
   during its entry.
7. When memory is short, only a notice that would begin a cycle is refused for it. A cycle that's under
   way can finish, or be cancelled.
8. A source is blamed for an abort only if its report arrived during that cycle's entry. An abort is
   `unknown` only if the host cancelled before any did.
9. With `--data`, whatever the server has told anyone survives any stop: no accepted message is lost or
   counted twice, and no verdict changes.
10. Every rule that holds within a run holds across its restarts.
11. A start that's refused leaves the run as it was, and a damaged run is never taken for a fresh one.

## Other rules
- The plain text format in README.md is the team's own format that SPEC.md speaks of.
- Where SPEC.md says that a source latched, it means the moment that its report arrived.
- A source that latched while the board was awake, and wasn't cleared, is pending, and can be the wake
  reason.
- A source that was pending before entry began doesn't abort the suspend, and stays pending however an
  aborted cycle ends. If it's reported again during entry, that's a new latch, and an abort.
- Clearing a source doesn't undo its abort.
- A resume from sleep clears every pending source, and not just the reason.
- A notice of a step that has already been taken is accepted, and changes only its controller's sequence
  number and address. That includes `cancelled` for a cycle that's asleep or over, and any notice
  about a cancelled cycle.
- `cancelled` for a cycle that hasn't begun is `early`.
- An `early` or `full` notice doesn't use up its sequence number.
- The log names only the first source of an abort, or `unknown` if it has none. Lines that aren't read
  in time are dropped.
- A query with an unknown or repeated filter is an error.
- With `--data`, an abort or an unknown wake is logged only once it's saved. A crash just then can cost
  it its log line and its `verdict` datagrams, since a restart repeats neither.
- A start that leaves out several controllers that have been heard from names them all.
- The exit code is 0 after SIGTERM, 2 for a bad option or a `--priority` that leaves out a controller
  that has been heard from, and 1 for any other failure.
