# Notes

## Open questions
None.

## Rules that must always hold
1. Each completed resume names exactly one reason, and every controller is told the same one.
2. That reason is the highest-priority source pending at that moment, or unknown if none was.
3. A source that latched during suspend entry is recorded as an abort, and that latch is never a wake
   reason.
4. A datagram whose sequence number isn't newer than the last one accepted from its controller changes
   nothing, not even where that controller's verdicts are sent.
5. The history has every cycle, once. A cycle's verdict never changes, and every controller is told
   the same one.
6. A wake's sources are exactly those that were pending, and an abort's are exactly those that latched
   during its entry.
7. When memory is short, only a notice that would begin a cycle is refused for it. A cycle that's under
   way can finish, or be cancelled.
8. A source is blamed for an abort only if its report arrived during that cycle's entry. An abort is
   `unknown` only if the host cancelled before any did.

## Other rules
- The plain text format in README.md is the team's own format that SPEC.md speaks of.
- Where SPEC.md says that a source latched, it means the moment that its report arrived.
- A source that latched while the board was awake, and wasn't cleared, is pending, and can be the wake
  reason.
- A source that was pending before entry began doesn't abort the suspend, and stays pending however an
  aborted cycle ends. If it's reported again during entry, that's a new latch, and an abort.
- Clearing a source doesn't undo its abort.
- A resume from sleep clears every pending source, and not just the reason.
- A notice of a step that has already been taken is accepted, and changes only its controller's sequence
  number and address. That includes `cancelled` for a cycle that's asleep or over, and any notice
  about a cancelled cycle.
- `cancelled` for a cycle that hasn't begun is `early`.
- An `early` or `full` notice doesn't use up its sequence number.
- The log names only the first source of an abort, or `unknown` if it has none. Lines that aren't read
  in time are dropped.
- A query with an unknown or repeated filter is an error.
- The exit code is 0 after SIGTERM, 2 for a bad option, and 1 for any other failure.
