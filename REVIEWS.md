# Reviews

## 2027-01-07, of commit 69c5361
One bug was found, in refusing a folder. No wrong verdict or panic was seen.

### Bug: a fresh run begins in a folder that has other files, if their names begin with `run.`
**Input.** Either of these, and then a start with `--priority power,lid,keypad,radio,timer --data soak`:
1. Run 20 cycles in `soak`, stop, and compress it with `gzip soak/*`. That leaves `run.0.gz`, `run.1.gz` and `run.begun.gz`. Renaming each file to `NAME.bak` does the same.
2. `mkdir soak; touch soak/run.sh`. So do `run.log` with `run.py`, and `run.2`.

**The right answer** is to say why and exit with 1, without `ready`, and leave the folder alone, as it does for `notes.txt`. README.md, NOTES.md and the last ticket all say that a folder with other files but no run is refused. The only exception that they give is `lost+found`.

**What it did.** It printed `ready` and began a fresh run there, with only the line on standard error that every first start gives. In the first case, `status` gave `cycle=1 phase=awake pending=`, `history` was empty, and the host's `suspending` for cycle 21 got `early`. The old files weren't changed, but `gunzip` then refused to put them back, since the new run had their names.

### Gaps for the owner to decide
Each was seen, and README.md or NOTES.md allows it. Unless it says otherwise, each begins on a fresh run.
1. **A file that has lost its end loses answered cycles, and the start goes on.** With `run.0` of a 20-cycle run cut to 4,096 bytes, `status` gave cycle 11, and standard error spoke only of 97 bytes. Cut to 64 bytes, which is the end of a record, it gave cycle 1 and no warning at all. That's hard to square with NOTES.md's "a damaged run is never taken for a fresh one". A cut within the compacted part is refused. Should a cleanly stopped run know its own length?
2. **Order of arrival decides between an abort and a wake.** `suspending power 1 1`, `suspended power 2 1`, a delayed `pending lid 1` from entry, and `resumed power 3 1` give `wake=lid`, though SPEC.md says that such a source is never a wake reason. A report that overtakes `suspending` does the same, and one that overtakes `cancelled` is blamed for the abort. Is it enough that senders have to wait for each answer?
3. **A host that sleeps despite an abort passes its wake source on to the next cycle.** After `suspending`, `pending lid`, `suspended`, `pending timer` and `resumed` for cycle 1, timer is still pending. Cycle 2, with no reports, is `wake=timer`, so a spurious wake isn't logged as unknown. Should that `resumed` clear what's pending?
4. **A host that counts from 1 again, on a run that's kept, gets old verdicts with `ok`.** After cycle 1 was `wake=lid`, a second cycle 1 with newer sequence numbers and `pending timer` got `ok power 6 cycle=1 wake=lid`. That wake isn't recorded or logged, and timer stays pending. Should a notice that's far behind be told so?
5. **One datagram can shut a controller out for the rest of the run.** After `clear lid 18446744073709551615`, from any local sender, every message of lid's is `ignored`, and there's no N + 1 to get back in step with. Restarting, retiring it and bringing it back don't help. Should bringing a controller back forget its number?

### What was tried, on the built server
- 1,000 starts and 26,000 messages against a separately written model, with changes of priority, retiring, bringing back, refused starts, kills and compactions. Every answer, verdict, `status` and page of history agreed.
- Odd datagrams and queries: empty, 512 and 513 bytes, signs, NUL, bad UTF-8, and the ends of each number's range.
- 128 controllers reporting at once through a kill, 60 SIGTERMs under load with no verdict or log line lost, a controller whose socket had closed, and an unread standard error.
- Runs that went on until `full`, under limits from 16M to 100M and with 1 to 127 sources a cycle. Each opened again three times. The folder kept to README.md's sizes over 12 restarts.
- Folders reached by links and `..`, shared by two servers, and moved or removed while in use. Files that were missing, cut short or had a flipped bit. Retiring when the disk refused the write, or a port was taken.

## 2027-01-07, a second review, of commit c08e8e9
The code is the same as above, so that bug and those gaps are still open. Two more bugs were found. No answered message was lost in a crash, and no panic was seen.

### Bug: once memory is full, the last abort is blamed on sources that latched after its entry
**Input.** Start with `STET_MEMORY=16M` and `--priority power,lid,keypad,radio,timer`. For N = 1, 2, 3 and so on, send `suspending power N N` and `pending lid N`, as a host does that goes straight from an abort to its next attempt. After a few seconds, a `suspending` gets `full`. Here that was for cycle 53958. Then send `pending radio 1`, `cancelled power 53959 53958`, `pending timer 1` and `history`.

**The right answer** is `cycle=53957 abort=lid sources=lid`. README.md says that later latches join an abort only until the host sends "`suspending` for the next", which it had. Rules 6 and 8 in NOTES.md say that an abort lists only the sources that latched during its own entry. README.md also says that a refused notice doesn't change the board, so the owner may have to say which gives way.

**What it did.** It gave `cycle=53957 abort=lid sources=lid,radio,timer`, and `history source=radio` finds that cycle. Both reports got `ok`, neither source is pending, the `cancelled` got `early`, and `status` stays at `cycle=53957 phase=aborting`. With `--data`, the false blame is saved, and is still there after a restart with more memory. With room to spare, the same report from radio aborts the new cycle and leaves the old one alone.

### Bug, minor: `--data soak/.` is refused
**Input.** Run a cycle with `--data soak`, stop, and start with `--data soak/.`.

**The right answer** is to carry on at cycle 2, since that's the same folder and it can be used. `soak/`, `soak/./`, and `.` or `../soak` from inside it all do.

**What it did.** It exited with 1, and said `"(an invalid path, such as one with a name that's empty, . or .., or contains a slash)": the path or the operation is invalid`. The run wasn't changed.

### More gaps for the owner to decide
Each was seen, and README.md or NOTES.md allows it. Each begins on a fresh run.

6. **A latch from while the board was awake hides the real reason.** `pending lid 1`, `suspending power 1 1`, `suspended power 2 1`, `pending timer 1` and `resumed power 3 1` give `wake=lid`. With no latch during the sleep, it's still `wake=lid`, so a spurious wake isn't logged. A report that arrives just after its `resumed` is blamed for the next wake in this way. Should the history mark the sources that were pending before entry?
7. **A controller that restarts while the board is asleep erases its own latch.** README.md tells it to send `clear` at startup. After `pending lid 2` during the sleep, that `clear` leaves the resume as `wake=unknown`, and `history source=lid` finds nothing. Should there be a way to give an address and get back in step without clearing?
8. **Nothing tells the operator that the history is full.** Only the controller whose notice got `full` hears of it. Standard error has no line, and `status` looks as it does for an idle board, so a weekend's run can stop recording unnoticed. Should it be logged once, or shown in `status`?
9. **The log can lack an abort or an unknown wake that's in the history.** After a kill as `resumed power 3 1` was being synced, the restart had `cycle=1 wake=unknown`, but neither server logged it, and lid never got its verdict. With standard error unread until the stop, 27,948 of 50,000 lines were dropped, though a last line did say so. Should README.md tell engineers to count from `history`, and not from the log?
10. **A second sender with the same name takes a controller's place.** After `clear lid 1` from one socket and `clear lid 2` from another, the verdict went to the second, and the first one's `pending lid 2` got `ignored`, which tells it not to send again. A simulator left over from an earlier run could do this. Should a change of address be logged?
11. **A repeated option silently replaces the earlier one.** With radio and keypad pending, `--priority power,lid,radio,timer --retire radio --retire keypad` is ready with radio still pending, while `--retire radio,keypad` would be refused for sharing a name with `--priority`. If radio is left out of `--priority`, the start is refused for not retiring it. Should a second `--retire` be an error?

### What was tried, on the built server
- A kill, an I/O error and a full disk at each of the reads, writes, syncs and opens of a first start and of a start that retires, and at the writes and syncs around a compaction. The next start always had every answered cycle, and no refused start retired anybody. The one exception that README.md gives, a change that can be neither saved nor removed, did retire radio.
- A flipped bit in every byte of three small runs, which was either refused or harmless. Zeroed blocks, where those that reach the log's end act as in gap 1. After each of two compactions, files that were removed, emptied, swapped, doubled, linked or had their line ends changed. Files that were overwritten, replaced or hard-linked while in use.
- Runs that went on until `full` under 16M to 21M, with 128 long names, through kills and reversed priorities. A cycle under way just as the history has to grow, opened under the smallest limit that takes it.
- A run passed between this build and the one before `--retire`, in both directions. It behaved as README.md says.
- Floods of foreign, oversized, stale and early datagrams and of queries, on each port. The other port answered within 10 ms, and memory didn't grow. A search of 250,001 cycles for a retired source, with matches at the edges of its pages.
- 22 idle seconds, 35 under SIGSTOP, SIGTERM during a start, closed standard streams, odd folder names, and saved addresses across 127.0.0.0/8 and on low ports.
