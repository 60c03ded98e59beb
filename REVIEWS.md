# Reviews

## 2027-01-07, of commit 69c5361
One bug was found, in refusing a folder. No wrong verdict or panic was seen.

### Bug: a fresh run begins in a folder that has other files, if their names begin with `run.`
**Input.** Either of these, and then a start with `--priority power,lid,keypad,radio,timer --data soak`:
1. Run 20 cycles in `soak`, stop, and compress it with `gzip soak/*`. That leaves `run.0.gz`, `run.1.gz` and `run.begun.gz`. Renaming each file to `NAME.bak` does the same.
2. `mkdir soak; touch soak/run.sh`. So do `run.log` with `run.py`, and `run.2`.

**The right answer** is to say why and exit with 1, without `ready`, and leave the folder alone, as it does for `notes.txt`. README.md, NOTES.md and the last ticket all say that a folder with other files but no run is refused. The only exception that they give is `lost+found`.

**What it did.** It printed `ready` and began a fresh run there, with only the line on standard error that every first start gives. In the first case, `status` gave `cycle=1 phase=awake pending=`, `history` was empty, and the host's `suspending` for cycle 21 got `early`. The old files weren't changed, but `gunzip` then refused to put them back, since the new run had their names.

### Gaps for the owner to decide
Each was seen, and README.md or NOTES.md allows it. Unless it says otherwise, each begins on a fresh run.
1. **A file that has lost its end loses answered cycles, and the start goes on.** With `run.0` of a 20-cycle run cut to 4,096 bytes, `status` gave cycle 11, and standard error spoke only of 97 bytes. Cut to 64 bytes, which is the end of a record, it gave cycle 1 and no warning at all. That's hard to square with NOTES.md's "a damaged run is never taken for a fresh one". A cut within the compacted part is refused. Should a cleanly stopped run know its own length?
2. **Order of arrival decides between an abort and a wake.** `suspending power 1 1`, `suspended power 2 1`, a delayed `pending lid 1` from entry, and `resumed power 3 1` give `wake=lid`, though SPEC.md says that such a source is never a wake reason. A report that overtakes `suspending` does the same, and one that overtakes `cancelled` is blamed for the abort. Is it enough that senders have to wait for each answer?
3. **A host that sleeps despite an abort passes its wake source on to the next cycle.** After `suspending`, `pending lid`, `suspended`, `pending timer` and `resumed` for cycle 1, timer is still pending. Cycle 2, with no reports, is `wake=timer`, so a spurious wake isn't logged as unknown. Should that `resumed` clear what's pending?
4. **A host that counts from 1 again, on a run that's kept, gets old verdicts with `ok`.** After cycle 1 was `wake=lid`, a second cycle 1 with newer sequence numbers and `pending timer` got `ok power 6 cycle=1 wake=lid`. That wake isn't recorded or logged, and timer stays pending. Should a notice that's far behind be told so?
5. **One datagram can shut a controller out for the rest of the run.** After `clear lid 18446744073709551615`, from any local sender, every message of lid's is `ignored`, and there's no N + 1 to get back in step with. Restarting, retiring it and bringing it back don't help. Should bringing a controller back forget its number?

### What was tried, on the built server
- 1,000 starts and 26,000 messages against a separately written model, with changes of priority, retiring, bringing back, refused starts, kills and compactions. Every answer, verdict, `status` and page of history agreed.
- Odd datagrams and queries: empty, 512 and 513 bytes, signs, NUL, bad UTF-8, and the ends of each number's range.
- 128 controllers reporting at once through a kill, 60 SIGTERMs under load with no verdict or log line lost, a controller whose socket had closed, and an unread standard error.
- Runs that went on until `full`, under limits from 16M to 100M and with 1 to 127 sources a cycle. Each opened again three times. The folder kept to README.md's sizes over 12 restarts.
- Folders reached by links and `..`, shared by two servers, and moved or removed while in use. Files that were missing, cut short or had a flipped bit. Retiring when the disk refused the write, or a port was taken.
