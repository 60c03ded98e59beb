# Wake Reason Arbiter
A UDP server that says why a simulated board woke. Controllers send it their pending interrupts and the host's suspend notices. At each resume it tells them the highest-priority source that was pending, or `unknown`. A source that latches while suspend is being entered aborts the suspend instead, and a host that gives up on entry by itself gets an abort with no source. Engineers can query the history of every cycle.

## Running it
    stet build
    tmp/main --priority power,lid,keypad,radio,timer --port 7400 --query-port 7401 --data soak

`--priority` lists the controllers, highest priority first, and each is one source. There can be 128, with names of up to 32 letters, digits, `-` or `_`, other than `unknown`. The server prints `ready`, logs aborts and unknown wakes to standard error, and stops on SIGTERM, with exit code 0. The code is 2 for a bad option, and 1 for any other failure. It listens only on 127.0.0.1, and doesn't check who sent a datagram. `--data` is optional, and [keeps the run on disk](#keeping-the-run). With it, `--retire` [takes controllers out of the run](#retiring-a-controller). If an option is given twice, even with the same value, the server names it and exits with 2.

To try it, in bash:

    ask() { (exec 3<>/dev/udp/127.0.0.1/$1; echo "$2" >&3; dd bs=64k count=1 status=none <&3); }
    ask 7400 "suspending power 1 1"   # ok power 1
    ask 7400 "suspended power 2 1"    # ok power 2
    ask 7400 "pending timer 1"        # ok timer 1
    ask 7400 "pending lid 1"          # ok lid 1
    ask 7400 "resumed power 3 1"      # ok power 3 cycle=1 wake=lid
    ask 7401 "history"                # cycle=1 wake=lid sources=lid,timer began=… ended=…, and then end

## What controllers send
A datagram is one line of up to 512 bytes. SEQ is the controller's own sequence number, from 0 to 2^64 - 1, which may skip but never wraps. CYCLE counts the host's attempts to suspend, from 1. Any controller may send a notice, and several may send the same one.

| Datagram | Meaning |
|-|-|
| `pending NAME SEQ` | The controller's source has latched. It's pending until it's cleared or the board resumes from sleep |
| `clear NAME SEQ` | It's no longer pending. Send this at startup too, so that the server knows where to send verdicts |
| `suspending NAME SEQ CYCLE` | The host has started entering suspend |
| `suspended NAME SEQ CYCLE` | It has finished entering it |
| `resumed NAME SEQ CYCLE` | It has resumed |
| `cancelled NAME SEQ CYCLE` | It has left that cycle's suspend entry without sleeping |

Send a datagram again until it gets `ok` or `ignored`, and only then send the next. Otherwise one that's overtaken is lost.

A controller that restarts alone gets back in step by itself: if its first `clear` gets `ignored … last=N`, it sends it again as N + 1, and counts on from there. Without `--data`, a restart of the server is a fresh run, with no history and no sequence numbers, and the host counts from cycle 1 again.

A source latches when its report arrives. So a report from suspend entry that's delayed past `suspended` or `cancelled` aborts nothing, and can become a wake reason. To prevent that, have every report answered before the host's next notice is sent. Likewise, a report that overtakes `cancelled` is blamed for the abort.

| Answer | Meaning |
|-|-|
| `ok NAME SEQ` | It was accepted |
| `ignored NAME SEQ last=N` | SEQ isn't newer than N, the last one that was accepted |
| `early NAME SEQ cycle=N phase=PHASE` | The notice skips a step or a cycle, and wasn't accepted |
| `full NAME SEQ` | The history has filled the memory, so no new cycle can begin |
| `error malformed`, `error unknown-controller` | The datagram is wrong, or its controller is retired. One that's too long, or begins with no known word, gets no answer |

When a cycle is decided, each controller that has had a datagram accepted, and isn't retired, gets `verdict NAME cycle=N wake=SOURCE`, `… wake=unknown`, `… abort=SOURCE` or `… abort=unknown`, at the address of its latest. That's sent once, but `ok` and `ignored` also end with the verdict when they answer a notice about a decided cycle.

An abort is announced at the first latch. Later ones join it in the history, until the host sends `suspended`, `resumed` or `cancelled` for that cycle, or `suspending` for the next. That `suspending` ends the abort even if it gets `full`. The board is then awake, so later reports are pending. No other refused notice changes anything.

If the host cancels before any latch, the cycle ends there as `abort=unknown`, with no sources, and the board is awake. Sources that were pending stay pending. A host that gives up has to say `cancelled`: its `resumed` would get `early`, since it may have overtaken `suspended`.

## What engineers send
These go to the query port.

| Datagram | Answer |
|-|-|
| `status` | `cycle=N phase=PHASE pending=SOURCES`, where PHASE is `awake`, `entering`, `aborting` or `asleep` |
| `history` | A line for each of up to ten cycles, newest first, and then `end` or `more before=N` |

`history` takes any of the filters `kind=wake`, `kind=unknown` or `kind=abort`, `source=NAME` and `before=N`, as in `history kind=abort source=lid`. A cycle's `sources` are all that were pending at its resume, or that latched during its entry, and `source=` matches any of them. `kind=unknown` is for wakes, so an `abort=unknown` is found by `kind=abort`. Follow `more before=N` even after an empty page.

The whole history is kept in memory, with or without `--data`. Each 100 MB holds about 300,000 cycles, and `STET_MEMORY=2G` sets the limit. Once it's reached, recording stops. The first `full` after each start logs `warn: history is full cycle=N` to standard error, where N is the cycle that was refused. Later ones log nothing, and `status` doesn't show it.

## Keeping the run
With `--data DIR`, each accepted message is synced to disk before it's answered, so the disk sets the pace. So is the end of an abort by a notice that gets `full`. After SIGTERM, a kill or a power cut, a start on the same DIR has the same history, cycle, phase, pending sources, sequence numbers and addresses by the time it prints `ready`. A cycle that was under way goes on, and no verdict is sent or logged again. A message that wasn't answered was kept whole or not at all, so send it again. Without the option, the server writes no files.

**To begin a fresh run,** name a folder that's missing or empty. It may have `lost+found`, and whatever a first start left when it crashed. Anything else gets the start refused, such as `run.sh` or a compressed run's `run.0.gz`, though a run that's already there may have other files beside it. To reuse the name, stop the server and move or remove the whole folder. The host then counts from cycle 1.

**`--priority` may change** between starts. Names may be added or reordered, and the new order applies to `status` and every later resume. Decided cycles read as before. A name may be left out only if it has never had a datagram accepted in this run, or if it's retired. Otherwise the server names every such controller in full, and exits with 2.

**A cycle takes about 65 bytes of disk,** and one more for each source, so 300,000 take about 20 MB, and are ready in under a second. Recent messages take more until they're compacted, so the folder can reach twice that size, or 4 MB more if that's larger. A compaction and a start each make a copy, so allow 300 bytes a cycle, four more for each source, and 10 MB. Answers wait during a compaction, for about 0.1 s at 300,000 cycles.

**The server says why and exits with 1** if:
- DIR can't be used, another server is using it, or it has other files but no run.
- The run doesn't fit in the memory limit. One that went on until `full` opens under the same limit.
- The run is damaged. A last write that a crash cut short is dropped instead, and any remains of it are put in `run.torn`. A file that has lost its end looks the same, so copy the folder only while the server is stopped, and copy all of it.
- A message can't be saved, as on a full disk. It gets no answer, and no verdict is sent. Make room, and start the server again.

A start that's refused doesn't print `ready`, and leaves the run as it was.

## Retiring a controller
To go on with a run after unplugging a part, stop the server, and move the part's name from `--priority` to `--retire`, which takes a list such as `radio,keypad`:

    tmp/main --priority power,lid,keypad,timer --retire radio --port 7400 --query-port 7401 --data soak

Its source stops being pending, its datagrams get `error unknown-controller`, and it's sent no verdicts. A cycle that's under way goes on. The history stays as it was, and `history source=radio` still finds the radio's cycles. Once `ready` is printed, the run remembers who's retired, so later starts needn't repeat the option, but may. A name that the run has never heard from has no effect.

**To bring it back,** name it in `--priority` again, and not in `--retire`:

    tmp/main --priority power,lid,keypad,radio,timer --port 7400 --query-port 7401 --data soak

Its source isn't pending. It has the sequence number and address that it had before, so if it counts from the start again, it gets back in step like any controller that restarts alone. Leaving it out after that needs `--retire` again.

**The server says why and exits with 2** if `--retire` comes without `--data`, is empty, repeats a name, has one that no controller could have, or shares one with `--priority`. So does a start that would leave more than 128 controllers retired. A start that's refused retires nobody and brings nobody back. The one exception is a disk that fails to save the change and then won't let it be removed either, so after a disk error, start again with the lists that you want.

A build from before `--retire` may refuse a run in which a controller has been retired, as damaged. It leaves the run as it is.

## Limits
- A host that counts from cycle 1 again on a kept run gets the old verdicts with `ok`, and those cycles aren't recorded. Give it a fresh run, or have it go on from the cycle that `status` shows.
- After sequence number 2^64 - 1, a controller can't be heard again in that run, even if it's retired and brought back.
- The log can lack a line, so engineers should count from `history`. Lines are dropped if standard error isn't read in time, and a crash can come between saving a cycle and logging it.
- `--data soak/.` is refused as an invalid path. `soak` and `soak/` work.

## What's proved
One task, the *owner*, holds the run and takes each controller's message in turn. These are proved of every message, from when the owner takes it until it has worded the datagrams to send (`Owner.receive` in src/owner.stet):
- A resume from sleep gets exactly one reason. It's the highest-priority source that was pending, or unknown if none was. The cycle's `sources` are exactly those that were pending, in order of priority.
- A `pending` that's accepted during suspend entry is recorded in an abort and leaves its source not pending, so the source can't be a wake reason unless it's reported again.
- However short memory is, an abort's `sources` are only those whose reports arrived during that cycle's entry. The entry is over once a notice of a later step or cycle is accepted or gets `full`.
- A `cancelled` that's accepted during its cycle's entry leaves the board awake, with the same sources pending. If no `pending` was accepted during that entry, the cycle ends then as `abort=unknown`, with no sources, and nothing else gives that verdict. Otherwise the abort and its sources stand.
- A notice of a step that has passed, such as `cancelled` for a cycle that's asleep or over, doesn't change the board or the history.
- For each verdict, one datagram is addressed to each controller that has had a message accepted and isn't retired, and to no other, at the address of its latest. They all give the verdict that's in the history, and so does every `ok` or `ignored` that answers a notice about that cycle.
- A message whose sequence number isn't newer is answered `ignored`. It doesn't change the board, a sequence number or an address, and nor does a notice that's `early`. One that gets `full` leaves the board awake, with the same history, pending sources, sequence numbers and addresses.
- The answer is `ok` just when the message was accepted. A newer report always is, and so is a newer notice of the next step of a cycle that's under way, or one that cancels its entry, however short memory is. `full` only answers a notice that would begin a cycle, and only when the memory check said that there's no room.
- The history has every verdict, once and in order, and a cycle's verdict and times never change.

That a run survives a restart is only tested as a whole. These steps of it are proved:
- While the owner has a `--data` folder, an accepted message gets no answer, verdict or log line until its changes have been saved. Stet's write-ahead log does the syncing. A `full` that ends an abort isn't answered until the phase and the pending sources have been saved, and it saves nothing else. Any other message that isn't accepted saves nothing.
- An accepted message's changes are complete. Added to a run that was up to date, they give exactly the board and history that the message left, and change that controller's number and address and no other's.
- The owner starts with exactly the history, phase, pending sources, sequence numbers and addresses that it's handed, and the rules above hold from there.
- When a saved record is converted to a new `--priority`, it names the same controllers in the same order, and nothing else in it changes.

These are proved of retiring:
- A retired controller is never pending. No cycle comes to name it as its reason or among its `sources`, and the parser accepts no datagram of its. That the owner is only handed messages from controllers on the board is checked on every message.
- The step that retires controllers only stops them from being pending. Every other source is pending just if it was, and the phase, history, sequence numbers and addresses stay the same. So it is when an earlier retirement is read back.
- The controllers on the board are those of `--priority`, whatever was saved.

The rest of keeping a run and retiring is only tested:
- that `--data` gives the owner its folder, and that the owner is handed the run as it was read;
- reading the records back in order, converting each from the list that it was saved under, and dropping a write that was cut short;
- compaction, which rewrites the whole run on disk while the server works;
- reading `--retire`, finding who has been left out, and remembering who's retired;
- each refusal to start, that queries write nothing, and that the server stops when a save fails.

These are proved of reading what's sent, and of searching the history:
- If the priority list is accepted, its names keep their order and are all different. If a controller's datagram is accepted by the parser, the message has the controller, number and meaning that it spells. That valid ones are accepted is only tested.
- The parsers take a datagram as a request, to be accepted or given an error, just when it begins with one of that port's words.
- A search returns just the cycles that match, newest first and at most ten to a page, and following `more before=N` skips none and repeats none. Reading its filters, wording its page and ending one that wouldn't fit in a datagram are only tested.
- Parsing a datagram, deciding a verdict and searching the history can't panic.

The proofs are about calls that return, so they don't show that the process has the memory to finish one. Whether the memory check leaves enough is only tested. So are the sockets, the mailbox and the owner's loop, which carry each datagram in and out, the rest of each answer's words, `status`, logging, including `history is full`, and the exit codes. The network may still lose a verdict.

That each source in a reply has a name is checked at run time. Only a bug could fail that check, and it would stop the server.

The tests compare the rules, and the whole server's datagrams and log, with a plain model as memory runs short and comes back, and each abort's blame with what a simulated host really did. They also run several controllers at once on a simulated network that loses, repeats and delays datagrams, and run the built server with the largest roster and until its memory is full. With `--data`, they compare the server with the model through power cuts, changes of priority and retirements, inject crashes and disk faults from the first start on, kill the built server as it works, and restart it on a full run, on 300,000 cycles, and with 128 controllers on the board and 128 retired.
