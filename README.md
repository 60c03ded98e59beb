# Wake Reason Arbiter
This is a UDP server that tells a firmware team why a simulated board woke. The board's controllers, such as a timer, a radio or a lid sensor, send it their pending interrupts, and say when the host suspends and resumes. At each resume, the server tells them the highest-priority source that was pending, or `unknown` if none was.

A source that latches while the host is still entering suspend aborts the suspend instead. A host that gives up on entry by itself gets an abort with no source. Each attempt to suspend is a *cycle*, and its wake reason or abort is its *verdict*. Engineers can query the history of every cycle to chase spurious wakes.

## Trying it
Paste this into bash, in the project's folder. It builds the server, starts it in the background, takes the board through one cycle and stops the server. Nothing is saved, so it gives the same answers each time, apart from the times.

    stet build
    tmp/main --priority power,lid,keypad,radio,timer --port 7400 --query-port 7401 &
    server=$!
    sleep 1                           # ready

    ask() { (exec 3<>/dev/udp/127.0.0.1/$1; echo "$2" >&3; dd bs=64k count=1 status=none <&3); }
    ask 7400 "suspending power 1 1"   # ok power 1
    ask 7400 "suspended power 2 1"    # ok power 2
    ask 7400 "pending timer 1"        # ok timer 1
    ask 7400 "pending lid 1"          # ok lid 1
    ask 7400 "resumed power 3 1"      # ok power 3 cycle=1 wake=lid
    ask 7401 "history"                # cycle=1 wake=lid sources=lid,timer began=… ended=…, and then end

    kill $server; wait $server

The timer and the lid both latched while the board was asleep. The lid is the reason, since it comes first in `--priority`.

## Options
| Option | Meaning |
|-|-|
| `--priority NAMES` | The controllers, highest priority first. Each is one source. There can be 128, with names of up to 32 letters, digits, `-` or `_`, other than `unknown` |
| `--port N` | The port that [controllers send to](#what-controllers-send) |
| `--query-port N` | Another port, that [engineers send to](#what-engineers-send) |
| `--data DIR` | An optional folder that [keeps the run](#keeping-the-run), so that a restart carries on |
| `--retire NAMES` | With `--data`, controllers to [take out of the run](#retiring-a-controller) |

The server prints `ready`, logs aborts and unknown wakes to standard error, and runs until it gets SIGTERM. It listens only on 127.0.0.1, and doesn't check who sent a datagram. It exits with 0 after SIGTERM, with 2 for a bad option, and with 1 for any other failure. An option that's given twice is a bad one, even with the same value, and the server names it.

## What controllers send
A datagram is one line of up to 512 bytes. SEQ is the controller's own sequence number, from 0 to 2^64 - 1, which may skip but never wraps. CYCLE counts the host's attempts to suspend, from 1. Any controller may send a notice, and several may send the same one.

| Datagram | Meaning |
|-|-|
| `pending NAME SEQ` | The controller's source has latched. It's pending until it's cleared or the board resumes from sleep |
| `clear NAME SEQ` | It's no longer pending. Send this at startup too, so that the server knows where to send verdicts |
| `suspending NAME SEQ CYCLE` | The host has started entering suspend |
| `suspended NAME SEQ CYCLE` | It has finished entering it |
| `resumed NAME SEQ CYCLE` | It has resumed |
| `cancelled NAME SEQ CYCLE` | It has left that cycle's suspend entry without sleeping |

Send a datagram again until it gets `ok` or `ignored`, and only then send the next. Otherwise one that's overtaken is lost.

A controller that restarts alone gets back in step by itself: if its first `clear` gets `ignored … last=N`, it sends it again as N + 1, and counts on from there. Without `--data`, a restart of the server is a fresh run, with no history and no sequence numbers, and the host counts from cycle 1 again.

A source latches when its report arrives. So a report from suspend entry that's delayed past `suspended` or `cancelled` aborts nothing, and can become a wake reason. To prevent that, have every report answered before the host's next notice is sent. Likewise, a report that overtakes `cancelled` is blamed for the abort.

| Answer | Meaning |
|-|-|
| `ok NAME SEQ` | It was accepted |
| `ignored NAME SEQ last=N` | SEQ isn't newer than N, the last one that was accepted |
| `early NAME SEQ cycle=N phase=PHASE` | The notice skips a step or a cycle, and wasn't accepted |
| `full NAME SEQ` | The history has filled the memory, so no new cycle can begin |
| `error malformed`, `error unknown-controller` | The datagram is wrong, or its controller is retired. One that's too long, or begins with no known word, gets no answer |

When a cycle is decided, each controller that has had a datagram accepted, and isn't retired, gets `verdict NAME cycle=N wake=SOURCE`, `… wake=unknown`, `… abort=SOURCE` or `… abort=unknown`, at the address of its latest. That's sent once, but `ok` and `ignored` also end with the verdict when they answer a notice about a decided cycle.

An abort is announced at the first latch. Later ones join it in the history, until the host sends `suspended`, `resumed` or `cancelled` for that cycle, or `suspending` for the next. That `suspending` ends the abort even if it gets `full`. The board is then awake, so later reports are pending. No other refused notice changes anything.

If the host cancels before any latch, the cycle ends there as `abort=unknown`, with no sources, and the board is awake. Sources that were pending stay pending. A host that gives up has to say `cancelled`: its `resumed` would get `early`, since it may have overtaken `suspended`.

## What engineers send
These go to the query port.

| Datagram | Answer |
|-|-|
| `status` | `cycle=N phase=PHASE pending=SOURCES`, where PHASE is `awake`, `entering`, `aborting` or `asleep` |
| `history` | A line for each of up to ten cycles, newest first, and then `end` or `more before=N` |

`history` takes any of the filters `kind=wake`, `kind=unknown` or `kind=abort`, `source=NAME` and `before=N`, as in `history kind=abort source=lid`. A cycle's `sources` are all that were pending at its resume, or that latched during its entry, and `source=` matches any of them. `kind=unknown` is for wakes, so an `abort=unknown` is found by `kind=abort`. Follow `more before=N` even after an empty page.

The whole history is kept in memory, with or without `--data`. Each 100 MB holds about 300,000 cycles, and `STET_MEMORY=2G` sets the limit. Once it's reached, recording stops. The first `full` after each start logs `warn: history is full cycle=N` to standard error, where N is the cycle that was refused. Later ones log nothing, and `status` doesn't show it.

## Keeping the run
A *run* is the history, the board's state and what's known of each controller. This keeps it in the folder `soak`. The server holds the terminal, so send to it from another one. The run remembers its sequence numbers, so the example's messages get `ignored` the second time, until you begin a fresh run.

    tmp/main --priority power,lid,keypad,radio,timer --port 7400 --query-port 7401 --data soak

With `--data DIR`, each accepted message is synced to disk before it's answered, so the disk sets the pace. So is the end of an abort by a notice that gets `full`. After SIGTERM, a kill or a power cut, a start on the same DIR has the same history, cycle, phase, pending sources, sequence numbers and addresses by the time it prints `ready`. A cycle that was under way goes on, and no verdict is sent or logged again. A message that wasn't answered was kept whole or not at all, so send it again. Without the option, the server writes no files.

**To begin a fresh run,** name a folder that's missing or empty. It may have `lost+found`, and whatever a first start left when it crashed. Anything else gets the start refused, such as `run.sh` or a compressed run's `run.0.gz`, though a run that's already there may have other files beside it. To reuse the name, stop the server and move or remove the whole folder. The host then counts from cycle 1.

**`--priority` may change** between starts. Names may be added or reordered, and the new order applies to `status` and every later resume. Decided cycles read as before. A name may be left out only if it has never had a datagram accepted in this run, or if it's retired. Otherwise the server names every such controller in full, and exits with 2.

**A cycle takes about 65 bytes of disk,** and one more for each source, so 300,000 take about 20 MB, and are ready in under a second. Recent messages take more until they're compacted, so the folder can reach twice that size, or 4 MB more if that's larger. A compaction and a start each make a copy, so allow 300 bytes a cycle, four more for each source, and 10 MB. Answers wait during a compaction, for about 0.1 s at 300,000 cycles.

**The server says why and exits with 1** if:
- DIR can't be used, another server is using it, or it has other files but no run.
- The run doesn't fit in the memory limit. One that went on until `full` opens under the same limit.
- The run is damaged. A last write that a crash cut short is dropped instead, and any remains of it are put in `run.torn`. A file that has lost its end looks the same, so copy the folder only while the server is stopped, and copy all of it.
- A message can't be saved, as on a full disk. It gets no answer, and no verdict is sent. Make room, and start the server again.

A start that's refused doesn't print `ready`, and leaves the run as it was.

## Retiring a controller
To go on with a run after unplugging a part, stop the server, and move the part's name from `--priority` to `--retire`, which takes a list such as `radio,keypad`:

    tmp/main --priority power,lid,keypad,timer --retire radio --port 7400 --query-port 7401 --data soak

Its source stops being pending, its datagrams get `error unknown-controller`, and it's sent no verdicts. A cycle that's under way goes on. The history stays as it was, and `history source=radio` still finds the radio's cycles. Once `ready` is printed, the run remembers who's retired, so later starts needn't repeat the option, but may. A name that the run has never heard from has no effect.

**To bring it back,** name it in `--priority` again, and not in `--retire`:

    tmp/main --priority power,lid,keypad,radio,timer --port 7400 --query-port 7401 --data soak

Its source isn't pending. It has the sequence number and address that it had before, so if it counts from the start again, it gets back in step like any controller that restarts alone. Leaving it out after that needs `--retire` again.

**The server says why and exits with 2** if `--retire` comes without `--data`, is empty, repeats a name, has one that no controller could have, or shares one with `--priority`. So does a start that would leave more than 128 controllers retired. A start that's refused retires nobody and brings nobody back. The one exception is a disk that fails to save the change and then won't let it be removed either, so after a disk error, start again with the lists that you want.

A build from before `--retire` may refuse a run in which a controller has been retired, as damaged. It leaves the run as it is.

## Limits
- A host that counts from cycle 1 again on a kept run gets the old verdicts with `ok`, and those cycles aren't recorded. Give it a fresh run, or have it go on from the cycle that `status` shows.
- After sequence number 2^64 - 1, a controller can't be heard again in that run, even if it's retired and brought back.
- The log can lack a line, so engineers should count from `history`. Lines are dropped if standard error isn't read in time, and a crash can come between saving a cycle and logging it.
- `--data soak/.` is refused as an invalid path. `soak` and `soak/` work.

## What's proved
`stet prove` proves these for every input. The first two groups follow a message from when it has been parsed until its datagrams have been worded, and hold however short memory is.

**Verdicts**
- A resume from sleep gets exactly one reason: the highest-priority source that was pending, or unknown if none was. Its `sources` are exactly those that were pending, in order of priority.
- An abort's `sources` are exactly those whose `pending` was accepted during that cycle's entry, which ends once a notice of a later step or cycle is accepted or gets `full`. Such a source can't be a wake reason unless it's reported again.
- `abort=unknown` is given just when the host cancels an entry before any latch. Cancelling an entry leaves the board awake, with the same sources pending.
- The history has every verdict, once and in order, and a verdict and its times never change.
- Each verdict is addressed once to each controller that has had a message accepted and isn't retired, at its latest address, and to no other. An `ok` or `ignored` about that cycle gives the same verdict.

**Answers**
- The answer is `ok` just when the message was accepted. A newer report always is, and so is a newer notice that continues or cancels the cycle under way.
- A message that isn't newer gets `ignored`, and changes nothing. An `early` notice changes nothing either, and one of a step that has passed leaves the board and the history alone.
- `full` only answers a notice that would begin a cycle, when the memory check found no room. It ends any abort, and changes nothing else in the run.

**Keeping a run and retiring**
- While the server has a folder, an accepted message isn't answered, announced or logged until all that it changed has been saved by Stet's write-ahead log. A `full` that ends an abort is saved first too, and no other refusal saves anything.
- Once a run has been read and handed over, the server carries on from exactly that state. Converting a saved record to a new `--priority` keeps the controllers that it names, and their order.
- A retired controller is never pending, no cycle comes to name it, and no datagram of its is accepted. Retiring it changes nothing else in the run.

**Parsing and searching**
- The controllers on the board are those of `--priority`, in that order, whatever was saved.
- A datagram that's accepted has the controller, number and meaning that it spells. A parser passes over a datagram just when it doesn't begin with one of that port's words.
- A search finds just the cycles that match, newest first and at most ten to a page. Following its pages skips none and repeats none.
- Parsing a datagram, deciding a verdict and searching can't panic.

## What's only tested
- **Restarts.** That a run survives one is only tested as a whole. So are opening the folder, reading it back, choosing the list to convert each record from, dropping a write that was cut short, handing the folder and its run to the server, and compaction.
- **Starts and stops.** This covers each refusal to start, reading `--retire`, finding who's left out, remembering who's retired, stopping when a save fails, and the exit codes.
- **Delivery.** This covers the sockets and the loop that carry each datagram in and out, and that every valid datagram is parsed. The network may still lose a verdict.
- **Queries and words.** This covers `status`, reading filters, wording a page and fitting it in a datagram, that queries write nothing, the rest of each answer's words, and the log.
- **Memory.** The proofs don't show that the memory check leaves enough to finish a message.

Two things are checked at run time instead: that a parsed message is from a controller on the board, and that each source in a reply has a name. Only a bug could fail them, and it would stop the server.

`stet test --scripts` compares the server with a plain model, through memory shortages, power cuts and retirements. It runs several controllers at once on a simulated network that loses, repeats and delays datagrams, and injects crashes and disk faults. It also runs the built server with the most controllers, with 300,000 cycles and until its memory is full, and kills it as it works.
