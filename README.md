# Wake Reason Arbiter
A UDP server that says why a simulated board woke. Controllers send it their pending interrupts and the host's suspend notices. At each resume it tells them the highest-priority source that was pending, or `unknown`. A source that latches while suspend is being entered aborts the suspend instead, and a host that gives up on entry by itself gets an abort with no source. Engineers can query the history of every cycle.

## Running it
    stet build
    tmp/main --priority power,lid,keypad,radio,timer --port 7400 --query-port 7401

`--priority` lists the controllers, highest priority first, and each is one source. There can be 128, with names of up to 32 letters, digits, `-` or `_`, other than `unknown`. The server prints `ready`, logs aborts and unknown wakes to standard error, and stops on SIGTERM. It listens only on 127.0.0.1, and doesn't check who sent a datagram.

To try it, in bash:

    ask() { (exec 3<>/dev/udp/127.0.0.1/$1; echo "$2" >&3; dd bs=64k count=1 status=none <&3); }
    ask 7400 "suspending power 1 1"   # ok power 1
    ask 7400 "suspended power 2 1"    # ok power 2
    ask 7400 "pending timer 1"        # ok timer 1
    ask 7400 "pending lid 1"          # ok lid 1
    ask 7400 "resumed power 3 1"      # ok power 3 cycle=1 wake=lid
    ask 7401 "history"                # cycle=1 wake=lid sources=lid,timer began=… ended=…, and then end

## What controllers send
A datagram is one line of up to 512 bytes. SEQ is the controller's own sequence number, from 0 to 2^64 - 1, which may skip but never wraps. CYCLE counts the host's attempts to suspend, from 1. Any controller may send a notice, and several may send the same one.

| Datagram | Meaning |
|-|-|
| `pending NAME SEQ` | The controller's source has latched. It's pending until it's cleared or the board resumes from sleep |
| `clear NAME SEQ` | It's no longer pending. Send this at startup too, so that the server knows where to send verdicts |
| `suspending NAME SEQ CYCLE` | The host has started entering suspend |
| `suspended NAME SEQ CYCLE` | It has finished entering it |
| `resumed NAME SEQ CYCLE` | It has resumed |
| `cancelled NAME SEQ CYCLE` | It has left that cycle's suspend entry without sleeping |

Send a datagram again until it gets `ok` or `ignored`, and only then send the next. Otherwise one that's overtaken is lost.

A controller that restarts alone gets back in step by itself: if its first `clear` gets `ignored … last=N`, it sends it again as N + 1, and counts on from there. A restart of the server is a fresh run, with no history and no sequence numbers, and the host counts from cycle 1 again.

A source latches when its report arrives. So a report from suspend entry that's delayed past `suspended` or `cancelled` aborts nothing, and can become a wake reason. To prevent that, have every report answered before the host's next notice is sent. Likewise, a report that overtakes `cancelled` is blamed for the abort.

| Answer | Meaning |
|-|-|
| `ok NAME SEQ` | It was accepted |
| `ignored NAME SEQ last=N` | SEQ isn't newer than N, the last one that was accepted |
| `early NAME SEQ cycle=N phase=PHASE` | The notice skips a step or a cycle, and wasn't accepted |
| `full NAME SEQ` | The history has filled the memory, so no new cycle can begin |
| `error malformed`, `error unknown-controller` | The datagram is wrong. One that's too long, or begins with no known word, gets no answer |

When a cycle is decided, each controller that has had a datagram accepted gets `verdict NAME cycle=N wake=SOURCE`, `… wake=unknown`, `… abort=SOURCE` or `… abort=unknown`, at the address of its latest. That's sent once, but `ok` and `ignored` also end with the verdict when they answer a notice about a decided cycle.

An abort is announced at the first latch. Later ones join it in the history, until the host sends `suspended`, `resumed` or `cancelled` for that cycle, or `suspending` for the next.

If the host cancels before any latch, the cycle ends there as `abort=unknown`, with no sources, and the board is awake. Sources that were pending stay pending. A host that gives up has to say `cancelled`: its `resumed` would get `early`, since it may have overtaken `suspended`.

## What engineers send
These go to the query port.

| Datagram | Answer |
|-|-|
| `status` | `cycle=N phase=PHASE pending=SOURCES`, where PHASE is `awake`, `entering`, `aborting` or `asleep` |
| `history` | A line for each of up to ten cycles, newest first, and then `end` or `more before=N` |

`history` takes any of the filters `kind=wake`, `kind=unknown` or `kind=abort`, `source=NAME` and `before=N`, as in `history kind=abort source=lid`. A cycle's `sources` are all that were pending at its resume, or that latched during its entry, and `source=` matches any of them. `kind=unknown` is for wakes, so an `abort=unknown` is found by `kind=abort`. Follow `more before=N` even after an empty page.

The history is kept in memory, and a restart empties it. Each 100 MB holds about 300,000 cycles, and `STET_MEMORY=2G` sets the limit.

## What's proved
These are proved of every message, from when the owner takes it until it has written the datagrams to send (`Owner.receive` in src/owner.stet):
- A resume from sleep gets exactly one reason. It's the highest-priority source that was pending, or unknown if none was. The cycle's `sources` are exactly those that were pending, in order of priority.
- A `pending` that's accepted during suspend entry is recorded in an abort and leaves its source not pending, so the source can't be a wake reason unless it's reported again. An abort's `sources` are only those whose reports arrived during that cycle's entry.
- A `cancelled` that's accepted during its cycle's entry leaves the board awake, with the same sources pending. If no `pending` was accepted during that entry, the cycle ends then as `abort=unknown`, with no sources, and nothing else gives that verdict. Otherwise the abort and its sources stand.
- A notice of a step that has passed, such as `cancelled` for a cycle that's asleep or over, doesn't change the board or the history.
- For each verdict, one datagram is addressed to each controller that has had a message accepted, at the address of its latest. They all give the verdict that's in the history, and so does every `ok` or `ignored` that answers a notice about that cycle.
- A message whose sequence number isn't newer is answered `ignored`. It doesn't change the board, a sequence number or an address, and nor does a notice that's refused.
- The answer is `ok` just when the message was accepted. A newer report always is, and so is a newer notice of the next step of a cycle that's under way, or one that cancels its entry, however short memory is. `full` only answers a notice that would begin a cycle, and only when the memory check said that there's no room.
- The history has every verdict, once and in order, and a cycle's verdict and times never change.

These are proved of the steps on either side:
- If the priority list is accepted, its names keep their order and are all different. If a controller's datagram is accepted by the parser, the message has the controller, number and meaning that it spells. That valid ones are accepted is only tested.
- The parsers take a datagram as a request, to be accepted or given an error, just when it begins with one of that port's words.
- A search returns just the cycles that match, newest first and at most ten to a page, and following `more before=N` skips none and repeats none. Reading its filters and wording its page are only tested.
- Parsing a datagram, deciding a verdict and searching the history can't panic.

The proofs are about calls that return, so they don't show that the process has the memory to finish one. Whether the memory check leaves enough is only tested. So are the sockets and the mailbox, which carry datagrams to and from the owner, the rest of each answer's words, `status`, logging and the exit codes. The network may still lose a verdict.

That a source has a name in the priority list is checked at run time, whenever a reply is worded. Only a bug could fail that check, and it would stop the server.

The tests compare the rules, and the whole server's datagrams and log, with a plain model, and each abort's blame with what a simulated host really did. They also run several controllers at once on a simulated network that loses, repeats and delays datagrams, and run the built server with the largest roster and until its memory is full.
