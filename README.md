# Wake Reason Arbiter
A UDP server that says why a simulated board woke. Controllers send it their pending interrupts and the host's suspend notices. At each resume it tells them the highest-priority source that was pending, or `unknown`. A source that latches while suspend is being entered aborts the suspend instead. Engineers can query the history of every cycle.

## Running it
    stet build
    tmp/main --priority power,lid,keypad,radio,timer --port 7400 --query-port 7401

`--priority` lists the controllers, highest priority first, and each is one source. There can be 128, with names of up to 32 letters, digits, `-` or `_`, other than `unknown`. The server prints `ready`, logs aborts and unknown wakes to standard error, and stops on SIGTERM. It listens only on 127.0.0.1, and doesn't check who sent a datagram.

To try it, in bash:

    ask() { (exec 3<>/dev/udp/127.0.0.1/$1; echo "$2" >&3; dd bs=64k count=1 status=none <&3); }
    ask 7400 "suspending power 1 1"   # ok power 1
    ask 7400 "suspended power 2 1"    # ok power 2
    ask 7400 "pending timer 1"        # ok timer 1
    ask 7400 "pending lid 1"          # ok lid 1
    ask 7400 "resumed power 3 1"      # ok power 3 cycle=1 wake=lid
    ask 7401 "history"                # cycle=1 wake=lid sources=lid,timer began=… ended=…, and then end

## What controllers send
A datagram is one line of up to 512 bytes. SEQ is the controller's own sequence number, from 0 to 2^64 - 1, which may skip but never wraps. CYCLE counts the host's attempts to suspend, from 1. Any controller may send a notice, and several may send the same one.

| Datagram | Meaning |
|-|-|
| `pending NAME SEQ` | The controller's source has latched. It's pending until it's cleared or the board resumes |
| `clear NAME SEQ` | It's no longer pending. Send this at startup too, so that the server knows where to send verdicts |
| `suspending NAME SEQ CYCLE` | The host has started entering suspend |
| `suspended NAME SEQ CYCLE` | It has finished entering it |
| `resumed NAME SEQ CYCLE` | It has resumed |

Send a datagram again until it gets `ok` or `ignored`, and only then send the next. Otherwise one that's overtaken is lost.

| Answer | Meaning |
|-|-|
| `ok NAME SEQ` | It was accepted |
| `ignored NAME SEQ last=N` | SEQ isn't newer than N, the last one that was accepted |
| `early NAME SEQ cycle=N phase=PHASE` | The notice skips a step or a cycle, and wasn't accepted |
| `full NAME SEQ` | The history has filled the memory, so no new cycle can begin |
| `error malformed`, `error unknown-controller` | The datagram is wrong. One that's too long, or begins with no known word, gets no answer |

When a cycle is decided, each controller that has had a datagram accepted gets `verdict NAME cycle=N wake=SOURCE`, `… wake=unknown` or `… abort=SOURCE`, at the address of its latest. That's sent once, but `ok` and `ignored` also end with the verdict when they answer a notice about a decided cycle.

An abort is announced at the first latch. Later ones join it in the history, until the host sends `suspended` or `resumed` for that cycle, or `suspending` for the next.

## What engineers send
These go to the query port.

| Datagram | Answer |
|-|-|
| `status` | `cycle=N phase=PHASE pending=SOURCES`, where PHASE is `awake`, `entering`, `aborting` or `asleep` |
| `history` | A line for each of up to ten cycles, newest first, and then `end` or `more before=N` |

`history` takes any of the filters `kind=wake`, `kind=unknown` or `kind=abort`, `source=NAME` and `before=N`, as in `history kind=abort source=lid`. A cycle's `sources` are all that were pending at its resume, or that latched during its entry, and `source=` matches any of them. Follow `more before=N` even after an empty page.

The history is kept in memory, and a restart empties it. Each 100 MB holds about 300,000 cycles, and `STET_MEMORY=2G` sets the limit.

## What's proved
These are proved of the code that decides (src/board.stet and src/arbiter.stet), which also can't panic:
- A resume from sleep gets exactly one reason. It's the highest-priority source that was pending, or unknown if none was.
- A latch during suspend entry is recorded in an abort and leaves its source not pending, so the source can't be a wake reason unless it latches again.
- A message whose sequence number isn't newer changes neither the board nor any sequence number. A newer report is always accepted.
- The history has every verdict, once and in order, and a verdict never changes.

The rest is only tested: reading datagrams and the priority list, passing each accepted message to the board, wording and addressing the replies, searching the history, logging, and running short of memory. The tests compare the rules with a plain model, run several controllers at once on a simulated network that loses, repeats and delays datagrams, and run the built server at its largest sizes.
