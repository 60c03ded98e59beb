#!/usr/bin/env python3
"""Runs the built server with little memory, until its history is full."""
import subprocess
import tempfile

from harness import PORT, QUERY_PORT, abort_by_lid, accept, ask, connect, fill_history, receive, report, server


def wake_by_lid(lid, cycle):
    accept(lid, "suspended", "lid", cycle)
    accept(lid, "pending", "lid")
    accept(lid, "resumed", "lid", cycle)
    assert receive(lid) == f"verdict lid cycle={cycle} wake=lid\n"


def cancel(lid, cycle):
    accept(lid, "cancelled", "lid", cycle)
    assert receive(lid) == f"verdict lid cycle={cycle} abort=unknown\n"


def full_of_wakes():
    lid, engineer = connect(PORT), connect(QUERY_PORT)
    with server(["lid"], STET_MEMORY="16M"):
        cycle = fill_history(lid, wake_by_lid)
        print("full at cycle", cycle)
        assert ask(engineer, "status") == f"cycle={cycle} phase=awake pending=\n"
        assert ask(engineer, "history").startswith(f"cycle={cycle - 1} wake=lid ")
        assert ask(engineer, "history before=2").startswith("cycle=1 wake=lid ")


def full_during_abort():
    """Memory runs short with a cycle under way. Nobody reads the log, which mustn't hold it up."""
    lid, timer, engineer = connect(PORT), connect(PORT), connect(QUERY_PORT)
    with server(["lid", "timer"], log=subprocess.PIPE, STET_MEMORY="16M"):
        cycle = fill_history(lid, abort_by_lid)
        last = cycle - 1
        assert ask(engineer, "status") == f"cycle={cycle} phase=awake pending=\n"
        assert ask(timer, "pending timer 1") == "ok timer 1\n"
        assert ask(timer, f"cancelled timer 2 {cycle}") == f"early timer 2 cycle={cycle} phase=awake\n"
        assert ask(timer, f"suspending timer 2 {cycle}") == "full timer 2\n"
        assert ask(timer, f"suspended timer 2 {last}") == f"ok timer 2 cycle={last} abort=lid\n"
        assert ask(engineer, "status") == f"cycle={cycle} phase=awake pending=timer\n"
        assert ask(engineer, "history").startswith(f"cycle={last} abort=lid sources=lid ")


def full_of_cancels():
    lid, engineer = connect(PORT), connect(QUERY_PORT)
    with server(["lid"], log=subprocess.DEVNULL, STET_MEMORY="16M"):
        cycle = fill_history(lid, cancel)
        last = cycle - 1
        accept(lid, "cancelled", "lid", last)
        assert report(lid, "cancelled", "lid", cycle).startswith("early lid ")
        assert ask(engineer, "history kind=abort").startswith(f"cycle={last} abort=unknown sources= ")


def full_is_logged():
    """The line follows an abort's for every cycle."""
    lid = connect(PORT)
    with tempfile.TemporaryFile("w+") as log:
        with server(["lid"], log, STET_MEMORY="16M"):
            cycle = fill_history(lid, abort_by_lid)
            for _ in range(3):
                assert report(lid, "suspending", "lid", cycle).startswith("full lid ")

        log.seek(0)
        lines = [line for line in log if "history is full" in line]
        assert len(lines) == 1 and lines[0].endswith(f" cycle={cycle}\n"), lines


full_of_wakes()
full_during_abort()
full_of_cancels()
full_is_logged()
