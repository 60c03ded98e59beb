#!/usr/bin/env python3
"""Restarts the built server on a run that filled its memory, and on one of 300,000 cycles."""
import pathlib
import subprocess
import time

from harness import (
    PORT, QUERY_PORT, abort_by_lid, accept, ask, connect, fill_history, quick_folder, refusal, server,
)


def contents(folder):
    return {path.name: path.read_bytes() for path in pathlib.Path(folder).iterdir()}


def full_run(folder):
    """The server is killed as soon as it has answered the retry of an abort with `full`."""
    names = ["lid", "timer"]
    lid, timer, engineer = connect(PORT), connect(PORT), connect(QUERY_PORT)
    with server(names, subprocess.DEVNULL, folder, STET_MEMORY="16M") as process:
        cycle = fill_history(lid, abort_by_lid)
        history = ask(engineer, "history")
        process.kill()
        process.wait()

    last = cycle - 1
    with server(names, None, folder, STET_MEMORY="16M"):
        assert ask(engineer, "history") == history
        assert ask(engineer, "status") == f"cycle={cycle} phase=awake pending=\n"
        assert ask(timer, "pending timer 1") == "ok timer 1\n"
        assert ask(timer, f"suspended timer 2 {last}") == f"ok timer 2 cycle={last} abort=lid\n"
        assert ask(engineer, "history") == history

    with server(names, None, folder, STET_MEMORY="100M"):
        assert ask(engineer, "status") == f"cycle={cycle} phase=awake pending=timer\n"
        for step in ["suspending", "suspended", "resumed"]:
            accept(timer, step, "timer", cycle)
        assert [line.split()[:3] for line in ask(engineer, "history").splitlines()[:2]] == [
            [f"cycle={cycle}", "wake=timer", "sources=timer"],
            [f"cycle={last}", "abort=lid", "sources=lid"],
        ]


def long_run(folder):
    lid, engineer = connect(PORT), connect(QUERY_PORT)
    queries = ["status", "history", "history before=150000", "history before=11"]
    with server(["lid"], subprocess.DEVNULL, folder):
        for cycle in range(1, 300_001):
            accept(lid, "suspending", "lid", cycle)
            abort_by_lid(lid, cycle)
        answers = [ask(engineer, query) for query in queries]

    before = contents(folder)
    assert sum(map(len, before.values())) < 150 * 300_000
    for limit in ["16M", "24M", "40M"]:
        assert "memory limit" in refusal(["lid"], folder, exit_code=1, timeout=60, STET_MEMORY=limit)
        assert contents(folder) == before

    started = time.monotonic()
    with server(["timer", "lid"], None, folder):
        assert time.monotonic() - started < 10
        assert [ask(engineer, query) for query in queries] == answers


for check in [full_run, long_run]:
    with quick_folder() as folder:
        check(folder)
