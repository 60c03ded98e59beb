#!/usr/bin/env python3
"""Runs the built server with 128 controllers on the board and 128 retired, all with long names."""
import subprocess

from harness import PORT, QUERY_PORT, accept, ask, connect, quick_folder, receive, refusal, report, server

NAMES = [f"{place:032}" for place in range(256)]
FIRST, SECOND = NAMES[:128], NAMES[128:]


def swap_during_aborts(folder):
    """Makes a run of ten aborts that each last through a swap of the whole board.

    It ends with SECOND on the board and FIRST retired. Returns each controller's socket.
    """
    clients = {name: connect(PORT) for name in NAMES}
    for cycle in range(1, 11):
        with server(FIRST, subprocess.DEVNULL, folder, retire=SECOND):
            for name in FIRST:
                accept(clients[name], "clear", name)
            accept(clients[FIRST[0]], "suspending", FIRST[0], cycle)
            accept(clients[FIRST[0]], "pending", FIRST[0])
            for name in FIRST:
                assert receive(clients[name]) == f"verdict {name} cycle={cycle} abort={FIRST[0]}\n"
            for name in FIRST[1:]:
                accept(clients[name], "pending", name)

        # A verdict that had been sent to one of these would be received in place of its answer.
        with server(SECOND, None, folder, retire=FIRST):
            for name in SECOND:
                accept(clients[name], "pending", name)

    return clients


def aborts_have_256_sources(folder):
    clients, engineer = swap_during_aborts(folder), connect(QUERY_PORT)
    with server(SECOND, None, folder):
        assert report(clients[FIRST[-1]], "pending", FIRST[-1]) == "error unknown-controller\n"
        *newer, more = ask(engineer, f"history source={FIRST[-1]}").splitlines()
        assert more == "more before=4"
        *older, end = ask(engineer, "history before=4").splitlines()
        assert end == "end"
        assert [line.split()[:3] for line in newer + older] == [
            [f"cycle={cycle}", f"abort={FIRST[0]}", "sources=" + ",".join(NAMES)]
            for cycle in range(10, 0, -1)
        ]


def one_too_many(folder):
    swap_during_aborts(folder)
    assert "129" in refusal(SECOND[1:], folder, retire=SECOND[:1], exit_code=2)

    # Bringing one back makes room, and names that were never heard from take none.
    strangers = [f"stranger{number}" for number in range(5000)]
    with server(SECOND[1:] + FIRST[:1], None, folder, retire=SECOND[:1] + strangers):
        accept(connect(PORT), "clear", FIRST[0])
        assert report(connect(PORT), "clear", SECOND[0]) == "error unknown-controller\n"


def all_left_out(folder):
    """Each controller on the board is named, and none of those that are retired."""
    swap_during_aborts(folder)
    reason = refusal(["power"], folder, exit_code=2)
    assert [name for name in NAMES if name in reason] == SECOND, reason


for check in [aborts_have_256_sources, all_left_out, one_too_many]:
    with quick_folder() as folder:
        check(folder)
