#!/usr/bin/env python3
"""Runs the built server with 128 controllers that all have long names, and are all pending."""
from harness import PORT, QUERY_PORT, accept, ask, connect, receive, server


def largest_roster():
    names = [f"{place:032}" for place in range(128)]
    clients = {name: connect(PORT) for name in names}
    host = names[-1]
    with server(names):
        for cycle in range(1, 12):
            accept(clients[host], "suspending", host, cycle)
            accept(clients[host], "suspended", host, cycle)
            for name in reversed(names):
                accept(clients[name], "pending", name)
            accept(clients[host], "resumed", host, cycle)
            for name in names:
                assert receive(clients[name]) == f"verdict {name} cycle={cycle} wake={names[0]}\n"

        *lines, last = ask(connect(QUERY_PORT), "history").splitlines()
        assert [line.split()[:3] for line in lines] == [
            [f"cycle={cycle}", f"wake={names[0]}", "sources=" + ",".join(names)]
            for cycle in range(11, 1, -1)
        ]
        assert last == "more before=2"

        for name in names:
            accept(clients[name], "pending", name)
        accept(clients[host], "suspending", host, 12)
        accept(clients[host], "cancelled", host, 12)
        for name in names:
            assert receive(clients[name]) == f"verdict {name} cycle=12 abort=unknown\n"
        status = ask(connect(QUERY_PORT), "status")
        assert status == f"cycle=13 phase=awake pending={','.join(names)}\n"


largest_roster()
