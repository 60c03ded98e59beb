#!/usr/bin/env python3
"""A second server can't have the ports, and the first goes on."""
from harness import PORT, accept, connect, refusal, server

with server(["lid"]):
    refusal(["lid"], exit_code=1)
    accept(connect(PORT), "pending", "lid")
