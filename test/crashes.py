#!/usr/bin/env python3
"""Kills the built server as it works, and has its disk refuse a write."""
import os
import random
import resource
import socket
import subprocess
import threading

from harness import PORT, QUERY_PORT, accept, ask, connect, receive, server, start

NAMES = ["power", "lid", "keypad", "radio", "timer"]


def deliver(client, verb, name, sequence, cycle=""):
    """Sends a datagram until it gets `ok` or `ignored`."""
    for _ in range(3000):
        client.sendto(f"{verb} {name} {sequence} {cycle}".encode(), ("127.0.0.1", PORT))
        try:
            while True:
                words = receive(client).split()
                assert words[0] in ["ok", "ignored", "verdict"], words
                if words[1:3] == [name, str(sequence)]:
                    return
        except socket.timeout:
            pass
    raise AssertionError("the server never answered")


def twenty_kills():
    client = socket.socket(socket.AF_INET, socket.SOCK_DGRAM)
    client.settimeout(0.02)
    process = start(NAMES, subprocess.PIPE, "kills")

    def restart():
        nonlocal process
        process.kill()
        process.communicate()
        process = start(NAMES, subprocess.PIPE, "kills")

    try:
        for first in range(1, 201, 10):
            killer = threading.Timer(random.uniform(0, 0.005), restart)
            killer.start()
            try:
                for cycle in range(first, first + 10):
                    deliver(client, "suspending", "power", 3 * cycle, cycle)
                    deliver(client, "suspended", "power", 3 * cycle + 1, cycle)
                    deliver(client, "pending", "timer", cycle)
                    deliver(client, "resumed", "power", 3 * cycle + 2, cycle)
            finally:
                killer.join()

        engineer = connect(QUERY_PORT)
        for before in range(201, 1, -10):
            *lines, last = ask(engineer, f"history before={before}").splitlines()
            assert [line.split()[:3] for line in lines] == [
                [f"cycle={cycle}", "wake=timer", "sources=timer"]
                for cycle in range(before - 1, before - 11, -1)
            ]
            assert last == ("end" if before == 11 else f"more before={before - 10}")
        assert ask(engineer, "status") == "cycle=201 phase=awake pending=\n"
    finally:
        process.kill()
        process.communicate()


def refused_write():
    power = connect(PORT)
    with server(NAMES, subprocess.PIPE, "refusal") as process:
        assert ask(power, "suspending power 1 1") == "ok power 1\n"
        assert ask(power, "suspended power 2 1") == "ok power 2\n"
        resource.prlimit(process.pid, resource.RLIMIT_FSIZE, (0, 0))
        power.send(b"resumed power 3 1")
        _, log = process.communicate(timeout=10)
        assert process.returncode == 1 and b"couldn't be saved" in log, (process.returncode, log)

    # Any answer or verdict from before would be received first.
    with server(NAMES, subprocess.DEVNULL, "refusal"):
        assert ask(connect(QUERY_PORT), "status") == "cycle=1 phase=asleep pending=\n"
        assert ask(power, "resumed power 3 0") == "error malformed\n"
        assert ask(power, "resumed power 3 1") == "ok power 3 cycle=1 wake=unknown\n"


def another_address():
    """A verdict reaches a saved address that isn't 127.0.0.1, and comes from the server's port."""
    keypad, power = socket.socket(socket.AF_INET, socket.SOCK_DGRAM), connect(PORT)
    keypad.settimeout(10)
    keypad.bind(("127.0.0.2", 0))
    keypad.connect(("127.0.0.1", PORT))
    with server(NAMES, data="address"):
        accept(keypad, "clear", "keypad")
        accept(power, "suspending", "power", 1)
    with server(NAMES, subprocess.DEVNULL, "address"):
        accept(power, "cancelled", "power", 1)
        assert receive(keypad) == "verdict keypad cycle=1 abort=unknown\n"


def no_folder():
    with server(NAMES):
        accept(connect(PORT), "suspending", "power", 1)
    assert os.listdir() == []


no_folder()
twenty_kills()
refused_write()
another_address()
