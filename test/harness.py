"""Starts the built server and talks to it, for the scripts beside this file."""
import contextlib
import itertools
import os
import socket
import subprocess
import tempfile

PORT = int(os.environ["PORT"])
QUERY_PORT = PORT + 1
sequence = itertools.count(1)


def command(names, data=None, retire=()):
    ports = ["--port", str(PORT), "--query-port", str(QUERY_PORT)]
    folder = ["--data", data] if data else []
    retiring = ["--retire", ",".join(retire)] if retire else []
    return [os.environ["PROGRAM"], "--priority", ",".join(names), *ports, *folder, *retiring]


def start(names, log=None, data=None, retire=(), **env):
    """Returns a server that's ready, which the caller has to stop."""
    process = subprocess.Popen(
        command(names, data, retire), stdout=subprocess.PIPE, stderr=log, env={**os.environ, **env}
    )
    if process.stdout.readline() != b"ready\n":
        process.kill()
        raise AssertionError(f"the server didn't start: {process.communicate()}")
    return process


@contextlib.contextmanager
def server(names, log=None, data=None, retire=(), **env):
    process = start(names, log, data, retire, **env)
    try:
        yield process
        if process.returncode is None:  # It's set only if the test itself has waited for the exit.
            process.terminate()
            assert process.wait(10) == 0
    finally:
        process.kill()


def refusal(names, data=None, retire=(), *, exit_code, timeout=10, **env):
    """Expects a start to be refused with that code, and returns its standard error."""
    result = subprocess.run(
        command(names, data, retire), capture_output=True, text=True, timeout=timeout, env={**os.environ, **env}
    )
    assert (result.returncode, result.stdout) == (exit_code, ""), result
    return result.stderr


def connect(port):
    client = socket.socket(socket.AF_INET, socket.SOCK_DGRAM)
    client.settimeout(10)
    client.connect(("127.0.0.1", port))
    return client


def receive(client):
    return client.recv(65536).decode()


def ask(client, text):
    client.send(text.encode())
    return receive(client)


def report(client, verb, name, cycle=""):
    return ask(client, f"{verb} {name} {next(sequence)} {cycle}")


def accept(client, verb, name, cycle=""):
    answer = report(client, verb, name, cycle)
    assert answer.startswith(f"ok {name} "), answer


def abort_by_lid(lid, cycle):
    accept(lid, "pending", "lid")
    assert receive(lid) == f"verdict lid cycle={cycle} abort=lid\n"


def fill_history(lid, finish_cycle):
    """Has the lid begin cycles, each ended by `finish_cycle`, and returns the one that gets `full`."""
    for cycle in range(1, 1_000_000):
        answer = report(lid, "suspending", "lid", cycle)
        if not answer.startswith("ok "):
            break
        finish_cycle(lid, cycle)

    assert answer.startswith("full lid ") and cycle > 10_000, (answer, cycle)
    return cycle


def quick_folder():
    """Long runs are kept in memory where that's possible, since each message waits for a sync."""
    return tempfile.TemporaryDirectory(dir="/dev/shm" if os.access("/dev/shm", os.W_OK) else ".")
