"""Starts the built server and talks to it, for the scripts beside this file."""
import contextlib
import itertools
import os
import socket
import subprocess
import tempfile

PORT = int(os.environ["PORT"])
QUERY_PORT = PORT + 1
sequence = itertools.count(1)


def command(names, data=None, retire=()):
    ports = ["--port", str(PORT), "--query-port", str(QUERY_PORT)]
    folder = ["--data", data] if data else []
    retiring = ["--retire", ",".join(retire)] if retire else []
    return [os.environ["PROGRAM"], "--priority", ",".join(names), *ports, *folder, *retiring]


@contextlib.contextmanager
def server(names, log=None, data=None, retire=(), **env):
    process = subprocess.Popen(
        command(names, data, retire), stdout=subprocess.PIPE, stderr=log, env={**os.environ, **env}
    )
    try:
        assert process.stdout.readline() == b"ready\n"
        yield process
        if process.returncode is None:  # It's set only if the test itself has waited for the exit.
            process.terminate()
            assert process.wait(10) == 0
    finally:
        process.kill()


def connect(port):
    client = socket.socket(socket.AF_INET, socket.SOCK_DGRAM)
    client.settimeout(10)
    client.connect(("127.0.0.1", port))
    return client


def receive(client):
    return client.recv(65536).decode()


def ask(client, text):
    client.send(text.encode())
    return receive(client)


def report(client, verb, name, cycle=""):
    return ask(client, f"{verb} {name} {next(sequence)} {cycle}")


def accept(client, verb, name, cycle=""):
    answer = report(client, verb, name, cycle)
    assert answer.startswith(f"ok {name} "), answer


def quick_folder():
    """Long runs are kept in memory where that's possible, since each message waits for a sync."""
    return tempfile.TemporaryDirectory(dir="/dev/shm" if os.access("/dev/shm", os.W_OK) else ".")
