"""Starts the built server and plays recorders, for the scripts in test/ and slow/."""
import json
import os
import socket
import subprocess
from contextlib import contextmanager

PORT = int(os.environ["PORT"])
READY = {"type": "ready", "trial_size": 2}
FULL = {"type": "error", "message": "the server is full"}

TINY = dict(channels=["Cz"], reference=[], before=1, after=1, retain=2, conditions={"tone": 1})
LARGE = dict(channels=[f"E{i}" for i in range(256)], reference=[], before=400, after=3500,
             retain=31_000, conditions={f"c{i}": 1 for i in range(8)})


@contextmanager
def running_server(memory=None):
    """Runs the server, with a limit such as "400M" if one is given, and expects it to stop cleanly."""
    command = [os.environ["PROGRAM"], "--listen", f"127.0.0.1:{PORT}"]
    environment = {**os.environ, "STET_MEMORY": memory} if memory else os.environ
    with subprocess.Popen(command, stdout=subprocess.PIPE, env=environment) as server:
        try:
            assert server.stdout.readline().startswith(b"listening on")
            yield
        finally:
            server.terminate()
    assert server.returncode == 0


def connect(caller=1):
    """Each caller has a loopback address of its own."""
    source = (f"127.0.0.{caller}", 0)
    return socket.create_connection(("127.0.0.1", PORT), 60, source).makefile("rw")


def tell(stream, kind, **fields):
    print(json.dumps({"type": kind, **fields}), file=stream, flush=True)


def reply(stream):
    return json.loads(stream.readline())


def ask(stream, kind, **fields):
    tell(stream, kind, **fields)
    return reply(stream)


def set_up(stream, setup=TINY):
    return ask(stream, "setup", **setup)


def leave(stream):
    assert ask(stream, "end")["type"] == "summary"
    assert stream.read() == ""


def large_session():
    """Fills the retained samples, and gets one trial."""
    stream = connect()
    assert set_up(stream, LARGE)["type"] == "ready"
    for first in range(0, 31_000, 100):
        tell(stream, "samples", first=first, rows=[[n % 10] * 256 for n in range(100)])
    assert ask(stream, "marker", sample=1000, condition="c0")["type"] == "trial"
    assert reply(stream)["trials"] == 1
    return stream
