#!/usr/bin/env python3
"""Runs the built server with the memory for a few sessions, and has more recorders connect."""
import json
import os
import socket
import subprocess
import time
from contextlib import contextmanager

PORT = int(os.environ["PORT"])
READY = {"type": "ready", "trial_size": 2}
FULL = {"type": "error", "message": "the server is full"}

TINY = dict(channels=["Cz"], reference=[], before=1, after=1, retain=2, conditions={"tone": 1})
LARGE = dict(channels=[f"E{i}" for i in range(256)], reference=[], before=400, after=3500,
             retain=31_000, conditions={f"c{i}": 1 for i in range(8)})


@contextmanager
def server_with(memory):
    command = [os.environ["PROGRAM"], "--listen", f"127.0.0.1:{PORT}"]
    environment = {**os.environ, "STET_MEMORY": memory}
    with subprocess.Popen(command, stdout=subprocess.PIPE, env=environment) as server:
        try:
            assert server.stdout.readline().startswith(b"listening on")
            yield
        finally:
            server.terminate()
    assert server.returncode == 0


def connect(caller=1):
    """Each caller has a loopback address of its own."""
    source = (f"127.0.0.{caller}", 0)
    return socket.create_connection(("127.0.0.1", PORT), 60, source).makefile("rw")


def tell(stream, kind, **fields):
    print(json.dumps({"type": kind, **fields}), file=stream, flush=True)


def reply(stream):
    return json.loads(stream.readline())


def ask(stream, kind, **fields):
    tell(stream, kind, **fields)
    return reply(stream)


def set_up(stream, setup=TINY):
    return ask(stream, "setup", **setup)


def leave(stream):
    assert ask(stream, "end")["type"] == "summary"
    assert stream.read() == ""


@server_with("2G")
def crowd():
    resting = [connect(), connect()]
    assert [set_up(stream) for stream in resting] == [READY, READY]

    # A connection that has sent nothing for 5 s gives up its place to a recorder.
    stranger = connect()
    time.sleep(7)
    resting.append(connect())
    assert set_up(resting[-1]) == READY
    assert [json.loads(line)["type"] for line in stranger] == ["error"]

    # A session never does, though two of these have been silent for longer.
    assert set_up(connect()) == FULL
    assert [ask(stream, "status")["type"] for stream in resting] == ["status"] * 3

    leave(resting[0])
    assert set_up(connect()) == READY


def large_session():
    """Fills the retained samples, and gets one trial."""
    stream = connect()
    assert set_up(stream, LARGE)["type"] == "ready"
    for first in range(0, 31_000, 100):
        tell(stream, "samples", first=first, rows=[[n % 10] * 256 for n in range(100)])
    assert ask(stream, "marker", sample=1000, condition="c0")["type"] == "trial"
    assert reply(stream)["trials"] == 1
    return stream


@server_with("400M")
def second_large_session():
    first = large_session()
    assert set_up(connect(2), LARGE) == FULL
    assert ask(first, "marker", sample=2000, condition="c0")["type"] == "trial"
    assert reply(first)["trials"] == 2

    leave(first)
    assert set_up(connect(2), LARGE)["type"] == "ready"


def has_places_for(callers):
    """They all get a place, nobody else does, and one that leaves frees just one."""
    def is_full():
        return all(set_up(connect(caller)) == FULL for caller in (1, 100, 101, 102))

    sessions = []
    for caller in callers:
        sessions.append(connect(caller))
        assert set_up(sessions[-1]) == READY
    assert is_full()

    leave(sessions.pop())
    sessions.append(connect(200))
    assert set_up(sessions[-1]) == READY
    assert is_full()
    assert all(ask(stream, "status")["type"] == "status" for stream in sessions)


def places_go_by_memory_alone():
    sizes = {"400M": 1, "512M": 1, "640M": 1, "1279M": 1, "1280M": 2, "2G": 3}
    for memory, places in sizes.items():
        for callers in ([1, 1, 1], [1, 2, 2], [1, 2, 3]):
            print(f"{memory}, called by {callers[:places]}", flush=True)
            with server_with(memory):
                has_places_for(callers[:places])


def main():
    crowd()
    places_go_by_memory_alone()
    second_large_session()


if __name__ == "__main__":
    main()
