#!/usr/bin/env python3
"""Runs the built server with the memory for three sessions, and has more recorders connect."""
import json
import os
import socket
import subprocess
import time

PORT = int(os.environ["PORT"])
READY = {"type": "ready", "trial_size": 2}
FULL = {"type": "error", "message": "the server is full"}


def connect():
    return socket.create_connection(("127.0.0.1", PORT), timeout=60).makefile("rw")


def ask(stream, kind, **fields):
    print(json.dumps({"type": kind, **fields}), file=stream, flush=True)
    return json.loads(stream.readline())


def set_up(stream):
    return ask(stream, "setup", channels=["Cz"], reference=[], before=1, after=1, retain=2,
               conditions={"tone": 1})


def crowd():
    resting = [connect(), connect()]
    assert [set_up(stream) for stream in resting] == [READY, READY]

    # A connection that has sent nothing for 5 s gives up its place to a recorder.
    stranger = connect()
    time.sleep(7)
    resting.append(connect())
    assert set_up(resting[-1]) == READY
    assert [json.loads(line)["type"] for line in stranger] == ["error"]

    # A session never does, though two of these have been silent for longer.
    assert set_up(connect()) == FULL
    assert [ask(stream, "status")["type"] for stream in resting] == ["status"] * 3

    assert ask(resting[0], "end")["type"] == "summary"
    assert resting[0].read() == ""
    assert set_up(connect()) == READY


def main():
    command = [os.environ["PROGRAM"], "--listen", f"127.0.0.1:{PORT}"]
    environment = {**os.environ, "STET_MEMORY": "2G"}
    with subprocess.Popen(command, stdout=subprocess.PIPE, env=environment) as server:
        try:
            assert server.stdout.readline().startswith(b"listening on")
            crowd()
        finally:
            server.terminate()
    assert server.returncode == 0


if __name__ == "__main__":
    main()
