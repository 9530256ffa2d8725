#!/usr/bin/env python3
"""Runs the built server with the memory for a few sessions, and has more recorders connect."""
import json
import time

from harness import FULL, LARGE, READY, ask, connect, large_session, leave, reply, running_server, set_up


@running_server(memory="2G")
def crowd():
    resting = [connect(), connect()]
    assert [set_up(stream) for stream in resting] == [READY, READY]

    # A connection that has sent nothing for 5 s gives up its place to a recorder.
    stranger = connect()
    time.sleep(7)
    resting.append(connect())
    assert set_up(resting[-1]) == READY
    assert [json.loads(line)["type"] for line in stranger] == ["error"]

    # A session never does, though two of these have been silent for longer.
    assert set_up(connect()) == FULL
    assert [ask(stream, "status")["type"] for stream in resting] == ["status"] * 3

    leave(resting[0])
    assert set_up(connect()) == READY


@running_server(memory="400M")
def second_large_session():
    first = large_session()
    assert set_up(connect(2), LARGE) == FULL
    assert ask(first, "marker", sample=2000, condition="c0")["type"] == "trial"
    assert reply(first)["trials"] == 2

    leave(first)
    assert set_up(connect(2), LARGE)["type"] == "ready"


def has_places_for(callers):
    """They all get a place, nobody else does, and one that leaves frees just one."""
    def is_full():
        return all(set_up(connect(caller)) == FULL for caller in (1, 100, 101, 102))

    sessions = []
    for caller in callers:
        sessions.append(connect(caller))
        assert set_up(sessions[-1]) == READY
    assert is_full()

    leave(sessions.pop())
    sessions.append(connect(200))
    assert set_up(sessions[-1]) == READY
    assert is_full()
    assert all(ask(stream, "status")["type"] == "status" for stream in sessions)


def places_go_by_memory_alone():
    sizes = {"400M": 1, "512M": 1, "640M": 1, "1279M": 1, "1280M": 2, "2G": 3}
    for memory, places in sizes.items():
        for callers in ([1, 1, 1], [1, 2, 2], [1, 2, 3]):
            print(f"{memory}, called by {callers[:places]}", flush=True)
            with running_server(memory):
                has_places_for(callers[:places])


def main():
    crowd()
    places_go_by_memory_alone()
    second_large_session()


if __name__ == "__main__":
    main()
