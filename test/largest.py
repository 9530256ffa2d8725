#!/usr/bin/env python3
"""Runs the built server on real sockets, with the largest sessions that its quotas allow."""
import json
import socket
import threading
import time
from concurrent.futures import ThreadPoolExecutor

from harness import PORT, running_server

MAX_LINE = 1 << 20
TOP = 10_000_000  # the largest reading, in microvolts
NO_CHECKS = {"flat": None, "jump": None, "blink": None, "drift": None}


def compact(value):
    return json.dumps(value, separators=(",", ":"))


def session(lines):
    """Sends the lines and then an end, and yields each reply meanwhile."""
    with socket.create_connection(("127.0.0.1", PORT), timeout=120) as connection:
        def write():
            with connection.makefile("w") as out:
                for line in lines:
                    out.write(line + "\n")
                out.write('{"type":"end"}\n')

        writer = threading.Thread(target=write, daemon=True)
        writer.start()
        for line in connection.makefile():
            yield json.loads(line)
        writer.join()


def setup(channels, conditions, **fields):
    return compact({
        "type": "setup",
        "channels": [f"E{i}" for i in range(channels)],
        "conditions": {f"c{i}": 1 for i in range(conditions)},
        **fields,
    })


def marker(sample, condition=0):
    return compact({"type": "marker", "sample": sample, "condition": f"c{condition}"})


def change(kind, channel, start):
    return compact({"type": kind, "channel": f"E{channel}", "from": start})


def square_wave(channels, samples):
    """Swings from rail to rail at each sample, with the first channel opposite the others."""
    rows = [compact([-level] + [level] * (channels - 1)) for level in (-TOP, TOP)]
    per_line = (MAX_LINE - 100) // (max(map(len, rows)) + 1)
    for first in range(0, samples, per_line):
        block = ",".join(rows[n % 2] for n in range(first, min(first + per_line, samples)))
        yield f'{{"type":"samples","first":{first},"rows":[{block}]}}'


def fill_every_quota(channels, size, retain):
    """Fills the retained samples, and then sends a late marker for each of eight conditions."""
    def lines():
        yield setup(channels, 8, reference=["E0"], before=1, after=size - 1, retain=retain, **NO_CHECKS)
        yield from square_wave(channels, retain + 2)
        yield marker(2)  # Its window begins one sample too early.
        for condition in range(8):
            yield marker(3, condition)

    expected = [[0] * size] + [[0, 4 * TOP] * (size // 2)] * (channels - 1)
    kinds = []
    for reply in session(lines()):
        kinds.append(reply["type"])
        if reply["type"] in ("trial", "average"):
            assert reply["values"] == expected
    assert kinds == ["ready", "missed"] + ["trial", "average"] * 8 + ["enough", "summary"], kinds


def most_channels():
    fill_every_quota(channels=1000, size=1000, retain=8000)


def most_samples():
    fill_every_quota(channels=8, size=125_000, retain=1_000_000)


def find_last_flat_stretch(channels, reference, row):
    """Times trials of a million values in which every stretch is nearly flat, and the last one is.

    row(n, level) gives the readings at sample n that put the last channel at that level.
    """
    size, per_line = 1_000_000 // channels, 50_000 // channels

    def lines(stretch):
        # The level climbs a nanovolt a sample, until the last, which repeats the one before.
        yield setup(channels, 1, reference=reference, before=1, after=size - 1, retain=size,
                    flat=(stretch - 1) / 1000, flat_samples=stretch)
        for first in range(0, size, per_line):
            rows = [row(n, min(n, size - 2) / 1000) for n in range(first, first + per_line)]
            yield compact({"type": "samples", "first": first, "rows": rows})
        sent.append(time.monotonic())
        yield marker(1)

    for stretch in (2, 1000, size // 2, size):
        sent = []
        answer = list(session(lines(stretch)))[1]
        assert (answer["reason"], answer["channels"]) == ("flat", [f"E{channels - 1}"]), answer
        assert time.monotonic() - sent[0] < 5


def longest_stretches():
    find_last_flat_stretch(channels=1, reference=[], row=lambda n, level: [level])


def longest_bridges():
    """The flat stretch shows only once a lively reference is subtracted."""
    find_last_flat_stretch(channels=2, reference=["E0"],
                           row=lambda n, level: [n % 2 * 1000, n % 2 * 1000 + level])


def most_markers():
    def lines():
        yield setup(1, 256, reference=[], before=1, after=1, retain=2)
        yield '{"type":"samples","first":0,"rows":[[0]]}'
        yield from (marker(2_000_000 - n) for n in range(10_001))
        yield '{"type":"samples","first":1500000,"rows":[[0]]}'
        yield from (marker(n, n % 256) for n in range(990_001))

    errors = []
    for reply in session(lines()):
        if reply["type"] == "error":
            errors.append(reply["message"])
    assert errors == [
        "at most 10000 markers may wait for their samples",
        "a session may have at most 1000000 markers",
    ], errors
    counts = reply["conditions"].values()
    assert sum(count["missed"] for count in counts) == 990_000
    assert sum(count["rejected"] for count in counts) == 10_000


def most_changes():
    """One channel goes out 5,000 times, for a sample each, and there's a marker at every sample."""
    def lines():
        yield setup(2, 1, reference=[], before=1, after=1, retain=100_000, **NO_CHECKS)
        for start in range(10, 100_000, 20):
            yield change("exclude", 1, start)
            yield change("restore", 1, start + 1)
        yield change("exclude", 0, 0)
        yield from square_wave(2, 100_000)
        yield from (marker(n) for n in range(1, 100_000))

    began, errors = time.monotonic(), []
    for reply in session(lines()):
        if reply["type"] == "error":
            errors.append(reply["message"])
        elif reply["type"] == "trial":
            assert (reply["values"][1] is None) == (reply["sample"] % 20 in (10, 11)), reply
    assert errors == ["a session may have at most 10000 excludes and restores"], errors
    assert reply["conditions"]["c0"]["counts"] == [99_999, 89_999], reply
    assert time.monotonic() - began < 100_000 / 2048  # It keeps up with 2,048 Hz.


def most_changes_in_one_trial():
    """All 10,000 fall in the largest trial, and take 499 channels from a reference of 999."""
    def lines():
        yield setup(1000, 1, reference=[f"E{i}" for i in range(1, 1000)], essential=["E0"],
                    before=1, after=999, retain=1000, **NO_CHECKS)
        for n in range(5000):
            yield change("exclude", 501 + n % 499, n // 5)
            yield change("restore", 501 + n % 499, n // 5 + 1)
        yield from square_wave(1000, 1000)
        yield marker(1)

    trial, average = list(session(lines()))[10_001:10_003]
    expected = [[0, -4 * TOP] * 500] + [[0] * 1000] * 500 + [None] * 499
    assert trial["values"] == average["values"] == expected
    assert average["counts"] == [1] * 501 + [0] * 499


def longest_delays():
    """9,999 markers wait a million samples, while later ones are answered ahead of them."""
    far = 1_000_000
    delays = {"c0": far, "c1": -far}

    def reading(n):
        return n * n % 9_999_991

    def lines():
        yield setup(1, 2, reference=[], before=1, after=1, retain=2, delays=delays, **NO_CHECKS)
        yield from (marker(n) for n in range(9999))
        for first in range(0, far + 10_000, 100):
            if first < far:
                yield marker(first + 50 + far, 1)
            rows = [[reading(n)] for n in range(first, first + 100)]
            yield compact({"type": "samples", "first": first, "rows": rows})

    trials = [reply for reply in session(lines()) if reply["type"] == "trial"]
    assert [trial["sample"] for trial in trials] == [*range(far + 50, 2 * far, 100), *range(9999)]
    for trial in trials:
        sound = trial["sample"] + delays[trial["condition"]]
        assert trial["values"] == [[0, reading(sound) - reading(sound - 1)]], trial


def hostile_lines():
    lines = [
        setup(1, 1, reference=[], before=1, after=1, retain=2),
        '{"type":"samples","first":0,"rows":[' + "[]," * 349_000 + "[]]}",
        '{"type":"samples","first":0,"rows":' + "[" * 1_000_000,
        '{"type":"samples","first":0,"rows":[[' + "9" * 1_000_000 + "]]}",
        "x" * (20 * MAX_LINE),
    ]
    kinds = [reply["type"] for reply in session(lines)]
    assert kinds == ["ready"] + ["error"] * 4 + ["summary"], kinds


def many_recorders():
    def record(peak):
        lines = [setup(1, 1, reference=[], before=1, after=1, retain=2)]
        for first in range(0, 400, 2):
            lines.append(marker(first + 1))
            lines.append(compact({"type": "samples", "first": first, "rows": [[0], [peak]]}))
        last = [reply for reply in session(lines) if reply["type"] == "average"][-1]
        assert (last["trials"], last["values"]) == (200, [[0, peak]]), last

    with ThreadPoolExecutor(8) as pool:
        list(pool.map(record, range(1, 41)))


def main():
    with running_server():
        for check in (most_channels, most_samples, longest_stretches, longest_bridges,
                      most_markers, most_changes, most_changes_in_one_trial, longest_delays,
                      hostile_lines, many_recorders):
            began = time.monotonic()
            check()
            print(f"{check.__name__}: {time.monotonic() - began:.1f} s", flush=True)


if __name__ == "__main__":
    main()
