#!/usr/bin/env python3
"""A pretend recorder: oddball.py HOST PORT

A volunteer hears a tone about twice a second, and one in five is a deviant, which draws an 8 uV
response 300 ms later. That's buried in noise and mains hum. The volunteer blinks, an electrode comes
loose for a while, and markers arrive late. Once the server has enough, this draws the averages.
"""
import json
import math
import random
import socket
import sys

RATE = 250  # samples a second
BEFORE, AFTER = 25, 150
BLOCK = 25

random.seed(1)


def bump(seconds, center, width):
    return math.exp(-(((seconds - center) / width) ** 2))


def row(sample, tones, blinks):
    """The readings of Cz, Fp1, M1 and M2, in microvolts."""
    cz = 0
    for at, condition in tones:
        since = (sample - at) / RATE
        cz += -4 * bump(since, 0.1, 0.03) + (condition == "deviant") * 8 * bump(since, 0.3, 0.06)
    eye = sum(250 * bump((sample - at) / RATE, 0, 0.08) for at in blinks)
    hum = 300 * math.sin(2 * math.pi * 60 * sample / RATE)
    readings = [level + hum + random.gauss(0, 4) for level in (900 + cz + eye / 10, eye, 0, -40)]
    if 20 * RATE <= sample < 23 * RATE:
        readings[0] = 0
    return readings


def draw(averages):
    print("\nCz, from -6 to +10 uV (s is standard, D is deviant)")
    for at in range(0, BEFORE + AFTER, 5):
        line = list("|".rjust(25).ljust(65))
        for condition, letter in (("standard", "s"), ("deviant", "D")):
            value = sum(averages[condition][0][at:at + 5]) / 5
            line[min(max(round(24 + 4 * value), 0), 64)] = letter
        print(f"{(at - BEFORE) * 1000 // RATE:5} ms {''.join(line).rstrip()}")


def record(stream):
    averages = {}

    def send(kind, **fields):
        stream.write(json.dumps({"type": kind, **fields}) + "\n")

    def read_until(kind):
        stream.flush()
        while (reply := json.loads(stream.readline()))["type"] != kind:
            if reply["type"] == "error":
                sys.exit(reply["message"])
            elif reply["type"] == "average":
                averages[reply["condition"]] = reply["values"]
            elif reply["type"] != "trial":
                print(*reply.values())
        return reply

    send("setup", channels=["Cz", "Fp1", "M1", "M2"], reference=["M1", "M2"], blink_channels=["Fp1"],
         before=BEFORE, after=AFTER, retain=2 * RATE, conditions={"standard": 100, "deviant": 30})
    read_until("ready")

    tones, blinks, delayed = [], [], []
    first, has_enough = 0, False
    while not has_enough:
        if first % (5 * BLOCK) == 0:
            tone = (first + BEFORE + random.randrange(20), random.choice(["standard"] * 4 + ["deviant"]))
            tones = tones[-2:] + [tone]
            delayed.append((first + random.choices([0, RATE, 3 * RATE], [30, 10, 1])[0], tone))
        if random.random() < 0.01:
            blinks = blinks[-2:] + [first + 3 * BLOCK]

        send("samples", first=first, rows=[row(first + at, tones, blinks) for at in range(BLOCK)])
        for due, (sample, condition) in delayed:
            if due <= first:
                send("marker", sample=sample, condition=condition)
        delayed = [entry for entry in delayed if entry[0] > first]
        first += BLOCK

        # Replies come in order, so a status shows that all of this block's have been read.
        send("status")
        has_enough = read_until("status")["enough"]

    send("end")
    for condition, counts in read_until("summary")["conditions"].items():
        print(condition, counts)
    draw(averages)


if __name__ == "__main__":
    if len(sys.argv) != 3:
        sys.exit(__doc__)
    with socket.create_connection((sys.argv[1], int(sys.argv[2]))) as connection:
        connection.setsockopt(socket.IPPROTO_TCP, socket.TCP_NODELAY, 1)
        record(connection.makefile("rw"))
