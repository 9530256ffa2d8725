#!/usr/bin/env python3
"""Has a large session spend 80 s on one line, while newcomers call a full server.

    PROGRAM=tmp/main PORT=9000 slow/trickle.py
"""
import json
import sys
import time
from pathlib import Path

sys.path.insert(0, str(Path(__file__).parent.parent / "test"))
from harness import FULL, ask, connect, large_session, leave, running_server, set_up


@running_server(memory="400M")
def main():
    recorder = large_session()
    line = json.dumps({"type": "samples", "first": 31_000, "rows": [[0] * 256] * 10}).ljust(7999) + "\n"
    for second in range(80):
        if second in (30, 70):
            assert [set_up(connect(caller)) for caller in (1, 2)] == [FULL, FULL]
        print(line[100 * second:100 * (second + 1)], end="", file=recorder, flush=True)
        time.sleep(1)

    assert ask(recorder, "status")["next_sample"] == 31_010
    leave(recorder)


if __name__ == "__main__":
    main()
