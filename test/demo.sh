#!/bin/sh
# Plays the pretend recorder against the built server.
set -e

"$PROGRAM" --listen "127.0.0.1:$PORT" > server.log &
server=$!
trap 'kill $server' EXIT
for _ in $(seq 100); do
  if grep -q listening server.log; then break; fi
  sleep 0.1
done

python3 "$(dirname "$0")/../examples/oddball.py" 127.0.0.1 "$PORT" > demo.txt
for word in blink jump flat missed enough; do grep -qw "$word" demo.txt; done

# The deviant's response is drawn 6 to 9 uV to the right of the axis, which is at column 34.
grep -Eq '^  280 ms .{48,60}D$' demo.txt
