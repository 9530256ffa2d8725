# Reviews

## 2027-01-08, at 5f9dc6d
One small bug, in which setups are refused. I saw no wrong window, average or count, no panic, and no fault in the delays.

### Bug: a setup that looks for blinks only on its lone reference can be accepted
    {"type":"setup","channels":["Cz","M1"],"reference":["M1"],"unchecked":["Cz"],"before":2,"after":2,"retain":20,"conditions":{"tone":1}}
    {"type":"samples","first":0,"rows":[[0,0],[2,3],[4,400],[3,3]]}
    {"type":"marker","sample":2,"condition":"tone"}

**The right answer** is an error for the setup. `blink_channels` defaults to all that are checked, which here is just M1, and NOTES.md says that a setup is refused if it "looks for blinks only on its lone reference". With that default written out, as `"blink_channels":["M1"]`, it is refused.

**The program** says `ready`, accepts the trial with Cz at `[0.500,-0.500,-395.500,0.500]`, averages it, and says `enough`. The 397 µV step on M1, a checked channel, is reported nowhere.

It's small, since every other channel has to be unchecked. README.md is narrower than NOTES.md here: it says that a lone reference "can't be the only one named".

### For the owner to decide
I saw each of these. They follow the written rules, but could hurt a user.
1. **An excluded electrode can still cost trials.** If it reads `NaN`, `null` or over 10 V, its whole block is refused, and a trial that's good on every other channel is `incomplete`.
2. **Blinks can go unseen while `blink` is on.** With Fp1 and Fp2 as both the reference and the blink channels, a 200 µV swing on both cancels there, stays under `drift`, and joins Cz's average upside down. `"blink_channels":[]` is accepted too, and lets a 200 µV swing in.
3. **A negative delay can have every prompt marker missed.** With `before` 2, `after` 2, `retain` 4 and a delay of −3, the setup gets `ready`, and a marker at 6 that's sent right after sample 5 is `missed`. README.md says to add to `retain`, which can't be done for a delay near −1,000,000.
4. **`enough` can come while a channel has no trials.** With Pz excluded throughout, it follows an average with `counts` `[1,0]`. Only `essential` prevents that.
5. **Anyone can fill the server.** 37 tiny sessions from one machine kept the next recorder out, though none of the 37 lost its place.

These are as the owner has already settled them: a `first` that's far too large costs the rest of the session, an average can mix references, and only an `end` with its line feed gets a summary.

### What I tried
All of it was through the built server.
- **A separate model.** 8,000 random sessions, six at a time, got just the model's replies, apart from the wording of errors. They mixed delays up to ±1,000,000, ties, repeats, skips, blocks that go back, excludes and restores, all four checks, odd names, the least `retain`, and sample numbers around 2³² and the last one.
- **Text.** About 65 odd lines, such as escaped and repeated names, delays that would wrap, fields in another order, Latin-1, a byte order mark and NaN. README.md's three sessions replay byte for byte, and examples/oddball.py runs.
- **Connections.** Pauses of 100 s, a line that trickles in, a stall in mid-line, more input after `end` or a refused setup, a full server, a shutdown while busy, and a restart. Readers at 8 KB/s and up got everything. One at 2 KB/s, with 22 MB of replies to come, was reset by the server library's write timeout.
- **Size.** Six shapes at the limits, each with 999,000 markers, peaked at about 270 MB. No load held up a second session by more than 0.1 s.
- **Speed.** 210,000 markers without delays got the same bytes as from the build before delays, and as quickly. Two cases were slow, though far beyond a real recording: 990,000 trials that each overtook 10,000 waiting markers took 24 s, and `end` took 29 s for 10,000 nearly full windows of 990,000 samples.

## 2027-01-08, a second look, at d802f28
One bug, which can lose a session on a server with little memory. I saw no wrong window, average or count. The code hasn't changed since the review above, so its bug and its gaps are still open.

### Bug: a second recorder is admitted without the memory for it, and the first loses its session
Start the server with `STET_MEMORY=400M`, which README.md says is enough. Both recorders use this setup and these samples, given here in Python. After each line, send `status` and wait for it.

    {"type": "setup", "channels": [f"E{i}" for i in range(256)], "reference": [], "before": 400,
     "after": 3500, "retain": 31000, "conditions": {f"c{i}": 1 for i in range(8)}}
    {"type": "samples", "first": first, "rows": [[n % 10] * 256 for n in range(100)]}  # first is 0, 100, … 30900

1. Recorder A sends them, and then a `c0` marker at 1000. It gets its trial and average.
2. Recorder B connects **from another address**, and sends them too. A second loopback address will do.
3. A sends a `c0` marker at 2000.

**The right answer** is a trial and an average for A, and `the server is full` for B if both don't fit. README.md says that the server "admits only as many as could all be that large", and warns of a session being cut off only below 400 MB. If B connects from A's own address, it is refused, and A runs to its summary.

**The program** tells B `ready`, and at step 3 resets A's connection with no answer and no error. A's running averages are gone, and B carries on. The log says `task stopped: Memory`. That happened in three runs of three. If B sends a marker before step 3, it's B that is reset.

With two of the largest sessions, one was also reset at `512M` and at `640M`, but both finished at `768M` and at `1G`. Larger servers admit an extra session too, such as a 38th where README.md says 37.

### For the owner to decide
I saw each of these, and don't count them as bugs.
1. **A loose electrode that only hums can pass every check.** With the default limits, and blinks looked for on Fp1 alone, 280 µV of 60 Hz hum on Cz, from peak to peak, is a `jump` at 250 Hz but is accepted at 2,048 Hz. `jump` is per sample, and README.md doesn't say to lower it at higher rates.
2. **An electrode that's bridged to the reference isn't flat.** With the reference M1, and both Cz and M1 reading 0, 2, 9 and 4, a trial of all zeros is accepted, averaged and counted toward `enough`.
3. **On a full server, a newcomer can take a live session's place.** A recorder with an average was sending a 12 KB line at 100 bytes a second. Newcomers were refused in that line's first minute, but one at about 70 s got `ready`, and the recorder got `the server is full` and was closed. With no newcomer it finished. That's the server library's way with slow callers, but NOTES.md doesn't give it, and test/full.py says that a session never gives up its place.

### What I tried
I read every module, and tried these on the built server.
- **Memory.** Eight of the largest sessions in a row on one 400 MB server, three at once on 2 GB, and large trials that come due in the middle of a 1 MiB block. All finished, and memory didn't grow from one session to the next.
- **Callers.** 45 or more of them, from one address and from many, at six memory limits. Newcomers to a full server while a session rests, stalls in mid-line, or sends pieces that don't end at a line's end.
- **Interruptions.** A shutdown in mid-line and in mid-stream, a server suspended for 70 s, a half-closed connection, a reply owed while the next line is unfinished, a 75 s rest after an overlong line, and a port in use.
- **Numbers.** 300,000 readings in eight spellings, some with 400 digits, were all within 0.501 nanovolts of their exact values. Exponents that could wrap were refused or read as 0, as they should be.
- **JSON.** 65 lines, mostly of the wrong shape, such as quoted numbers, a repeated `type`, lists for objects, missing fields, `null` for a list, and lines at exactly 1 MiB. `"blink_channels":null` is taken as the default, and doesn't turn that check off.
