# Reviews

## 2027-01-08, at 5f9dc6d
One small bug, in which setups are refused. I saw no wrong window, average or count, no panic, and no fault in the delays.

### Bug: a setup that looks for blinks only on its lone reference can be accepted
    {"type":"setup","channels":["Cz","M1"],"reference":["M1"],"unchecked":["Cz"],"before":2,"after":2,"retain":20,"conditions":{"tone":1}}
    {"type":"samples","first":0,"rows":[[0,0],[2,3],[4,400],[3,3]]}
    {"type":"marker","sample":2,"condition":"tone"}

**The right answer** is an error for the setup. `blink_channels` defaults to all that are checked, which here is just M1, and NOTES.md says that a setup is refused if it "looks for blinks only on its lone reference". With that default written out, as `"blink_channels":["M1"]`, it is refused.

**The program** says `ready`, accepts the trial with Cz at `[0.500,-0.500,-395.500,0.500]`, averages it, and says `enough`. The 397 µV step on M1, a checked channel, is reported nowhere.

It's small, since every other channel has to be unchecked. README.md is narrower than NOTES.md here: it says that a lone reference "can't be the only one named".

### For the owner to decide
I saw each of these. They follow the written rules, but could hurt a user.
1. **An excluded electrode can still cost trials.** If it reads `NaN`, `null` or over 10 V, its whole block is refused, and a trial that's good on every other channel is `incomplete`.
2. **Blinks can go unseen while `blink` is on.** With Fp1 and Fp2 as both the reference and the blink channels, a 200 µV swing on both cancels there, stays under `drift`, and joins Cz's average upside down. `"blink_channels":[]` is accepted too, and lets a 200 µV swing in.
3. **A negative delay can have every prompt marker missed.** With `before` 2, `after` 2, `retain` 4 and a delay of −3, the setup gets `ready`, and a marker at 6 that's sent right after sample 5 is `missed`. README.md says to add to `retain`, which can't be done for a delay near −1,000,000.
4. **`enough` can come while a channel has no trials.** With Pz excluded throughout, it follows an average with `counts` `[1,0]`. Only `essential` prevents that.
5. **Anyone can fill the server.** 37 tiny sessions from one machine kept the next recorder out, though none of the 37 lost its place.

These are as the owner has already settled them: a `first` that's far too large costs the rest of the session, an average can mix references, and only an `end` with its line feed gets a summary.

### What I tried
All of it was through the built server.
- **A separate model.** 8,000 random sessions, six at a time, got just the model's replies, apart from the wording of errors. They mixed delays up to ±1,000,000, ties, repeats, skips, blocks that go back, excludes and restores, all four checks, odd names, the least `retain`, and sample numbers around 2³² and the last one.
- **Text.** About 65 odd lines, such as escaped and repeated names, delays that would wrap, fields in another order, Latin-1, a byte order mark and NaN. README.md's three sessions replay byte for byte, and examples/oddball.py runs.
- **Connections.** Pauses of 100 s, a line that trickles in, a stall in mid-line, more input after `end` or a refused setup, a full server, a shutdown while busy, and a restart. Readers at 8 KB/s and up got everything. One at 2 KB/s, with 22 MB of replies to come, was reset by the server library's write timeout.
- **Size.** Six shapes at the limits, each with 999,000 markers, peaked at about 270 MB. No load held up a second session by more than 0.1 s.
- **Speed.** 210,000 markers without delays got the same bytes as from the build before delays, and as quickly. Two cases were slow, though far beyond a real recording: 990,000 trials that each overtook 10,000 waiting markers took 24 s, and `end` took 29 s for 10,000 nearly full windows of 990,000 samples.
