# Brain Wave Trial Cutter

A TCP server for researchers who play sounds to a volunteer, and record the brain's response with electrodes on the scalp.

The response to one sound is only a few microvolts, and is buried in the rest of the brain's activity. So the sound is played many times, the same stretch of the recording is cut out around each one, and the stretches are averaged. The response is alike each time and remains, while the rest cancels out. A single blink or loose electrode is large enough to spoil that average, so stretches that have one must be kept out of it. This server does all of that while the recording goes on, and says when there's enough to stop.

These are the words that the rest of this page uses:
- The **recorder** is the program that connects to the server and streams the recording. One connection is one **session**.
- A **channel** is one electrode, and a **sample** is a reading of every channel at one moment. Samples are numbered.
- A **marker** gives the sample at which a sound was played. It may arrive late.
- A **condition** is a kind of sound, such as a common tone or a rare one. Each marker names one, and each condition has its own average.
- A **trial** is the stretch that's cut around one marker's sound, and its **window** is the samples that it covers.
- The **reference** is the channels whose mean is subtracted from every channel, to remove the noise that they share. It's often the mastoids, which are behind the ears.
- A channel's **baseline** is its mean just before the sound. A trial is **leveled** by subtracting that too, so that all trials start from zero.

The server answers each marker with its trial and the new average, or with the reason why there's no trial, such as a blink, a jump, a drift or a flat channel. An electrode that fails can be set aside, and brought back, without ending the session. Each condition can allow for a delay between its marker and its sound.

## A first session
Build the server and start it, from the top of this project. It runs until you press Ctrl-C.

```sh
stet build
tmp/main --listen 127.0.0.1:9000
```

In another terminal, play the recorder. This uses bash to connect, and sends a setup for the channels Cz and M1, four samples, a marker for a tone at sample 2, and the end of the session.

```sh
bash -c 'exec 3<>/dev/tcp/127.0.0.1/9000; cat >&3; cat <&3' <<'EOF'
{"type":"setup","channels":["Cz","M1"],"reference":["M1"],"before":2,"after":2,"retain":6,"conditions":{"tone":1}}
{"type":"samples","first":0,"rows":[[10,1],[13,2],[20,1],[15,2]]}
{"type":"marker","sample":2,"condition":"tone"}
{"type":"end"}
EOF
```

It prints the server's replies:

```json
{"type":"ready","trial_size":4}
{"type":"trial","sample":2,"condition":"tone","values":[[-1.000,1.000,9.000,3.000],[0.000,0.000,0.000,0.000]]}
{"type":"average","condition":"tone","trials":1,"values":[[-1.000,1.000,9.000,3.000],[0.000,0.000,0.000,0.000]]}
{"type":"enough"}
{"type":"summary","next_sample":4,"waiting":0,"enough":true,"conditions":{"tone":{"wanted":1,"accepted":1,"rejected":0,"missed":0}}}
```

Cz less the reference M1 is 9, 11, 19 and 13 microvolts. The two samples before the tone give it a baseline of 10, so its trial is −1, 1, 9 and 3. The setup asked for one trial, so that's enough.

For a session of a realistic size, run this. It plays a recorder and a blinking volunteer, and draws the averages.

```sh
python3 examples/oddball.py 127.0.0.1 9000
```

There's no sign-in or encryption, so listen only on a network that you trust.

## The protocol
Each message is a JSON object on a line of its own, and voltages are in microvolts. Here `>` is the recorder and `<` is the server:

    > {"type":"setup","channels":["Cz","M1"],"reference":["M1"],"before":2,"after":2,"retain":6,"conditions":{"tone":1}}
    < {"type":"ready","trial_size":4}
    > {"type":"samples","first":0,"rows":[[10,1],[13,2],[20,1],[15,2]]}
    > {"type":"marker","sample":2,"condition":"tone"}
    < {"type":"trial","sample":2,"condition":"tone","values":[[-1.000,1.000,9.000,3.000],[0.000,0.000,0.000,0.000]]}
    < {"type":"average","condition":"tone","trials":1,"values":[[-1.000,1.000,9.000,3.000],[0.000,0.000,0.000,0.000]]}
    < {"type":"enough"}
    > {"type":"marker","sample":5,"condition":"tone"}
    > {"type":"samples","first":4,"rows":[[14,1],[90,2],[91,1],[92,2]]}
    < {"type":"rejected","sample":5,"condition":"tone","reason":"jump","channels":["Cz"]}
    > {"type":"marker","sample":3,"condition":"tone"}
    < {"type":"missed","sample":3,"condition":"tone"}
    > {"type":"end"}
    < {"type":"summary","next_sample":8,"waiting":0,"enough":true,"conditions":{"tone":{"wanted":1,"accepted":1,"rejected":1,"missed":1}}}

Keep reading while you send, since the server waits for a recorder that doesn't take its replies.

### What the recorder sends
**`setup`** comes first. Lengths are counted in samples, so the server needs no sampling rate.

| Field | Meaning |
|-|-|
| `channels` | The channels' names, in the order of each row |
| `reference` | The channels whose mean is subtracted from every channel. Name one, both mastoids, or every scalp channel for a common average. `[]` subtracts nothing |
| `before`, `after` | A marker at sample n, whose condition has the delay d, gets the window from n + d − `before` to n + d + `after` − 1, so position `before` of a trial is the sample of its sound. Each channel's mean over the first `before` is subtracted from it. Both are at least 1 |
| `retain` | How many of the latest samples are kept, at least `before` + `after`. A marker is in time if its sound is at most `retain` − `before` samples behind the next sample to come |
| `conditions` | Each condition's name, and how many accepted trials are enough |
| `delays` (`{}`) | For any of the conditions, the number of samples from a marker to its sound: a whole number from −1,000,000 to 1,000,000. One that isn't named has 0. A `null`, or a name that's unknown or repeated, refuses the setup |
| `flat` (0.5) | A channel is flat if, anywhere in the window, it has `flat_samples` readings in a row whose highest and lowest differ by less than this. That's judged before the reference is subtracted. A channel that isn't in `reference` is judged afterward too, which catches an electrode that's bridged to the reference |
| `flat_samples` (half the trial) | A whole number from 2 to the trial size, even if `flat` is off, and never `null`. The default is half the trial size, rounded up, but at least 20, or the whole trial if that's shorter |
| `jump` (50) | A channel jumps if two neighboring samples of the trial differ by more than this |
| `blink` (150) | A channel shows a blink if its highest and lowest values in the trial differ by more than this |
| `drift` (300) | Any checked channel, blink channel or not, drifts if its highest and lowest values in the trial differ by more than this, once the reference is subtracted |
| `unchecked` (`[]`) | Channels that no check looks at, such as an electrode that's known to be bad, or the amplifier's own reference, which reads zero. They're still cut and averaged. Leave a bad one out of `reference` too, or its faults reach every channel. For one that fails during a session, use `exclude` |
| `blink_channels` (all that are checked) | Where to look for blinks, once the reference is subtracted. A lone reference is all zeros by then, so while `blink` is on, a setup is refused unless it has some other blink channel, named or by default. `null` here means the default |
| `essential` (`[]`) | The channels that the study can't do without. A trial that leaves one out is rejected |

The fields with a default in brackets may be left out. Setting `flat`, `jump`, `blink` or `drift` to `null` turns off that check alone. So to let through a swing of over 300, change `drift` as well as `blink`. With `flat_samples` at the trial size, a channel is flat only if its whole window is.

**`samples`** has a row for each sample from number `first` on, with a reading for each channel. If the recorder loses samples, it skips their numbers, since a reading has to be a finite number. It may skip any distance, but can't go back. So **after a `first` that's far too large, the recorder needs a new session**: its real samples are refused from then on, and their markers are missed.

**`marker`** gives a stimulus's sample number and condition. Markers may come in any order, before or after their samples.

**`exclude`** and **`restore`** set a `channel` aside and bring it back (see "When an electrode fails").

**`status`** asks for the counts so far. **`end`** gets an answer for each marker that still waits, and the same counts as a `summary`, and closes the connection.

### What the server sends
| Type | When |
|-|-|
| `trial` | A trial is accepted. `values` has a list of samples for each channel, or `null` for one that's left out |
| `average` | After each `trial`, with its condition's new average |
| `rejected` | `reason` is `incomplete` if a sample of the window never came. Next it's `excluded` if too little remains, and `channels` has all that the trial leaves out. Otherwise it's the first of `flat`, `jump`, `blink` and `drift` that applies, and `channels` has every channel that shows it |
| `missed` | A marker came when its window began before the retained samples |
| `excluded`, `restored` | An `exclude` or a `restore` was taken, even if it changed nothing. The fields are the same |
| `enough` | Once, when every condition has the trials that it wants |
| `error` | A message was refused, and changed nothing. `message` says why. The session goes on, unless this was its first line, or the server is full, is shutting down or has waited too long |

### What the checks let through
- **Mains hum.** Nothing filters it out, and `jump` is per sample, so lower `jump` at higher sampling rates. With blinks looked for on Fp1 alone, 280 microvolts of 60 Hz hum on Cz, from peak to peak, is a `jump` at 1,000 samples a second, but is accepted at 2,048. There it takes a `jump` of about 24 to be as strict.
- **A blink that the reference sees too.** A blink cancels on any channel where the reference sees it as strongly, so keep the reference away from the eyes. With Fp1 and Fp2 as both the reference and the blink channels, a slow swing of 200 on both is accepted, and joins Cz's average upside down.

### When a sound lags its marker
Here a word is heard 3 samples after its marker, and a tone at once:

    > {"type":"setup","channels":["Cz"],"reference":[],"before":2,"after":2,"retain":20,"conditions":{"tone":1,"word":1},"delays":{"word":3}}
    < {"type":"ready","trial_size":4}
    > {"type":"marker","sample":2,"condition":"word"}
    > {"type":"marker","sample":3,"condition":"tone"}
    > {"type":"samples","first":0,"rows":[[0],[2],[5],[3],[1],[7],[4]]}
    < {"type":"trial","sample":3,"condition":"tone","values":[[-1.500,1.500,-0.500,-2.500]]}
    < {"type":"average","condition":"tone","trials":1,"values":[[-1.500,1.500,-0.500,-2.500]]}
    < {"type":"trial","sample":2,"condition":"word","values":[[1.000,-1.000,5.000,2.000]]}
    < {"type":"average","condition":"word","trials":1,"values":[[1.000,-1.000,5.000,2.000]]}
    < {"type":"enough"}

The word's window is samples 3 to 6, but its answer still has the `sample` that the recorder sent. The tone is answered first because its window ends first, at sample 4. Markers that come due at the same row, skip or `end` are answered in the order of their `sample`, and then of their arrival.

For a trigger that marks a sound after it has begun, give a negative delay, and add as many samples to `retain`. The setup doesn't check that, and a marker whose window is no longer retained is missed. The `from` of an `exclude` or a `restore` is a sample of the recording, and no delay moves it.

### When an electrode fails
Here Pz dies at sample 4, and is mended by sample 12:

    > {"type":"setup","channels":["Cz","Pz"],"reference":[],"before":2,"after":2,"retain":20,"conditions":{"tone":2}}
    < {"type":"ready","trial_size":4}
    > {"type":"samples","first":4,"rows":[[0,7],[2,7],[9,7],[7,7],[0,7],[2,7],[7,7],[5,7]]}
    > {"type":"marker","sample":6,"condition":"tone"}
    < {"type":"rejected","sample":6,"condition":"tone","reason":"flat","channels":["Pz"]}
    > {"type":"exclude","channel":"Pz","from":4}
    < {"type":"excluded","channel":"Pz","from":4}
    > {"type":"marker","sample":10,"condition":"tone"}
    < {"type":"trial","sample":10,"condition":"tone","values":[[-1.000,1.000,6.000,4.000],null]}
    < {"type":"average","condition":"tone","trials":1,"counts":[1,0],"values":[[-1.000,1.000,6.000,4.000],null]}
    > {"type":"restore","channel":"Pz","from":12}
    < {"type":"restored","channel":"Pz","from":12}
    > {"type":"samples","first":12,"rows":[[0,0],[2,4],[3,4],[1,2]]}
    > {"type":"marker","sample":14,"condition":"tone"}
    < {"type":"trial","sample":14,"condition":"tone","values":[[-1.000,1.000,2.000,0.000],[-2.000,2.000,2.000,0.000]]}
    < {"type":"average","condition":"tone","trials":2,"counts":[2,1],"values":[[-1.000,1.000,4.000,2.000],[-2.000,2.000,2.000,0.000]]}
    < {"type":"enough"}

Each message says that the channel is excluded, or isn't, at every sample from `from` on, whatever earlier messages said about those samples. `from` may be past or future, and at first nothing is excluded. Rows still need a valid reading for every channel, so **send 0 for an excluded electrode that has no valid reading**.

A trial *leaves out* each channel that's excluded at any sample of its window, going by the messages taken before it's answered. Answers already given stand, and so does their part in the averages. No check looks at a left-out channel, and the reference is the mean of the reference channels that remain.

**One average can therefore mix trials with different references.** Leaving out one channel of a common average changes the reference of all the others, and their own `counts` don't show it. To rule that out, name every reference channel in `essential`, so that such trials are rejected.

Too little remains, and the trial is rejected as `excluded`, if it leaves out any of these:
- an essential channel
- every channel
- half or more of a reference that isn't empty, since one mastoid isn't the same reference as two
- a blink channel, when `blink` is on and no blink channel remains, not counting a lone reference

Each channel is averaged over the condition's accepted trials that kept it, and is `null` if there are none. `trials`, `accepted` and `enough` count all accepted trials. Just when some channel has fewer, the `average` has `counts`, with a number for each channel in the setup's order, and so does that condition in `status` and `summary`. So `enough` can come while a channel has no trials, unless that channel is in `essential`.

### Limits
| | At most |
|-|-|
| A line | 1 MiB |
| A reading or a check's limit | 10 V |
| Channels, conditions, and bytes in a name | 1,024, 256 and 64 |
| `retain` | 1,000,000 |
| Channels × trial size | 1,000,000 |
| Channels × `retain`, and channels × trial size × conditions | 8,000,000 each |
| Markers in a session, and those waiting for samples | 1,000,000 and 10,000 |
| Excludes and restores in a session, together | 10,000 |

The largest session needs about 270 MB, and the server admits only as many as could all be that large (one with 400 MB, three with 2 GB and 37 with 24 GiB), whichever addresses they call from. Any more are told `the server is full`, and no session is closed to make room. But it always admits one, so give it at least 400 MB, or a large session may be cut off without an error. It runs on one core, where a minute of 256 channels at 2,048 Hz, with a trial each second, took 3 s.

## What's proved, and what's tested
These are the promises that matter most, and each is proved:
- **Every accepted trial is aligned to its sound.** It has exactly the agreed number of samples on each channel that it keeps.
- **A trial that fails a check is never accepted.** That goes by the setup's own limits, so see "What the checks let through" too.
- **A rejected or missed trial never affects an average.** Each channel's average is the mean of just its condition's accepted trials that kept it.
- **A marker that comes too late is reported as missed,** and overlapping trials each get their full window.
- **Every marker that's taken gets exactly one answer,** if the recorder ends its session.

The lists below give these and the other proved rules in full, and then what's only tested. The proofs run from each request, once it's parsed, to each reply, before it's written as JSON. They hold for any requests in any order, for as long as the connection lasts. A *quota* is one of the counts under "Limits".

**What comes in**
- A first message that's a valid setup within the quotas starts a session, and nothing else does. The session has every setting that was asked for, and the right default for `flat_samples`, `blink_channels` and a condition's delay. Its first reply is `ready`, with the right trial size, and a second setup gets an error.
- Every session with `blink` on has a blink channel that isn't its lone reference, and each of its accepted trials keeps one.
- No block or marker is passed over. A block is taken whole, with its rows numbered from `first`, unless a row goes back, passes the last number or has the wrong width. A marker is taken unless its condition is unknown, it was taken before, or it would pass a quota. One that isn't taken gets an error, and changes nothing.
- No exclude or restore is passed over. Each is taken and confirmed, unless its channel is unknown or it would pass the quota, and then it gets an error and changes nothing. It sets just its own channel, at just the samples from `from` on. Nothing is excluded at first, and no other message changes what is.
- Rounding changes a reading, or a check's limit, by at most 0.501 nanovolts.
- Nothing that a recorder sends can make its session panic, by an overflow or otherwise. That leaves out running short of memory or time.

**Trials**
- An accepted trial leaves out just the channels that are excluded at some sample of its window when it's answered, and keeps every essential channel.
- It has exactly `before` + `after` samples on each channel that it keeps. They're the ones that were sent around its sound, less the mean of the reference channels that remain, and leveled to within half a nanovolt. Position `before` is the marker's sample plus its condition's delay.
- Whatever valid readings a left-out channel has, they change nothing in that trial's answer, or in what it adds to an average. But a NaN, an infinity, a `null` or a reading over 10 V gets its whole block refused, even on an unchecked or excluded channel.
- A marker is missed just when its window begins before the retained samples as it arrives. Any other marker is `incomplete` only if a sample of its window was never taken, so overlapping trials each get their full window, however the samples are split into blocks.
- A trial with a full window is rejected as `excluded` just when too little remains, with just the channels that it leaves out. If enough remains, it's accepted just when the channels that it keeps pass every check. Otherwise its reason is the first of `flat`, `jump`, `blink` and `drift` that applies, with just the channels that show it.
- Unless `flat` is off, a flat stretch in the readings of a channel that's checked and kept is found wherever it is in the window, and in an accepted trial, no checked channel outside the reference has one in its values.
- No accepted value of a checked channel is further than `drift` from its baseline, unless that check is off.
- Only an accepted trial changes an average, and only its own condition's. In the average that follows each trial, each channel is the mean of just those trials that kept it, to the nearest nanovolt, or has no values if none did. No other average is sent.

**Answers and counts**
- Each marker that's taken is just one of accepted, rejected, missed or waiting, and is counted under its own condition.
- A waiting marker is answered at the first row that ends or passes its window, or else at `end`, and before the next request is read. Markers that come due at the same row, skip or `end` go in the order of their `sample`, and then of their arrival. So with delays, the answers to one block may not be in the order of their `sample`.
- Every answer has the `sample` and the condition that the recorder sent.
- No marker is answered twice, or without being taken. After `end` none waits, each has had its answer, and the last reply is a summary whose counts are those of the answers that were sent.
- Each `status` is answered with the counts so far.
- An average, and a condition in a status or a summary, has `counts` just when some channel was left out of one of its accepted trials. Each is the number of those trials that kept its channel.
- `enough` is sent once, after just the trial that gives every condition what it wants.

**Where the proofs stop.** They take the operating system's reads on trust. They don't show that a reply that's sent reaches the recorder, or that a connection lasts until `end`. These are only tested:
- Reading and writing JSON, which includes a setup's other defaults and the range of each field, and the wording of errors.
- That no stray `ready`, `excluded`, `restored`, `status`, `summary` or `error` is sent.
- That a rejection lists its channels once each and in order, and which way a baseline's half rounds.
- That a recorder that got `ready` never loses its session to another caller. It's proved that a session reads only from a connection that's marked as one that the listener may never evict. That the listener heeds the mark, and how many places it has, are only tested, from loopback addresses.
- That the quotas are the numbers above, and the timeouts, shutdown, exit codes and memory.

src/model.tests compares the whole server with a plain model, on generated setups and sessions that include mistakes. It checks every reply, and which message it follows. src/scenes/ has examples and misbehaving clients, in a file for each subject, and test/ runs the built server at its largest sizes and when it's full. slow/trickle.py, which takes 80 s and is run by hand, has a slow recorder on a full server. It hasn't been tried with a real amplifier.

## The code
| In src/ | |
|-|-|
| main, listening | The command line, and the listener's settings and goodbyes |
| talk | One connection's loop |
| requests, protocol | Reading each line, and the messages |
| handlers | What each request does, and the replies that it gets |
| transcript | Sends each reply, and lists them for the proofs |
| shutdown | Ends a session between two replies when the server stops |
| plan | Checks a setup |
| session | Takes samples and markers, and decides when each marker is answered |
| marker, waiting | A marker's window, and the markers that have no answer yet |
| recording | The retained samples |
| exclusions | Which channels are set aside, and at which samples |
| outcome, trial, artifacts, flatness | Judge one marker: cut, see what remains, reference, level and check |
| average, volts | Exact sums, and rounding |
