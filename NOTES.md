# Notes

## Rules that must always hold
1. Every accepted trial keeps every essential channel, and each channel that it keeps has exactly the agreed number of samples. Position `before` is the sample of its sound, which is its marker's sample plus its condition's delay.
2. A rejected or missed trial never affects an average. Each channel's average is the mean of just those accepted trials of its condition that kept it, each counted once, and its count is their number.
3. A marker whose window, delay included, begins before the retained samples as it arrives is reported as missed, and no other marker is.
4. Overlapping trials each get their full window, however the recorder splits its samples into messages.
5. A trial is accepted just when its window is full, enough channels remain, and no channel that it keeps has a blink, a jump, a drift or a flat stretch where the setup looks for one, by the setup's limits. Outside the reference, a flat stretch counts in a channel's values as well as in its readings. README.md says when too little remains.
6. Every marker gets exactly one answer, if the recorder ends its session. The answer names the marker just as the recorder sent it, whatever its delay. Once it's given it stands, and so does its part in an average.
7. "Enough" is said once, as soon as every condition has the trials that it wants, and never before.
8. A trial leaves out just the channels that are excluded at some sample of its window, going by the messages taken before it's answered. Whatever valid readings those channels have, they change nothing in its answer, or in what it adds to an average.
9. With at least 400 MB, a recorder that got `ready` never loses its session to another caller, from any address, however slowly it sends.
10. Every session with `blink` on has a blink channel that isn't its lone reference.

## Other rules that a user would notice
- Readings and limits are rounded to the nearest nanovolt as they come in. Each mean (the reference, the baseline and an average) is rounded to the nearest nanovolt too, with a half going up.
- A `flat` rejection doesn't tell a dead electrode from a bridged one. It lists every channel that's flat either way, once each, in the setup's order.
- Averaging goes on after `enough`. Later trials join their condition's average until the recorder ends the session.
- A marker that repeats an earlier one's sample and condition is refused, even if that one was missed or rejected. Two conditions may share a sample, or a sound.
- The samples of a refused block count as lost, unless it's corrected before the next block.
- For `NaN`, `Infinity` or `-Infinity`, in any message, the error says that a number must be finite, and to skip a lost sample's number.
- Sample numbers run from 0 to 999,999,999,999,999, and a stream may start at any of them. Skipped numbers count toward `retain`. A block with no rows does nothing, and gets no error even if its `first` is an old sample.
- A window that reaches back before the stream's first sample is incomplete, unless its marker is also late enough to be missed. Numbers below 0 count toward `retain` too, so a large negative delay can make a marker missed before any sample has come.
- A marker whose window reaches past the last sample number is taken. It waits until `end`, and is then incomplete.
- An unknown field is refused, and so is a blank line. So is a setup that names a channel twice in one list, or has a blink channel that's unchecked.
- A jump, a blink or a drift on a lone reference is reported on the other channels, and not on the reference.
- Any channel may be excluded, even an essential one, and any may be essential, even an unchecked one.
- An `exclude` or a `restore` that changes nothing counts toward the 10,000, and one that's refused doesn't. Once they're used up, a channel that's excluded stays so for the rest of the session.
- The error for an unknown type lists every type that there is.
- Sample numbers, counts and delays are written as plain digits, so `2.0` and `1e3` are refused.
- A line counts only once its line feed has come, even if it's the last one, such as `end`.
- A connection may be silent for a minute before its setup or in the middle of a line, and for an hour between messages. One that takes none of its replies for a minute is dropped.
- On a full server, a connection that has sent no setup for 5 seconds gives way to a newcomer. Each 16 KB of its first line starts that time again, and a first line that's over 1 MiB has a minute instead.
- Only `end` gets a summary and answers for the waiting markers. A closed connection, a timeout and a shutdown get neither.
- Nothing is saved or shared, so a session ends with its connection, and a client sees only what it sent itself.
- No address has a share of the server's places, so one machine can take them all with tiny sessions, and keep each by a line an hour.
- In a shutdown, a recorder that's behind gets 2 more seconds of replies, and then the error, which never parts a trial from its average. If it can't take those by about 3.4 s after the signal, its connection is reset.
