// Which channels are set aside, and at which samples.
import ./recording { SampleNumber, max_sample_number }

pub const max_changes = 10_000

// The samples from `start` up to `end`.
data Span { start: Size, end: Size } where start < end

// The samples at which one channel is excluded. The spans are in order, so that a trial needn't
// look through them all.
type Timeline { spans: List<Span> = [] }
  claim every later in 0..@spans.size {
    every earlier in 0..later { @spans[earlier].end <= @spans[later].start }
  }

spec fn Timeline.has(self, sample: Int) -> Bool {
  any span in @spans { span.start <= sample < span.end }
}

fn Timeline.set(edit self, from: SampleNumber, is_excluded: Bool) {
  claim every sample: SampleNumber {
    @has(sample) == if sample >= from { is_excluded } else { (old self).has(sample) }
  }

  @spans.truncate(@spans.partition_point(span => span.start < from))
  if @spans.pop() is some(last) { @spans.push(Span { ..last, end: min(last.end, from) }) }
  if is_excluded {
    @spans.push(Span { start: from, end: max_sample_number + 1 })
  }
}

fn Timeline.has_any(self, start: Int, end: Int) -> Bool {
  proved require start < end
  claim result == any sample in start..end { @has(sample) }

  first = @spans.get(@spans.partition_point(span => span.end <= start)) else return false

  // If the span and the window meet, this is the first sample that they share.
  prove if first.start < end { @has(max(first.start, start)) }
  first.start < end
}

pub type Exclusions {
  pub readonly changes: Size = 0,  // how many have been applied
  timelines: List<Timeline>,
}

pub fn Exclusions.new(channels: Size) -> Exclusions {
  claim result.channels() == channels and result.is_empty()

  Exclusions { timelines: List.filled(channels, Timeline {}) }
}

pub fn Exclusions.channels(self) -> Size { @timelines.size }

// Whether the channel is excluded at this sample.
pub spec fn Exclusions.has(self, channel: Int, sample: Int) -> Bool {
  @timelines.get(channel) is some(timeline) and timeline.has(sample)
}

pub spec fn Exclusions.is_empty(self) -> Bool {
  @changes == 0 and every channel: Int {
    every sample: Int { not @has(channel, sample) }
  }
}

// Says that a channel is excluded, or isn't, at every sample from `from` on.
pub data Change { channel: Size, from: SampleNumber, is_excluded: Bool }

// Whether these are as the change says, and otherwise as they were.
pub spec fn Exclusions.is_after(self, change: Change, earlier: Exclusions) -> Bool {
  @changes == earlier.changes + 1
    and @channels() == earlier.channels()
    and every channel in 0..@channels() {
      every sample: SampleNumber {
        @has(channel, sample)
          == if channel == change.channel and sample >= change.from {
            change.is_excluded
          } else {
            earlier.has(channel, sample)
          }
      }
    }
}

pub fn Exclusions.apply(edit self, change: Change) {
  proved require change.channel < @channels() and @changes < max_changes
  claim never panics
  claim @is_after(change, old self)

  @timelines[change.channel].set(change.from, change.is_excluded)
  @changes += 1
}

pub spec fn Exclusions.leaves_out(self, channel: Int, start: Int, end: Int) -> Bool {
  any sample in start..end { @has(channel, sample) }
}

// For each channel, whether it's excluded at any sample from `start` up to `end`.
pub fn Exclusions.left_out(self, start: Int, end: Int) -> List<Bool> {
  proved require start < end
  claim never panics
  claim result.size == @channels()
  claim every channel, is_out in result { is_out == @leaves_out(channel, start, end) }

  @timelines.map(timeline => timeline.has_any(start, end))
}
