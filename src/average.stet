// The running average of one condition's trials.
import ./plan { max_markers }
import ./trial { Trial, Wave, has_shape, keeps, max_level }
import ./volts { mean, nearest }

// It keeps exact sums and rounds only when it's read, so errors don't build up. A million trials of
// 40 V are far from overflowing.
pub type Average {
  pub readonly channels: Size,
  pub readonly size: Size,
  pub readonly trial_count: Size = 0,
  pub readonly times_kept: List<Size>,  // how many of the trials kept each channel
  pub readonly trials: ProofOnly<List<Trial>> = proof_only([]),
  sums: List<List<Int>>,
}
  claim @trial_count == @trials.size <= max_markers
  claim @sums.size == @channels and @times_kept.size == @channels
  claim every channel, count in @times_kept {
    count == keeping(@trials, channel).size <= @trial_count
  }
  claim every channel, sums in @sums {
    sums.size == @size and every at, sum in sums {
      sum == total(@trials, channel, at) and sum.abs() <= @times_kept[channel] * max_level
    }
  }

pub spec fn keeping(trials: [Trial], channel: Int) -> [Trial] {
  trials.filter(waves => keeps(waves, channel))
}

spec fn total(trials: [Trial], channel: Int, at: Int) -> Int {
  keeping(trials, channel).sum(waves => {
    if waves.get(channel) is some(some(wave)) { wave.get(at) else 0 } else { 0 }
  })
}

pub fn Average.new(channels: Size, size: Size) -> Average {
  claim result.channels == channels and result.size == size and result.trial_count == 0

  sums = List.filled(channels, List.filled(size, 0))
  Average { channels, size, times_kept: List.filled(channels, 0), sums }
}

pub fn Average.add(edit self, waves: Trial) {
  proved require has_shape(waves, @channels, @size) and @trial_count < max_markers
  claim never panics
  claim @trials == old @trials + [waves]
  claim @channels == old @channels and @size == old @size

  @sums = List.filled_by(@channels, channel => {
    wave = waves[channel] else return @sums[channel]
    List.filled_by(@size, at => @sums[channel][at] + wave[at])
  })

  @times_kept = List.filled_by(@channels, channel => {
    @times_kept[channel] + if waves[channel] is none { 0 } else { 1 }
  })

  @trial_count += 1
  @trials = proof_only(@trials + [waves])
}

// The mean of the trials so far that kept the channel, to the nearest nanovolt.
pub spec fn Average.mean_at(self, channel: Int, at: Int) -> Int {
  nearest(total(@trials, channel, at), max(keeping(@trials, channel).size, 1))
}

pub fn Average.waves(self) -> List<Wave?> {
  claim never panics
  claim has_shape(result, @channels, @size)
  claim every channel, place in result { (place is none) == keeping(@trials, channel).is_empty() }
  claim every channel, place in result {
    if place is some(wave) {
      every at, value in wave { value == @mean_at(channel, at) }
    }
  }

  List.filled_by(@channels, channel => {
    count = @times_kept[channel]
    if count == 0 { none } else { @sums[channel].map(sum => mean(sum, count)) }
  })
}

// There are counts just when some trial left a channel out, and each is of the trials that kept its
// channel.
pub spec fn Average.is_counted_by(self, reported: List<Size>?) -> Bool {
  is_whole = every channel in 0..@channels { keeping(@trials, channel).size == @trials.size }
  match reported {
    none => is_whole
    some(counts) => not is_whole
      and counts.size == @channels
      and every channel, count in counts { count == keeping(@trials, channel).size }
  }
}

// Returns none if every trial kept every channel.
pub fn Average.counts_if_short(self) -> List<Size>? {
  claim @is_counted_by(result)

  if @times_kept.all(count => count == @trial_count) { none } else { @times_kept }
}
