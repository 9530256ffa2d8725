// The running average of one condition's trials.
import ./plan { max_markers }
import ./trial { Trial, Wave, has_shape, max_level }
import ./volts { mean, nearest }

// It keeps exact sums and rounds only when it's read, so errors don't build up. A million trials of
// 40 V are far from overflowing.
pub type Average {
  pub readonly channels: Size,
  pub readonly size: Size,
  pub readonly count: Size = 0,
  pub readonly trials: ProofOnly<List<Trial>> = proof_only([]),
  sums: List<List<Int>>,
}
  claim @count == @trials.size <= max_markers and has_shape(@sums, @channels, @size)
  claim every channel, sums in @sums {
    every at, sum in sums {
      sum == total(@trials, channel, at) and sum.abs() <= @count * max_level
    }
  }

spec fn total(trials: [Trial], channel: Int, at: Int) -> Int {
  trials.sum(waves => waves.get(channel)?.get(at) else 0)
}

pub fn Average.new(channels: Size, size: Size) -> Average {
  claim result.channels == channels and result.size == size and result.count == 0

  Average { channels, size, sums: List.filled(channels, List.filled(size, 0)) }
}

pub fn Average.add(edit self, waves: Trial) {
  proved require has_shape(waves, @channels, @size) and @count < max_markers
  claim never panics
  claim @trials == old @trials + [waves]
  claim @channels == old @channels and @size == old @size

  @sums = List.filled_by(@channels, channel => {
    List.filled_by(@size, at => @sums[channel][at] + waves[channel][at])
  })

  @count += 1
  @trials = proof_only(@trials + [waves])
}

// The mean of the trials so far, to the nearest nanovolt.
pub spec fn Average.mean_at(self, channel: Int, at: Int) -> Int {
  nearest(total(@trials, channel, at), max(@trials.size, 1))
}

pub fn Average.waves(self) -> List<Wave> {
  require @count >= 1
  claim never panics
  claim has_shape(result, @channels, @size)
  claim every channel, wave in result {
    every at, value in wave { value == @mean_at(channel, at) }
  }

  @sums.map(sums => sums.map(sum => mean(sum, @count)))
}
