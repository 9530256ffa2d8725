// Turns a window of readings into a trial: subtracts the reference, and levels each channel against
// its samples before the marker.
import ./plan { max_channels, max_retained_samples }
import ./recording { Window }
import ./volts { Reading, mean, nearest }

// A trial's values come from readings by two subtractions, each of which may double their range.
type Referenced = Int where -20_000_000_000 <= it <= 20_000_000_000
pub const max_level = 40_000_000_000
pub type Level = Int where -max_level <= it <= max_level

// One channel's nanovolts over time.
pub type Wave = List<Level>

// A wave for each channel.
pub type Trial = List<Wave>

pub spec fn has_shape<T: Exact>(waves: [List<T>], channels: Int, size: Int) -> Bool {
  waves.size == channels and every wave in waves { wave.size == size }
}

spec fn reference_at(window: [List<Reading>], reference: [Size], at: Int) -> Int {
  if reference.is_empty() { return 0 }
  nearest(reference.sum(channel => window.get(channel)?.get(at) else 0), reference.size)
}

// Each wave is its channel less the reference, sample for sample, and is moved as a whole until its
// mean before the marker is within half a nanovolt of zero.
pub spec fn is_trial_of(
  waves: [Wave],
  window: [List<Reading>],
  reference: [Size],
  before: Size,
) -> Bool {
  waves.size == window.size and every channel, wave in waves {
    readings = window[channel]
    wave.size == readings.size
      and before <= wave.size
      and 2 * wave[..before].sum().abs() <= before
      and every at, value in wave {
        value - wave[0]
          == (readings[at] - reference_at(window, reference, at))
            - (readings[0] - reference_at(window, reference, 0))
      }
  }
}

// `reference` has the positions of the reference channels, and may be empty.
pub fn of(window: Window, reference: [Size], before: Size) -> Trial {
  require window.size >= 1 and 1 <= before <= window[0].size
  proved require has_shape(window, window.size, window[0].size)
  proved require every channel in reference { channel < window.size }
  proved require reference.size <= max_channels and before <= max_retained_samples
  claim never panics
  claim has_shape(result, window.size, window[0].size)
  claim is_trial_of(result, window, reference, before)

  shared = reference_wave(window, reference)
  window.map(readings => leveled(referenced(readings, shared), before))
}

// The mean of the reference channels at each sample.
fn reference_wave(window: Window, reference: [Size]) -> List<Reading> {
  require window.size >= 1
  proved require has_shape(window, window.size, window[0].size)
  proved require every channel in reference { channel < window.size }
  proved require reference.size <= max_channels
  claim never panics
  claim result.size == window[0].size
  claim every at, value in result { value == reference_at(window, reference, at) }

  if reference.is_empty() { return List.filled(window[0].size, 0) }
  List.filled_by(window[0].size, at => {
    mean(reference.sum(channel => Int(window[channel][at])), reference.size)
  })
}

fn referenced(readings: [Reading], reference: [Reading]) -> List<Referenced> {
  require readings.size == reference.size
  claim result.size == readings.size
  claim every at, value in result { value == readings[at] - reference[at] }

  List.filled_by(readings.size, at => readings[at] - reference[at])
}

fn leveled(wave: [Referenced], before: Size) -> Wave {
  require 1 <= before <= wave.size
  proved require before <= max_retained_samples
  claim never panics
  claim result.size == wave.size
  claim every at, value in result { value - wave[at] == result[0] - wave[0] }
  claim 2 * result[..before].sum().abs() <= before

  baseline = mean(wave[..before].sum(), before)
  wave.map(value => value - baseline)
}
