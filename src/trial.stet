// Turns a window of readings into a trial: subtracts the reference, and levels each channel against
// its samples before the sound.
import ./plan { max_channels, max_retained_samples }
import ./recording { Window }
import ./volts { Reading, mean, nearest }

// A trial's values come from readings by two subtractions, each of which may double their range.
type Referenced = Int where -20_000_000_000 <= it <= 20_000_000_000
pub const max_level = 40_000_000_000
pub type Level = Int where -max_level <= it <= max_level

// One channel's nanovolts over time.
pub type Wave = List<Level>

// A wave for each channel, or none for one that's left out.
pub type Trial = List<Wave?>

pub spec fn keeps<T: Exact>(waves: [List<T>?], channel: Int) -> Bool {
  0 <= channel < waves.size and waves[channel] is not none
}

// There's a place for each channel, and each one that's kept has `size` samples.
pub spec fn has_shape<T: Exact>(waves: [List<T>?], channels: Int, size: Int) -> Bool {
  waves.size == channels and every place in waves {
    if place is some(wave) { wave.size == size }
  }
}

// The mean of the reference channels that remain.
spec fn reference_at(window: [List<Reading>?], reference: [Size], at: Int) -> Int {
  remaining = reference.filter(channel => keeps(window, channel))
  if remaining.is_empty() { return 0 }
  nearest(remaining.sum(channel => reading_at(window, channel, at)), remaining.size)
}

spec fn reading_at(window: [List<Reading>?], channel: Int, at: Int) -> Int {
  if window.get(channel) is some(some(readings)) { readings.get(at) else 0 } else { 0 }
}

// The trial keeps just the window's channels. Each wave is its channel less the reference, sample
// for sample, and is moved as a whole until its mean before the sound is within half a nanovolt of
// zero.
pub spec fn is_trial_of(
  waves: [Wave?],
  window: [List<Reading>?],
  reference: [Size],
  before: Size,
) -> Bool {
  waves.size == window.size and every channel, place in waves {
    match place {
      none => window[channel] is none
      some(wave) => window[channel] is some(readings)
        and wave.size == readings.size
        and before <= wave.size
        and 2 * wave[..before].sum().abs() <= before
        and every at, value in wave {
          value - wave[0]
            == (readings[at] - reference_at(window, reference, at))
              - (readings[0] - reference_at(window, reference, 0))
        }
    }
  }
}

// `reference` has the positions of the reference channels, and may be empty.
pub fn of(window: Window, reference: [Size], before: Size, size: Size) -> Trial {
  require 1 <= before <= size
  proved require has_shape(window, window.size, size)
  proved require every channel in reference { channel < window.size }
  proved require reference.size <= max_channels and size <= max_retained_samples
  claim never panics
  claim has_shape(result, window.size, size)
  claim is_trial_of(result, window, reference, before)

  shared = reference_wave(window, reference, size)
  window.map(place => place.map(readings => leveled(referenced(readings, shared), before)))
}

fn reference_wave(window: Window, reference: [Size], size: Size) -> List<Reading> {
  proved require has_shape(window, window.size, size)
  proved require every channel in reference { channel < window.size }
  proved require reference.size <= max_channels and size <= max_retained_samples
  claim never panics
  claim result.size == size
  claim every at, value in result { value == reference_at(window, reference, at) }

  remaining = reference.filter(channel => window[channel] is not none)
  if remaining.is_empty() { return List.filled(size, 0) }
  List.filled_by(size, at => {
    total = remaining.sum(channel => {
      readings = window[channel] else panic("it remains")
      Int(readings[at])
    })

    mean(total, remaining.size)
  })
}

fn referenced(readings: [Reading], reference: [Reading]) -> List<Referenced> {
  require readings.size == reference.size
  claim result.size == readings.size
  claim every at, value in result { value == readings[at] - reference[at] }

  List.filled_by(readings.size, at => readings[at] - reference[at])
}

fn leveled(wave: [Referenced], before: Size) -> Wave {
  require 1 <= before <= wave.size
  proved require before <= max_retained_samples
  claim never panics
  claim result.size == wave.size
  claim every at, value in result { value - wave[at] == result[0] - wave[0] }
  claim 2 * result[..before].sum().abs() <= before

  baseline = mean(wave[..before].sum(), before)
  wave.map(value => value - baseline)
}
