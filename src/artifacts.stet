// Finds what spoils a trial: flat channels, jumps, blinks and drifts.
import ./flatness { goes_flat, has_flat_stretch }
import ./plan { max_channels }
import ./recording { Window }
import ./trial { Level, Trial, Wave, max_level }
import ./volts { Reading }

// The limits are in nanovolts, and none turns a check off. Channels are given by position.
pub data Criteria {
  flat: Size?,
  flat_samples: Size,  // how many samples in a row make a flat stretch
  jump: Size?,
  blink: Size?,
  drift: Size?,
  checked: List<Size>,         // where to look for flatness, jumps and drifts
  blink_channels: List<Size>,  // where to look for blinks
}

// They're looked for in this order, since a dead or popping electrode can also look like a blink,
// and a large blink like a drift.
pub type Artifact = flat | jump | blink | drift

pub data Finding { artifact: Artifact, channels: List<Size> }

pub fn Criteria.fits(self, channels: Size) -> Bool {
  @checked.all(channel => channel < channels) and @blink_channels.all(channel => channel < channels)
}

spec fn has_jump(wave: [Int], limit: Size?) -> Bool {
  limit is some(most) and any at in 1..wave.size { (wave[at] - wave[at - 1]).abs() > most }
}

spec fn has_swing(wave: [Int], limit: Size?) -> Bool {
  limit is some(most) and any high in wave {
    any low in wave { high - low > most }
  }
}

// A dead electrode is flat in its readings, and one that's bridged to the reference is flat in its
// wave. A healthy reference channel may have a flat wave too, so that doesn't count. A left-out
// channel shows nothing.
pub spec fn Criteria.shows(
  self,
  artifact: Artifact,
  channel: Int,
  window: [List<Reading>?],
  waves: [Wave?],
  reference: [Size],
) -> Bool {
  some(some(readings)) = window.get(channel) else return false
  some(some(wave)) = waves.get(channel) else return false
  match artifact {
    :flat => @checked.has(channel)
      and (has_flat_stretch(readings, @flat_samples, @flat)
        or (not reference.has(channel) and has_flat_stretch(wave, @flat_samples, @flat)))
    :jump => @checked.has(channel) and has_jump(wave, @jump)
    :blink => @blink_channels.has(channel) and has_swing(wave, @blink)
    :drift => @checked.has(channel) and has_swing(wave, @drift)
  }
}

pub spec fn Criteria.is_clean(
  self,
  window: [List<Reading>?],
  waves: [Wave?],
  reference: [Size],
) -> Bool {
  every channel in 0..window.size {
    not @shows(:flat, channel, window, waves, reference)
      and not @shows(:jump, channel, window, waves, reference)
      and not @shows(:blink, channel, window, waves, reference)
      and not @shows(:drift, channel, window, waves, reference)
  }
}

// Whether it's the first kind of artifact that shows, with just the channels that show it.
pub spec fn Criteria.is_reported(
  self,
  found: Finding,
  window: [List<Reading>?],
  waves: [Wave?],
  reference: [Size],
) -> Bool {
  not found.channels.is_empty()
    and found.channels.all(channel => channel < window.size)
    and every channel in 0..window.size {
      found.channels.has(channel) == @shows(found.artifact, channel, window, waves, reference)
        and (found.artifact is :flat or not @shows(:flat, channel, window, waves, reference))
        and (found.artifact is (:flat | :jump)
          or not @shows(:jump, channel, window, waves, reference))
        and (found.artifact is not :drift or not @shows(:blink, channel, window, waves, reference))
    }
}

// Returns the first kind of artifact that the trial has, with every channel that shows it.
// `reference` has the positions of the reference channels.
pub fn Criteria.inspect(self, window: Window, waves: Trial, reference: [Size]) -> Finding? {
  require @fits(window.size) and waves.size == window.size
  proved require window.size <= max_channels
    and every channel in reference { channel < window.size }
  proved require every channel, place in waves { (place is none) == (window[channel] is none) }
  proved require every place in window {
    if place is some(readings) { 2 <= @flat_samples <= readings.size }
  }

  proved require every place in waves {
    if place is some(wave) { 2 <= @flat_samples <= wave.size }
  }

  claim (result is none) == @is_clean(window, waves, reference)
  claim if result is some(found) { @is_reported(found, window, waves, reference) }

  if @flat is some(limit) {
    in_reference = flags_of(reference)
    channels = @checked.filter(channel => {
      readings = window[channel] else return false
      wave = waves[channel] else return false
      goes_flat(readings, @flat_samples, limit)
        or (not in_reference[channel] and goes_flat(wave, @flat_samples, limit))
    })

    prove every channel in 0..window.size {
      channels.has(channel) == @shows(:flat, channel, window, waves, reference)
    }

    if not channels.is_empty() { return Finding { artifact: :flat, channels } }
  }

  prove every channel in 0..window.size { not @shows(:flat, channel, window, waves, reference) }
  if @jump is some(limit) {
    channels = @checked.filter(channel => waves[channel] is some(wave) and steps_over(wave, limit))
    if not channels.is_empty() { return Finding { artifact: :jump, channels } }
  }

  if @blink is some(limit) {
    channels =
      @blink_channels.filter(channel => waves[channel] is some(wave) and swing(wave) > limit)
    if not channels.is_empty() { return Finding { artifact: :blink, channels } }
  }

  if @drift is some(limit) {
    channels = @checked.filter(channel => waves[channel] is some(wave) and swing(wave) > limit)
    if not channels.is_empty() { return Finding { artifact: :drift, channels } }
  }

  none
}

// For each channel, whether it's one of those chosen. A common average names every channel, so
// searching the list for each of them would be slow. It's an array so that a trial needn't allocate
// it.
fn flags_of(chosen: [Size]) -> [Bool; max_channels] {
  proved require every channel in chosen { channel < max_channels }
  claim every channel, flag in result { flag == chosen.has(channel) }

  var flags = [false; max_channels]
  for channel in chosen { flags[channel] = true }
  flags
}

// The distance from the lowest value to the highest.
fn swing(wave: [Int]) -> Int {
  require wave.size >= 1
  proved require every value in wave { value.abs() <= max_level }
  claim every high in wave {
    every low in wave { high - low <= result }
  }

  claim any high in wave {
    any low in wave { high - low == result }
  }

  (wave.max() else never) - (wave.min() else never)
}

fn steps_over(wave: [Level], limit: Size) -> Bool {
  claim result == has_jump(wave, limit)

  for at in 1..wave.size {
    if (wave[at] - wave[at - 1]).abs() > limit { return true }
  }

  false
}
