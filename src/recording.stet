// The latest samples of a stream. Samples are numbered by the recorder, which skips the numbers of
// any that it lost.
import ./plan { max_delay, max_retained_samples }
import ./volts { Reading }

// Every JSON reader can hold such a number exactly.
pub const max_sample_number = 999_999_999_999_999
pub type SampleNumber = Int where 0 <= it <= max_sample_number

// Where a marker's window starts, which may be outside the numbers that a sample can have.
pub type WindowStart = Int
  where -max_delay - max_retained_samples <= it <= max_sample_number + max_delay

// Every channel's reading at one sample.
pub type Row = List<Reading>

// A stretch of the recording, as a list of readings for each channel, or none for one that's left
// out. What's made from a window therefore can't depend on a left-out channel's readings.
pub type Window = List<List<Reading>?>

data Slot { number: SampleNumber, row: Row }

// A ring, in which sample n goes in slot n % size. Each slot says which sample it holds, so a gap
// of any length takes no work, and what's left from before it can't be taken for a lost sample.
pub type Recording {
  pub readonly channels: Size,
  pub readonly next: Size = 0,  // the number after the newest sample's
  pub readonly history: ProofOnly<SpecMap<Int, Row>> = proof_only(SpecMap<Int, Row>()),
  slots: List<Slot?>,
} where slots.size >= 1
  claim every slot in @slots {
    if slot is some(held) { held.number < @next and held.row.size == @channels }
  }

  // The history has every sample that was ever added, and the ring agrees with the end of it.
  claim every number, _ in @history { 0 <= number < @next }
  claim every number in max(@next - @slots.size, 0)..@next {
    match @slots[number % @slots.size] {
      some(held) if held.number == number => @history.get(number) == some(held.row)
      else => not @history.has(number)
    }
  }

pub fn Recording.new(channels: Size, retain: Size) -> Recording {
  require retain >= 1
  claim result.channels == channels and result.retain() == retain and result.next == 0
  claim result.history.is_empty()

  Recording { channels, slots: List.filled(retain, none) }
}

pub fn Recording.retain(self) -> Size { @slots.size }

// The number of the oldest sample that's retained. It's negative until the ring has filled.
pub fn Recording.oldest(self) -> Int { @next - @retain() }

// Returns none for a sample that was lost, is too old, or is yet to come.
pub fn Recording.get(self, number: Int) -> read Row? {
  claim if result is some(row) { row.size == @channels and @oldest() <= number < @next }
  claim if number >= @oldest() { result == @history.get(number) }

  if number < max(@oldest(), 0) { return none }
  slot = try @slots[number % @slots.size]
  if slot.number == number { slot.row } else { none }
}

pub fn Recording.add(edit self, number: SampleNumber, take row: Row) {
  require number >= @next and row.size == @channels
  claim @next == number + 1 and @channels == old @channels and @retain() == old @retain()
  claim @get(number) == some(old row)
  claim @history == (old @history).with_entry(number, old row)

  // No other sample changes or appears, and only those that are now too old are dropped.
  claim every other: Int {
    if other != number and other >= @oldest() { @get(other) == (old self).get(other) }
  }

  @history = proof_only(@history.with_entry(number, row))
  @slots[number % @slots.size] = Slot { number, row }
  @next = number + 1
}

// Whether the recorder sent all of the samples from `start` up to `end`, retained or not.
pub spec fn Recording.was_sent(self, start: Int, end: Int) -> Bool {
  every number in start..end { @history.has(number) }
}

pub spec fn Recording.has_all(self, start: Int, size: Int) -> Bool {
  every number in start..start + size { @get(number) is not none }
}

// Whether `window` is exactly the `size` samples from `start` on, on each channel that it keeps.
pub spec fn Recording.holds(self, start: Int, size: Int, window: [List<Reading>?]) -> Bool {
  window.size == @channels and every channel, place in window {
    if place is some(readings) {
      readings.size == size and every at, reading in readings {
        @get(start + at) is some(row) and reading == row[channel]
      }
    }
  }
}

// Copies `size` samples from `start` on, or returns none unless they're all there.
pub fn Recording.window(self, start: Int, size: Size, left_out: [Bool]) -> Window? {
  proved require start <= max_sample_number + max_delay and left_out.size == @channels
  claim never panics
  claim (result is not none) == @has_all(start, size)
  claim if result is some(window) { @holds(start, size, window) }
  claim if result is some(window) {
    every channel, place in window { (place is none) == left_out[channel] }
  }

  for number in start..start + size {
    invariant @has_all(start, number - start)

    if @get(number) is none { return none }
  }

  List.filled_by(@channels, channel => {
    if left_out[channel] { return none }
    List.filled_by(size, at => {
      row = @get(start + at) else panic("every sample was just found")
      row[channel]
    })
  })
}
