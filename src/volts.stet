// Voltages are sent in microvolts, and worked on as whole nanovolts, so that sums are exact.

// What an amplifier reads: up to 10 V either way.
pub type Reading = Int where -10_000_000_000 <= it <= 10_000_000_000
pub type SentReading = F64 where -10_000_000.0 <= it <= 10_000_000.0

pub type Microvolts = Decimal(3)

pub fn to_nanovolts(microvolts: SentReading) -> Reading {
  // The slack beyond half a nanovolt is for the floats' own rounding.
  claim (F64(result) - microvolts * 1000.0).abs() <= 0.501
  claim never panics

  (microvolts * 1000.0).round().to_int() else panic("a reading is finite")
}

pub fn to_microvolts(nanovolts: Int) -> Microvolts {
  claim result.units == nanovolts

  Microvolts.units(nanovolts)
}

// The whole number that's nearest to total / count. A half goes up.
pub spec fn nearest(total: Int, count: Int) -> Int { (2 * total + count).floor_div(2 * count) }

// Halves always go the same way, so an amplifier's offset can't change a trial.
pub fn mean(total: Int, count: Int) -> Int {
  require count >= 1
  claim result == nearest(total, count)
  claim 2 * (result * count - total).abs() <= count

  (total + count / 2).floor_div(count)
}

expect [mean(4, 3), mean(5, 3), mean(-4, 3), mean(-5, 3)] == [1, 2, -1, -2]
expect mean(3, 2) == 2 and mean(-3, 2) == -1
expect to_microvolts(-12_500) == -12.5
expect to_nanovolts(-12.5) == -12_500
expect to_nanovolts(0.0004) == 0 and to_nanovolts(0.0006) == 1
expect to_nanovolts(10_000_000.0) == 10_000_000_000
