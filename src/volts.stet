// Voltages are sent in microvolts, and worked on as whole nanovolts, so that sums are exact.

// What an amplifier reads: up to 10 V either way.
pub type Reading = Int where -10_000_000_000 <= it <= 10_000_000_000
pub type SentReading = F64 where -10_000_000.0 <= it <= 10_000_000.0

pub type Microvolts = Decimal(3)

pub fn to_nanovolts(microvolts: SentReading) -> Reading {
  (microvolts * 1000.0).round().to_int() else panic("a reading is finite")
}

pub fn to_microvolts(nanovolts: Int) -> Microvolts { Microvolts.units(nanovolts) }

expect to_microvolts(-12_500) == -12.5
expect to_nanovolts(-12.5) == -12_500
expect to_nanovolts(0.0004) == 0 and to_nanovolts(0.0006) == 1
expect to_nanovolts(10_000_000.0) == 10_000_000_000
