// What a recorder and the server agree on at the start of a session.
import json { Json }
import ./artifacts { Criteria }
import ./volts { SentReading }

// These quotas bound a session's memory. A value is one channel's voltage at one sample.
pub const max_channels = 1024
pub const max_conditions = 256
pub const max_retained_samples = 1_000_000
pub const max_trial_values = 1_000_000
pub const max_retained_values = 8_000_000
pub const max_average_values = 8_000_000

pub const max_markers = 1_000_000

pub type Name = Text where 1 <= it.size <= 64
pub type SampleCount = Int where 1 <= it <= max_retained_samples
pub type TrialCount = Int where 1 <= it <= max_markers
pub type SentLimit = SentReading where it >= 0.0

// The first message of a session, as the recorder sent it.
pub data Setup is Json {
  channels: List<Name>,
  reference: List<Name>,
  before: SampleCount,
  after: SampleCount,
  retain: SampleCount,
  conditions: Map<Name, TrialCount>,
  flat: SentLimit? = 0.5,
  jump: SentLimit? = 50.0,
  blink: SentLimit? = 150.0,
  unchecked: List<Name> = [],
  blink_channels: List<Name>? = none,  // none stands for every channel that's checked
}

pub data Condition { name: Name, wanted: TrialCount }

// A setup that has been checked.
pub data Plan {
  channels: List<Name>,
  reference: List<Size>,  // the positions of the channels whose mean is subtracted
  before: SampleCount,    // the samples of a trial that come before its marker
  after: SampleCount,     // the marker's own sample, and those that follow it
  retain: SampleCount,    // how many of the latest samples are kept for late markers
  conditions: List<Condition>,
  criteria: Criteria,
}
  where 1 <= channels.size <= max_channels
    and conditions.size >= 1
    and before + after <= retain
    and every channel in reference { channel < channels.size }
    and criteria.fits(channels.size)

pub data BadSetup { problem: Text }

pub fn Plan.new(setup: Setup) -> Plan fails BadSetup {
  claim if succeeds {
    result.channels == setup.channels
      and result.before == setup.before
      and result.after == setup.after
      and result.retain == setup.retain
  }

  Setup { channels, before, after, retain, .. } = setup
  conditions = setup.conditions.map((name, wanted) => Condition { name, wanted })
  if not (1 <= channels.size <= max_channels) {
    refuse("there must be 1 to {max_channels} channels")
  }

  if Set.of(channels).size < channels.size { refuse("two channels have the same name") }
  if not (1 <= conditions.size <= max_conditions) {
    refuse("there must be 1 to {max_conditions} conditions")
  }

  if before + after > retain { refuse("retain must be at least before + after") }

  trial_values = channels.size * (before + after)
  check_quota("a trial", trial_values, max_trial_values)
  check_quota("the retained samples", channels.size * retain, max_retained_values)
  check_quota("the averages", conditions.size * trial_values, max_average_values)

  reference = positions(channels, setup.reference, "reference")
  Plan { channels, reference, before, after, retain, conditions, criteria: setup.criteria() }
}

fn Setup.criteria(self) -> Criteria fails BadSetup {
  unchecked = positions(@channels, @unchecked, "unchecked")
  checked = List.filled_by(@channels.size, at => Size(at)).filter(at => not unchecked.has(at))
  blink_channels = match @blink_channels {
    some(names) => positions(@channels, names, "blink_channels").sorted()
    none => checked
  }

  if blink_channels.any(at => unchecked.has(at)) { refuse("a blink channel can't be unchecked") }
  Criteria { flat: limit(@flat), jump: limit(@jump), blink: limit(@blink), checked, blink_channels }
}

fn limit(microvolts: SentLimit?) -> Size? { Size(volts.to_nanovolts(try microvolts)) }

// Finds the channels that a field of the setup names.
fn positions(channels: [Name], names: [Name], field: Str) -> List<Size> fails BadSetup {
  if Set.of(names).size < names.size { refuse("{field} names a channel twice") }
  names.map(name => channels.find(name) else refuse("{field} names {name}, which isn't a channel"))
}

fn refuse(problem: Str) -> never fails BadSetup { fail BadSetup { problem } }

fn check_quota(what: Str, values: Int, quota: Int) fails BadSetup {
  if values > quota {
    refuse("{what} would hold {values} values, and the limit is {quota}")
  }
}

// The number of samples in every trial.
pub fn Plan.trial_size(self) -> Size { @before + @after }
