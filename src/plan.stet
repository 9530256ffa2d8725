// What a recorder and the server agree on at the start of a session.
import json { Json }
import ./artifacts { Criteria }
import ./volts { SentReading }

// These quotas bound a session's memory. A value is one channel's voltage at one sample.
pub const max_channels = 1024
pub const max_conditions = 256
pub const max_retained_samples = 1_000_000
pub const max_trial_values = 1_000_000
pub const max_retained_values = 8_000_000
pub const max_average_values = 8_000_000

pub const max_markers = 1_000_000
pub const max_delay = 1_000_000

pub type Name = Text where 1 <= it.size <= 64
pub type SampleCount = Int where 1 <= it <= max_retained_samples
pub type TrialCount = Int where 1 <= it <= max_markers
pub type SentLimit = SentReading where it >= 0.0

// The number of samples from a marker to its sound.
pub type Delay = Int where -max_delay <= it <= max_delay

// The first message of a session, as the recorder sent it.
pub data Setup is Json {
  channels: List<Name>,
  reference: List<Name>,
  before: SampleCount,
  after: SampleCount,
  retain: SampleCount,
  conditions: Map<Name, TrialCount>,
  flat: SentLimit? = 0.5,
  flat_samples: Int?? = none,  // none if it's left out, and some(none) if it's null
  jump: SentLimit? = 50.0,
  blink: SentLimit? = 150.0,
  drift: SentLimit? = 300.0,
  unchecked: List<Name> = [],
  blink_channels: List<Name>? = none,  // none stands for every channel that's checked
  essential: List<Name> = [],
  delays: Map<Name, Delay> = Map(),
}

pub data Condition { name: Name, wanted: TrialCount, delay: Delay }

// A setup that has been checked. Only `Plan.new` can make one.
pub type Plan {
  pub readonly channels: List<Name>,
  pub readonly reference: List<Size>,  // the positions of the channels whose mean is subtracted
  pub readonly essential: List<Size>,  // the positions of those that every trial has to keep
  pub readonly before: SampleCount,    // the samples of a trial that come before its sound
  pub readonly after: SampleCount,     // the sound's own sample, and those that follow it
  pub readonly retain: SampleCount,    // how many of the latest samples are kept for late markers
  pub readonly conditions: List<Condition>,
  pub readonly criteria: Criteria,
}
  where 1 <= channels.size <= max_channels
    and conditions.size >= 1
    and before + after <= retain
    and every channel in reference { channel < channels.size }
    and every channel in essential { channel < channels.size }
    and criteria.fits(channels.size)
    and 2 <= criteria.flat_samples <= before + after
  claim @channels.all_distinct(name => name) and @conditions.all_distinct(each => each.name)
  claim @reference.size <= @channels.size

  // A blink check that's on has somewhere to look.
  claim if @criteria.blink is not none { not @watchers().is_empty() }

// A watcher is a blink channel that can show a blink. That rules out a lone reference, which is all
// zeros once it's subtracted from itself.
pub spec fn Plan.watchers(self) -> [Size] {
  @criteria.blink_channels.filter(channel => @reference != [channel])
}

pub fn keeps_a_watcher(
  blink_channels: [Size],
  reference: [Size],
  is_kept: fn(Size) -> Bool,
) -> Bool {
  blink_channels.any(channel => is_kept(channel) and reference != [channel])
}

pub data BadSetup { problem: Text }

// Whether `names` has only channels, and none of them twice.
pub spec fn is_choice_of(names: [Name], channels: [Name]) -> Bool {
  names.all_distinct(name => name) and every name in names { channels.has(name) }
}

pub spec fn Setup.is_within_quotas(self) -> Bool {
  trial_values = @channels.size * (@before + @after)
  1 <= @channels.size <= max_channels
    and 1 <= @conditions.size <= max_conditions
    and trial_values <= max_trial_values
    and @channels.size * @retain <= max_retained_values
    and @conditions.size * trial_values <= max_average_values
}

pub spec fn Setup.has_valid_checks(self) -> Bool {
  is_choice_of(@unchecked, @channels)
    and (if @flat_samples is some(sent) { sent is some(count) and 2 <= count <= @before + @after })
    and (@blink is none or @channels.any(name => @is_watcher(name)))
    and if @blink_channels is some(names) {
      is_choice_of(names, @channels) and every name in names { not @unchecked.has(name) }
    }
}

pub spec fn Setup.is_blink_channel(self, name: Name) -> Bool {
  match @blink_channels {
    some(names) => names.has(name)
    none => not @unchecked.has(name)
  }
}

// A setup gives its watchers by name, where a plan has their positions.
pub spec fn Setup.is_watcher(self, name: Name) -> Bool {
  @is_blink_channel(name) and @reference != [name]
}

pub spec fn Setup.is_valid(self) -> Bool {
  @is_within_quotas()
    and @before + @after <= @retain
    and @channels.all_distinct(name => name)
    and is_choice_of(@reference, @channels)
    and is_choice_of(@essential, @channels)
    and @has_valid_checks()
    and every name, _ in @delays { @conditions.has(name) }
}

// Whether the criteria have this setup's limits, and look at just the channels that it says.
pub spec fn Setup.asks_for(self, criteria: Criteria) -> Bool {
  is_same_limit(criteria.flat, @flat)
    and criteria.flat_samples == @flat_samples_asked()
    and is_same_limit(criteria.jump, @jump)
    and is_same_limit(criteria.blink, @blink)
    and is_same_limit(criteria.drift, @drift)
    and every at, name in @channels {
      criteria.checked.has(at) != @unchecked.has(name)
        and criteria.blink_channels.has(at) == @is_blink_channel(name)
    }
}

pub spec fn Setup.flat_samples_asked(self) -> Int {
  if @flat_samples is some(some(count)) { return count }
  size = @before + @after
  if size < 20 { size } else if size <= 40 { 20 } else { size - size / 2 }
}

pub spec fn is_same_limit(limit: Size?, sent: SentLimit?) -> Bool {
  match sent {
    some(microvolts) => limit is some(nanovolts) and nanovolts == volts.to_nanovolts(microvolts)
    none => limit is none
  }
}

pub spec fn Plan.is_for(self, setup: Setup) -> Bool {
  @channels == setup.channels
    and @before == setup.before
    and @after == setup.after
    and @retain == setup.retain
    and @reference.size == setup.reference.size
    and (every at, channel in @reference { @channels[channel] == setup.reference[at] })
    and @essential.size == setup.essential.size
    and (every at, channel in @essential { @channels[channel] == setup.essential[at] })
    and @conditions.size == setup.conditions.size
    and (every at, entry in setup.conditions.entry_list() {
      @conditions[at].name == entry.key and @conditions[at].wanted == entry.value
    })
    and (every each in @conditions { each.delay == (setup.delays.get(each.name) else 0) })
    and setup.asks_for(@criteria)
}

pub fn Plan.new(setup: Setup) -> Plan fails BadSetup {
  claim succeeds == setup.is_valid()
  claim if succeeds { result.is_for(setup) }

  Setup { channels, before, after, retain, .. } = setup
  conditions = setup.conditions.map((name, wanted) => {
    Condition { name, wanted, delay: setup.delays.get(name) else 0 }
  })

  if not (1 <= channels.size <= max_channels) {
    refuse("there must be 1 to {max_channels} channels")
  }

  if Set.of(channels).size < channels.size { refuse("two channels have the same name") }
  if not (1 <= conditions.size <= max_conditions) {
    refuse("there must be 1 to {max_conditions} conditions")
  }

  if before + after > retain { refuse("retain must be at least before + after") }

  trial_values = channels.size * (before + after)
  check_quota("a trial", trial_values, max_trial_values)
  check_quota("the retained samples", channels.size * retain, max_retained_values)
  check_quota("the averages", conditions.size * trial_values, max_average_values)

  reference = positions(channels, setup.reference, "reference")
  proof pigeonhole_in_range(reference, channel => channel, 0, channels.size)
  essential = positions(channels, setup.essential, "essential")
  criteria = setup.criteria(reference)
  for name, _ in setup.delays {
    if not setup.conditions.has(name) { refuse("delays names {name}, which isn't a condition") }
  }

  Plan { channels, reference, essential, before, after, retain, conditions, criteria }
}

fn Setup.criteria(self, reference: [Size]) -> Criteria fails BadSetup {
  proved require @channels.all_distinct(name => name)
  proved require are_positions_of(reference, @reference, @channels)
  claim succeeds == @has_valid_checks()
  claim if succeeds { @asks_for(result) and result.fits(@channels.size) }

  unchecked = positions(@channels, @unchecked, "unchecked")
  checked = List.filled_by(@channels.size, at => Size(at)).filter(at => not unchecked.has(at))

  // They're sorted because a rejection lists its channels in the order of `channels`.
  blink_channels = match @blink_channels {
    some(names) => positions(@channels, names, "blink_channels").sorted()
    none => checked
  }

  if blink_channels.any(at => unchecked.has(at)) { refuse("a blink channel can't be unchecked") }

  // A channel is a watcher by position just when it is by name.
  prove every at, name in @channels { (reference == [at]) == (@reference == [name]) }
  prove every at in blink_channels { @is_watcher(@channels[at]) == (reference != [at]) }
  if @blink is not none and not keeps_a_watcher(blink_channels, reference, _ => true) {
    refuse(
      "there must be a blink channel that isn't a lone reference. "
        + "Setting blink to null turns the check off"
    )
  }

  Criteria {
    flat: limit(@flat),
    flat_samples: stretch_size(@flat_samples, @before + @after),
    jump: limit(@jump),
    blink: limit(@blink),
    drift: limit(@drift),
    checked,
    blink_channels,
  }
}

fn stretch_size(flat_samples: Int??, trial_size: Size) -> Size fails BadSetup {
  match flat_samples {
    none => min(max(trial_size.ceil_div(2), 20), trial_size)
    some(some(count)) if 2 <= count <= trial_size => count
    some(_) => refuse("flat_samples must be 2 to the trial size, which is {trial_size}")
  }
}

fn limit(microvolts: SentLimit?) -> Size? { Size(volts.to_nanovolts(try microvolts)) }

spec fn are_positions_of(found: [Size], names: [Name], channels: [Name]) -> Bool {
  found.size == names.size
    and every at, channel in found { channel < channels.size and channels[channel] == names[at] }
}

// Finds the channels that a field of the setup names.
fn positions(channels: [Name], names: [Name], field: Str) -> List<Size> fails BadSetup {
  claim succeeds == is_choice_of(names, channels)
  claim if succeeds { are_positions_of(result, names, channels) }

  if Set.of(names).size < names.size { refuse("{field} names a channel twice") }
  names.map(name => channels.find(name) else refuse("{field} names {name}, which isn't a channel"))
}

fn refuse(problem: Str) -> never fails BadSetup { fail BadSetup { problem } }

fn check_quota(what: Str, values: Int, quota: Int) fails BadSetup {
  if values > quota {
    refuse("{what} would hold {values} values, and the limit is {quota}")
  }
}

// The number of samples in every trial.
pub fn Plan.trial_size(self) -> Size { @before + @after }
