// Decides what becomes of one marker, once its window has passed.
import ./artifacts { Finding }
import ./exclusions { Exclusions }
import ./flatness { has_flat_stretch }
import ./plan { Plan, keeps_a_watcher }
import ./recording { Recording, WindowStart }
import ./trial { Trial, has_shape, is_trial_of, keeps }

pub type Outcome = accepted(Trial) | spoiled(Finding) | excluded(channels: List<Size>) | incomplete

pub fn judge(
  plan: Plan,
  recording: Recording,
  exclusions: Exclusions,
  start: WindowStart,
) -> Outcome {
  require recording.channels == plan.channels.size
  proved require exclusions.channels() == plan.channels.size
  spec size = plan.before + plan.after
  spec left_out = exclusions.left_out(start, start + size)
  claim never panics
  claim (result is :incomplete) == not recording.has_all(start, size)

  // An accepted trial has the agreed size, and is made from the samples of its window.
  claim if result is :accepted(waves) { has_shape(waves, plan.channels.size, size) }
  claim if result is :accepted(waves) {
    recording.window(start, size, left_out) is some(window)
      and is_trial_of(waves, window, plan.reference, plan.before)
      and plan.criteria.is_clean(window, waves, plan.reference)
  }

  // It leaves out just the channels that are excluded somewhere in its window.
  claim if result is :accepted(waves) {
    every channel in 0..plan.channels.size {
      keeps(waves, channel) != exclusions.leaves_out(channel, start, start + size)
    }
  }

  // Nothing joins an average without an essential channel, with one mastoid for two, or
  // without being looked at for blinks.
  claim if result is :accepted(waves) {
    (every channel in plan.essential { keeps(waves, channel) })
      and (if plan.reference.size <= 2 { plan.reference.all(channel => keeps(waves, channel)) })
      and if plan.criteria.blink is not none {
        plan.watchers().any(channel => keeps(waves, channel))
      }
  }

  // It's rejected as excluded just when its window is full and too little remains, and the
  // rejection lists all that it leaves out.
  claim (result is :excluded(_))
    == (recording.has_all(start, size) and not enough_remains(plan, left_out))
  claim if result is :excluded(channels) {
    channels.all(channel => channel < plan.channels.size)
      and every channel in 0..plan.channels.size {
        channels.has(channel) == exclusions.leaves_out(channel, start, start + size)
      }
  }

  // Whatever the other checks and the blink channels are, no checked channel brings an average a
  // value that's further from its baseline than the limit on drift.
  claim if result is :accepted(waves) and plan.criteria.drift is some(limit) {
    every channel in plan.criteria.checked {
      if waves[channel] is some(wave) {
        every value in wave { value.abs() <= limit }
      }
    }
  }

  // Whatever made it so, no checked channel outside the reference brings an average a flat stretch.
  claim if result is :accepted(waves) {
    every channel in plan.criteria.checked {
      if waves[channel] is some(wave) and not plan.reference.has(channel) {
        not has_flat_stretch(wave, plan.criteria.flat_samples, plan.criteria.flat)
      }
    }
  }

  // A clean trial isn't rejected.
  claim if result is :spoiled(_) {
    recording.window(start, size, left_out) is some(window)
      and not plan.criteria.is_clean(
        window,
        trial.of(window, plan.reference, plan.before, size),
        plan.reference,
      )
  }

  // A rejection names the first artifact and just the channels that show it.
  claim if result is :spoiled(finding) {
    recording.window(start, size, left_out) is some(window)
      and plan.criteria.is_reported(
        finding,
        window,
        trial.of(window, plan.reference, plan.before, size),
        plan.reference,
      )
  }

  is_out = exclusions.left_out(start, start + plan.trial_size())
  window = recording.window(start, plan.trial_size(), is_out) else return :incomplete
  if too_little_remains(plan, is_out) {
    return :excluded(List.filled_by(is_out.size, at => Size(at)).filter(at => is_out[at]))
  }

  waves = trial.of(window, plan.reference, plan.before, plan.trial_size())
  if plan.criteria.inspect(window, waves, plan.reference) is some(finding) {
    :spoiled(finding)
  } else {
    :accepted(waves)
  }
}

// Two recordings that differ only on the channels that a trial leaves out give it the same outcome,
// and so the same answer and the same part in an average.
pub proof fn left_out_readings_change_nothing(
  plan: Plan,
  one: Recording,
  other: Recording,
  exclusions: Exclusions,
  start: WindowStart,
) {
  spec end = start + plan.before + plan.after

  require one.channels == other.channels == exclusions.channels() == plan.channels.size
  require one.has_all(start, end - start) == other.has_all(start, end - start)
  require every number in start..end {
    if one.get(number) is some(row) and other.get(number) is some(other_row) {
      every channel in 0..plan.channels.size {
        exclusions.leaves_out(channel, start, end) or row[channel] == other_row[channel]
      }
    }
  }

  claim judge(plan, one, exclusions, start) == judge(plan, other, exclusions, start)
}

spec fn enough_remains(plan: Plan, left_out: [Bool]) -> Bool {
  left_out.size == plan.channels.size
    and left_out.has(false)
    and plan.essential.all(channel => not left_out[channel])
    and (plan.reference.is_empty()
      or 2 * plan.reference.count(channel => left_out[channel]) < plan.reference.size)
    and (plan.criteria.blink is none or plan.watchers().any(channel => not left_out[channel]))
}

fn too_little_remains(plan: Plan, left_out: [Bool]) -> Bool {
  proved require left_out.size == plan.channels.size
  claim result == not enough_remains(plan, left_out)

  lost_references = plan.reference.count(channel => left_out[channel])
  can_show_blinks =
    keeps_a_watcher(plan.criteria.blink_channels, plan.reference, channel => not left_out[channel])

  plan.essential.any(channel => left_out[channel])
    or left_out.all(is_out => is_out)
    or (not plan.reference.is_empty() and 2 * lost_references >= plan.reference.size)
    or (plan.criteria.blink is not none and not can_show_blinks)
}
