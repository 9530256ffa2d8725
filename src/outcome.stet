// Decides what becomes of one marker, once its window has passed.
import ./artifacts { Finding }
import ./exclusions { Exclusions }
import ./plan { Plan }
import ./recording { Recording, SampleNumber }
import ./trial { Trial, has_shape, is_trial_of, keeps }

pub type Outcome = accepted(Trial) | spoiled(Finding) | incomplete

pub fn judge(
  plan: Plan,
  recording: Recording,
  exclusions: Exclusions,
  marker: SampleNumber,
) -> Outcome {
  require recording.channels == plan.channels.size
  proved require exclusions.channels() == plan.channels.size
  spec start = marker - plan.before
  spec size = plan.before + plan.after
  spec left_out = exclusions.left_out(start, start + size)
  claim never panics
  claim (result is :incomplete) == not recording.has_all(start, size)

  // An accepted trial has the agreed size, and is made from the samples around its marker.
  claim if result is :accepted(waves) { has_shape(waves, plan.channels.size, size) }
  claim if result is :accepted(waves) {
    recording.window(start, size, left_out) is some(window)
      and is_trial_of(waves, window, plan.reference, plan.before)
      and plan.criteria.is_clean(window, waves)
  }

  // It leaves out just the channels that are excluded somewhere in its window.
  claim if result is :accepted(waves) {
    every channel in 0..plan.channels.size {
      keeps(waves, channel) != exclusions.leaves_out(channel, start, start + size)
    }
  }

  // Whatever the other checks and the blink channels are, no checked channel brings an average a
  // value that's further from its baseline than the limit on drift.
  claim if result is :accepted(waves) and plan.criteria.drift is some(limit) {
    every channel in plan.criteria.checked {
      if waves[channel] is some(wave) {
        every value in wave { value.abs() <= limit }
      }
    }
  }

  // A clean trial isn't rejected.
  claim if result is :spoiled(_) {
    recording.window(start, size, left_out) is some(window)
      and not plan.criteria.is_clean(window, trial.of(window, plan.reference, plan.before, size))
  }

  // A rejection names the first artifact and just the channels that show it.
  claim if result is :spoiled(finding) {
    recording.window(start, size, left_out) is some(window)
      and plan.criteria.is_reported(
        finding,
        window,
        trial.of(window, plan.reference, plan.before, size),
      )
  }

  is_out = exclusions.left_out(marker - plan.before, marker + plan.after)
  window = recording.window(marker - plan.before, plan.trial_size(), is_out) else return :incomplete
  waves = trial.of(window, plan.reference, plan.before, plan.trial_size())
  if plan.criteria.inspect(window, waves) is some(finding) {
    :spoiled(finding)
  } else {
    :accepted(waves)
  }
}
