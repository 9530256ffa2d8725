// Decides what becomes of one marker, once its window has passed.
import ./artifacts { Finding }
import ./plan { Plan }
import ./recording { Recording, SampleNumber }
import ./trial { Trial, has_shape, is_trial_of }

pub type Outcome = accepted(Trial) | spoiled(Finding) | incomplete

pub fn judge(plan: Plan, recording: Recording, marker: SampleNumber) -> Outcome {
  require recording.channels == plan.channels.size
  spec start = marker - plan.before
  spec size = plan.before + plan.after
  claim never panics
  claim (result is :incomplete) == not recording.has_all(start, size)

  // An accepted trial has the agreed size, and is made from the samples around its marker.
  claim if result is :accepted(waves) { has_shape(waves, plan.channels.size, size) }
  claim if result is :accepted(waves) {
    recording.window(start, size) is some(window)
      and is_trial_of(waves, window, plan.reference, plan.before)
      and plan.criteria.is_clean(window, waves)
  }

  // Whatever the other checks and the blink channels are, no checked channel brings an average a
  // value that's further from its baseline than the limit on drift.
  claim if result is :accepted(waves) and plan.criteria.drift is some(limit) {
    every channel in plan.criteria.checked {
      every value in waves[channel] { value.abs() <= limit }
    }
  }

  // A clean trial isn't rejected.
  claim if result is :spoiled(_) {
    recording.window(start, size) is some(window)
      and not plan.criteria.is_clean(window, trial.of(window, plan.reference, plan.before))
  }

  // A rejection names the first artifact and just the channels that show it.
  claim if result is :spoiled(finding) {
    recording.window(start, size) is some(window)
      and plan.criteria.is_reported(finding, window, trial.of(window, plan.reference, plan.before))
  }

  window = recording.window(marker - plan.before, plan.trial_size()) else return :incomplete
  waves = trial.of(window, plan.reference, plan.before)
  if plan.criteria.inspect(window, waves) is some(finding) {
    :spoiled(finding)
  } else {
    :accepted(waves)
  }
}
