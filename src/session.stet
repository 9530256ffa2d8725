// One recording session, and its rules. Nothing here waits or does any input or output.
import ./average { Average }
import ./exclusions { Change, Exclusions, max_changes }
import ./marker { Marker }
import ./outcome { Outcome, judge }
import ./plan { Plan, max_markers }
import ./recording { Recording, Row, SampleNumber, max_sample_number }
import ./waiting { Waiting }

pub const max_waiting = 10_000

pub data Losses { rejected: Size = 0, missed: Size = 0 }

pub type Fate = accepted | rejected | missed
pub data Verdict { marker: Marker, fate: Fate }

pub spec fn fate_of(outcome: Outcome) -> Fate {
  match outcome {
    :accepted(_) => :accepted
    :spoiled(_) | :excluded(_) | :incomplete => :rejected
  }
}

pub spec fn tally(verdicts: [Verdict], condition: Int, fate: Fate) -> Int {
  verdicts.count(verdict => verdict.marker.condition == condition and verdict.fate == fate)
}

pub type Session {
  pub readonly plan: Plan,
  pub readonly recording: Recording,
  pub readonly exclusions: Exclusions,
  pub readonly waiting: Waiting,
  pub readonly averages: List<Average>,    // one for each condition
  pub readonly losses: List<Losses>,       // one for each condition
  pub readonly seen: Set<Marker> = Set(),  // so that one that's sent again isn't counted twice
  pub readonly has_ended: Bool = false,
  pub readonly verdicts: ProofOnly<List<Verdict>> = proof_only([]),  // in the order they were given
}
  claim @recording.channels == @plan.channels.size and @recording.retain() == @plan.retain
  claim @exclusions.channels() == @plan.channels.size
  claim @averages.size == @plan.conditions.size and every average in @averages {
    average.channels == @plan.channels.size and average.size == @plan.before + @plan.after
  }
  claim @losses.size == @plan.conditions.size and @seen.size <= max_markers
  claim @waiting.fits(@plan)

  // A waiting marker's window is retained, unless it already lacks a sample that was never sent.
  claim every marker in @waiting.markers {
    start = marker.start(@plan)
    start >= @recording.oldest()
      or not @recording.was_sent(start, min(marker.end(@plan), @recording.next))
  }

  // A marker that was taken either waits or has one verdict, and no other marker does either.
  claim every marker: Marker {
    @waiting.markers.count_of(marker) + @verdicts.count(verdict => verdict.marker == marker)
      == if @seen.has(marker) { 1 } else { 0 }
  }

  // Each condition's counts are of its own verdicts, and leave out none of its markers.
  claim every condition in 0..@plan.conditions.size {
    @averages[condition].trial_count == tally(@verdicts, condition, :accepted)
      and @losses[condition].rejected == tally(@verdicts, condition, :rejected)
      and @losses[condition].missed == tally(@verdicts, condition, :missed)
  }
  claim every condition in 0..@plan.conditions.size {
    @seen.count(marker => marker.condition == condition)
      == @averages[condition].trial_count
        + @losses[condition].rejected
        + @losses[condition].missed
        + @waiting.markers.count(marker => marker.condition == condition)
  }

pub type Arrival = in_time | too_late

// `makes_enough` is true of the one trial that gives the last condition all that it wants.
pub data Answer { marker: Marker, outcome: Outcome, makes_enough: Bool }

// Whether the plan has the condition and the channels that the answer names.
pub spec fn Answer.fits(self, plan: Plan) -> Bool {
  @marker.condition < plan.conditions.size and match @outcome {
    :spoiled(finding) => every channel in finding.channels { channel < plan.channels.size }
    :excluded(channels) => every channel in channels { channel < plan.channels.size }
    :accepted(_) | :incomplete => true
  }
}

// A message that's refused changes nothing.
pub type Refusal =
  | repeated_samples(next: Size)
  | wrong_width(channels: Size)
  | out_of_numbers
  | unknown_condition(name: Text)
  | repeated_marker(sample: SampleNumber, name: Text)
  | too_many_markers
  | too_many_waiting
  | unknown_channel(name: Text)
  | too_many_changes

pub Refusal is Shown {
  fn text(self) -> Text {
    match self {
      :repeated_samples(next) => "samples can't go back: the next one is {next}"
      :wrong_width(channels) => "each row must have {channels} values, one for each channel"
      :out_of_numbers => "a sample's number may be at most {max_sample_number}"
      :unknown_condition(name) => "there's no condition named {name}"
      :repeated_marker(sample, name) => "the {name} marker at {sample} was already sent"
      :too_many_markers => "a session may have at most {max_markers} markers"
      :too_many_waiting => "at most {max_waiting} markers may wait for their samples"
      :unknown_channel(name) => "there's no channel named {name}"
      :too_many_changes => "a session may have at most {max_changes} excludes and restores"
    }
  }
}

pub fn Session.new(take plan: Plan) -> Session {
  claim identical(result.plan, old plan)
    and result.waiting.markers.is_empty()
    and result.recording.next == 0
  claim result.seen.is_empty() and result.verdicts.is_empty() and not result.has_ended
  claim every average in result.averages { average.trial_count == 0 }
  claim not result.has_enough() and result.exclusions.is_empty()

  recording = Recording(plan.channels.size, plan.retain)
  exclusions = Exclusions(plan.channels.size)
  waiting = Waiting(plan)
  averages = List.filled(plan.conditions.size, Average(plan.channels.size, plan.trial_size()))
  losses = List.filled(plan.conditions.size, Losses {})
  Session { plan, recording, exclusions, waiting, averages, losses }
}

// Whether each row has a number that's new and in range, and a reading for each channel.
pub spec fn Session.is_good_block<T: Exact>(self, first: Int, rows: [List<T>]) -> Bool {
  every at, row in rows {
    @recording.next <= first + at <= max_sample_number and row.size == @plan.channels.size
  }
}

// Checks a whole block of samples before any of it is added.
pub fn Session.check_block(self, first: SampleNumber, rows: [Row]) fails Refusal {
  claim succeeds == @is_good_block(first, rows)

  if rows.is_empty() { return }
  channels = @plan.channels.size
  if first < @recording.next { fail Refusal.repeated_samples(@recording.next) }
  if rows.any(row => row.size != channels) { fail Refusal.wrong_width(channels) }
  if first + rows.size - 1 > max_sample_number { fail Refusal.out_of_numbers }
}

// Take every answer that's due before you add a sample, which may push an old one out.
pub fn Session.add_sample(edit self, number: SampleNumber, take row: Row) {
  require number >= @recording.next and row.size == @plan.channels.size
  proved require number >= @recording.next and row.size == @plan.channels.size and not @has_answer()
  claim identical(self, Session { ..old self, recording: @recording })
  claim @recording.next == number + 1 and @recording.get(number) == some(old row)
  claim @recording.history == (old @recording.history).with_entry(number, old row)

  // Unless the recorder skipped some, no sample that a waiting marker needs is dropped.
  claim if number == old @recording.next {
    every marker in @waiting.markers {
      every needed in marker.start(@plan)..number {
        @recording.get(needed) == (old @recording).get(needed)
      }
    }
  }

  @recording.add(number, row)
}

// Returns none if the marker has to be refused: its condition is unknown, it was sent before, or
// it would pass a quota.
pub spec fn Session.marker_to_take(self, sample: SampleNumber, name: Str) -> Marker? {
  condition = @plan.conditions.find_where(each => each.name == name) else return none
  marker = Marker { sample, condition }
  is_late = marker.start(@plan) < @recording.next - @plan.retain
  must_wait = not is_late and not @is_due(marker)
  has_room = @seen.size < max_markers and not (must_wait and @waiting.markers.size >= max_waiting)
  if has_room and not @seen.has(marker) { marker } else { none }
}

// Whether this session has taken the markers that `earlier` had, and just this one more.
pub spec fn Session.has_taken(self, marker: Marker, earlier: Session) -> Bool {
  every other: Marker {
    @seen.has(other) == (other == marker or earlier.seen.has(other))
  }
}

// A marker that's in time gets its answer from `next_answer`.
pub fn Session.add_marker(edit self, sample: SampleNumber, name: Str) -> Arrival fails Refusal {
  claim identical(self, Session {
    ..old self,
    waiting: @waiting,
    seen: @seen,
    losses: @losses,
    verdicts: @verdicts,
  })

  claim if fails { identical(self, old self) }
  claim if succeeds {
    (old self).marker_to_take(sample, name) is some(marker)
      and (result is :too_late) == (marker.start(@plan) < @recording.next - @plan.retain)
  }

  // A marker is taken once and only once, and joins those that wait unless it's missed.
  claim match (old self).marker_to_take(sample, name) {
    none => fails
    some(marker) => succeeds and @has_taken(marker, old self) and match result {
      :in_time => is_permutation(@waiting.markers, old @waiting.markers + [marker])
        and @verdicts == old @verdicts
      :too_late => @waiting.markers == old @waiting.markers
        and @verdicts == old @verdicts + [Verdict { marker, fate: :missed }]
    }
  }

  // It waits behind every marker at the same sample, so ties are answered in order of arrival.
  claim if succeeds and result is :in_time {
    place = (old @waiting.markers).find_where(later => later.sample > sample)
      else (old @waiting.markers).size
    @waiting.markers.without(place) == old @waiting.markers
  }

  condition =
    @plan.conditions.find_where(each => each.name == name) else fail Refusal.unknown_condition(name)
  marker = Marker { sample, condition }
  window = marker.window(@plan)
  is_late = window.start < @recording.oldest()
  if @seen.has(marker) { fail Refusal.repeated_marker(sample, name) }
  if @seen.size >= max_markers { fail Refusal.too_many_markers }
  if not is_late and window.end > @horizon() and @waiting.markers.size >= max_waiting {
    fail Refusal.too_many_waiting
  }

  @seen.add(marker)
  if is_late {
    @losses[condition].missed += 1
    @verdicts = proof_only(@verdicts + [Verdict { marker, fate: :missed }])
    return :too_late
  }

  @waiting.add(marker, @plan)
  :in_time
}

// Returns none if an exclude or a restore has to be refused: its channel is unknown, or it would
// pass the quota.
pub spec fn Session.channel_to_change(self, name: Str) -> Size? {
  channel = @plan.channels.find_where(each => each == name) else return none
  if @exclusions.changes < max_changes { channel } else { none }
}

// Excludes or restores a channel. Answers that were given stand, and no marker comes due.
pub fn Session.change_channel(edit self, name: Str, from: SampleNumber, is_excluded: Bool)
    fails Refusal {
  claim identical(self, Session { ..old self, exclusions: @exclusions })
  claim match (old self).channel_to_change(name) {
    none => fails and identical(self, old self)
    some(channel) =>
      succeeds and @exclusions.is_after(Change { channel, from, is_excluded }, old @exclusions)
  }

  channel = @plan.channels.find_where(each => each == name) else fail Refusal.unknown_channel(name)
  if @exclusions.changes >= max_changes { fail Refusal.too_many_changes }
  @exclusions.apply(Change { channel, from, is_excluded })
}

// No more samples will come, so every waiting marker is now due.
pub fn Session.end(edit self) {
  claim identical(self, Session { ..old self, has_ended: true })

  @has_ended = true
}

// A marker is due once no more of its window can come.
pub spec fn Session.is_due(self, marker: Marker) -> Bool {
  @has_ended or marker.end(@plan) <= @recording.next
}

// No sample before this one is still to come.
fn Session.horizon(self) -> Int {
  if @has_ended { Int.max_value() } else { @recording.next }
}

pub fn Session.has_answer(self) -> Bool {
  claim result == any marker in @waiting.markers { @is_due(marker) }

  @waiting.has_due(@horizon())
}

pub spec fn Session.has_average(self, condition: Int) -> Bool {
  @averages.get(condition) is some(average) and average.trial_count >= 1
}

pub fn Session.has_enough(self) -> Bool {
  claim result
    == every at, condition in @plan.conditions { @averages[at].trials.size >= condition.wanted }

  every at, condition in @plan.conditions { @averages[at].trial_count >= condition.wanted }
}

// Answers the earliest marker that's due, if there is one. An earlier one with a longer delay may
// still wait.
pub fn Session.next_answer(edit self) -> Answer? {
  claim never panics
  claim if result is some(answer) { answer.fits(@plan) }
  claim identical(self, Session {
    ..old self,
    waiting: @waiting,
    averages: @averages,
    losses: @losses,
    verdicts: @verdicts,
  })

  // Each answer takes just its own marker off the list, and comes when the window has passed.
  claim if result is some(answer) {
    (old @waiting.markers).find_where(each => @is_due(each)) is some(at)
      and answer.marker == (old @waiting.markers)[at]
      and @waiting.markers == (old @waiting.markers).without(at)
  }

  claim if result is some(Answer { marker, outcome, .. }) {
    @verdicts == old @verdicts + [Verdict { marker, fate: fate_of(outcome) }]
  }

  claim if result is none { identical(self, old self) }
  claim (result is none) == every marker in old @waiting.markers { not @is_due(marker) }

  // A trial is cut around its sound, which is its own condition's delay after its marker.
  claim if result is some(Answer { marker, outcome, .. }) {
    sound = marker.sample + @plan.conditions[marker.condition].delay
    outcome == judge(@plan, @recording, @exclusions, sound - @plan.before)
  }

  // However long it waited, and whatever overlaps it, a marker gets every sample that was sent.
  claim if result is some(Answer { marker, outcome, .. }) {
    start = marker.start(@plan)
    end = marker.end(@plan)
    (outcome is :incomplete) != @recording.was_sent(start, end)
      and if outcome is not :incomplete {
        every number in start..end { @recording.get(number) == @recording.history.get(number) }
      }
  }

  // An accepted trial joins its own condition's average, and nothing else changes any average.
  claim every condition, average in @averages {
    if result is some(Answer { marker, outcome: :accepted(waves), .. })
        and marker.condition == condition {
      average.trials == (old @averages)[condition].trials + [waves]
    } else {
      identical(average, (old @averages)[condition])
    }
  }

  // Enough is announced just when it's reached, and is never lost again.
  claim (result is some(answer) and answer.makes_enough)
    == (@has_enough() and not old @has_enough())
  claim if old @has_enough() { @has_enough() }

  if not @has_answer() { return none }
  had_enough = @has_enough()
  marker = @waiting.take_due(@horizon(), @plan)
  outcome = judge(@plan, @recording, @exclusions, marker.window(@plan).start)
  match outcome {
    :accepted(waves) => @averages[marker.condition].add(waves)
    :spoiled(_) | :excluded(_) | :incomplete => @losses[marker.condition].rejected += 1
  }

  @verdicts = proof_only(@verdicts + [Verdict { marker, fate: fate_of(outcome) }])
  Answer { marker, outcome, makes_enough: @has_enough() and not had_enough }
}
