// One recording session, and its rules. Nothing here waits or does any input or output.
import ./plan { Plan }
import ./recording { Recording, Row, SampleNumber, max_sample_number }

pub type Session { pub readonly plan: Plan, pub readonly recording: Recording }
  claim @recording.channels == @plan.channels.size and @recording.retain() == @plan.retain

// A message that's refused changes nothing.
pub type Refusal = repeated_samples(next: Size) | wrong_width(channels: Size) | out_of_numbers

pub Refusal is Shown {
  fn text(self) -> Text {
    match self {
      :repeated_samples(next) => "samples can't go back: the next one is {next}"
      :wrong_width(channels) => "each row must have {channels} values, one for each channel"
      :out_of_numbers => "a sample's number may be at most {max_sample_number}"
    }
  }
}

pub fn Session.new(take plan: Plan) -> Session {
  Session { recording: Recording(plan.channels.size, plan.retain), plan }
}

// Checks a whole block of samples before any of it is added.
pub fn Session.check_block(self, first: SampleNumber, rows: [Row]) fails Refusal {
  channels = @plan.channels.size
  if first < @recording.next { fail Refusal.repeated_samples(@recording.next) }
  if rows.any(row => row.size != channels) { fail Refusal.wrong_width(channels) }
  if first + rows.size - 1 > max_sample_number { fail Refusal.out_of_numbers }
}

pub fn Session.add_sample(edit self, number: SampleNumber, take row: Row) {
  require number >= @recording.next and row.size == @plan.channels.size

  @recording.add(number, row)
}
