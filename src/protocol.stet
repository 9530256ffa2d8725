// The messages of the protocol. Each is a JSON object on a line of its own, named by its "type".
// A record whose name begins with Sent is the form on the wire of one that the server works with.
import json { Json }
import ./average { keeping }
import ./plan { Name, Plan, Setup }
import ./recording { Row, SampleNumber }
import ./session { Answer, Session, tally }
import ./trial { Wave, has_shape }
import ./volts { Microvolts, Reading, SentReading }

pub const max_line_size = 1 << 20

pub type Request =
  | setup(Setup)
  | samples(Samples)
  | marker(SentMarker)
  | exclude(SentChange)
  | restore(SentChange)
  | status
  | end

pub Request is Json { tag = :member("type") }

pub data Samples { first: SampleNumber, rows: List<List<SentReading>> }
pub data SentMarker { sample: SampleNumber, condition: Name }
pub data SentChange { channel: Name, from: SampleNumber }

pub type Reply =
  | ready(Ready)
  | trial(SentTrial)
  | average(SentAverage)
  | rejected(Rejected)
  | missed(SentMarker)
  | excluded(SentChange)
  | restored(SentChange)
  | enough
  | status(Status)
  | summary(Status)
  | error(Problem)

pub Reply is Json { tag = :member("type") }

pub data Ready { trial_size: Size }
pub data SentTrial { sample: SampleNumber, condition: Name, values: List<List<Microvolts>?> }

pub data SentAverage {
  condition: Name,
  trials: Size,
  counts: List<Size>?,
  values: List<List<Microvolts>?>,
}

pub data Rejected { sample: SampleNumber, condition: Name, reason: Text, channels: List<Name> }
pub data Status { next_sample: Size, waiting: Size, enough: Bool, conditions: Map<Name, Counts> }
pub data Counts { wanted: Size, accepted: Size, rejected: Size, missed: Size, counts: List<Size>? }
pub data Problem { message: Text }

// Unknown fields are refused, so that a misspelled setting can't go unnoticed.
pub fn parse(line: [u8]) -> Request fails Problem {
  json.decode_strict<Request>(line, accepts_non_finite: false) catch e {
    fail Problem { message: explain(e, line) }
  }
}

// For NaN or an infinity the library advises null or a string, and both are refused here.
fn explain(fault: json.Error, line: [u8]) -> Text {
  if fault.cause is :not_json
      and fault.offset is some(at)
      and line.slice(at, line.size) is some(rest)
      and ["NaN", "Infinity", "-Infinity"].any(word => rest.starts_with(word)) {
    return "at byte {at}: a number must be finite. If a sample is lost, skip its number"
  }

  "{fault}"
}

pub spec fn is_in_nanovolts(row: [Reading], sent: [SentReading]) -> Bool {
  row.size == sent.size
    and every channel, reading in row { reading == volts.to_nanovolts(sent[channel]) }
}

pub fn Samples.in_nanovolts(self) -> List<Row> {
  claim result.size == @rows.size and every at, row in result { is_in_nanovolts(row, @rows[at]) }

  @rows.map(row => row.map(reading => volts.to_nanovolts(reading)))
}

pub fn Reply.line(self) -> Text { json.encode(self) + "\n" }

// Whether the reply names the answer's marker, and has its trial or the reason why there's none.
pub spec fn Reply.gives(self, answer: Answer, plan: Plan) -> Bool {
  sample = answer.marker.sample
  plan.conditions.get(answer.marker.condition) is some(condition) and match answer.outcome {
    :accepted(waves) => self is :trial(sent)
      and sent.sample == sample
      and sent.condition == condition.name
      and is_in_microvolts(sent.values, waves)
    :spoiled(finding) => self is :rejected(sent)
      and sent.sample == sample
      and sent.condition == condition.name
      and sent.reason == finding.artifact.name
      and sent.names(finding.channels, plan)
    :excluded(channels) => self is :rejected(sent)
      and sent.sample == sample
      and sent.condition == condition.name
      and sent.reason == "excluded"
      and sent.names(channels, plan)
    :incomplete => self is :rejected(sent)
      and sent.sample == sample
      and sent.condition == condition.name
      and sent.reason == "incomplete"
      and sent.channels.is_empty()
  }
}

pub spec fn Rejected.names(self, channels: [Size], plan: Plan) -> Bool {
  @channels.size == channels.size
    and every at, channel in channels { plan.channels.get(channel) == some(@channels[at]) }
}

pub fn answer(plan: Plan, answer: Answer) -> Reply {
  proved require answer.fits(plan)
  claim never panics
  claim result.gives(answer, plan)

  sample = answer.marker.sample
  condition = plan.conditions[answer.marker.condition].name
  match answer.outcome {
    :accepted(trial) => :trial(SentTrial { sample, condition, values: in_microvolts(trial) })
    :spoiled(finding) => {
      channels = finding.channels.map(channel => plan.channels[channel])
      :rejected(Rejected { sample, condition, reason: finding.artifact.name, channels })
    }
    :excluded(left_out) => {
      channels = left_out.map(channel => plan.channels[channel])
      :rejected(Rejected { sample, condition, reason: "excluded", channels })
    }
    :incomplete => :rejected(Rejected { sample, condition, reason: "incomplete", channels: [] })
  }
}

pub spec fn Reply.gives_average(self, session: Session, condition: Int) -> Bool {
  self is :average(sent)
    and session.averages.get(condition) is some(running)
    and sent.condition == session.plan.conditions[condition].name
    and sent.trials == running.trials.size
    and running.is_counted_by(sent.counts)
    and has_shape(sent.values, session.plan.channels.size, session.plan.before + session.plan.after)
    and every channel, place in sent.values {
      (place is none) == keeping(running.trials, channel).is_empty()
        and if place is some(wave) {
          every at, value in wave { value.units == running.mean_at(channel, at) }
        }
    }
}

pub fn average(session: Session, condition: Size) -> Reply {
  proved require session.has_average(condition)
  claim never panics
  claim result.gives_average(session, condition)

  running = session.averages[condition]
  :average(SentAverage {
    condition: session.plan.conditions[condition].name,
    trials: running.trial_count,
    counts: running.counts_if_short(),
    values: in_microvolts(running.waves()),
  })
}

pub spec fn is_in_microvolts(sent: [List<Microvolts>?], waves: [Wave?]) -> Bool {
  sent.size == waves.size and every channel, place in waves {
    match place {
      none => sent[channel] is none
      some(wave) => sent[channel] is some(values)
        and values.size == wave.size
        and every at, value in wave { values[at].units == value }
    }
  }
}

fn in_microvolts(waves: [Wave?]) -> List<List<Microvolts>?> {
  claim is_in_microvolts(result, waves)

  waves.map(place => place.map(wave => wave.map(value => volts.to_microvolts(value))))
}

pub spec fn Status.describes(self, session: Session) -> Bool {
  @next_sample == session.recording.next
    and @waiting == session.waiting.markers.size
    and @enough == session.has_enough()
    and @conditions.size == session.plan.conditions.size
    and every at, condition in session.plan.conditions {
      @conditions.get(condition.name) is some(counts)
        and counts.wanted == condition.wanted
        and counts.accepted == tally(session.verdicts, at, :accepted)
        and counts.rejected == tally(session.verdicts, at, :rejected)
        and counts.missed == tally(session.verdicts, at, :missed)
        and session.averages[at].is_counted_by(counts.counts)
    }
}

pub fn status(session: Session) -> Status {
  claim result.describes(session)

  var conditions = Map<Name, Counts>()
  for at, condition in session.plan.conditions {
    invariant every later in at..session.plan.conditions.size {
      not conditions.has(session.plan.conditions[later].name)
    }

    conditions[condition.name] = Counts {
      wanted: condition.wanted,
      accepted: session.averages[at].trial_count,
      rejected: session.losses[at].rejected,
      missed: session.losses[at].missed,
      counts: session.averages[at].counts_if_short(),
    }
  }

  Status {
    next_sample: session.recording.next,
    waiting: session.waiting.markers.size,
    enough: session.has_enough(),
    conditions,
  }
}

pub fn error(message: Str) -> Reply { :error(Problem { message }) }
