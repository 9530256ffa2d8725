// The messages of the protocol. Each is a JSON object on a line of its own, named by its "type".
import json { Json }
import ./plan { Name, Plan, Setup }
import ./recording { Row, SampleNumber }
import ./session { Answer, Session }
import ./trial { Wave }
import ./volts { Microvolts, SentReading }

pub const max_line_size = 1 << 20

pub type Request = setup(Setup) | samples(Samples) | marker(Marker) | status | end
pub Request is Json { tag = :member("type") }

pub data Samples { first: SampleNumber, rows: List<List<SentReading>> }
pub data Marker { sample: SampleNumber, condition: Name }

pub type Reply =
  | ready(Ready)
  | trial(Trial)
  | average(Average)
  | rejected(Rejected)
  | missed(Marker)
  | enough
  | status(Status)
  | summary(Status)
  | error(Problem)

pub Reply is Json { tag = :member("type") }

pub data Ready { trial_size: Size }
pub data Trial { sample: SampleNumber, condition: Name, values: List<List<Microvolts>> }
pub data Average { condition: Name, trials: Size, values: List<List<Microvolts>> }
pub data Rejected { sample: SampleNumber, condition: Name, reason: Text, channels: List<Name> }
pub data Status { next_sample: Size, waiting: Size, enough: Bool, conditions: Map<Name, Counts> }
pub data Counts { wanted: Size, accepted: Size, rejected: Size, missed: Size }
pub data Problem { message: Text }

// Unknown fields are refused, so that a misspelled setting can't go unnoticed.
pub fn parse(line: [u8]) -> Request fails json.Error {
  json.decode_strict<Request>(line, accepts_non_finite: false)
}

pub fn Samples.in_nanovolts(self) -> List<Row> {
  @rows.map(row => row.map(reading => volts.to_nanovolts(reading)))
}

pub fn Reply.line(self) -> Text { json.encode(self) + "\n" }

pub fn answer(plan: Plan, answer: Answer) -> Reply {
  sample = answer.marker.sample
  condition = plan.conditions[answer.marker.condition].name
  match answer.outcome {
    :accepted(trial) => :trial(Trial { sample, condition, values: in_microvolts(trial) })
    :spoiled(finding) => {
      channels = finding.channels.map(channel => plan.channels[channel])
      :rejected(Rejected { sample, condition, reason: finding.artifact.name, channels })
    }
    :incomplete => :rejected(Rejected { sample, condition, reason: "incomplete", channels: [] })
  }
}

pub fn average(session: Session, condition: Size) -> Reply {
  running = session.averages[condition]
  :average(Average {
    condition: session.plan.conditions[condition].name,
    trials: running.count,
    values: in_microvolts(running.waves()),
  })
}

fn in_microvolts(waves: [Wave]) -> List<List<Microvolts>> {
  waves.map(wave => wave.map(value => volts.to_microvolts(value)))
}

pub fn status(session: Session) -> Status {
  var conditions = Map<Name, Counts>()
  for at, condition in session.plan.conditions {
    conditions[condition.name] = Counts {
      wanted: condition.wanted,
      accepted: session.averages[at].count,
      rejected: session.losses[at].rejected,
      missed: session.losses[at].missed,
    }
  }

  Status {
    next_sample: session.recording.next,
    waiting: session.waiting.size,
    enough: session.has_enough(),
    conditions,
  }
}

pub fn error(message: Str) -> Reply { :error(Problem { message }) }
