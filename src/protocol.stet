// The messages of the protocol. Each is a JSON object on a line of its own, named by its "type".
import json { Json }
import ./plan { Setup }
import ./recording { Row, SampleNumber }
import ./session { Session }
import ./volts { SentReading }

pub const max_line_size = 1 << 20

pub type Request = setup(Setup) | samples(Samples) | status | end
pub Request is Json { tag = :member("type") }

pub data Samples { first: SampleNumber, rows: List<List<SentReading>> }

pub type Reply = ready(Ready) | status(Status) | error(Problem)
pub Reply is Json { tag = :member("type") }

pub data Ready { trial_size: Size }
pub data Status { next_sample: Size }
pub data Problem { message: Text }

// Unknown fields are refused, so that a misspelled setting can't go unnoticed.
pub fn parse(line: [u8]) -> Request fails json.Error {
  json.decode_strict<Request>(line, accepts_non_finite: false)
}

pub fn Samples.in_nanovolts(self) -> List<Row> {
  @rows.map(row => row.map(reading => volts.to_nanovolts(reading)))
}

pub fn Reply.line(self) -> Text { json.encode(self) + "\n" }

pub fn status(session: Session) -> Status { Status { next_sample: session.recording.next } }

pub fn error(message: Str) -> Reply { :error(Problem { message }) }
