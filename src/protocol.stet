// The messages of the protocol. Each is a JSON object on a line of its own, named by its "type".
import json { Json }
import ./plan { Setup }

pub const max_line_size = 1 << 20

pub type Request = setup(Setup) | end
pub Request is Json { tag = :member("type") }

pub type Reply = ready(Ready) | error(Problem)
pub Reply is Json { tag = :member("type") }

pub data Ready { trial_size: Size }
pub data Problem { message: Text }

// Unknown fields are refused, so that a misspelled setting can't go unnoticed.
pub fn parse(line: [u8]) -> Request fails json.Error {
  json.decode_strict<Request>(line, accepts_non_finite: false)
}

pub fn Reply.line(self) -> Text { json.encode(self) + "\n" }

pub fn error(message: Str) -> Reply { :error(Problem { message }) }
