// The one way to read a request from a connection.
import server/listener { Connection }
import ./protocol { Request, max_line_size }
import ./transcript { Transcript, adds_an_error }

// Returns none if the next line isn't a request, after telling the client why.
pub fn read_request(edit connection: Connection, edit sent: Transcript) -> Request? {
  claim if succeeds {
    if result is none {
      adds_an_error(old sent.replies, sent.replies)
    } else {
      identical(sent.replies, old sent.replies)
    }
  }

  claim Connection.read_line.calls.size <= 1 and Connection.skip_line.calls.size <= 1
  claim before Connection.skip_line(_) { Connection.read_line failed :too_long }
  claim before protocol.parse(parsed) { last Connection.read_line returned line and line == parsed }
  claim if succeeds {
    match result {
      some(request) => last protocol.parse returned parsed and identical(parsed, request)
      none => protocol.parse failed _ or Connection.read_line failed :too_long
    }
  }

  connection.mark_idle()  // A shutdown doesn't wait for a connection that is between requests.
  line = connection.read_line(max_line_size) catch :too_long {
    sent.refuse(edit connection, "a line may have at most {max_line_size} bytes")
    connection.skip_line()
    return none
  }

  protocol.parse(line) catch e {
    sent.refuse(edit connection, e.message)
    none
  }
}
