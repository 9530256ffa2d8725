// Handles one connection: it reads each request, and sends the replies.
import net
import tasks
import server/listener { Connection }
import ./plan { Plan }
import ./protocol { Marker, Ready, Reply, Request, Samples, max_line_size }
import ./session { Session }

// A volunteer may rest between blocks of tones, and closing the connection would lose the averages.
const longest_pause = 1h

// A session that fills every quota at once needs about 270 MB. The listener admits only as many
// sessions as could all do so.
const session_memory = 320 << 20

pub const options: listener.Options = listener.Options {
  shutdown_timeout: 4s,
  read_timeout: 60s,
  files_per_connection: 0,
  memory_per_connection: session_memory,
  limits: tasks.Limits { cpu: :per_slice(10s), memory: 2 * session_memory },
}

pub fn handle_connection(edit connection: Connection) {
  // A bad first line closes the connection, since the client may be speaking some other protocol.
  first = read_request(edit connection) else return
  :setup(setup) =
    first else return send(edit connection, protocol.error("the first message must be a setup"))
  plan = Plan(setup) catch e { return send(edit connection, protocol.error(e.problem)) }
  connection.idle_timeout = longest_pause
  send(edit connection, :ready(Ready { trial_size: plan.trial_size() }))

  var session = Session(plan)

  // From here on a bad line is only refused, so that it doesn't cost the whole recording.
  loop {
    match read_request(edit connection) else continue {
      :setup(_) => send(edit connection, protocol.error("the session is already set up"))
      :samples(samples) => add_samples(edit connection, edit session, samples)
      :marker(marker) => add_marker(edit connection, edit session, marker)
      :status => send(edit connection, :status(protocol.status(session)))
      :end => break
    }
  }

  session.end()
  send_answers(edit connection, edit session)
  send(edit connection, :summary(protocol.status(session)))
}

fn add_samples(edit connection: Connection, edit session: Session, samples: Samples) {
  rows = samples.in_nanovolts()
  session.check_block(samples.first, rows) catch refusal {
    return send(edit connection, protocol.error("{refusal}"))
  }

  // A block may be longer than what's retained, so each trial is cut as soon as it's complete.
  for at, row in take rows {
    session.add_sample(samples.first + at, row)
    send_answers(edit connection, edit session)
  }
}

fn add_marker(edit connection: Connection, edit session: Session, marker: Marker) {
  arrival = session.add_marker(marker.sample, marker.condition) catch refusal {
    return send(edit connection, protocol.error("{refusal}"))
  }

  match arrival {
    :in_time => send_answers(edit connection, edit session)
    :too_late => send(edit connection, :missed(marker))
  }
}

// Cuts and sends one trial at a time, since thousands of large ones may be due at once.
fn send_answers(edit connection: Connection, edit session: Session) {
  while session.next_answer() is some(answer) {
    send(edit connection, protocol.answer(session.plan, answer))
    if answer.outcome is :accepted(_) {
      send(edit connection, protocol.average(session, answer.marker.condition))
    }

    if answer.makes_enough { send(edit connection, :enough) }
    if not tasks.yield_now() { fail listener.EndReason.aborted }
  }
}

// Returns none if the next line isn't a request, after telling the client why.
fn read_request(edit connection: Connection) -> Request? {
  connection.mark_idle()  // A shutdown doesn't wait for a connection that is between requests.
  line = connection.read_line(max_line_size) catch :too_long {
    send(edit connection, protocol.error("a line may have at most {max_line_size} bytes"))
    connection.skip_line()
    return none
  }

  protocol.parse(line) catch e {
    send(edit connection, protocol.error("{e}"))
    none
  }
}

fn send(edit connection: Connection, reply: Reply) { connection.send(reply.line()) }

// The listener calls this whenever a connection ends, unless handle_connection returned normally.
pub fn send_goodbye(socket: net.Conn, reason: listener.EndReason) {
  message = match reason {
    :full => "the server is full"
    :draining => "the server is shutting down"
    :idle => "the connection was silent for too long"
    :too_long | :stopped(_) | :closed | :aborted => return
  }

  _ = Net.write(socket, protocol.error(message).line())
}
