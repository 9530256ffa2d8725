// One connection's loop: it starts a session from the setup, and gives each later request to its
// handler.
import server/listener { Connection }
import ./handlers {
  add_marker, add_samples, change_channel, is_caught_up, send_answers, send_status,
}
import ./marker { Marker }
import ./plan { Plan }
import ./protocol { Ready }
import ./requests { read_request }
import ./session { Session }
import ./transcript { Transcript, verdicts_in }

// A volunteer may rest between blocks of tones, and closing the connection would lose the averages.
const longest_pause = 1h

pub fn handle_connection(edit connection: Connection) {
  claim never uses network.io except [Transcript.send, Connection.read_line, Connection.skip_line]
  claim Transcript.new.calls.size <= 1

  // Only `read_request` takes input, so nothing else can lose a line.
  claim never uses Connection.read_line except [read_request]
  claim never uses Connection.skip_line except [read_request]
  claim never uses Connection.skip except [Connection.read_line, Connection.skip_line]

  // A panic would lose the session's averages, and the answers of its waiting markers.
  claim never panics

  // A valid setup on the first line starts a session, which is empty and has the plan that was
  // asked for.
  claim read_request called
  claim before run_session(_, _, _) { read_request.calls.size == 1 }
  claim before run_session(_, _, session) {
    last read_request returned some(:setup(setup))
      and session.plan.is_for(setup)
      and session.seen.is_empty()
      and session.exclusions.is_empty()
      and session.recording.history.is_empty()
  }

  claim before run_session(_, sent, session) {
    sent.replies is [:ready(ready)] and ready.trial_size == session.plan.before + session.plan.after
  }

  claim if succeeds {
    run_session called or not (last read_request returned some(:setup(setup)) and setup.is_valid())
  }

  var sent = Transcript()

  // A bad first line closes the connection, since the client may be speaking some other protocol.
  first = read_request(edit connection, edit sent) else return
  :setup(setup) =
    first else return sent.refuse(edit connection, "the first message must be a setup")
  plan = Plan(setup) catch e { return sent.refuse(edit connection, e.problem) }
  connection.idle_timeout = longest_pause
  connection.evict_when_full = :never
  sent.send(edit connection, :ready(Ready { trial_size: plan.trial_size() }))

  var session = Session(plan)
  run_session(edit connection, edit sent, edit session)
}

fn run_session(edit connection: Connection, edit sent: Transcript, edit session: Session) {
  proved require is_caught_up(sent, session) and not session.has_ended
  claim identical(session.plan, old session.plan)

  // The listener makes room by ending a read, and may never do that to a session.
  proved require connection.evict_when_full is :never
  claim before read_request(reading, _) { reading.evict_when_full is :never }

  // Samples, markers and the end come only from the recorder, and none of them is passed over.
  claim never uses Session.add_sample except [add_samples]
  claim never uses Session.add_marker except [add_marker]
  claim before add_samples(_, _, _, samples) {
    last read_request returned some(:samples(asked)) and identical(asked, samples)
  }

  claim before add_marker(_, _, _, marker) {
    last read_request returned some(:marker(asked)) and asked == marker
  }

  claim before Session.end(_) { last read_request returned some(:end) }
  claim before read_request(_, _) {
    after read_request returned some(:samples(asked)) { add_samples(samples: asked) returned _ }
  }

  claim before read_request(_, _) {
    after read_request returned some(:marker(asked)) { add_marker(marker: asked) returned _ }
  }

  claim before read_request(_, _) { read_request never returned some(:end) }

  // The same goes for excludes and restores.
  claim never uses Session.change_channel except [change_channel]
  claim before change_channel(_, _, _, change, is_excluded) {
    if is_excluded {
      last read_request returned some(:exclude(asked)) and asked == change
    } else {
      last read_request returned some(:restore(asked)) and asked == change
    }
  }

  claim before read_request(_, _) {
    after read_request returned some(:exclude(asked)) { change_channel(change: asked) returned _ }
  }

  claim before read_request(_, _) {
    after read_request returned some(:restore(asked)) { change_channel(change: asked) returned _ }
  }

  // A status is answered, and a second setup is refused.
  claim before read_request(_, _) {
    after read_request returned some(:status) { send_status returned _ }
  }

  claim before read_request(_, _) {
    after read_request returned some(:setup(_)) { Transcript.refuse returned _ }
  }

  // Each marker that was taken gets exactly one answer, and no other marker gets any.
  claim if succeeds {
    every marker: Marker {
      verdicts_in(sent.replies, session.plan).count(verdict => verdict.marker == marker)
        == if session.seen.has(marker) { 1 } else { 0 }
    }
  }

  claim if succeeds {
    sent.agrees_with(session) and session.waiting.markers.is_empty()
  }

  claim if succeeds {
    sent.replies.last() is some(:summary(summary)) and summary.describes(session)
  }

  // From here on a bad line is only refused, so that it doesn't cost the whole recording.
  loop {
    invariant is_caught_up(sent, session)

    match read_request(edit connection, edit sent) else continue {
      :setup(_) => sent.refuse(edit connection, "the session is already set up")
      :samples(samples) => add_samples(edit connection, edit sent, edit session, samples)
      :marker(marker) => add_marker(edit connection, edit sent, edit session, marker)
      :exclude(change) =>
        change_channel(edit connection, edit sent, edit session, change, is_excluded: true)
      :restore(change) =>
        change_channel(edit connection, edit sent, edit session, change, is_excluded: false)
      :status => send_status(edit connection, edit sent, session)
      :end => break
    }
  }

  session.end()
  send_answers(edit connection, edit sent, edit session)
  sent.send(edit connection, :summary(protocol.status(session)))
}
