// Handles one connection: it reads each request, and sends the replies.
import server/listener { Connection }
import ./exclusions
import ./plan { Plan }
import ./protocol {
  SentChange, SentMarker, Ready, Request, Samples, is_in_nanovolts, max_line_size,
}
import ./recording { Recording }
import ./session { Answer, Session, Verdict, fate_of }
import ./shutdown
import ./transcript { Transcript, adds_an_error, enoughs_in, verdicts_in }
import ./volts { SentReading }

// A volunteer may rest between blocks of tones, and closing the connection would lose the averages.
const longest_pause = 1h

pub fn handle_connection(edit connection: Connection) {
  claim never uses network.io except [Transcript.send, Connection.read_line, Connection.skip_line]
  claim Transcript.new.calls.size <= 1

  // Only `read_request` takes input, so nothing else can lose a line.
  claim never uses Connection.read_line except [read_request]
  claim never uses Connection.skip_line except [read_request]
  claim never uses Connection.skip except [Connection.read_line, Connection.skip_line]

  // A panic would lose the session's averages, and the answers of its waiting markers.
  claim never panics

  // A valid setup on the first line starts a session, which is empty and has the plan that was
  // asked for.
  claim read_request called
  claim before run_session(_, _, _) { read_request.calls.size == 1 }
  claim before run_session(_, _, session) {
    last read_request returned some(:setup(setup))
      and session.plan.is_for(setup)
      and session.seen.is_empty()
      and session.exclusions.is_empty()
      and session.recording.history.is_empty()
  }

  claim before run_session(_, sent, session) {
    sent.replies is [:ready(ready)] and ready.trial_size == session.plan.before + session.plan.after
  }

  claim if succeeds {
    run_session called or not (last read_request returned some(:setup(setup)) and setup.is_valid())
  }

  var sent = Transcript()

  // A bad first line closes the connection, since the client may be speaking some other protocol.
  first = read_request(edit connection, edit sent) else return
  :setup(setup) =
    first else return sent.refuse(edit connection, "the first message must be a setup")
  plan = Plan(setup) catch e { return sent.refuse(edit connection, e.problem) }
  connection.idle_timeout = longest_pause
  connection.evict_when_full = :never
  sent.send(edit connection, :ready(Ready { trial_size: plan.trial_size() }))

  var session = Session(plan)
  run_session(edit connection, edit sent, edit session)
}

// Nothing is owed to the recorder until it sends more.
spec fn is_caught_up(sent: Transcript, session: Session) -> Bool {
  sent.agrees_with(session) and not session.has_answer()
}

fn run_session(edit connection: Connection, edit sent: Transcript, edit session: Session) {
  proved require is_caught_up(sent, session) and not session.has_ended
  claim identical(session.plan, old session.plan)

  // The listener makes room by ending a read, and may never do that to a session.
  proved require connection.evict_when_full is :never
  claim before read_request(reading, _) { reading.evict_when_full is :never }

  // Samples, markers and the end come only from the recorder, and none of them is passed over.
  claim never uses Session.add_sample except [add_samples]
  claim never uses Session.add_marker except [add_marker]
  claim before add_samples(_, _, _, samples) {
    last read_request returned some(:samples(asked)) and identical(asked, samples)
  }

  claim before add_marker(_, _, _, marker) {
    last read_request returned some(:marker(asked)) and asked == marker
  }

  claim before Session.end(_) { last read_request returned some(:end) }
  claim before read_request(_, _) {
    after read_request returned some(:samples(asked)) { add_samples(samples: asked) returned _ }
  }

  claim before read_request(_, _) {
    after read_request returned some(:marker(asked)) { add_marker(marker: asked) returned _ }
  }

  claim before read_request(_, _) { read_request never returned some(:end) }

  // The same goes for excludes and restores.
  claim never uses Session.change_channel except [change_channel]
  claim before change_channel(_, _, _, change, is_excluded) {
    if is_excluded {
      last read_request returned some(:exclude(asked)) and asked == change
    } else {
      last read_request returned some(:restore(asked)) and asked == change
    }
  }

  claim before read_request(_, _) {
    after read_request returned some(:exclude(asked)) { change_channel(change: asked) returned _ }
  }

  claim before read_request(_, _) {
    after read_request returned some(:restore(asked)) { change_channel(change: asked) returned _ }
  }

  // A status is answered, and a second setup is refused.
  claim before read_request(_, _) {
    after read_request returned some(:status) { send_status returned _ }
  }

  claim before read_request(_, _) {
    after read_request returned some(:setup(_)) { Transcript.refuse returned _ }
  }

  // Each marker that was taken gets exactly one answer, and no other marker gets any.
  claim if succeeds {
    every marker: session.Marker {
      verdicts_in(sent.replies, session.plan).count(verdict => verdict.marker == marker)
        == if session.seen.has(marker) { 1 } else { 0 }
    }
  }

  claim if succeeds { sent.agrees_with(session) and session.waiting.is_empty() }
  claim if succeeds {
    sent.replies.last() is some(:summary(summary)) and summary.describes(session)
  }

  // From here on a bad line is only refused, so that it doesn't cost the whole recording.
  loop {
    invariant is_caught_up(sent, session)

    match read_request(edit connection, edit sent) else continue {
      :setup(_) => sent.refuse(edit connection, "the session is already set up")
      :samples(samples) => add_samples(edit connection, edit sent, edit session, samples)
      :marker(marker) => add_marker(edit connection, edit sent, edit session, marker)
      :exclude(change) =>
        change_channel(edit connection, edit sent, edit session, change, is_excluded: true)
      :restore(change) =>
        change_channel(edit connection, edit sent, edit session, change, is_excluded: false)
      :status => send_status(edit connection, edit sent, session)
      :end => break
    }
  }

  session.end()
  send_answers(edit connection, edit sent, edit session)
  sent.send(edit connection, :summary(protocol.status(session)))
}

fn send_status(edit connection: Connection, edit sent: Transcript, session: Session) {
  proved require sent.agrees_with(session)
  claim if succeeds {
    sent.agrees_with(session)
      and sent.replies.last() is some(:status(status))
      and status.describes(session)
  }

  sent.send(edit connection, :status(protocol.status(session)))
}

// The rows are numbered from `first` on, and every other sample is as it was.
spec fn has_added(
  now: Recording,
  earlier: Recording,
  first: Int,
  rows: [List<SentReading>],
) -> Bool {
  now.next == (if rows.is_empty() { earlier.next } else { first + rows.size })
    and every number: Int {
      if first <= number < first + rows.size {
        now.history.get(number) is some(row) and is_in_nanovolts(row, rows[number - first])
      } else {
        now.history.get(number) == earlier.history.get(number)
      }
    }
}

fn add_samples(
  edit connection: Connection,
  edit sent: Transcript,
  edit session: Session,
  samples: Samples,
) {
  proved require is_caught_up(sent, session)
  claim if succeeds { is_caught_up(sent, session) }
  claim identical(session.plan, old session.plan) and session.has_ended == old session.has_ended
  claim identical(session.seen, old session.seen)
  claim identical(session.exclusions, old session.exclusions)

  // A good block is taken whole and without complaint, and a bad one changes nothing.
  claim if succeeds {
    if (old session).is_good_block(samples.first, samples.rows) {
      has_added(session.recording, old session.recording, samples.first, samples.rows)
        and Transcript.refuse never called
    } else {
      identical(session, old session) and adds_an_error(old sent.replies, sent.replies)
    }
  }

  rows = samples.in_nanovolts()
  session.check_block(samples.first, rows) catch refusal {
    return sent.refuse(edit connection, "{refusal}")
  }

  // A block may be longer than what's retained, so each trial is cut as soon as it's complete.
  for at, row in take rows {
    // No answer is due when a row is added, so the row can't push out a sample that one needs.
    invariant is_caught_up(sent, session)
    invariant has_added(session.recording, old session.recording, samples.first, samples.rows[..at])

    session.add_sample(samples.first + at, row)
    send_answers(edit connection, edit sent, edit session)
  }
}

fn add_marker(
  edit connection: Connection,
  edit sent: Transcript,
  edit session: Session,
  marker: SentMarker,
) {
  proved require is_caught_up(sent, session)
  claim if succeeds { is_caught_up(sent, session) }
  claim identical(session.plan, old session.plan) and session.has_ended == old session.has_ended
  claim identical(session.recording, old session.recording)
  claim identical(session.exclusions, old session.exclusions)

  // A good marker is taken without complaint, and a bad one changes nothing.
  claim if succeeds {
    match (old session).marker_to_take(marker.sample, marker.condition) {
      some(taken) => session.has_taken(taken, old session) and Transcript.refuse never called
      none => identical(session, old session) and adds_an_error(old sent.replies, sent.replies)
    }
  }

  arrival = session.add_marker(marker.sample, marker.condition) catch refusal {
    return sent.refuse(edit connection, "{refusal}")
  }

  match arrival {
    :in_time => send_answers(edit connection, edit sent, edit session)
    :too_late => sent.send(edit connection, :missed(marker))
  }
}

fn change_channel(
  edit connection: Connection,
  edit sent: Transcript,
  edit session: Session,
  change: SentChange,
  is_excluded: Bool,
) {
  proved require is_caught_up(sent, session)
  claim if succeeds { is_caught_up(sent, session) }
  claim identical(session.plan, old session.plan) and session.has_ended == old session.has_ended
  claim identical(session.recording, old session.recording)
  claim identical(session.seen, old session.seen)

  // Answers that were given stand, and so does their part in the averages.
  claim identical(session.verdicts, old session.verdicts)
  claim identical(session.averages, old session.averages)

  // A good change is made and confirmed, and a bad one changes nothing.
  claim if succeeds {
    match (old session).channel_to_change(change.channel) {
      some(channel) => {
        made = exclusions.Change { channel, from: change.from, is_excluded }
        reply: protocol.Reply = if is_excluded { :excluded(change) } else { :restored(change) }
        session.exclusions.is_after(made, old session.exclusions)
          and identical(sent.replies, old sent.replies + [reply])
      }
      none => identical(session, old session) and adds_an_error(old sent.replies, sent.replies)
    }
  }

  session.change_channel(change.channel, change.from, is_excluded) catch refusal {
    return sent.refuse(edit connection, "{refusal}")
  }

  sent.send(edit connection, if is_excluded { :excluded(change) } else { :restored(change) })
}

// Cuts and sends one trial at a time, since thousands of large ones may be due at once.
fn send_answers(edit connection: Connection, edit sent: Transcript, edit session: Session) {
  proved require sent.agrees_with(session)
  claim if succeeds { is_caught_up(sent, session) }
  claim identical(session.plan, old session.plan)
    and identical(session.recording, old session.recording)
  claim identical(session.seen, old session.seen) and session.has_ended == old session.has_ended
  claim identical(session.exclusions, old session.exclusions)
  claim before send_answer(_, _, _, answer) {
    last Session.next_answer returned some(taken) and taken == answer
  }

  while session.next_answer() is some(answer) {
    invariant sent.agrees_with(session)

    send_answer(edit connection, edit sent, session, answer)
    shutdown.yield_or_end_session(edit connection)
  }
}

fn send_answer(
  edit connection: Connection,
  edit sent: Transcript,
  session: Session,
  answer: Answer,
) {
  proved require answer.fits(session.plan)
  proved require if answer.outcome is :accepted(_) { session.has_average(answer.marker.condition) }

  // It sends the answer, then the new average if there is one, and then any `enough`.
  claim if succeeds {
    first = (old sent.replies).size
    is_accepted = answer.outcome is :accepted(_)
    sent.replies.size == first + 1 + [is_accepted, answer.makes_enough].count_of(true)
      and sent.replies[first].gives(answer, session.plan)
      and (if is_accepted {
        sent.replies[first + 1].gives_average(session, answer.marker.condition)
      })
      and (if answer.makes_enough { sent.replies.last() is some(:enough) })
  }

  claim if succeeds {
    verdict = Verdict { marker: answer.marker, fate: fate_of(answer.outcome) }
    verdicts_in(sent.replies, session.plan)
      == verdicts_in(old sent.replies, session.plan) + [verdict]
  }

  claim if succeeds {
    enoughs_in(sent.replies)
      == enoughs_in(old sent.replies) + if answer.makes_enough { 1 } else { 0 }
  }

  sent.send(edit connection, protocol.answer(session.plan, answer))
  if answer.outcome is :accepted(_) {
    sent.send(edit connection, protocol.average(session, answer.marker.condition))
  }

  if answer.makes_enough { sent.send(edit connection, :enough) }
}

// Returns none if the next line isn't a request, after telling the client why.
fn read_request(edit connection: Connection, edit sent: Transcript) -> Request? {
  claim if succeeds {
    if result is none {
      adds_an_error(old sent.replies, sent.replies)
    } else {
      identical(sent.replies, old sent.replies)
    }
  }

  claim Connection.read_line.calls.size <= 1 and Connection.skip_line.calls.size <= 1
  claim before Connection.skip_line(_) { Connection.read_line failed :too_long }
  claim before protocol.parse(parsed) { last Connection.read_line returned line and line == parsed }
  claim if succeeds {
    match result {
      some(request) => last protocol.parse returned parsed and identical(parsed, request)
      none => protocol.parse failed _ or Connection.read_line failed :too_long
    }
  }

  connection.mark_idle()  // A shutdown doesn't wait for a connection that is between requests.
  line = connection.read_line(max_line_size) catch :too_long {
    sent.refuse(edit connection, "a line may have at most {max_line_size} bytes")
    connection.skip_line()
    return none
  }

  protocol.parse(line) catch e {
    sent.refuse(edit connection, e.message)
    none
  }
}
