// What each request does to a session, and the replies that it gets.
import server/listener { Connection }
import ./exclusions { Change }
import ./protocol { Reply, Samples, SentChange, SentMarker, is_in_nanovolts }
import ./recording { Recording }
import ./session { Answer, Session, Verdict, fate_of }
import ./shutdown
import ./transcript { Transcript, adds_an_error, enoughs_in, verdicts_in }
import ./volts { SentReading }

// Nothing is owed to the recorder until it sends more.
pub spec fn is_caught_up(sent: Transcript, session: Session) -> Bool {
  sent.agrees_with(session) and not session.has_answer()
}

pub fn send_status(edit connection: Connection, edit sent: Transcript, session: Session) {
  proved require sent.agrees_with(session)
  claim if succeeds {
    sent.agrees_with(session)
      and sent.replies.last() is some(:status(status))
      and status.describes(session)
  }

  sent.send(edit connection, :status(protocol.status(session)))
}

// The rows are numbered from `first` on, and every other sample is as it was.
spec fn has_added(
  now: Recording,
  earlier: Recording,
  first: Int,
  rows: [List<SentReading>],
) -> Bool {
  now.next == (if rows.is_empty() { earlier.next } else { first + rows.size })
    and every number: Int {
      if first <= number < first + rows.size {
        now.history.get(number) is some(row) and is_in_nanovolts(row, rows[number - first])
      } else {
        now.history.get(number) == earlier.history.get(number)
      }
    }
}

pub fn add_samples(
  edit connection: Connection,
  edit sent: Transcript,
  edit session: Session,
  samples: Samples,
) {
  proved require is_caught_up(sent, session)
  claim if succeeds { is_caught_up(sent, session) }
  claim identical(session.plan, old session.plan) and session.has_ended == old session.has_ended
  claim identical(session.seen, old session.seen)
  claim identical(session.exclusions, old session.exclusions)

  // A good block is taken whole and without complaint, and a bad one changes nothing.
  claim if succeeds {
    if (old session).is_good_block(samples.first, samples.rows) {
      has_added(session.recording, old session.recording, samples.first, samples.rows)
        and Transcript.refuse never called
    } else {
      identical(session, old session) and adds_an_error(old sent.replies, sent.replies)
    }
  }

  rows = samples.in_nanovolts()
  session.check_block(samples.first, rows) catch refusal {
    return sent.refuse(edit connection, "{refusal}")
  }

  // A block may be longer than what's retained, so each trial is cut as soon as it's complete.
  for at, row in take rows {
    // No answer is due when a row is added, so the row can't push out a sample that one needs.
    invariant is_caught_up(sent, session)
    invariant has_added(session.recording, old session.recording, samples.first, samples.rows[..at])

    session.add_sample(samples.first + at, row)
    send_answers(edit connection, edit sent, edit session)
  }
}

pub fn add_marker(
  edit connection: Connection,
  edit sent: Transcript,
  edit session: Session,
  marker: SentMarker,
) {
  proved require is_caught_up(sent, session)
  claim if succeeds { is_caught_up(sent, session) }
  claim identical(session.plan, old session.plan) and session.has_ended == old session.has_ended
  claim identical(session.recording, old session.recording)
  claim identical(session.exclusions, old session.exclusions)

  // A good marker is taken without complaint, and a bad one changes nothing.
  claim if succeeds {
    match (old session).marker_to_take(marker.sample, marker.condition) {
      some(taken) => session.has_taken(taken, old session) and Transcript.refuse never called
      none => identical(session, old session) and adds_an_error(old sent.replies, sent.replies)
    }
  }

  arrival = session.add_marker(marker.sample, marker.condition) catch refusal {
    return sent.refuse(edit connection, "{refusal}")
  }

  match arrival {
    :in_time => send_answers(edit connection, edit sent, edit session)
    :too_late => sent.send(edit connection, :missed(marker))
  }
}

pub fn change_channel(
  edit connection: Connection,
  edit sent: Transcript,
  edit session: Session,
  change: SentChange,
  is_excluded: Bool,
) {
  proved require is_caught_up(sent, session)
  claim if succeeds { is_caught_up(sent, session) }
  claim identical(session.plan, old session.plan) and session.has_ended == old session.has_ended
  claim identical(session.recording, old session.recording)
  claim identical(session.seen, old session.seen)

  // Answers that were given stand, and so does their part in the averages.
  claim identical(session.verdicts, old session.verdicts)
  claim identical(session.averages, old session.averages)

  // A good change is made and confirmed, and a bad one changes nothing.
  claim if succeeds {
    match (old session).channel_to_change(change.channel) {
      some(channel) => {
        made = Change { channel, from: change.from, is_excluded }
        reply: Reply = if is_excluded { :excluded(change) } else { :restored(change) }
        session.exclusions.is_after(made, old session.exclusions)
          and identical(sent.replies, old sent.replies + [reply])
      }
      none => identical(session, old session) and adds_an_error(old sent.replies, sent.replies)
    }
  }

  session.change_channel(change.channel, change.from, is_excluded) catch refusal {
    return sent.refuse(edit connection, "{refusal}")
  }

  sent.send(edit connection, if is_excluded { :excluded(change) } else { :restored(change) })
}

// Cuts and sends one trial at a time, since thousands of large ones may be due at once.
pub fn send_answers(edit connection: Connection, edit sent: Transcript, edit session: Session) {
  proved require sent.agrees_with(session)
  claim if succeeds { is_caught_up(sent, session) }
  claim identical(session.plan, old session.plan)
    and identical(session.recording, old session.recording)
  claim identical(session.seen, old session.seen) and session.has_ended == old session.has_ended
  claim identical(session.exclusions, old session.exclusions)
  claim before send_answer(_, _, _, answer) {
    last Session.next_answer returned some(taken) and taken == answer
  }

  while session.next_answer() is some(answer) {
    invariant sent.agrees_with(session)

    send_answer(edit connection, edit sent, session, answer)
    shutdown.yield_or_end_session(edit connection)
  }
}

fn send_answer(
  edit connection: Connection,
  edit sent: Transcript,
  session: Session,
  answer: Answer,
) {
  proved require answer.fits(session.plan)
  proved require if answer.outcome is :accepted(_) { session.has_average(answer.marker.condition) }

  // It sends the answer, then the new average if there is one, and then any `enough`.
  claim if succeeds {
    first = (old sent.replies).size
    is_accepted = answer.outcome is :accepted(_)
    sent.replies.size == first + 1 + [is_accepted, answer.makes_enough].count_of(true)
      and sent.replies[first].gives(answer, session.plan)
      and (if is_accepted {
        sent.replies[first + 1].gives_average(session, answer.marker.condition)
      })
      and (if answer.makes_enough { sent.replies.last() is some(:enough) })
  }

  claim if succeeds {
    verdict = Verdict { marker: answer.marker, fate: fate_of(answer.outcome) }
    verdicts_in(sent.replies, session.plan)
      == verdicts_in(old sent.replies, session.plan) + [verdict]
  }

  claim if succeeds {
    enoughs_in(sent.replies)
      == enoughs_in(old sent.replies) + if answer.makes_enough { 1 } else { 0 }
  }

  sent.send(edit connection, protocol.answer(session.plan, answer))
  if answer.outcome is :accepted(_) {
    sent.send(edit connection, protocol.average(session, answer.marker.condition))
  }

  if answer.makes_enough { sent.send(edit connection, :enough) }
}
