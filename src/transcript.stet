// The one way to send a reply, and so the place where a shutdown stops them. Only proofs see the
// list of what was sent.
import server/listener { Connection }
import ./marker { Marker }
import ./plan { Name, Plan }
import ./protocol { Reply }
import ./recording { SampleNumber }
import ./session { Fate, Session, Verdict }
import ./shutdown { Grace }

pub unique type Transcript {
  pub readonly replies: ProofOnly<List<Reply>> = proof_only([]),
  grace: Grace = Grace(),
}

pub fn Transcript.new() -> Transcript {
  claim result.replies.is_empty()

  Transcript {}
}

pub fn Transcript.send(edit self, edit connection: Connection, reply: Reply) {
  // Each trial is followed by its own average, so this leaves no room for a stray one.
  proved require if reply is :average(_) { @replies.last() is some(:trial(_)) }
  claim before Connection.send(_, bytes) { bytes == reply.line().bytes }
  claim Connection.send.calls.size <= 1
  claim if succeeds {
    Connection.send returned _ and identical(@replies, old @replies + [reply])
  }

  // A reply that completes earlier ones is always sent.
  if @grace.has_run_out() and reply is not (:average(_) | :enough | :summary(_)) {
    shutdown.end_session(edit connection)
  }

  connection.send(reply.line())
  @replies = proof_only(@replies + [reply])
}

pub fn Transcript.refuse(edit self, edit connection: Connection, message: Str) {
  claim if succeeds { adds_an_error(old @replies, @replies) }

  @send(edit connection, protocol.error(message))
}

pub spec fn adds_an_error(earlier: [Reply], later: [Reply]) -> Bool {
  later.last() is some(added) and added is :error(_) and identical(later, earlier + [added])
}

// What a recorder learns from these replies about the fate of its markers.
pub spec fn verdicts_in(replies: [Reply], plan: Plan) -> [Verdict] {
  replies.filter_map(reply => match reply {
    :trial(sent) => verdict_on(plan, sent.sample, sent.condition, :accepted)
    :rejected(sent) => verdict_on(plan, sent.sample, sent.condition, :rejected)
    :missed(sent) => verdict_on(plan, sent.sample, sent.condition, :missed)
    else => none
  })
}

spec fn verdict_on(plan: Plan, sample: SampleNumber, name: Name, fate: Fate) -> Verdict? {
  condition = plan.conditions.find_where(each => each.name == name) else return none
  Verdict { marker: Marker { sample, condition }, fate }
}

pub spec fn enoughs_in(replies: [Reply]) -> Int { replies.count(reply => reply is :enough) }

// The recorder has been sent each of the session's verdicts once, in order, and no others. It has
// been sent one `enough` if there's enough, and otherwise none.
pub spec fn Transcript.agrees_with(self, session: Session) -> Bool {
  verdicts_in(@replies, session.plan) == session.verdicts
    and enoughs_in(@replies) == if session.has_enough() { 1 } else { 0 }
}
