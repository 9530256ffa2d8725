// Ends a session between two replies when the server shuts down, so that it can be told why.
import tasks
import server/listener { Connection }

// How long replies go on during a shutdown.
const grace = 2s

// The listener resets a connection that's still sending as this runs out. So after the grace, it
// has to leave time for one more trial, its average and the goodbye.
pub const timeout = grace + 2s

// One session's grace, which begins when it first notices the shutdown.
pub type Grace { ends_at: MonotonicTime? = none }

pub fn Grace.new() -> Grace { Grace {} }

pub fn Grace.has_run_out(edit self) -> Bool {
  if not listener.is_draining() { return false }
  ends_at = @ends_at else (Clock.monotonic() + grace)
  @ends_at = ends_at
  Clock.monotonic() >= ends_at
}

// Gives other sessions a turn, and ends this one if a shutdown has canceled it.
pub fn yield_or_end_session(edit connection: Connection) {
  if not tasks.yield_now() { end_session(edit connection) }
}

pub fn end_session(edit connection: Connection) -> never {
  // The listener takes a session that has just sent something to be in the middle of a reply, and
  // would reset it with no goodbye. This says that the reply is whole.
  connection.mark_idle()
  fail listener.EndReason.draining
}
