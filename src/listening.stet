// The listener's settings, and its last words to a connection that it ends.
import net
import tasks
import server/listener
import ./protocol
import ./shutdown

// A session that fills every quota at once needs about 270 MB. The listener admits only as many
// sessions as could all do so.
const session_memory = 320 << 20

// These stop a session that has run away, before it harms the others.
const session_limits: tasks.Limits = tasks.Limits {
  // Sessions share one core, and this is how long one may hold it at a time. It's the listener's
  // usual limit, and ample, since a session gives the others a turn between trials.
  cpu: :per_slice(10s),

  // The listener counts its places from half of the memory, so each has twice its budget behind it.
  // Allowing all of that keeps the largest session well clear of the limit.
  memory: 2 * session_memory,
}

pub fn options() -> listener.Options {
  as_many_as_fit = listener.Options {
    shutdown_timeout: shutdown.timeout,
    read_timeout: 60s,
    files_per_connection: 0,
    memory_per_connection: session_memory,
    limits: session_limits,
    behind_proxy: true,  // so that a caller's address has no bearing on whether it gets a place
  }

  // Unless it's given the number, the listener may add a place for a new address.
  listener.Options { ..as_many_as_fit, max_connections: as_many_as_fit.effective_max_connections() }
}

// The listener calls this whenever a connection ends, unless handle_connection returned normally.
pub fn send_goodbye(socket: net.Conn, reason: listener.EndReason) {
  message = match reason {
    :full => "the server is full"
    :draining => "the server is shutting down"
    :idle => "the connection was silent for too long"
    :too_long | :stopped(_) | :closed | :aborted => return
  }

  _ = Net.write(socket, protocol.error(message).line())
}
