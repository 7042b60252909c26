// Writes to a player's socket, and notices when what's written has stopped arriving. The system
// accepts a few lines whether or not anyone is there, so a write that succeeds shows nothing.
import net
import server/listener { EndReason }

// This is a minute, and time for the system to try again after a break that's nearly that long.
const max_wait = 70s
pub const check_interval = 1s

pub type Link {
  socket: net.ConnId,
  unreceived: Int = 0,           // As of the last check, plus what's been written since.
  waiting_since: MonotonicTime,  // None of that has been seen to arrive since this time.
}

pub fn Link.new(socket: net.ConnId) -> Link { Link { socket, waiting_since: Clock.monotonic() } }

// Until this is true, call `send` or `check` in every `check_interval`.
pub fn Link.is_clear(self) -> Bool { @unreceived == 0 }

// Fails if the connection is lost.
pub fn Link.send(edit self, bytes: [u8]) fails EndReason {
  if @is_clear() { @waiting_since = Clock.monotonic() }
  var at = 0
  while at < bytes.size {
    @check()
    (ending, size) = net.write_counted(@socket, bytes[at..], check_interval)
    if ending is not (:sent | :timed_out) { fail EndReason.aborted }
    @unreceived += size
    at += size
  }
}

// Fails if the connection is lost.
pub fn Link.check(edit self) fails EndReason {
  (now, unreceived) = (Clock.monotonic(), Net.unacked_bytes(@socket))
  if unreceived < @unreceived { @waiting_since = now }
  @unreceived = unreceived
  if now - @waiting_since >= max_wait { fail EndReason.aborted }
}
