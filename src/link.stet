// Writes to a player's socket, and notices when what's written has stopped arriving. The system
// accepts a few lines whether or not anyone is there, so a write that succeeds shows nothing.
import net
import tasks
import server/listener { EndReason }

// A break of up to `max_break` costs nothing. The system sends again at `last_try`, and that has
// until `max_wait` to arrive.
const max_break = 60s
const last_try = 63s
const max_wait = 70s
pub const check_interval = 1s

// A player's system makes room for more only once they've read a whole group of packets, and a
// backlog is sent as a few large ones. A slow reader could take minutes over such a group, and seem
// to be lost. So a paced write is in small pieces, and keeps the backlog short. After a stall, each
// piece waits for the last to arrive.
const piece_size = 1400
const max_backlog = 16 << 10
const stall_time = 1s
const recovery_time = 5s

pub type Link {
  socket: net.ConnId,
  more_to_send: tasks.Notify,
  unreceived: Int = 0,           // As of the last check, plus what's been written since.
  waiting_since: MonotonicTime,  // None of that has been seen to arrive since this time.
  recovers_at: MonotonicTime,    // From its latest stall.
  has_timeout: Bool = false,
}

pub fn Link.new(socket: net.ConnId, more_to_send: tasks.Notify) -> Link {
  now = Clock.monotonic()
  Link { socket, more_to_send, waiting_since: now, recovers_at: now }
}

// Until this is true, call `send` or `check` in every `check_interval`.
pub fn Link.is_clear(self) -> Bool { @unreceived == 0 }

// Fails if the connection is lost.
pub fn Link.send(edit self, bytes: [u8], should_pace: fn() -> Bool) fails EndReason {
  if @is_clear() { @waiting_since = Clock.monotonic() }
  var at = 0
  while at < bytes.size {
    @check()
    is_paced = should_pace()
    if is_paced and not @has_room() {
      // Nothing tells us when bytes arrive. So we look whenever more is waiting, to keep up with a
      // flood, and otherwise less often as the wait goes on.
      pause = min((Clock.monotonic() - @waiting_since) / 8 + 50us, 50ms)
      if @more_to_send.wait(pause) is not (:woke | :timed_out) { fail EndReason.aborted }
      continue
    }

    piece = bytes[at..].first_items(if is_paced { piece_size } else { bytes.size })
    (ending, size) = net.write_counted(@socket, piece, check_interval)
    if ending is not (:sent | :timed_out) { fail EndReason.aborted }
    @unreceived += size
    at += size
  }
}

fn Link.has_room(self) -> Bool {
  @is_clear() or (@unreceived <= max_backlog and Clock.monotonic() >= @recovers_at)
}

// Fails if the connection is lost.
pub fn Link.check(edit self) fails EndReason {
  (now, unreceived) = (Clock.monotonic(), Net.unacked_bytes(@socket))
  if unreceived < @unreceived { @waiting_since = now }
  @unreceived = unreceived
  waited = now - @waiting_since
  if waited >= max_wait { fail EndReason.aborted }
  if waited >= stall_time { @recovers_at = now + recovery_time }

  // A try in the first half of a break is always followed by another soon enough.
  @set_timeout(max_break / 2 <= waited < max_break)
}

// TCP doubles the time between its tries, so its next after a break could be a minute away. But
// Linux never sets that timer beyond a socket's timeout, and if the timeout has been lifted when
// the timer ends, it tries again. A system without this option just keeps its own times.
fn Link.set_timeout(edit self, is_on: Bool) {
  if is_on == @has_timeout { return }
  @has_timeout = is_on
  _ = Sockets.set_option(@socket, :user_timeout, :time(if is_on { last_try } else { 0s }))
}
