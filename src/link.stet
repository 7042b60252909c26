// Writes to a player's socket, and notices when what's written has stopped arriving. The system
// accepts a few lines whether or not anyone is there, so a write that succeeds shows nothing.
import net
import tasks
import server/listener { EndReason }
import ./pacer as pacers { Pacer }

// A break of up to `max_break` costs nothing. The system sends again at `last_try`, and that has
// until `max_wait` to arrive.
const max_break = 60s
const last_try = 63s
const max_wait = 70s
pub const tend_interval = 1s

pub type Link {
  socket: net.ConnId,
  pacer: Pacer,
  unreceived: Int = 0,           // As last measured, plus what's been written since.
  waiting_since: MonotonicTime,  // None of that has been seen to arrive since this time.
  has_timeout: Bool = false,
}

pub fn Link.new(socket: net.ConnId, more_to_send: tasks.Notify) -> Link {
  Link { socket, pacer: Pacer(more_to_send), waiting_since: Clock.monotonic() }
}

// Until this is true, call `send` or `tend` in every `tend_interval`.
pub fn Link.is_clear(self) -> Bool { @unreceived == 0 }

// Fails if the connection is lost.
pub fn Link.send(edit self, bytes: [u8], should_pace: fn() -> Bool) fails EndReason {
  if @is_clear() { @waiting_since = Clock.monotonic() }
  var at = 0
  while at < bytes.size {
    @tend()
    if not should_pace() {
      at += @write(bytes[at..])
    } else if @pacer.has_room(@unreceived) {
      at += @write(bytes[at..].first_items(pacers.piece_size))
    } else {
      @pacer.pause(Clock.monotonic() - @waiting_since)
    }
  }
}

// Returns how much the system took. It stops waiting for room in time for the next `tend`.
fn Link.write(edit self, bytes: [u8]) -> Int fails EndReason {
  (ending, size) = net.write_counted(@socket, bytes, tend_interval)
  if ending is not (:sent | :timed_out) { fail EndReason.aborted }
  @unreceived += size
  size
}

// Does all that depends on how long the player has gone without receiving. Fails if they're lost.
pub fn Link.tend(edit self) fails EndReason {
  waited = @measure_wait()
  if waited >= max_wait { fail EndReason.aborted }
  @pacer.watch_for_stall(waited)
  @arrange_last_try(waited)
}

fn Link.measure_wait(edit self) -> Duration {
  (now, unreceived) = (Clock.monotonic(), Net.unacked_bytes(@socket))
  if unreceived < @unreceived { @waiting_since = now }
  @unreceived = unreceived
  now - @waiting_since
}

// TCP doubles the time between its tries, so its next after a break could be a minute away. But
// Linux never sets that timer beyond a socket's timeout, and if the timeout has been lifted when
// the timer ends, it tries again. A system without this option just keeps its own times.
fn Link.arrange_last_try(edit self, waited: Duration) {
  // A try in the first half of a break is always followed by another soon enough.
  needs_timeout = max_break / 2 <= waited < max_break
  if needs_timeout == @has_timeout { return }
  @has_timeout = needs_timeout
  _ = Sockets.set_option(@socket, :user_timeout, :time(if needs_timeout { last_try } else { 0s }))
}
