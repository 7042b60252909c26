// Decides when the next piece of a crewmate's flood may be written.
//
// A player's system makes room for more only once they've read a whole group of packets, and a
// backlog is sent as a few large ones. A slow reader could take minutes over such a group, and seem
// to be lost. So a paced write is in small pieces, and keeps the backlog short.
import tasks
import server/listener { EndReason }

pub const piece_size = 1400
const max_backlog = 16 << 10

// For `recovery_time` after nothing has arrived for `stall_time`, each piece waits for the last.
const stall_time = 1s
const recovery_time = 5s

// Nothing tells us when bytes arrive, so we look again after a pause. It's a fraction of the wait
// so far, so that a quick reader is hardly delayed and a stalled one costs few looks.
const pauses_per_wait = 8
const min_pause = 50us
const max_pause = 50ms

pub type Pacer { more_to_send: tasks.Notify, recovers_at: MonotonicTime }

pub fn Pacer.new(more_to_send: tasks.Notify) -> Pacer {
  Pacer { more_to_send, recovers_at: Clock.monotonic() }
}

// `waited` is how long it's been since any of the backlog arrived.
pub fn Pacer.watch_for_stall(edit self, waited: Duration) {
  if waited >= stall_time { @recovers_at = Clock.monotonic() + recovery_time }
}

pub fn Pacer.has_room(self, backlog: Int) -> Bool {
  backlog == 0 or (backlog <= max_backlog and Clock.monotonic() >= @recovers_at)
}

// This ends early when there's more to send, to keep up with a flood.
pub fn Pacer.pause(self, waited: Duration) fails EndReason {
  length = min(min_pause + waited / pauses_per_wait, max_pause)
  if @more_to_send.wait(length) is not (:woke | :timed_out) { fail EndReason.aborted }
}
