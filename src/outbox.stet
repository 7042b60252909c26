// What's waiting to be sent to one player. Anyone aboard can add to it faster than the player
// reads, so this has every rule for a reader who falls behind, in the order that text meets them:
//
// 1. It's added, as news from a crewmate or as a reply to the player's own line. If there's no
//    room, what was waiting is skipped.
// 2. The sender is woken. News wakes it at once, and replies wait for `flush`, so that those to a
//    burst of lines go out together.
// 3. If replies pile up, a `Hold` delays the player's next line, so that they aren't skipped.
// 4. `send_until_closed` takes all that's waiting, and gives it to the player's link. That paces a
//    flood (pacer.stet), and gives up on a player who receives nothing (link.stet).
import net
import shared_state { Tx }
import tasks
import server/listener { EndReason }
import ./crew { PlayerId }
import ./harbor { Shared }
import ./link as links { Link }

const max_size = 64 << 10
const missed_lines = "! You fell behind, and missed some lines. To catch up: look, log or review\n"

// This many bytes of replies hold up the next line. It leaves room for that line's reply.
const batch_size = 32 << 10

// Holds use up `max_hold`, which keeps a slow reader's vote within two seconds. Each batch that
// goes out earns back the time that it takes at full speed, so a fast reader's hold never runs out.
const max_hold = 1s
const full_speed = 256 << 10  // In bytes a second.
const hold_per_batch: Duration = 1s * batch_size / full_speed

// With this many bytes of replies unsent, nothing is paced. Pacing is for a crewmate's flood, and
// would only hold up a player's own burst. Above `batch_size`, a held line could wait on it.
const burst_size = 32 << 10

expect burst_size <= batch_size and hold_per_batch == 125ms

const sender_signals = tasks.Notify.new()
const hold_signals = tasks.Notify.new()

// This wakes the player's sender, when there's something to take.
fn ready(id: PlayerId) -> tasks.Notify { sender_signals.derive(Int(id)) }

// This wakes the player's hold, when the sender has taken everything.
fn emptied(id: PlayerId) -> tasks.Notify { hold_signals.derive(Int(id)) }

pub type Outbox {
  text: Text = "",
  reply_size: Size = 0,     // How much of `text` the player's own lines caused.
  is_closed: Bool = false,  // The connection ends once `text` has been sent.
}

pub fn Outbox.new() -> Outbox { Outbox {} }

pub fn Outbox.add_news(edit self, edit tx: Tx, id: PlayerId, line: Str) {
  @add(line)
  tx.wake_all(ready(id))
}

pub fn Outbox.add_reply(edit self, line: Str) {
  @add(line)
  @reply_size += line.size + 1
}

fn Outbox.add(edit self, line: Str) {
  // Anyone aboard can fill this, so a full outbox mustn't cost the player their seat.
  if @text.size + line.size > max_size { self = Outbox { text: missed_lines } }
  @text.add("{line}\n")
}

pub fn Outbox.close(edit self, edit tx: Tx, id: PlayerId) {
  @is_closed = true
  tx.wake_all(ready(id))
}

// Has the player's replies sent. Call it before waiting for their next line.
pub fn flush(id: PlayerId) { ready(id).wake_all() }

// How much longer one player's lines may wait for their replies to go out.
pub type Hold { id: PlayerId, left: Duration }

pub fn Hold.new(id: PlayerId) -> Hold { Hold { id, left: max_hold } }

// Time spent waiting for a line kept none waiting.
pub fn Hold.earn_back(edit self, idle: Duration) { @left = min(@left + idle, max_hold) }

// If there's a batch of replies in the outbox, waits for the sender to take it.
pub fn Hold.wait_for_room(edit self) {
  if waiting_replies(@id) < batch_size { return }
  flush(@id)

  // Even the shortest wait can take a millisecond, and a burst has thousands of lines.
  if @left <= 0s { return }
  deadline = Clock.monotonic() + @left
  was_taken = emptied(@id).wait(@left) is :woke
  @left = deadline - Clock.monotonic()
  if was_taken { @left += hold_per_batch }
}

// This is the player's sender. It fails if their connection is lost.
pub fn send_until_closed(socket: net.ConnId, id: PlayerId) fails EndReason {
  var link = Link(socket, ready(id))
  loop {
    // Until all that was sent has arrived, the link needs tending even with nothing more to send.
    timeout = if link.is_clear() { forever } else { links.tend_interval }
    if not ready(id).wait_until(timeout, () => has_output(id)) {
      if tasks.is_canceled() { return }
      link.tend()
      continue
    }

    // A shutdown cancels this as soon as the player has no line to run, so it sends as a cleanup.
    taken = take_all(id)
    as_cleanup(() => link.send(taken.text, () => should_pace(id, taken)))
    if taken.is_closed { return }
  }
}

fn should_pace(id: PlayerId, being_sent: Outbox) -> Bool {
  being_sent.reply_size + waiting_replies(id) < burst_size
}

fn waiting_replies(id: PlayerId) -> Size {
  shared_state.read(Shared, state => state.outbox(id).reply_size)
}

fn has_output(id: PlayerId) -> Bool {
  shared_state.read(Shared, state => state.outbox(id) != Outbox {})
}

fn take_all(id: PlayerId) -> Outbox {
  shared_state.change(Shared, (state, tx) => {
    tx.wake_all(emptied(id))
    state.take_outbox(id)
  })
}
