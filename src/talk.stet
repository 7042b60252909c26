// Handles one connection. One task runs each line that arrives, and another sends what's in the
// player's outbox, so a player who is behind in reading can still act.
import net
import shared_state
import tasks
import server/listener { EndReason }
import ./command { Command }
import ./crew { PlayerId }
import ./harbor { Shared }
import ./help
import ./link as links { Link }
import ./refusal { Refusal }

const max_line_size = 512

// After a batch of replies, a player's next line is held until the batch goes out, or a long burst
// would overflow their outbox. Holds use up `max_hold`, which is earned back by the time between
// lines and by each batch that goes out. So someone who reads 256 KB a second gets every reply,
// and a slower reader skips some but has their lines run on time.
const batch_size = 32 << 10
const max_hold = 1s
const hold_per_batch = 125ms

pub const options: listener.Options = listener.Options {
  idle_timeout: 1h,  // People think, and wait for their friends.
  shutdown_timeout: 4s,
  files_per_connection: 0,
  memory_per_connection: 160 << 10,  // One full outbox being sent, another filling, and a voyage.
  limits: tasks.Limits { cpu: :per_slice(10s), memory: 4 << 20 },
}

// However the connection ends, dropping its Session frees the player's seat.
unique type Session { id: PlayerId } cleanup disconnect(id)

fn disconnect(id: PlayerId) {
  shared_state.change(Shared, (state, tx) => state.disconnect(edit tx, id))
}

pub fn handle_connection(edit connection: listener.Connection) {
  session = Session { id: shared_state.change(Shared, (state, _) => state.connect()) }
  (id, socket) = (session.id, connection.socket)
  reply(id, help.welcome)
  (ending, _) = tasks.all(() => hear_out(edit connection, id), () => send_outbox(socket, id))
  if ending is some(reason) { fail reason }
}

// Frees the player's seat when their lines end, and returns why they did, unless the player quit.
// Failing would cut off the replies that are still to be sent.
fn hear_out(edit connection: listener.Connection, id: PlayerId) -> EndReason? {
  var ending: EndReason? = none
  run_lines(edit connection, id) catch reason { ending = reason }
  shared_state.change(Shared, (state, tx) => state.dismiss(edit tx, id))
  ending
}

fn run_lines(edit connection: listener.Connection, id: PlayerId) fails EndReason {
  var hold_left = max_hold
  loop {
    // The replies to a burst of lines go out together.
    if not connection.buffered().has('\n') { harbor.output_for(id).wake_all() }
    began = Clock.monotonic()
    next = next_line(edit connection, id)
    hold_left = min(hold_left + (Clock.monotonic() - began), max_hold)

    if next is some(line) and not line.trim().is_empty() {
      {
        order = command.parse(line)
        run(id, order)
        if order is :quit { return }
      } catch reason {
        reply(id, "! {reason.message}")
      }
    }

    hold_for_replies(id, edit hold_left)

    // What this line told the crew goes out before the next is run.
    if tasks.sleep(0s) is not :woke { fail EndReason.aborted }
  }
}

// Returns none for a line that's too long.
fn next_line(edit connection: listener.Connection, id: PlayerId) -> List<u8>? {
  connection.mark_idle()
  connection.read_line(max_line_size) catch :too_long {
    connection.skip_line()
    reply(id, "! That line is too long.")
    none
  }
}

// If there's a batch of replies in the outbox, waits for it to be taken.
fn hold_for_replies(id: PlayerId, edit hold_left: Duration) {
  if reply_size(id) < batch_size { return }
  harbor.output_for(id).wake_all()

  // Even the shortest wait can take a millisecond, and a burst has thousands of lines.
  if hold_left <= 0s { return }
  deadline = Clock.monotonic() + hold_left
  was_taken = harbor.room_for(id).wait(hold_left) is :woke
  hold_left = deadline - Clock.monotonic()
  if was_taken { hold_left += hold_per_batch }
}

fn reply_size(id: PlayerId) -> Size { shared_state.read(Shared, state => state.reply_size(id)) }

// A shutdown cancels this as soon as the player has no line to run, so it sends as a cleanup.
fn send_outbox(socket: net.ConnId, id: PlayerId) fails EndReason {
  var link = Link(socket, harbor.output_for(id))
  loop {
    has_output = harbor.output_for(id).wait_until(
      if link.is_clear() { forever } else { links.check_interval },
      () => shared_state.read(Shared, state => state.has_output(id)),
    )

    if has_output {
      outbox = shared_state.change(Shared, (state, tx) => state.take_outbox(edit tx, id))

      // Pacing is for a crewmate's flood, and would only hold up a player's own burst.
      as_cleanup(
        () => link.send(outbox.text, () => outbox.reply_size + reply_size(id) < batch_size)
      )
      if outbox.is_last { return }
    } else {
      if tasks.is_canceled() { return }
      link.check()
    }
  }
}

fn run(id: PlayerId, order: Command) fails Refusal {
  shared_state.change(Shared, (state, tx) => match order {
    :help => state.reply(id, help.commands)
    :rules => state.reply(id, help.rules)
    :quit => state.reply(id, "Fair winds.")
    :join(canoe, name) => state.join(edit tx, id, canoe, name)
    :leave => state.leave(edit tx, id)
    :aboard(action) => state.act(edit tx, id, action)
  })
}

fn reply(id: PlayerId, text: Str) {
  shared_state.change(Shared, (state, _) => state.reply(id, text))
}

pub fn send_goodbye(socket: net.Conn, reason: EndReason) {
  match reason {
    :full => _ = Net.write(socket, "! The server is full. Try again later.\n")
    :idle => _ = Net.write(socket, "! You were silent for too long.\n")
    :draining => _ = Net.write(socket, "! The server is shutting down.\n")
    :too_long | :stopped(_) | :closed | :aborted => {}
  }
}
