// Handles one connection, with two tasks, so that a player who is behind in reading can still act.
// One reads each line and runs it in the harbor, which puts the reply in the player's outbox and
// any news in their crewmates'. The other sends what's in the outbox, as outbox.stet describes.
import net
import shared_state
import tasks
import server/listener { EndReason }
import ./command { Command }
import ./crew { PlayerId }
import ./harbor { Shared }
import ./help
import ./outbox { Hold }
import ./refusal { Refusal }

const max_line_size = 512

pub const options: listener.Options = listener.Options {
  idle_timeout: 1h,  // People think, and wait for their friends.
  shutdown_timeout: 4s,
  files_per_connection: 0,
  memory_per_connection: 160 << 10,  // One full outbox being sent, another filling, and a voyage.
  limits: tasks.Limits { cpu: :per_slice(10s), memory: 4 << 20 },
}

// However the connection ends, dropping its Session frees the player's seat.
unique type Session { id: PlayerId } cleanup remove_player(id)

fn remove_player(id: PlayerId) {
  shared_state.change(Shared, (state, tx) => state.remove_player(edit tx, id))
}

pub fn handle_connection(edit connection: listener.Connection) {
  session = Session { id: shared_state.change(Shared, (state, _) => state.add_player()) }
  (id, socket) = (session.id, connection.socket)
  reply(id, help.welcome)
  (ending, _) =
    tasks.all(() => hear_out(edit connection, id), () => outbox.send_until_closed(socket, id))
  if ending is some(reason) { fail reason }
}

// Frees the player's seat when their lines end, and returns why they did, unless the player quit.
// Failing would cut off the replies that are still to be sent.
fn hear_out(edit connection: listener.Connection, id: PlayerId) -> EndReason? {
  var ending: EndReason? = none
  run_lines(edit connection, id) catch reason { ending = reason }
  shared_state.change(Shared, (state, tx) => state.close_after_sending(edit tx, id))
  ending
}

fn run_lines(edit connection: listener.Connection, id: PlayerId) fails EndReason {
  var hold = Hold(id)
  loop {
    // With no more lines here, the burst is over, and its replies can go out together.
    if not connection.buffered().has('\n') { outbox.flush(id) }
    began = Clock.monotonic()
    next = next_line(edit connection, id)
    hold.earn_back(Clock.monotonic() - began)

    if next is some(line) and not line.trim().is_empty() {
      {
        order = command.parse(line)
        run(id, order)
        if order is :quit { return }
      } catch reason {
        refuse(id, reason)
      }
    }

    hold.wait_for_room()

    // What this line told the crew goes out before the next is run.
    if tasks.sleep(0s) is not :woke { fail EndReason.aborted }
  }
}

// Returns none for a line that's too long.
fn next_line(edit connection: listener.Connection, id: PlayerId) -> List<u8>? {
  connection.mark_idle()
  connection.read_line(max_line_size) catch :too_long {
    connection.skip_line()
    refuse(id, :too_long)
    none
  }
}

fn run(id: PlayerId, order: Command) fails Refusal {
  shared_state.change(Shared, (state, tx) => match order {
    :help => state.reply(id, help.commands)
    :rules => state.reply(id, help.rules)
    :quit => state.reply(id, "Fair winds.")
    :join(canoe, name) => state.join_canoe(edit tx, id, canoe, name)
    :leave => state.leave_canoe(edit tx, id)
    :aboard(action) => state.act(edit tx, id, action)
  })
}

fn refuse(id: PlayerId, reason: Refusal) { reply(id, "! {reason.message}") }

fn reply(id: PlayerId, text: Str) {
  shared_state.change(Shared, (state, _) => state.reply(id, text))
}

pub fn send_goodbye(socket: net.Conn, reason: EndReason) {
  match reason {
    :full => _ = Net.write(socket, "! The server is full. Try again later.\n")
    :idle => _ = Net.write(socket, "! You were silent for too long.\n")
    :draining => _ = Net.write(socket, "! The server is shutting down.\n")
    :too_long | :stopped(_) | :closed | :aborted => {}
  }
}
