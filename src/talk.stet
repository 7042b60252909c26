// Handles one connection: it runs each line that arrives, and sends what's in the player's outbox.
import net
import shared_state
import tasks
import server/listener
import ./command { Command }
import ./crew { PlayerId }
import ./harbor { Shared }
import ./help
import ./refusal { Refusal }

const max_line_size = 512

pub const options: listener.Options = listener.Options {
  idle_timeout: 1h,  // People think, and wait for their friends.
  shutdown_timeout: 4s,
  files_per_connection: 0,
  memory_per_connection: 160 << 10,  // One full outbox being sent, another filling, and a voyage.
  limits: tasks.Limits { cpu: :per_slice(10s), memory: 4 << 20 },
}

// However the connection ends, dropping its Session frees the player's seat.
unique type Session { id: PlayerId } cleanup disconnect(id)

fn disconnect(id: PlayerId) {
  shared_state.change(Shared, (state, tx) => state.disconnect(edit tx, id))
}

pub fn handle_connection(edit connection: listener.Connection) {
  session = Session { id: shared_state.change(Shared, (state, _) => state.connect()) }
  tell(session.id, help.welcome)
  loop {
    outbox = shared_state.change(Shared, (state, _) => state.take_outbox(session.id))
    connection.send(outbox.text)
    if outbox.is_last { return }

    connection.mark_idle()
    line = next_line(edit connection, session.id) else continue
    if line.trim().is_empty() { continue }
    run(session.id, command.parse(line)) catch reason { tell(session.id, "! {reason.message}") }
  }
}

// Returns none if there's something to send first.
fn next_line(edit connection: listener.Connection, id: PlayerId) -> List<u8>? {
  connection.read_line_or(
    max_line_size,
    harbor.output_for(id),
    () => shared_state.read(Shared, state => state.has_output(id)),
  ) catch :too_long {
    connection.skip_line()
    tell(id, "! That line is too long.")
    none
  }
}

fn run(id: PlayerId, order: Command) fails Refusal {
  shared_state.change(Shared, (state, tx) => match order {
    :help => state.tell(edit tx, id, help.commands)
    :rules => state.tell(edit tx, id, help.rules)
    :quit => state.dismiss(edit tx, id)
    :join(canoe, name) => state.join(edit tx, id, canoe, name)
    :leave => state.leave(edit tx, id)
    :aboard(action) => state.act(edit tx, id, action)
  })
}

fn tell(id: PlayerId, text: Str) {
  shared_state.change(Shared, (state, tx) => state.tell(edit tx, id, text))
}

pub fn send_goodbye(socket: net.Conn, reason: listener.EndReason) {
  match reason {
    :full => _ = Net.write(socket, "! The server is full. Try again later.\n")
    :idle => _ = Net.write(socket, "! You were silent for too long.\n")
    :draining => _ = Net.write(socket, "! The server is shutting down.\n")
    :too_long | :stopped(_) | :closed | :aborted => {}
  }
}
