// For scenes about the network: a player whose reading the scene controls, and floods to send them.
import net
import tasks
import server/scenarios { host }
import ./players { board, receive, send, set_out }

// A connection from a machine of the player's own, which reads only when it's asked to.
pub fn connect_and_join(name: Str) -> net.Conn {
  client = host(name).run_function(() => net.connect("server", 8090))
  client.add("join tern {name}\n")
  _ = read_all(client)
  client
}

// Reads until nothing has arrived for 100 ms.
pub fn read_all(client: net.Conn) -> Text {
  var bytes = List<u8>()
  while tasks.limit_waits(100ms, () => Net.read(client, edit bytes, 64 << 10)) is :ok(_) {}
  bytes.utf8_lossy()
}

// This goes on until it's canceled.
pub fn read_slowly(client: net.Conn, bytes_per_second: Int) {
  while tasks.sleep(100ms) is :woke {
    var bytes = List<u8>()
    _ = Net.read_some(client, edit bytes, bytes_per_second / 10)
  }
}

// Puts the players in the canoe tern in this order, and returns the connection of the one who has a
// machine of their own. Nobody has anything left to read.
pub fn board_with_client(players: [Str], own: Str) -> net.Conn {
  seat = players.find(own) else panic("they're one of the players")
  board("tern", players[..seat])
  client = connect_and_join(own)
  board("tern", players[seat + 1..])
  for player in players[..seat] { _ = receive(player) }
  _ = read_all(client)
  client
}

pub fn set_sail_with_client(players: [Str], own: Str) -> net.Conn {
  client = board_with_client(players, own)
  set_out(players.filter(player => player != own))
  _ = read_all(client)
  client
}

// Ann sends these lines, and she and Cy read all that comes of them.
pub fn flood_the_crew(lines: Str) { _ = tasks.all(() => send("ann", lines), () => receive("cy")) }

// The free ways to make a canoe's other players hear something.
pub table Noise | text: Str {
  say           | "say Is anybody there, or am I talking to the birds?"
  point         | "point k7"
  vote          | "steer n"
  reboard       | "leave\njoin tern NAME"
}

pub const too_long_line: Text = "x".repeat(600)
