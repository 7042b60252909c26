// Types and reads for the players in a scene. Each has a connection by their name, which opens when
// it's first used.
import server/scenarios { close, write_bytes }
import ../fixtures { mark_at }
import ../grid
import ../refusal { Refusal }

// Sends a line on the player's connection, and returns what arrives within a second.
pub fn send(player: Str, line: Str) -> Text {
  write_bytes(player, "{line}\n", 1s).bytes().utf8_lossy()
}

// Returns the first that the player hears in this time, and whatever follows without a pause.
pub fn receive(player: Str, patience: Duration = 1s) -> Text {
  write_bytes(player, "", patience).bytes().utf8_lossy()
}

// Each sends a line in turn, and then has nothing left to read.
pub fn take_turns(turns: [(Str, Str)]) {
  for (player, line) in turns { _ = send(player, line) }
  for (player, _) in turns { _ = receive(player) }
}

pub fn all_steer(players: [Str], heading: Str) {
  line = "steer {heading}"
  take_turns(players.map(player => (player, line[..])))
}

// Puts the players in one canoe, with nothing left to read.
pub fn board(canoe: Str, players: [Str]) {
  for player in players { _ = send(player, "join {canoe} {player}") }
  for player in players { _ = receive(player) }
}

// Begins a voyage for these players of the canoe tern, who then have nothing left to read.
pub fn set_out(players: [Str]) {
  _ = send(players[0], "sail")
  for player in players { _ = receive(player) }
}

pub fn set_sail(players: [Str]) {
  board("tern", players)
  set_out(players)
}

// The ways to leave a canoe.
pub type Exit = leave | quit | hang_up

pub fn depart(player: Str, way: Exit) {
  if way == :hang_up { close(player) } else { _ = send(player, way.name) }
}

// The reply to a refused line. refusal.tests spells out the words of each.
pub fn refused(reason: Refusal) -> Text { "! {reason.message}\n" }

pub fn marks_in(text: Str) -> List<Text> {
  text.lines().filter(line => line.contains(" pointed at ")).map(line => copy line.trim())
}

// The squares that have this symbol on a printed chart, in reading order.
pub fn showing(symbol: Str, chart: Str) -> Text {
  lines = chart.lines()
  squares = grid.squares.filter(square => mark_at(lines, square) == symbol)
  squares.map(square => square.label()).join(" ")
}
