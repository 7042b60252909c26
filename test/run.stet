// Plays the built server over real sockets. PROGRAM is its path, and PORT is a free port.
import exec
import net
import settings
import unix

fn main() {
  program = Env.get("PROGRAM") else panic("PROGRAM isn't set")
  port = settings.port("PORT") else panic("PORT isn't set")
  command = exec.any_program(program, ["--listen", "127.0.0.1:{port}", "--seed", "7"])
  :started(server) = exec.start(command, exec.Start { output: :pipe, error: :inherit })
    else panic("the server didn't start")
  if Exec.stream(server, :output)?.next() is none { panic("the server didn't start") }

  // Fifty full crews sail at once. Sharing nothing makes the largest review.
  var clients = List<net.Conn>()
  for player in 0..200 {
    client = net.connect("127.0.0.1", port)
    client.add("join canoe{player / 4} player{player}\n".bytes)
    _ = read_until(client, "type: sail\n")
    if player % 4 == 3 { client.add("sail\n".bytes) }
    clients.push(client)
  }

  // Half of the crews make every mark that they can. The rest make none, for the largest plots.
  for watch in 1..12 {
    for player, client in clients {
      heard = read_until(client, "--- Watch {watch}:")
      if watch > 1 and not heard.contains(" in reach, and the signs fit ") { panic("no plot") }
      if player < 100 { client.add("point a1\n".bytes) }
      client.add("plot\nlog\nsteer {if watch % 2 == 0 { "n" } else { "s" }}\n".bytes)
    }
  }

  for player, client in clients {
    review = read_until(client, "To go again")
    if not review.contains("Watch 12 (l)") { panic("no review") }
    if review.contains("player{player} 0 of 11") != (player < 100) { panic("wrong exact marks") }
  }

  trade_in_the_last_watch(net.connect("127.0.0.1", port))
  read_many_pages(net.connect("127.0.0.1", port))
  vote_without_reading(net.connect("127.0.0.1", port), net.connect("127.0.0.1", port))

  // On Windows, :term is a kill.
  stopped = exec.stop(server, :term, 10s)
  if stopped is not :exited(0) and Process.system() is not :windows {
    panic("the server didn't stop cleanly")
  }
}

// This makes the largest plot with two signs, and the most "you alone" lines.
fn trade_in_the_last_watch(client: net.Conn) {
  client.add("join lone ann\nsail\n{"steer n\nsteer s\n".repeat(5)}".bytes)
  _ = read_until(client, "--- Watch 11:")
  client.add("take birds\nplot\nmatch\nlook\nlog\nquit\n".bytes)
  heard = read_until(client, "Fair winds.")
  if heard.count("\n  ann: ") != 4 { panic("plot and match didn't each use two signs") }
  if heard.count("\n  you alone: ") != 12 { panic("the log didn't have all twelve signs") }
}

// These are far more than the outbox and the sockets hold.
fn read_many_pages(client: net.Conn) {
  client.add("{"rules\n".repeat(2000)}quit\n".bytes)
  var heard = ""
  while client.next() is some(bytes) { heard.add(bytes.utf8_lossy()) }
  if heard.count("THE VOYAGE") != 2000 or heard.contains("fell behind") { panic("missed a page") }
}

// Bo's vote comes after 20 MB of replies, and he reads none of them.
fn vote_without_reading(ann: net.Conn, bo: net.Conn) {
  bo.add("join deaf bo\nsail\n".bytes)
  _ = read_until(bo, "--- Watch 1:")
  ann.add("join deaf ann\n".bytes)
  _ = read_until(ann, "--- Watch 1:")
  began = Clock.monotonic()
  bo.add("{"rules\n".repeat(10_000)}steer n\n".bytes)
  _ = read_until(ann, "bo would steer N.")
  if Clock.monotonic() - began > 2s { panic("a vote was late") }
}

fn read_until(client: net.Conn, wanted: Str) -> Text {
  var text = ""
  while not text.contains(wanted) {
    text.add((client.next() else panic("the server closed a connection")).utf8_lossy())
  }

  text
}
