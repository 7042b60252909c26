// Plays the built server over real sockets. PROGRAM is its path, and PORT is a free port.
import exec
import net
import settings
import unix

fn main() {
  program = Env.get("PROGRAM") else panic("PROGRAM isn't set")
  port = settings.port("PORT") else panic("PORT isn't set")
  command = exec.any_program(program, ["--listen", "127.0.0.1:{port}", "--seed", "7"])
  :started(server) = exec.start(command, exec.Start { output: :pipe, error: :inherit })
    else panic("the server didn't start")
  if Exec.stream(server, :output)?.next() is none { panic("the server didn't start") }

  // Fifty full crews sail at once. Sharing nothing makes the largest review.
  var clients = List<net.Conn>()
  for player in 0..200 {
    client = net.connect("127.0.0.1", port)
    client.add("join canoe{player / 4} player{player}\n".bytes)
    _ = read_until(client, "type: sail\n")
    if player % 4 == 3 { client.add("sail\n".bytes) }
    clients.push(client)
  }

  for watch in 1..12 {
    for client in clients {
      _ = read_until(client, "--- Watch {watch}:")
      client.add("steer {if watch % 2 == 0 { "n" } else { "s" }}\n".bytes)
    }
  }

  for client in clients {
    if not read_until(client, "To go again").contains("Watch 12 (l)") { panic("no review") }
  }

  // On Windows, :term is a kill.
  stopped = exec.stop(server, :term, 10s)
  if stopped is not :exited(0) and Process.system() is not :windows {
    panic("the server didn't stop cleanly")
  }
}

fn read_until(client: net.Conn, wanted: Str) -> Text {
  var text = ""
  while not text.contains(wanted) {
    text.add((client.next() else panic("the server closed a connection")).utf8_lossy())
  }

  text
}
