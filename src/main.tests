// Runs the real main on a simulated network and clock. The scenes here are about the process
// itself, and those in scenes/ have a file for each subject.
import server/scenarios { checkpoint, send_sigterm, wait }
import ./help
import ./scenes/clients { connect_and_join, read_all }
import ./scenes/outages { CountingNet }
import ./scenes/players { board, receive, send }

pub fn with_server(scenario: fn()) { with_seed("7", scenario) }

pub fn with_seed(seed: Str, scenario: fn()) {
  scenarios.run(main, settings: settings_for(seed), scenario)
}

// The same server as `with_server`, for a scene that cuts a player off.
pub fn with_outages(scenario: fn()) {
  scenarios.run(main_on_counting_net, settings: settings_for("7"), scenario)
}

fn main_on_counting_net() -> u8 {
  with Net = CountingNet {} { main() }
}

fn settings_for(seed: Str) -> List<Text> { ["--listen", "0.0.0.0:8090", "--seed", seed] }

test "a shutdown doesn't wait for an idle player" with scenarios {
  with_server(() => {
    board("tern", ["ann"])
    since = checkpoint()
    send_sigterm()
    expect since.exit_codes() == [0]
    elapsed_ms = checkpoint().at - since.at
    expect elapsed_ms < 1000
    expect receive("ann") == "! The server is shutting down.\n"
  })
}

test "a shutdown lets a player who is behind read their replies" with scenarios {
  with_server(() => {
    bo = connect_and_join("bo")
    bo.add("rules\n".repeat(45))
    wait(1s)
    (heard, _) = tasks.all(() => {
      wait(1s)
      read_all(bo)
    }, send_sigterm)

    expect heard == "{help.rules}\n".repeat(45) + "! The server is shutting down.\n"
  })
}

test "without a seed, no voyage gives away the next" with scenarios {
  scenarios.run(main, settings: ["--listen", "127.0.0.1:8090"], () => {
    _ = receive("ann")
    openings = List.filled_by(3, _ => send("ann", "join tern ann\nsail\nleave"))
    expect Set.of(openings).size == 3
  })
}
