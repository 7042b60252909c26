// Runs the real main on a simulated network and clock. The scenes here are about the process
// itself, and those in scenes/ have a file for each subject.
import server/scenarios { checkpoint, send_sigterm, wait }
import ./help
import ./scenes/clients { connect_and_join, read_all }
import ./scenes/outages { CountingNet }
import ./scenes/players {
  Exit, all_steer, board, depart, marks_in, receive, refused, send, set_out, set_sail, showing,
  take_turns,
}
import ./scenes/seed_7 { first_star, first_swell, second_star, second_swell }

pub fn with_server(scenario: fn()) { with_seed("7", scenario) }

pub fn with_seed(seed: Str, scenario: fn()) {
  scenarios.run(main, settings: settings_for(seed), scenario)
}

// The same server as `with_server`, for a scene that cuts a player off.
pub fn with_outages(scenario: fn()) {
  scenarios.run(main_on_counting_net, settings: settings_for("7"), scenario)
}

fn main_on_counting_net() -> u8 {
  with Net = CountingNet {} { main() }
}

fn settings_for(seed: Str) -> List<Text> { ["--listen", "0.0.0.0:8090", "--seed", seed] }

test "a shutdown doesn't wait for an idle player" with scenarios {
  with_server(() => {
    board("tern", ["ann"])
    since = checkpoint()
    send_sigterm()
    expect since.exit_codes() == [0]
    elapsed_ms = checkpoint().at - since.at
    expect elapsed_ms < 1000
    expect receive("ann") == "! The server is shutting down.\n"
  })
}

test "a shutdown lets a player who is behind read their replies" with scenarios {
  with_server(() => {
    bo = connect_and_join("bo")
    bo.add("rules\n".repeat(45))
    wait(1s)
    (heard, _) = tasks.all(() => {
      wait(1s)
      read_all(bo)
    }, send_sigterm)

    expect heard == "{help.rules}\n".repeat(45) + "! The server is shutting down.\n"
  })
}

test "pointing again moves a mark, which keeps its place in the list" with scenarios {
  with_server(() => {
    set_sail(["ann", "bo"])
    take_turns([("bo", "point t14"), ("ann", "point u12"), ("bo", "point s14")])
    marks: List<Text> = ["bo pointed at S14", "ann pointed at U12"]
    for player in ["ann", "bo"] {
      expect marks_in(send(player, "look")) == marks and marks_in(send(player, "log")) == marks
    }

    all_steer(["ann", "bo"], "n")
    take_turns([("ann", "point r13")])
    expect marks_in(send("ann", "look")) == ["ann pointed at R13"]
    expect marks_in(send("ann", "log")) == marks + ["ann pointed at R13"]
    expect send("ann", "look").contains("10 shares left")
  })
}

test "a leaver's mark stays, and someone with no post can't make or move one" with scenarios {
  way = each(Exit.all)
  with_server(() => {
    set_sail(["ann", "bo"])
    _ = send("bo", "point s14")
    depart("bo", way)
    expect marks_in(send("other", "join tern bo")) == ["bo pointed at S14"]
    expect send("other", "point r13") == "bo thinks we're near R13.\n"
    expect send("cy", "join tern cy\npoint r13").ends_with("cy thinks we're near R13.\n")
    expect marks_in(send("ann", "log")) == ["bo pointed at S14"]
  })
}

test "players who point at once get one mark each, in the order announced" with scenarios {
  with_server(() => {
    players = ["ann", "bo", "cy"]
    set_sail(players)
    replies =
      simulate(only: [], () => { tasks.map(players, name => send(name, "point a1\npoint k7")) })

    firsts = (replies[0] + receive("ann")).lines().filter_map(line => {
      "{try line.strip_suffix(" thinks we're near A1.")} pointed at K7"
    })

    expect firsts.size == 3 and marks_in(send("ann", "log")) == firsts
  })
}

test "the log has the shared clues, then my own unshared sign, and then the marks" with scenarios {
  with_server(() => {
    set_sail(["ann", "bo"])
    take_turns([("ann", "point T14"), ("bo", "point U12"), ("ann", "point S14"), ("bo", "share")])
    all_steer(["ann", "bo"], "n")
    expect send("ann", "log").lines() == [
      "Watch 1: sailed NW",
      "  bo: {first_star}",
      "  you alone: {first_swell}",
      "  ann pointed at S14",
      "  bo pointed at U12",
      "Watch 2: sailed N",
      "  you alone: {second_swell}",
    ]
    expect send("bo", "log").lines() == [
      "Watch 1: sailed NW",
      "  bo: {first_star}",
      "  ann pointed at S14",
      "  bo pointed at U12",
      "Watch 2: sailed N",
      "  you alone: {second_star}",
    ]
  })
}

test "whoever takes a leaver's name and post doesn't get their past signs" with scenarios {
  newcomer = each("bo", "other")
  with_server(() => {
    set_sail(["ann", "bo"])
    depart("bo", :leave)
    expect not send(newcomer, "join tern bo\nlog").contains("you alone")
    all_steer(["ann", newcomer], "n")
    expect send(newcomer, "log")
      == "Watch 1: sailed NW\nWatch 2: sailed N\n  you alone: {second_star}\n"
  })
}

test "after the voyage, my unshared signs are still mine alone" with scenarios {
  with_server(() => {
    set_sail(["ann", "bo"])
    for _ in 0..11 { all_steer(["ann", "bo"], "n") }
    log = send("bo", "log")
    expect log.count("you alone: ") == 11 and log.count("star rises") == 11
    expect log.ends_with("Watch 12: sailed N\n")
    expect not send("ann", "log\nreview").contains("star rises")
    expect not send("bo", "leave\njoin tern bo\nlog").contains("you alone")
  })
}

test "a first plot starts from home, and uses the signs that match would" with scenarios {
  with_server(() => {
    set_sail(["ann", "bo"])
    plot = send("bo", "plot")
    expect showing("x", plot) == "S12 T12 U12" and showing("o", plot) == "S13 U13 S14 T14 U14"
    expect plot.contains("\nFrom home: 8 squares in reach, and the signs fit 5.\n")
    expect plot.ends_with("The signs used:\n  bo: {first_star}\n")
    expect receive("ann") == ""

    expect showing("o", send("ann", "plot")) == "S12 T12 U12 S13 U13 S14 T14 U14"
    expect send("ann", "ask birds").ends_with("9 shares left.\n")
    expect showing("o", send("ann", "plot")) == "S14"
  })
}

test "a plot starts from my latest mark in an earlier watch, right or wrong" with scenarios {
  with_server(() => {
    set_sail(["ann", "bo"])
    take_turns([("ann", "point T14"), ("bo", "point U12"), ("ann", "point S14")])
    all_steer(["ann", "bo"], "n")
    right = send("ann", "plot")
    expect showing("a", right) == "S14" and showing("o", right) == "R11 S11 T11 R12 T12 R13 S13 T13"
    expect not right.contains("wrong")

    wrong = send("bo", "plot")
    expect showing("a", wrong) == "U12" and showing("x", wrong) == "T9 U9 V9 T10 V10 T11 U11 V11"
    expect wrong.ends_with("\nThat mark was wrong. Try: match\n")
    _ = send("bo", "point R13")
    expect send("bo", "plot") == wrong
  })
}

test "a plot follows every heading since its mark" with scenarios {
  with_server(() => {
    set_sail(["ann", "bo"])
    _ = send("ann", "point S14")
    for heading in ["n", "ne"] { all_steer(["ann", "bo"], heading) }
    plot = send("ann", "plot")
    expect plot.contains(
      "From ann's mark at S14 in watch 1: 16 squares in reach, and the signs fit 14."
    )
    expect showing("x", plot) == "S8 W8"
    _ = send("ann", "ask birds")
    expect showing("o", send("ann", "plot")) == "T12 U12"
  })
}

test "the signs of earlier watches play no part in a plot" with scenarios {
  with_server(() => {
    set_sail(["ann", "bo"])
    _ = send("ann", "ask birds")
    all_steer(["ann", "bo"], "n")
    plot = send("ann", "plot")
    expect plot.contains("From home: 16 squares in reach, and the signs fit 15.")
    expect showing("x", plot) == "R9"
  })
}

test "the reef holds a plot on the chart, and an o hides a letter" with scenarios {
  with_server(() => {
    set_sail(["ann", "bo"])
    _ = send("ann", "point A1")
    all_steer(["ann", "bo"], "n")
    plot = send("ann", "plot")
    expect showing("o", plot) == "A1 B1" and showing("a", plot) == ""
    expect plot.contains(
      "From ann's mark at A1 in watch 1: 2 squares in reach, and the signs fit 2."
    )
  })
}

test "I can test a crewmate's mark against my own signs, and they aren't told" with scenarios {
  with_server(() => {
    set_sail(["ann", "bo"])
    expect showing("o", send("ann", "plot bo")) == "S12 T12 U12 S13 U13 S14 T14 U14"
    expect receive("bo") == ""

    take_turns([("ann", "point T14"), ("bo", "point U12"), ("ann", "point S14")])
    all_steer(["ann", "bo"], "n")
    plot = send("bo", "plot ann")
    expect showing("o", plot) == "R13 S13 T13" and showing("x", plot) == "R11 S11 T11 R12 T12"
    expect showing("a", plot) == "S14"
    expect plot.contains(
      "From ann's mark at S14 in watch 1: 8 squares in reach, and the signs fit 3."
    )
    expect receive("ann") == ""
    expect send("bo", "plot bo") == send("bo", "plot")
  })
}

test "a leaver's marks can be plotted, and go to whoever takes the name" with scenarios {
  way = each(Exit.all)
  with_server(() => {
    set_sail(["ann", "bo"])
    _ = send("bo", "point S14")
    all_steer(["ann", "bo"], "n")
    depart("bo", way)
    expect send("ann", "plot bo").contains("From bo's mark at S14 in watch 1: ")
    expect send("ann", "plot cy") == refused(:unknown_name)

    for text in [send("other", "join tern bo"), send("other", "log")] {
      expect not text.contains("you alone") and marks_in(text) == ["bo pointed at S14"]
    }

    expect send("other", "plot")
      .contains("From bo's mark at S14 in watch 1: 8 squares in reach, and the signs fit 8.")
    expect send("other", "point R13") == "bo thinks we're near R13.\n"
    expect marks_in(send("ann", "log")) == ["bo pointed at S14"]
  })
}

test "a leaver can be plotted only if they made a mark, if just in this watch" with scenarios {
  with_server(() => {
    set_sail(["ann", "bo", "cy"])
    take_turns([("bo", "point S14\nleave"), ("cy", "leave"), ("ann", "look")])
    expect send("ann", "plot bo").contains("From home: 8 squares in reach")
    expect send("ann", "plot cy") == refused(:unknown_name)
  })
}

test "there's no plot ashore" with scenarios {
  with_server(() => {
    board("tern", ["ann", "bo"])
    expect send("ann", "plot\nplot bo\nplot cy").count(refused(:not_at_sea)) == 3
  })
}

test "the review says how near each mark came, and the next voyage has none" with scenarios {
  with_server(() => {
    set_sail(["ann", "bo"])
    take_turns([("ann", "ask birds\npoint S14"), ("bo", "point U12")])
    all_steer(["ann", "bo"], "n")
    take_turns([("bo", "point R12"), ("ann", "point R13")])
    for _ in 0..10 { all_steer(["ann", "bo"], "n") }

    first: List<Text> = [
      "ann pointed at S14: exact",
      "bo pointed at U12: 2 squares off, and ruled out",
    ]
    second: List<Text> = ["bo pointed at R12: 1 square off", "ann pointed at R13: exact"]
    review = send("ann", "review")
    lines = review.lines().map(line => copy line.trim())
    expect lines[21].contains(" 8 -> 1 ") and lines[22..24] == first
    expect lines[24].contains(" 3  Watch 2 ") and lines[25..27] == second
    expect review.contains("\nExact marks: ann 2 of 2, bo 0 of 2\nLOST. The water ran out at Z1,")
    expect marks_in(send("ann", "review 1")) == first
      and marks_in(send("ann", "review 2")) == second
    expect send("ann", "plot") == refused(:not_at_sea)

    set_out(["ann", "bo"])
    expect send("bo", "log") == "Watch 1: sailed NW\n  you alone: {first_swell}\n"
  })
}

test "a voyage ends with one review for all, and the next has new posts" with scenarios {
  with_server(() => {
    set_sail(["ann", "bo"])
    _ = send("bo", "share")
    var ending = ""
    for _ in 0..11 {
      expect send("ann", "review\nsteer n").contains(refused(:still_at_sea))
      ending = send("bo", "steer n")
    }

    expect ending == "ann would steer N.\nWaiting for bo.\n{receive("ann")}"
    expect ending.contains("LOST. The water ran out")
    expect ending.count("star rises") == 1 and not ending.contains("long swell")
    expect ending.ends_with(send("ann", "review"))
    expect send("ann", "review 1").contains("ruled out by bo")
    expect send("ann", "steer n\nshare\nlook").count(refused(:not_at_sea)) == 3
    expect send("ann", "say Again!\nsail")
      .contains("  bo reads the long swell.\n  ann reads the stars.")
  })
}

test "without a seed, no voyage gives away the next" with scenarios {
  scenarios.run(main, settings: ["--listen", "127.0.0.1:8090"], () => {
    _ = receive("ann")
    openings = List.filled_by(3, _ => send("ann", "join tern ann\nsail\nleave"))
    expect Set.of(openings).size == 3
  })
}
