// Runs the real main on a simulated network and clock. The scenes here are about the process
// itself, and those in scenes/ have a file for each subject.
import server/scenarios { checkpoint, send_sigterm, wait }
import ./fixtures { at, mark_at }
import ./help
import ./scenes/clients { connect_and_join, read_all }
import ./scenes/outages { CountingNet }
import ./scenes/players {
  Exit, all_steer, board, depart, marks_in, receive, refused, send, set_out, set_sail, showing,
  take_turns,
}
import ./scenes/seed_7 {
  first_birds, first_cross, first_star, first_swell, second_star, second_swell,
}

pub fn with_server(scenario: fn()) { with_seed("7", scenario) }

pub fn with_seed(seed: Str, scenario: fn()) {
  scenarios.run(main, settings: settings_for(seed), scenario)
}

// The same server as `with_server`, for a scene that cuts a player off.
pub fn with_outages(scenario: fn()) {
  scenarios.run(main_on_counting_net, settings: settings_for("7"), scenario)
}

fn main_on_counting_net() -> u8 {
  with Net = CountingNet {} { main() }
}

fn settings_for(seed: Str) -> List<Text> { ["--listen", "0.0.0.0:8090", "--seed", seed] }

test "a shutdown doesn't wait for an idle player" with scenarios {
  with_server(() => {
    board("tern", ["ann"])
    since = checkpoint()
    send_sigterm()
    expect since.exit_codes() == [0]
    elapsed_ms = checkpoint().at - since.at
    expect elapsed_ms < 1000
    expect receive("ann") == "! The server is shutting down.\n"
  })
}

test "a shutdown lets a player who is behind read their replies" with scenarios {
  with_server(() => {
    bo = connect_and_join("bo")
    bo.add("rules\n".repeat(45))
    wait(1s)
    (heard, _) = tasks.all(() => {
      wait(1s)
      read_all(bo)
    }, send_sigterm)

    expect heard == "{help.rules}\n".repeat(45) + "! The server is shutting down.\n"
  })
}

test "pointing again moves a mark, which keeps its place in the list" with scenarios {
  with_server(() => {
    set_sail(["ann", "bo"])
    take_turns([("bo", "point t14"), ("ann", "point u12"), ("bo", "point s14")])
    marks: List<Text> = ["bo pointed at S14", "ann pointed at U12"]
    for player in ["ann", "bo"] {
      expect marks_in(send(player, "look")) == marks and marks_in(send(player, "log")) == marks
    }

    all_steer(["ann", "bo"], "n")
    take_turns([("ann", "point r13")])
    expect marks_in(send("ann", "look")) == ["ann pointed at R13"]
    expect marks_in(send("ann", "log")) == marks + ["ann pointed at R13"]
    expect send("ann", "look").contains("10 shares left")
  })
}

test "a leaver's mark stays, and someone with no post can't make or move one" with scenarios {
  way = each(Exit.all)
  with_server(() => {
    set_sail(["ann", "bo"])
    _ = send("bo", "point s14")
    depart("bo", way)
    expect marks_in(send("other", "join tern bo")) == ["bo pointed at S14"]
    expect send("other", "point r13") == "bo thinks we're near R13.\n"
    expect send("cy", "join tern cy\npoint r13").ends_with("cy thinks we're near R13.\n")
    expect marks_in(send("ann", "log")) == ["bo pointed at S14"]
  })
}

test "players who point at once get one mark each, in the order announced" with scenarios {
  with_server(() => {
    players = ["ann", "bo", "cy"]
    set_sail(players)
    replies =
      simulate(only: [], () => { tasks.map(players, name => send(name, "point a1\npoint k7")) })

    firsts = (replies[0] + receive("ann")).lines().filter_map(line => {
      "{try line.strip_suffix(" thinks we're near A1.")} pointed at K7"
    })

    expect firsts.size == 3 and marks_in(send("ann", "log")) == firsts
  })
}

test "the log has the shared clues, then my own unshared sign, and then the marks" with scenarios {
  with_server(() => {
    set_sail(["ann", "bo"])
    take_turns([("ann", "point T14"), ("bo", "point U12"), ("ann", "point S14"), ("bo", "share")])
    all_steer(["ann", "bo"], "n")
    expect send("ann", "log").lines() == [
      "Watch 1: sailed NW",
      "  bo: {first_star}",
      "  you alone: {first_swell}",
      "  ann pointed at S14",
      "  bo pointed at U12",
      "Watch 2: sailed N",
      "  you alone: {second_swell}",
    ]
    expect send("bo", "log").lines() == [
      "Watch 1: sailed NW",
      "  bo: {first_star}",
      "  ann pointed at S14",
      "  bo pointed at U12",
      "Watch 2: sailed N",
      "  you alone: {second_star}",
    ]
  })
}

test "whoever takes a leaver's name and post doesn't get their past signs" with scenarios {
  newcomer = each("bo", "other")
  with_server(() => {
    set_sail(["ann", "bo"])
    depart("bo", :leave)
    expect not send(newcomer, "join tern bo\nlog").contains("you alone")
    all_steer(["ann", newcomer], "n")
    expect send(newcomer, "log")
      == "Watch 1: sailed NW\nWatch 2: sailed N\n  you alone: {second_star}\n"
  })
}

test "after the voyage, my unshared signs are still mine alone" with scenarios {
  with_server(() => {
    set_sail(["ann", "bo"])
    for _ in 0..11 { all_steer(["ann", "bo"], "n") }
    log = send("bo", "log")
    expect log.count("you alone: ") == 11 and log.count("star rises") == 11
    expect log.ends_with("Watch 12: sailed N\n")
    expect not send("ann", "log\nreview").contains("star rises")
    expect not send("bo", "leave\njoin tern bo\nlog").contains("you alone")
  })
}

test "a first plot starts from home, and uses the signs that match would" with scenarios {
  with_server(() => {
    set_sail(["ann", "bo"])
    plot = send("bo", "plot")
    expect showing("x", plot) == "S12 T12 U12" and showing("o", plot) == "S13 U13 S14 T14 U14"
    expect plot.contains("\nFrom home: 8 squares in reach, and the signs fit 5.\n")
    expect plot.ends_with("The signs used:\n  bo: {first_star}\n")
    expect receive("ann") == ""

    expect showing("o", send("ann", "plot")) == "S12 T12 U12 S13 U13 S14 T14 U14"
    expect send("ann", "ask birds").ends_with("9 shares left.\n")
    expect showing("o", send("ann", "plot")) == "S14"
  })
}

test "a plot starts from my latest mark in an earlier watch, right or wrong" with scenarios {
  with_server(() => {
    set_sail(["ann", "bo"])
    take_turns([("ann", "point T14"), ("bo", "point U12"), ("ann", "point S14")])
    all_steer(["ann", "bo"], "n")
    right = send("ann", "plot")
    expect showing("a", right) == "S14" and showing("o", right) == "R11 S11 T11 R12 T12 R13 S13 T13"
    expect not right.contains("wrong")

    wrong = send("bo", "plot")
    expect showing("a", wrong) == "U12" and showing("x", wrong) == "T9 U9 V9 T10 V10 T11 U11 V11"
    expect wrong.ends_with("\nThat mark was wrong. Try: match\n")
    _ = send("bo", "point R13")
    expect send("bo", "plot") == wrong
  })
}

test "a plot follows every heading since its mark" with scenarios {
  with_server(() => {
    set_sail(["ann", "bo"])
    _ = send("ann", "point S14")
    for heading in ["n", "ne"] { all_steer(["ann", "bo"], heading) }
    plot = send("ann", "plot")
    expect plot.contains(
      "From ann's mark at S14 in watch 1: 16 squares in reach, and the signs fit 14."
    )
    expect showing("x", plot) == "S8 W8"
    _ = send("ann", "ask birds")
    expect showing("o", send("ann", "plot")) == "T12 U12"
  })
}

test "the signs of earlier watches play no part in a plot" with scenarios {
  with_server(() => {
    set_sail(["ann", "bo"])
    _ = send("ann", "ask birds")
    all_steer(["ann", "bo"], "n")
    plot = send("ann", "plot")
    expect plot.contains("From home: 16 squares in reach, and the signs fit 15.")
    expect showing("x", plot) == "R9"
  })
}

test "the reef holds a plot on the chart, and an o hides a letter" with scenarios {
  with_server(() => {
    set_sail(["ann", "bo"])
    _ = send("ann", "point A1")
    all_steer(["ann", "bo"], "n")
    plot = send("ann", "plot")
    expect showing("o", plot) == "A1 B1" and showing("a", plot) == ""
    expect plot.contains(
      "From ann's mark at A1 in watch 1: 2 squares in reach, and the signs fit 2."
    )
  })
}

test "I can test a crewmate's mark against my own signs, and they aren't told" with scenarios {
  with_server(() => {
    set_sail(["ann", "bo"])
    expect showing("o", send("ann", "plot bo")) == "S12 T12 U12 S13 U13 S14 T14 U14"
    expect receive("bo") == ""

    take_turns([("ann", "point T14"), ("bo", "point U12"), ("ann", "point S14")])
    all_steer(["ann", "bo"], "n")
    plot = send("bo", "plot ann")
    expect showing("o", plot) == "R13 S13 T13" and showing("x", plot) == "R11 S11 T11 R12 T12"
    expect showing("a", plot) == "S14"
    expect plot.contains(
      "From ann's mark at S14 in watch 1: 8 squares in reach, and the signs fit 3."
    )
    expect receive("ann") == ""
    expect send("bo", "plot bo") == send("bo", "plot")
  })
}

test "a leaver's marks can be plotted, and go to whoever takes the name" with scenarios {
  way = each(Exit.all)
  with_server(() => {
    set_sail(["ann", "bo"])
    _ = send("bo", "point S14")
    all_steer(["ann", "bo"], "n")
    depart("bo", way)
    expect send("ann", "plot bo").contains("From bo's mark at S14 in watch 1: ")
    expect send("ann", "plot cy") == refused(:unknown_name)

    for text in [send("other", "join tern bo"), send("other", "log")] {
      expect not text.contains("you alone") and marks_in(text) == ["bo pointed at S14"]
    }

    expect send("other", "plot")
      .contains("From bo's mark at S14 in watch 1: 8 squares in reach, and the signs fit 8.")
    expect send("other", "point R13") == "bo thinks we're near R13.\n"
    expect marks_in(send("ann", "log")) == ["bo pointed at S14"]
  })
}

test "a leaver can be plotted only if they made a mark, if just in this watch" with scenarios {
  with_server(() => {
    set_sail(["ann", "bo", "cy"])
    take_turns([("bo", "point S14\nleave"), ("cy", "leave"), ("ann", "look")])
    expect send("ann", "plot bo").contains("From home: 8 squares in reach")
    expect send("ann", "plot cy") == refused(:unknown_name)
  })
}

test "there's no plot ashore" with scenarios {
  with_server(() => {
    board("tern", ["ann", "bo"])
    expect send("ann", "plot\nplot bo\nplot cy").count(refused(:not_at_sea)) == 3
  })
}

test "the review says how near each mark came, and the next voyage has none" with scenarios {
  with_server(() => {
    set_sail(["ann", "bo"])
    take_turns([("ann", "ask birds\npoint S14"), ("bo", "point U12")])
    all_steer(["ann", "bo"], "n")
    take_turns([("bo", "point R12"), ("ann", "point R13")])
    for _ in 0..10 { all_steer(["ann", "bo"], "n") }

    first: List<Text> = [
      "ann pointed at S14: exact",
      "bo pointed at U12: 2 squares off, and ruled out",
    ]
    second: List<Text> = ["bo pointed at R12: 1 square off", "ann pointed at R13: exact"]
    review = send("ann", "review")
    lines = review.lines().map(line => copy line.trim())
    expect lines[21].contains(" 8 -> 1 ") and lines[22..24] == first
    expect lines[24].contains(" 3  Watch 2 ") and lines[25..27] == second
    expect review.contains("\nExact marks: ann 2 of 2, bo 0 of 2\nLOST. The water ran out at Z1,")
    expect marks_in(send("ann", "review 1")) == first
      and marks_in(send("ann", "review 2")) == second
    expect send("ann", "plot") == refused(:not_at_sea)

    set_out(["ann", "bo"])
    expect send("bo", "log") == "Watch 1: sailed NW\n  you alone: {first_swell}\n"
  })
}

test "a lone player takes the birds at once, for free, and keeps them" with scenarios {
  with_server(() => {
    set_sail(["ann"])
    expect send("ann", "take birds")
      == "ann now reads the birds.\nYou alone notice: {first_birds}.\n"
    expect send("ann", "look").lines()[1..] == [
      "You alone notice: {first_birds}.",
      "  ann reads the birds.",
      "  A deckhand reads the long swell: ask swell",
      "  A deckhand reads the stars: ask stars",
      "  A deckhand reads the cross swell: ask cross",
    ]

    plot = send("ann", "plot")
    expect plot.contains("\nFrom home: 8 squares in reach, and the signs fit 1.\n")
    expect showing("o", plot) == "S14"
    expect send("ann", "steer n").ends_with(
      "10 shares left. ---\nYou alone notice: birds make for land on the port bow (to NW).\n"
    )
  })
}

test "the crew hears of a trade, and only its maker can share the new sign" with scenarios {
  with_server(() => {
    set_sail(["ann", "bo"])
    _ = send("bo", "take cross")
    expect receive("ann") == "bo now reads the cross swell.\n"
    expect send("ann", "ask cross") == refused(:not_a_deckhand)
    expect send("bo", "share") == "Shared by bo: {first_cross}. 9 shares left.\n"
  })
}

test "match and plot use both of my signs, in the watch of the trade alone" with scenarios {
  with_server(() => {
    set_sail(["ann", "bo"])
    plot = send("bo", "take cross\nplot").cut_text("{first_cross}.\n").1 else panic("bo traded")
    expect showing("o", plot) == "S14" and mark_at(plot.lines(), at("U12")) == "x"

    both = ":\n  bo: {first_star}\n  bo: {first_cross}\n"
    matched = send("bo", "match")
    expect plot.ends_with(both) and matched.ends_with(both)
    expect ["S14", "U12"].map(label => mark_at(matched.lines(), at(label))) == ["o", ""]

    all_steer(["ann", "bo"], "n")
    for line in ["match", "plot"] { expect not send("bo", line).contains("star rises") }
  })
}

test "my log keeps the signs from my old post, and has both in the watch of the trade"
    with scenarios {
  with_server(() => {
    set_sail(["ann"])
    _ = send("ann", "steer n\ntake stars\nsteer ne")
    expect send("ann", "log").lines() == [
      "Watch 1: sailed NW",
      "  you alone: {first_swell}",
      "Watch 2: sailed N",
      "  you alone: {second_swell}",
      "  you alone: {second_star}",
      "Watch 3: sailed NE",
      "  you alone: the Turtle star rises on the starboard bow",
    ]
    expect send("ann", "take birds") == refused(:already_traded)
    expect send("ann", "ask swell")
      == "Shared by a deckhand: the long swell runs true, dead astern (from SW). 9 shares left.\n"
  })
}

test "a trade keeps my vote and mark, and a shared sign isn't listed twice" with scenarios {
  with_server(() => {
    set_sail(["ann", "bo"])
    _ = send("ann", "ask birds\npoint S14\nsteer N")
    expect send("ann", "take birds").ends_with("You alone notice: {first_birds}.\n")
    expect send("ann", "match").ends_with(":\n  a deckhand: {first_birds}\n  ann: {first_swell}\n")
    expect send("bo", "steer N").contains("--- Watch 2: we sailed N.")
    _ = receive("ann")
    expect send("ann", "log").lines()[..5] == [
      "Watch 1: sailed NW",
      "  a deckhand: {first_birds}",
      "  you alone: {first_swell}",
      "  ann pointed at S14",
      "Watch 2: sailed N",
    ]
  })
}

test "a newcomer gets the post that was traded away, without its past signs" with scenarios {
  with_server(() => {
    set_sail(["ann", "bo"])
    _ = send("ann", "take birds")
    expect send("cy", "join tern cy\ntake cross").ends_with(refused(:no_post))
    all_steer(["ann", "bo", "cy"], "n")
    expect send("cy", "look").contains("  cy reads the long swell.\n")
    expect send("cy", "log")
      == "Watch 1: sailed NW\nWatch 2: sailed N\n  you alone: {second_swell}\n"
    expect send("cy", "take cross").starts_with("cy now reads the cross swell.\n")
  })
}

test "a refused trade says why, and doesn't use up the player's one trade" with scenarios {
  with_server(() => {
    board("tern", ["ann", "bo"])
    expect send("ann", "take birds") == refused(:not_at_sea)
    set_out(["ann", "bo"])
    for line in ["take stars", "take swell"] { expect send("ann", line) == refused(:post_taken) }
    for line in ["take fish", "take"] { expect send("ann", line) == refused(:bad_sense) }
    expect receive("bo") == ""

    expect send("ann", "TAKE Birds").starts_with("ann now reads the birds.\n")
    expect send("ann", "take cross") == refused(:already_traded)
    expect receive("bo") == "ann now reads the birds.\n"
    expect send("bo", "take birds") == refused(:post_taken)
  })
}

test "a leaver's post can't be taken until the next watch" with scenarios {
  with_server(() => {
    set_sail(["ann", "bo"])
    take_turns([("bo", "leave"), ("ann", "look")])
    expect send("ann", "take stars") == refused(:empty_post)
    expect send("ann", "steer n\ntake stars").ends_with("You alone notice: {second_star}.\n")
  })
}

test "someone who leaves and boards again may trade again" with scenarios {
  with_server(() => {
    set_sail(["ann", "bo"])
    expect send("ann", "take birds\nleave\njoin tern ann\ntake cross").ends_with(refused(:no_post))
    all_steer(["ann", "bo"], "n")
    expect send("ann", "take birds").starts_with("ann now reads the birds.\n")
  })
}

test "a new voyage gives out posts as if nobody had traded" with scenarios {
  with_server(() => {
    set_sail(["ann", "bo"])
    _ = send("ann", "take birds")
    for _ in 0..11 { all_steer(["ann", "bo"], "n") }
    expect send("ann", "review").contains("LOST. The water ran out at Z1,")
    expect send("ann", "take cross") == refused(:not_at_sea)
    expect send("ann", "sail").contains("  bo reads the long swell.\n  ann reads the stars.\n")
    expect send("ann", "take birds").starts_with("ann now reads the birds.\n")
  })
}

test "of three who take one post at once, one gets it and its sign" with scenarios {
  with_server(() => {
    players = ["ann", "bo", "cy"]
    set_sail(players)
    replies = simulate(only: [], () => tasks.map(players, name => send(name, "take cross")))
    expect replies.count(reply => reply.contains(first_cross)) == 1
    expect replies.count(reply => reply.contains(refused(:post_taken))) == 2
  })
}

test "the sign that I traded away stays mine until the next watch" with scenarios {
  next_line = each("ask swell", "take swell")
  with_server(() => {
    set_sail(["ann", "bo"])
    take_turns([("ann", "take birds"), ("bo", "look")])
    for line in ["ask swell", "take swell"] { expect send("bo", line) == refused(:just_traded) }
    seen = send("bo", "look")
    expect seen.contains("10 shares left") and not seen.contains("ask swell")
    expect seen.contains(
      "  A deckhand reads the long swell, and will answer you in the next watch.\n"
    )

    all_steer(["ann", "bo"], "n")
    expect send("bo", next_line).contains(second_swell)
  })
}

test "once my old sign is shared, its deckhand is like any other" with scenarios {
  lines = each("share\ntake birds", "take birds\nask swell", "share\ntake birds\nleave")
  with_server(() => {
    set_sail(["ann", "bo"])
    expect send("ann", lines).contains(": {first_swell}. 9 shares left.\n")
    _ = receive("bo")
    expect send("bo", "ask swell") == refused(:already_shared)
    expect send("bo", "take swell")
      == "bo now reads the long swell.\nYou alone notice: {first_swell}.\n"
  })
}

test "someone who trades and then leaves takes both signs with them" with scenarios {
  way = each(Exit.all)
  with_server(() => {
    set_sail(["ann", "bo"])
    _ = send("ann", "take birds")
    depart("ann", way)
    _ = receive("bo")
    expect send("bo", "ask swell\ntake swell\nask birds\ntake birds")
      == refused(:empty_post).repeat(4)
    expect send("bo", "steer n\nask swell").ends_with(": {second_swell}. 9 shares left.\n")
  })
}

test "a voyage ends with one review for all, and the next has new posts" with scenarios {
  with_server(() => {
    set_sail(["ann", "bo"])
    _ = send("bo", "share")
    var ending = ""
    for _ in 0..11 {
      expect send("ann", "review\nsteer n").contains(refused(:still_at_sea))
      ending = send("bo", "steer n")
    }

    expect ending == "ann would steer N.\nWaiting for bo.\n{receive("ann")}"
    expect ending.contains("LOST. The water ran out")
    expect ending.count("star rises") == 1 and not ending.contains("long swell")
    expect ending.ends_with(send("ann", "review"))
    expect send("ann", "review 1").contains("ruled out by bo")
    expect send("ann", "steer n\nshare\nlook").count(refused(:not_at_sea)) == 3
    expect send("ann", "say Again!\nsail")
      .contains("  bo reads the long swell.\n  ann reads the stars.")
  })
}

test "without a seed, no voyage gives away the next" with scenarios {
  scenarios.run(main, settings: ["--listen", "127.0.0.1:8090"], () => {
    _ = receive("ann")
    openings = List.filled_by(3, _ => send("ann", "join tern ann\nsail\nleave"))
    expect Set.of(openings).size == 3
  })
}
