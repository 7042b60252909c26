// What a voyage keeps: marks, each player's own signs, and the review at the end.
import tasks
import server/scenarios
import ../main { with_server }
import ./players {
  Exit, all_steer, depart, marks_in, receive, refused, send, set_out, set_sail, take_turns,
}
import ./seed_7 { first_star, first_swell, second_star, second_swell }

test "pointing again moves a mark, which keeps its place in the list" with scenarios {
  with_server(() => {
    set_sail(["ann", "bo"])
    take_turns([("bo", "point t14"), ("ann", "point u12"), ("bo", "point s14")])
    marks: List<Text> = ["bo pointed at S14", "ann pointed at U12"]
    for player in ["ann", "bo"] {
      expect marks_in(send(player, "look")) == marks and marks_in(send(player, "log")) == marks
    }

    all_steer(["ann", "bo"], "n")
    take_turns([("ann", "point r13")])
    expect marks_in(send("ann", "look")) == ["ann pointed at R13"]
    expect marks_in(send("ann", "log")) == marks + ["ann pointed at R13"]
    expect send("ann", "look").contains("10 shares left")
  })
}

test "players who point at once get one mark each, in the order announced" with scenarios {
  with_server(() => {
    players = ["ann", "bo", "cy"]
    set_sail(players)
    replies =
      simulate(only: [], () => { tasks.map(players, name => send(name, "point a1\npoint k7")) })

    firsts = (replies[0] + receive("ann")).lines().filter_map(line => {
      "{try line.strip_suffix(" thinks we're near A1.")} pointed at K7"
    })

    expect firsts.size == 3 and marks_in(send("ann", "log")) == firsts
  })
}

test "a leaver's mark stays, and someone with no post can't make or move one" with scenarios {
  way = each(Exit.all)
  with_server(() => {
    set_sail(["ann", "bo"])
    _ = send("bo", "point s14")
    depart("bo", way)
    expect marks_in(send("other", "join tern bo")) == ["bo pointed at S14"]
    expect send("other", "point r13") == "bo thinks we're near R13.\n"
    expect send("cy", "join tern cy\npoint r13").ends_with("cy thinks we're near R13.\n")
    expect marks_in(send("ann", "log")) == ["bo pointed at S14"]
  })
}

test "the log has the shared clues, then my own unshared sign, and then the marks" with scenarios {
  with_server(() => {
    set_sail(["ann", "bo"])
    take_turns([("ann", "point T14"), ("bo", "point U12"), ("ann", "point S14"), ("bo", "share")])
    all_steer(["ann", "bo"], "n")
    expect send("ann", "log").lines() == [
      "Watch 1: sailed NW",
      "  bo: {first_star}",
      "  you alone: {first_swell}",
      "  ann pointed at S14",
      "  bo pointed at U12",
      "Watch 2: sailed N",
      "  you alone: {second_swell}",
    ]
    expect send("bo", "log").lines() == [
      "Watch 1: sailed NW",
      "  bo: {first_star}",
      "  ann pointed at S14",
      "  bo pointed at U12",
      "Watch 2: sailed N",
      "  you alone: {second_star}",
    ]
  })
}

test "whoever takes a leaver's name and post doesn't get their past signs" with scenarios {
  newcomer = each("bo", "other")
  with_server(() => {
    set_sail(["ann", "bo"])
    depart("bo", :leave)
    expect not send(newcomer, "join tern bo\nlog").contains("you alone")
    all_steer(["ann", newcomer], "n")
    expect send(newcomer, "log")
      == "Watch 1: sailed NW\nWatch 2: sailed N\n  you alone: {second_star}\n"
  })
}

test "after the voyage, my unshared signs are still mine alone" with scenarios {
  with_server(() => {
    set_sail(["ann", "bo"])
    for _ in 0..11 { all_steer(["ann", "bo"], "n") }
    log = send("bo", "log")
    expect log.count("you alone: ") == 11 and log.count("star rises") == 11
    expect log.ends_with("Watch 12: sailed N\n")
    expect not send("ann", "log\nreview").contains("star rises")
    expect not send("bo", "leave\njoin tern bo\nlog").contains("you alone")
  })
}

test "someone who boards after a voyage gets its review and log, and can begin the next"
    with scenarios {
  with_server(() => {
    set_sail(["ann"])
    expect send("ann", "steer N\n".repeat(11)).contains("\nLOST. ")
    expect send("bo", "join tern bo").ends_with("\nWhen everyone is here, type: sail\n")
    _ = receive("ann")
    expect send("bo", "review") == send("ann", "review")

    log = send("bo", "log").lines()
    expect log.size == 12 and log[0] == "Watch 1: sailed NW" and log[11] == "Watch 12: sailed N"
    own_log = send("ann", "log").lines()
    expect own_log.size == 12 + 11
    expect own_log.filter(line => not line.starts_with("  you alone: ")) == log

    expect send("bo", "sail").contains("  bo reads the long swell.\n  ann reads the stars.\n")
  })
}

test "a voyage ends with one review for all, and the next has new posts" with scenarios {
  with_server(() => {
    set_sail(["ann", "bo"])
    _ = send("bo", "share")
    var ending = ""
    for _ in 0..11 {
      expect send("ann", "review\nsteer n").contains(refused(:still_at_sea))
      ending = send("bo", "steer n")
    }

    expect ending == "ann would steer N.\nWaiting for bo.\n{receive("ann")}"
    expect ending.contains("LOST. The water ran out")
    expect ending.count("star rises") == 1 and not ending.contains("long swell")
    expect ending.ends_with(send("ann", "review"))
    expect send("ann", "review 1").contains("ruled out by bo")
    expect send("ann", "steer n\nshare\nlook").count(refused(:not_at_sea)) == 3
    expect send("ann", "say Again!\nsail")
      .contains("  bo reads the long swell.\n  ann reads the stars.")
  })
}

test "the review says how near each mark came, and the next voyage has none" with scenarios {
  with_server(() => {
    set_sail(["ann", "bo"])
    take_turns([("ann", "ask birds\npoint S14"), ("bo", "point U12")])
    all_steer(["ann", "bo"], "n")
    take_turns([("bo", "point R12"), ("ann", "point R13")])
    for _ in 0..10 { all_steer(["ann", "bo"], "n") }

    first: List<Text> = [
      "ann pointed at S14: exact",
      "bo pointed at U12: 2 squares off, and ruled out",
    ]
    second: List<Text> = ["bo pointed at R12: 1 square off", "ann pointed at R13: exact"]
    review = send("ann", "review")
    lines = review.lines().map(line => copy line.trim())
    expect lines[21].contains(" 8 -> 1 ") and lines[22..24] == first
    expect lines[24].contains(" 3  Watch 2 ") and lines[25..27] == second
    expect review.contains("\nExact marks: ann 2 of 2, bo 0 of 2\nLOST. The water ran out at Z1,")
    expect marks_in(send("ann", "review 1")) == first
      and marks_in(send("ann", "review 2")) == second
    expect send("ann", "plot") == refused(:not_at_sea)

    set_out(["ann", "bo"])
    expect send("bo", "log") == "Watch 1: sailed NW\n  you alone: {first_swell}\n"
  })
}
