// Trading posts with a deckhand: what the trader gets, who may trade, and who gets the old sign.
import tasks
import server/scenarios
import ../fixtures { at, mark_at }
import ../main { with_server }
import ./players {
  Exit, all_steer, board, depart, receive, refused, send, set_out, set_sail, showing, take_turns,
}
import ./seed_7 { first_birds, first_cross, first_star, first_swell, second_star, second_swell }

test "a lone player takes the birds at once, for free, and keeps them" with scenarios {
  with_server(() => {
    set_sail(["ann"])
    expect send("ann", "take birds")
      == "ann now reads the birds.\nYou alone notice: {first_birds}.\n"
    expect send("ann", "look").lines()[1..] == [
      "You alone notice: {first_birds}.",
      "  ann reads the birds.",
      "  A deckhand reads the long swell: ask swell",
      "  A deckhand reads the stars: ask stars",
      "  A deckhand reads the cross swell: ask cross",
    ]

    plot = send("ann", "plot")
    expect plot.contains("\nFrom home: 8 squares in reach, and the signs fit 1.\n")
    expect showing("o", plot) == "S14"
    expect send("ann", "steer n").ends_with(
      "10 shares left. ---\nYou alone notice: birds make for land on the port bow (to NW).\n"
    )
  })
}

test "the crew hears of a trade, and only its maker can share the new sign" with scenarios {
  with_server(() => {
    set_sail(["ann", "bo"])
    _ = send("bo", "take cross")
    expect receive("ann") == "bo now reads the cross swell.\n"
    expect send("ann", "ask cross") == refused(:not_a_deckhand)
    expect send("bo", "share") == "Shared by bo: {first_cross}. 9 shares left.\n"
  })
}

test "match and plot use both of my signs, in the watch of the trade alone" with scenarios {
  with_server(() => {
    set_sail(["ann", "bo"])
    plot = send("bo", "take cross\nplot").cut_text("{first_cross}.\n").1 else panic("bo traded")
    expect showing("o", plot) == "S14" and mark_at(plot.lines(), at("U12")) == "x"

    both = ":\n  bo: {first_star}\n  bo: {first_cross}\n"
    matched = send("bo", "match")
    expect plot.ends_with(both) and matched.ends_with(both)
    expect ["S14", "U12"].map(label => mark_at(matched.lines(), at(label))) == ["o", ""]

    all_steer(["ann", "bo"], "n")
    for line in ["match", "plot"] { expect not send("bo", line).contains("star rises") }
  })
}

test "my log keeps the signs from my old post, and has both in the watch of the trade"
    with scenarios {
  with_server(() => {
    set_sail(["ann"])
    _ = send("ann", "steer n\ntake stars\nsteer ne")
    expect send("ann", "log").lines() == [
      "Watch 1: sailed NW",
      "  you alone: {first_swell}",
      "Watch 2: sailed N",
      "  you alone: {second_swell}",
      "  you alone: {second_star}",
      "Watch 3: sailed NE",
      "  you alone: the Turtle star rises on the starboard bow",
    ]
    expect send("ann", "take birds") == refused(:already_traded)
    expect send("ann", "ask swell")
      == "Shared by a deckhand: the long swell runs true, dead astern (from SW). 9 shares left.\n"
  })
}

test "a trade keeps my vote and mark, and a shared sign isn't listed twice" with scenarios {
  with_server(() => {
    set_sail(["ann", "bo"])
    _ = send("ann", "ask birds\npoint S14\nsteer N")
    expect send("ann", "take birds").ends_with("You alone notice: {first_birds}.\n")
    expect send("ann", "match").ends_with(":\n  a deckhand: {first_birds}\n  ann: {first_swell}\n")
    expect send("bo", "steer N").contains("--- Watch 2: we sailed N.")
    _ = receive("ann")
    expect send("ann", "log").lines()[..5] == [
      "Watch 1: sailed NW",
      "  a deckhand: {first_birds}",
      "  you alone: {first_swell}",
      "  ann pointed at S14",
      "Watch 2: sailed N",
    ]
  })
}

test "a refused trade says why, and doesn't use up the player's one trade" with scenarios {
  with_server(() => {
    board("tern", ["ann", "bo"])
    expect send("ann", "take birds") == refused(:not_at_sea)
    set_out(["ann", "bo"])
    for line in ["take stars", "take swell"] { expect send("ann", line) == refused(:post_taken) }
    for line in ["take fish", "take"] { expect send("ann", line) == refused(:bad_sense) }
    expect receive("bo") == ""

    expect send("ann", "TAKE Birds").starts_with("ann now reads the birds.\n")
    expect send("ann", "take cross") == refused(:already_traded)
    expect receive("bo") == "ann now reads the birds.\n"
    expect send("bo", "take birds") == refused(:post_taken)
  })
}

test "of three who take one post at once, one gets it and its sign" with scenarios {
  with_server(() => {
    players = ["ann", "bo", "cy"]
    set_sail(players)
    replies = simulate(only: [], () => tasks.map(players, name => send(name, "take cross")))
    expect replies.count(reply => reply.contains(first_cross)) == 1
    expect replies.count(reply => reply.contains(refused(:post_taken))) == 2
  })
}

test "a leaver's post can't be taken until the next watch" with scenarios {
  with_server(() => {
    set_sail(["ann", "bo"])
    depart("bo", :leave)
    _ = receive("ann")
    expect send("ann", "take stars") == refused(:empty_post)
    expect send("ann", "steer n\ntake stars").ends_with("You alone notice: {second_star}.\n")
  })
}

test "someone who leaves and boards again may trade again" with scenarios {
  with_server(() => {
    set_sail(["ann", "bo"])
    expect send("ann", "take birds\nleave\njoin tern ann\ntake cross").ends_with(refused(:no_post))
    all_steer(["ann", "bo"], "n")
    expect send("ann", "take birds").starts_with("ann now reads the birds.\n")
  })
}

test "a new voyage gives out posts as if nobody had traded" with scenarios {
  with_server(() => {
    set_sail(["ann", "bo"])
    _ = send("ann", "take birds")
    for _ in 0..11 { all_steer(["ann", "bo"], "n") }
    expect send("ann", "review").contains("LOST. The water ran out at Z1,")
    expect send("ann", "take cross") == refused(:not_at_sea)
    expect send("ann", "sail").contains("  bo reads the long swell.\n  ann reads the stars.\n")
    expect send("ann", "take birds").starts_with("ann now reads the birds.\n")
  })
}

test "the sign that I traded away stays mine until the next watch" with scenarios {
  next_line = each("ask swell", "take swell")
  with_server(() => {
    set_sail(["ann", "bo"])
    take_turns([("ann", "take birds"), ("bo", "look")])
    for line in ["ask swell", "take swell"] { expect send("bo", line) == refused(:just_traded) }
    seen = send("bo", "look")
    expect seen.contains("10 shares left") and not seen.contains("ask swell")
    expect seen.contains(
      "  A deckhand reads the long swell, and will answer you in the next watch.\n"
    )

    all_steer(["ann", "bo"], "n")
    expect send("bo", next_line).contains(second_swell)
  })
}

// This leaves two posts with players, the long swell just traded, and the birds empty.
fn ann_trades_and_cy_leaves() {
  set_sail(["ann", "bo", "cy"])
  _ = send("ann", "take cross")
  depart("cy", :leave)
  for player in ["ann", "bo"] { _ = receive(player) }
}

test "look says whose each post is, and only the trader may ask for her old sign" with scenarios {
  with_server(() => {
    ann_trades_and_cy_leaves()
    players = "\n  ann reads the cross swell.\n  bo reads the stars.\n"
    birds = "  The post for the birds is empty until the next watch.\n"
    expect send("bo", "look").ends_with(
      "{players}  A deckhand reads the long swell, and will answer you in the next watch.\n{birds}"
    )
    expect send("ann", "look")
      .ends_with("{players}  A deckhand reads the long swell: ask swell\n{birds}")
  })
}

test "someone who can't trade at all is told so, whoever has the post" with scenarios {
  with_server(() => {
    ann_trades_and_cy_leaves()
    lines = ["take birds", "take stars", "take swell"]
    for line in lines { expect send("ann", line) == refused(:already_traded) }

    board("tern", ["cy"])
    for line in lines { expect send("cy", line) == refused(:no_post) }
    expect send("cy", "ask swell") == refused(:just_traded)
    expect send("cy", "ask birds") == refused(:empty_post)
  })
}

test "once my old sign is shared, its deckhand is like any other" with scenarios {
  lines = each("share\ntake birds", "take birds\nask swell", "share\ntake birds\nleave")
  with_server(() => {
    set_sail(["ann", "bo"])
    expect send("ann", lines).contains(": {first_swell}. 9 shares left.\n")
    _ = receive("bo")
    expect send("bo", "ask swell") == refused(:already_shared)
    expect send("bo", "take swell")
      == "bo now reads the long swell.\nYou alone notice: {first_swell}.\n"
  })
}

test "someone who trades and then leaves takes both signs with them" with scenarios {
  way = each(Exit.all)
  with_server(() => {
    set_sail(["ann", "bo"])
    _ = send("ann", "take birds")
    depart("ann", way)
    _ = receive("bo")
    expect send("bo", "ask swell\ntake swell\nask birds\ntake birds")
      == refused(:empty_post).repeat(4)
    expect send("bo", "steer n\nask swell").ends_with(": {second_swell}. 9 shares left.\n")
  })
}

test "a newcomer gets the post that was traded away, without its past signs" with scenarios {
  with_server(() => {
    set_sail(["ann", "bo"])
    _ = send("ann", "take birds")
    expect send("cy", "join tern cy\ntake cross").ends_with(refused(:no_post))
    all_steer(["ann", "bo", "cy"], "n")
    expect send("cy", "look").contains("  cy reads the long swell.\n")
    expect send("cy", "log")
      == "Watch 1: sailed NW\nWatch 2: sailed N\n  you alone: {second_swell}\n"
    expect send("cy", "take cross").starts_with("cy now reads the cross swell.\n")
  })
}
