// Who senses which sign, how it's shared, and what becomes of a post when its player leaves.
import tasks
import server/scenarios
import ../fixtures { at, mark_at }
import ../grid
import ../main { with_seed, with_server }
import ./players { Exit, all_steer, board, depart, receive, refused, send, set_sail, showing }
import ./seed_7 { first_star, first_swell, second_star }

test "each member is told only what they sense" with scenarios {
  with_server(() => {
    board("tern", ["ann", "bo", "cy", "di"])
    openings = [send("ann", "sail"), receive("bo"), receive("cy"), receive("di")]
    signs = ["long swell", "star rises", "birds", "cross swell"]
    for seat, opening in openings {
      watch = opening.cut_text("--- Watch 1").1 else panic("the first watch began")
      expect signs.filter(sign => watch.contains(sign)) == [signs[seat]]
    }

    expect send("ann", "say I feel a lee") == refused(:no_talk_at_sea)
    expect send("ann", "sail") == refused(:already_at_sea)
    expect not send("ann", "look\nlog\nchart\nchart birds").contains("! ")
    expect receive("bo") == ""
  })
}

test "between two islands, birds make for the northern one" with scenarios {
  with_server(() => {
    set_sail(["ann"])
    _ = send("ann", "steer n\nsteer ne")  // This leads to T12, three squares from W9 and V15.
    expect send("ann", "ask birds").contains(": birds make for land dead ahead (to NE).")
    expect mark_at(send("ann", "match").lines(), at("T12")) == "o"
  })
}

test "between two islands in one row, birds make for the western one" with scenarios {
  with_seed("28", () => {
    set_sail(["ann"])
    _ = send("ann", "steer e")  // This leads to R8, between P8 and T8.
    expect send("ann", "ask birds").contains(": birds make for land dead astern (to W).")
    expect send("ann", "steer n\n".repeat(10)).contains("The voyage is over.")
    expect mark_at(send("ann", "review 2").lines(), at("R8")) == "@"
  })
}

test "a shared observation reaches the crew and the log" with scenarios {
  with_server(() => {
    set_sail(["ann", "bo"])
    noticed = send("bo", "look").lines()[1].trim_prefix("You alone notice: ").trim_suffix(".")
    expect send("ann", "ask stars") == refused(:not_a_deckhand)
    expect not send("ann", "log\nmatch").contains("star rises")

    expect send("bo", "share") == "Shared by bo: {noticed}. 9 shares left.\n"
    expect receive("ann") == "Shared by bo: {noticed}. 9 shares left.\n"
    expect send("ann", "log").ends_with("  bo: {noticed}\n  you alone: {first_swell}\n")
    expect send("ann", "match").contains("  bo: {noticed}\n  ann: the long swell")
    expect send("ann", "point k7") == "ann thinks we're near K7.\n"
    expect receive("bo") == "ann thinks we're near K7.\n"
  })
}

test "with no shares left, a repeat is still called one, and a trade still works" with scenarios {
  with_server(() => {
    set_sail(["ann"])
    _ = send("ann", "share\nsteer N\n".repeat(9))
    expect send("ann", "steer N")
      .contains("\n--- Watch 11: we sailed N. Water for 1 more watch, 1 share left. ---\n")
    expect send("ann", "share").ends_with(". 0 shares left.\n")
    expect send("ann", "share") == refused(:already_shared)
    expect send("ann", "ask birds") == refused(:no_shares_left)
    expect send("ann", "take birds").ends_with("\nYou alone notice: there are no birds.\n")
  })
}

test "only one of those who race for the last share gets it" with scenarios {
  with_server(() => {
    set_sail(["ann", "bo"])
    for _ in 0..3 {
      _ = send("ann", "share\nask birds\nask cross\nsteer n")
      _ = send("bo", "steer n")
    }

    _ = receive("ann")
    replies = simulate(only: [], () => tasks.map(["ann", "bo"], name => send(name, "share")))
    expect replies.count(reply => reply.contains(refused(:no_shares_left))) == 1
    log = send("ann", "log")
    expect log.count("\n  ") - log.count("\n  you alone: ") == 10
  })
}

test "someone who has just boarded can match only what's been shared" with scenarios {
  with_server(() => {
    set_sail(["ann", "bo"])
    board("tern", ["cy"])
    expect send("ann", "look").contains("  bo reads the stars.\n  cy has just boarded.\n")
    expect send("cy", "match") == refused(:nothing_to_match)

    _ = send("bo", "share")
    _ = receive("cy")
    matched = send("cy", "match")
    rows_13_to_15 = grid.squares.filter(square => 13 <= square.row + 1 <= 15)
    expect showing("o", matched) == rows_13_to_15.map(square => square.label()).join(" ")
    expect matched.ends_with(" that fits:\n  bo: {first_star}\n")
  })
}

test "someone who boards at sea takes a free post in the next watch" with scenarios {
  with_server(() => {
    set_sail(["ann", "bo"])
    expect not send("ann", "leave\njoin tern ann\nlook\nsteer n").contains("You alone")
    expect send("bo", "steer n").contains("  bo reads the stars.\n  ann reads the long swell.\n")
    expect receive("ann").contains("You alone notice: the long swell")
  })
}

test "a leaver's post is empty, and asking for their sign costs nothing" with scenarios {
  way = each(Exit.all)
  with_server(() => {
    set_sail(["ann", "bo"])
    depart("bo", way)
    expect receive("ann") == "bo leaves the canoe.\n"
    expect send("ann", "ask stars") == refused(:empty_post)

    seen = send("ann", "look")
    expect seen.contains("10 shares left") and not seen.contains("ask stars")
    expect seen.contains("  The post for the stars is empty until the next watch.\n")
    expect send("ann", "ask birds")
      == "Shared by a deckhand: birds make for land on the starboard quarter (to E). 9 shares left.\n"
  })
}

test "asking just as a player leaves doesn't get their sign" with scenarios {
  way = each(Exit.all)
  with_server(() => {
    set_sail(["ann", "bo", "cy"])
    simulate(only: [], () => {
      _ = tasks.map(["ann", "bo", "cy"], name => {
        if name == "bo" { depart(name, way) } else { expect send(name, "ask stars").contains("! ") }
      })
    })

    expect send("ann", "look").contains("10 shares left")
    expect send("ann", "ask stars") == refused(:empty_post)
  })
}

test "a deckhand takes a leaver's post in the next watch" with scenarios {
  way = each(Exit.all)
  with_server(() => {
    set_sail(["ann", "bo"])
    depart("bo", way)
    expect receive("ann") == "bo leaves the canoe.\n"
    expect send("ann", "ask stars") == refused(:empty_post)
    expect send("ann", "steer n").contains("--- Watch 2:")
    expect send("ann", "ask stars") == "Shared by a deckhand: {second_star}. 9 shares left.\n"
  })
}

test "boarding again doesn't fill a leaver's post until the next watch" with scenarios {
  with_server(() => {
    set_sail(["ann", "bo"])
    _ = send("bo", "leave\njoin tern bo")
    _ = receive("ann")
    expect send("bo", "share") == refused(:no_post)
    expect send("bo", "ask stars") == refused(:empty_post)
    expect send("ann", "ask stars") == refused(:empty_post)
    expect send("ann", "look").contains("10 shares left")

    _ = send("ann", "steer n")
    expect send("bo", "steer n").ends_with("You alone notice: {second_star}.\n")
    heard = receive("ann")
    expect heard.contains("  bo reads the stars.\n")
    expect not heard.contains("star rises") and not heard.contains("empty")
  })
}

test "a leaver's post is filled at once if their leaving completes the vote" with scenarios {
  with_server(() => {
    set_sail(["ann", "bo"])
    _ = send("ann", "steer n")
    depart("bo", :leave)
    expect receive("ann").contains("--- Watch 2: we sailed N.")
    expect send("ann", "ask stars") == "Shared by a deckhand: {second_star}. 9 shares left.\n"
  })
}

test "a leaver's shared clue stays, and someone with no post empties none" with scenarios {
  with_server(() => {
    set_sail(["ann", "bo"])
    _ = send("bo", "share\nleave")
    _ = send("cy", "join tern cy\nleave")
    _ = receive("ann")
    expect send("ann", "log").ends_with("  bo: {first_star}\n  you alone: {first_swell}\n")
    expect send("ann", "ask birds").ends_with("(to E). 8 shares left.\n")
  })
}

test "a post that's left in the last watch, or ashore, is filled in the next voyage"
    with scenarios {
  is_ashore = each(false, true)
  with_server(() => {
    set_sail(["ann", "bo"])
    for _ in 0..10 { all_steer(["ann", "bo"], "n") }
    if is_ashore { _ = send("bo", "steer n") } else { depart("bo", :leave) }
    expect send("ann", "steer n").contains("The voyage is over.")
    if is_ashore { depart("bo", :leave) }
    expect send("ann", "sail").contains("  A deckhand reads the stars: ask stars\n")
    expect send("ann", "ask stars").starts_with("Shared by a deckhand: the Paddle star")
  })
}
