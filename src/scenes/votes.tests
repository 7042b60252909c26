// Choosing a heading, with or without everyone.
import tasks
import server/scenarios { wait }
import ../main { with_server }
import ./players { board, depart, receive, refused, send, set_sail, take_turns }
import ./seed_7 { second_star, second_swell }

test "the canoe waits for every vote, and takes the heading with the most" with scenarios {
  with_server(() => {
    set_sail(["ann", "bo", "cy"])
    expect send("ann", "steer n") == "ann would steer N.\nWaiting for bo, cy.\n"
    _ = send("bo", "steer s")
    expect send("cy", "steer e").ends_with("The vote is tied. Someone has to give way.\n")
    expect send("cy", "steer s").contains("--- Watch 2: we sailed S. Water for 10 more watches,")
    expect send("cy", "steer s").ends_with("Waiting for ann, bo.\n")
  })
}

test "a crew that sails and votes all at once moves on by one watch" with scenarios {
  with_server(() => {
    players = ["ann", "bo", "cy"]
    board("tern", players)
    replies = simulate(only: [], () => tasks.map(players, name => send(name, "sail\nsteer n")))
    expect replies.count(reply => reply.contains(refused(:already_at_sea))) == 2
    expect send("ann", "log").ends_with("Watch 2: sailed N\n  you alone: {second_swell}\n")
  })
}

test "the canoe sails when the last to vote hangs up" with scenarios {
  with_server(() => {
    set_sail(["ann", "bo"])
    _ = send("ann", "steer n")
    depart("bo", :hang_up)
    expect receive("ann").contains("--- Watch 2: we sailed N.")
  })
}

test "neither silence nor a tie can hold a crew for more than 90 seconds" with scenarios {
  other_line = each("look", "steer n")
  with_server(() => {
    set_sail(["ann", "bo"])
    wait(10m)
    expect send("ann", "hurry") == refused(:vote_first)
    _ = send("ann", "steer s")
    wait(88s)
    _ = send("bo", other_line)
    expect send("ann", "hurry").contains(refused(:too_soon))
    wait(2s)
    expect send("ann", "hurry").contains("--- Watch 2: we sailed S.")
    expect send("ann", "steer s\nhurry").contains(refused(:too_soon))
  })
}

test "the crew is told who hurried, and then each gets the next watch" with scenarios {
  with_server(() => {
    set_sail(["ann", "bo"])
    take_turns([("ann", "steer N"), ("bo", "look")])
    wait(91s)
    news = """
        ann won't wait any longer.

        --- Watch 2: we sailed N. Water for 10 more watches, 10 shares left. ---
        """
    expect send("ann", "hurry") == "{news}\nYou alone notice: {second_swell}.\n"
    expect receive("bo") == "{news}\nYou alone notice: {second_star}.\n"
  })
}

test "hurrying doesn't overrule a majority" with scenarios {
  with_server(() => {
    set_sail(["ann", "bo", "cy", "di"])
    _ = send("ann", "steer n")
    for name in ["bo", "cy"] { _ = send(name, "steer s") }
    wait(90s)
    expect send("ann", "hurry").contains("--- Watch 2: we sailed S.")
  })
}
