// Getting a seat in a canoe, and giving it up.
import tasks
import server/scenarios { wait, write_bytes }
import ../main { with_server }
import ./players { Exit, board, depart, receive, refused, send, set_sail }

test "a player can board, leave and quit without setting out" with scenarios {
  with_server(() => {
    _ = receive("ann")
    expect send("ann", "join tern ann")
      == "ann comes aboard. Crew: ann.\nWhen everyone is here, type: sail\n"
    for line in ["log", "review", "chart stars"] { expect send("ann", line) == refused(:no_voyage) }
    expect send("ann", "leave") == "You leave tern.\n"
    expect send("ann", "leave") == refused(:not_aboard)

    farewell = write_bytes("ann", "quit\n", 1s)
    expect farewell.bytes().utf8_lossy() == "Fair winds.\n" and farewell.is_closed()
  })
}

test "talk stays within a canoe" with scenarios {
  with_server(() => {
    expect receive("ann").starts_with("~~~ Reading the Swells ~~~\n")
    board("tern", ["ann", "bo"])
    board("shark", ["cy"])
    expect send("ann", "say Ready?\r") == "ann says: Ready?\n"
    expect receive("bo") == "ann says: Ready?\n"
    expect receive("cy") == ""
  })
}

test "of six who join at once, four get a seat" with scenarios {
  with_server(() => {
    replies = simulate(only: [], () => tasks.map_index(6, i => send("p{i}", "join tern p{i}")))
    expect replies.count(reply => reply.contains("comes aboard")) == 4
    expect replies.count(reply => reply.ends_with(refused(:canoe_full))) == 2
  })
}

test "leaving, quitting or hanging up frees a name" with scenarios {
  way = each(Exit.all)
  with_server(() => {
    board("tern", ["ann", "bo"])
    expect send("other", "join tern bo").ends_with(refused(:name_taken))
    depart("bo", way)
    expect receive("ann") == "bo leaves the canoe.\n"
    expect send("other", "join tern bo").starts_with("bo comes aboard. Crew: ann, bo.\n")
  })
}

test "an empty canoe's voyage is forgotten" with scenarios {
  with_server(() => {
    set_sail(["ann"])
    expect send("ann", "leave\njoin tern ann\nchart").contains(refused(:no_voyage))
  })
}

test "a player who is silent for an hour loses their seat" with scenarios {
  with_server(() => {
    set_sail(["ann", "bo"])
    wait(59m)
    _ = send("ann", "look")
    wait(2m)
    expect receive("ann") == "bo leaves the canoe.\n"
    expect receive("bo") == "! You were silent for too long.\n"
  })
}

test "hearing from the crew doesn't keep a silent player's seat" with scenarios {
  with_server(() => {
    set_sail(["ann", "bo"])
    for _ in 0..5 {
      wait(11m)
      expect send("ann", "point k7") == receive("bo")
    }

    wait(8m)
    expect receive("ann") == "bo leaves the canoe.\n"
  })
}
