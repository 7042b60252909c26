// A player whose network dies with the connection still open, for a while or for good.
import tasks
import server/scenarios { wait }
import ../main { with_outages, with_server }
import ./clients { Noise, flood_the_crew, read_all, set_sail_with_client, too_long_line }
import ./outages { HeldBytes, Outages, cut_off, restore_network }
import ./players { all_steer, receive, refused, send }
import ./seed_7 { first_star }

with Outages = HeldBytes {}

const ann_points = "ann thinks we're near S14.\n"

test "a player who only listens keeps their seat and their name" with scenarios {
  with_server(() => {
    bo = set_sail_with_client(["ann", "bo"], "bo")
    _ = receive("new")
    for _ in 0..30 {
      expect send("ann", "point S14") == ann_points and read_all(bo) == ann_points
      expect send("new", "join tern bo") == refused(:name_taken)
      wait(10s)
    }
  })
}

test "a break of 30 seconds costs nothing" with scenarios {
  with_outages(() => {
    bo = set_sail_with_client(["ann", "bo"], "bo")
    cut_off("bo")
    _ = send("ann", "point S14")
    wait(30s)
    expect read_all(bo) == ""
    restore_network()
    wait(1s)
    expect read_all(bo) == ann_points
    wait(2m)
    bo.add("look\nlog\n")
    heard = read_all(bo)
    expect heard.contains("  bo reads the stars.\n") and heard.contains("you alone: {first_star}\n")
  })
}

test "a player who's cut off leaves within 80 seconds of a vote, and can board again"
    with scenarios {
  with_outages(() => {
    _di = set_sail_with_client(["ann", "bo", "cy", "di"], "di")  // Dropping this would close it.
    cut_off("di")

    began = Clock.monotonic()
    all_steer(["ann", "bo", "cy"], "n")
    expect send("new", "join tern di").ends_with(refused(:canoe_full))
    heard = receive("ann", 2m)
    expect 60s <= Clock.monotonic() - began <= 80s
    for text in [heard, receive("bo"), receive("cy")] {
      expect text.starts_with("di leaves the canoe.\n")
        and text.contains("--- Watch 2: we sailed N.")
    }

    expect send("new", "join tern di")
      .ends_with("You can vote now, and you'll have a post in the next watch.\n")
  })
}

test "further lines don't keep a lost player's seat, and their name gets none of their signs"
    with scenarios {
  with_outages(() => {
    bo = set_sail_with_client(["ann", "bo"], "bo")
    cut_off("bo")
    for _ in 0..6 {
      expect send("ann", "point S14") == ann_points
      expect send("new", "join tern bo").ends_with(refused(:name_taken))
      wait(9.8s)
    }

    expect send("ann", "point S14") == ann_points
    expect receive("ann", 19s) == "bo leaves the canoe.\n"
    expect send("ann", "ask stars") == refused(:empty_post)
    expect send("new", "join tern bo").starts_with("bo comes aboard.")
    expect send("new", "log") == "Watch 1: sailed NW\n  ann pointed at S14\n"
    expect read_all(bo) == ""
  })
}

// What a player had sent when their network went dead.
table Typed    | text: Str {
  nothing      | ""
  half_a_line  | "ste"
  endless_line | too_long_line
}

type Quiet = Int where 0 <= it <= 300
type Missed = Int where 1 <= it <= 1500
type Break = Int where 0 <= it < 59

test "a seat is lost 60 to 80 seconds after the first missed line, and never to shorter breaks" (
  breaks: [Break; 2],
  typed: Typed,
  quiet: Quiet,
  first_lines: Missed,
  later: Noise?,
) with scenarios {
  with_outages(() => {
    bo = set_sail_with_client(["ann", "cy", "bo"], "bo")
    bo.add(typed.text)
    for length in breaks {
      cut_off("bo")
      _ = send("ann", "point S14")
      wait(Duration.from_seconds(length))
      restore_network()
      expect tasks.limit_waits(1s, () => bo.next())?.utf8_lossy() == ann_points
    }

    wait(Duration.from_seconds(quiet))
    expect receive("cy") == ann_points.repeat(2)
    cut_off("bo")
    began = Clock.monotonic()
    flood_the_crew("point k7\n".repeat(first_lines))
    loop {
      if later is some(noise) { _ = send("ann", noise.text.replace("NAME", "ann")) }
      wait(2s)
      has_left = receive("cy").contains("bo leaves the canoe.")
      elapsed = Clock.monotonic() - began
      expect elapsed <= 80s
      if has_left {
        expect elapsed >= 60s
        break
      }
    }
  })
}
