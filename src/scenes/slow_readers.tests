// A player who is sent more than they read. These go from the replies to their own lines, through a
// crewmate's flood, to a player who has stopped reading.
import tasks
import server/scenarios { wait, write_bytes }
import ../help
import ../main { with_server }
import ./clients { Noise, board_with_client, flood_the_crew, read_all, read_slowly, too_long_line }
import ./players { board, receive, refused, send }

const speech: Text = "say {"a".repeat(500)}\n"

test "someone who sends many lines at once, and reads at full speed, gets every reply"
    with scenarios {
  with_server(() => {
    _ = receive("ann")
    page = send("ann", "rules")
    replies = write_bytes("ann", "rules\n".repeat(2000), 1m).bytes().utf8_lossy()
    expect replies.count(page) == 2000 and replies.size == 2000 * page.size
  })
}

test "a player whose input ends gets the replies to it" with scenarios {
  with_server(() => {
    bo = board_with_client(["ann", "bo", "cy"], "bo")
    bo.add("{"rules\n".repeat(100)}say Bye\n")
    Net.shutdown(bo)
    expect read_all(bo) == "{help.rules}\n".repeat(100) + "bo says: Bye\n"
  })
}

// What a player may have typed just before the line that matters.
table Chore | text: Str {
  rules     | "rules"
  chart     | "chart swell"
  refused   | "dance"
  too_long  | too_long_line
}

// The last thing that a player does, and what the crew then hears.
table Deed  | line: Str        | news: Str {
  vote      | "steer e"        | "bo would steer E.\nWaiting for ann, cy.\n"
  leave     | "leave"          | "bo leaves the canoe.\n"
  quit      | "quit\npoint z1" | "bo leaves the canoe.\n"
  end_input | ""               | "bo leaves the canoe.\n"
}

table Reader | bytes_per_second: Int {
  stopped    | 0
  slowest    | 1000
  slow       | 10_000
  middling   | 100_000
}

type Speeches = Int where 0 <= it <= 6
type Repeats = Int where 1 <= it <= 200

test "however far behind a player is, their lines are acted on in order within two seconds" (
  reader: Reader,
  speeches: Speeches,
  chores: [(Chore, Repeats); 2],
  deed: Deed,
) with scenarios {
  with_server(() => {
    bo = board_with_client(["ann", "bo", "cy"], "bo")
    tasks.cancel_when(
      () => {
        for _ in 0..speeches { flood_the_crew(speech.repeat(60)) }
        flood_the_crew("sail")

        var lines = "", news = ""
        for at, (chore, repeats) in chores {
          lines.add("{"{chore.text}\n".repeat(repeats)}point a{at + 1}\n")
          news.add("bo thinks we're near A{at + 1}.\n")
        }

        _ = tasks.within(1.8s, () => {
          bo.add("{lines}{deed.line}\n")
          if deed == :end_input { Net.shutdown(bo) }
          _ = tasks.sleep(forever)
        })

        expect receive("cy", 10ms) == news + deed.news
      },
      () => read_slowly(bo, reader.bytes_per_second),
    )
  })
}

test "a vote doesn't wait behind replies that its player isn't reading" with scenarios {
  with_server(() => {
    bo = board_with_client(["ann", "bo", "cy"], "bo")
    flood_the_crew("sail")
    bo.add("{"rules\n".repeat(2000)}steer e\n")
    wait(1.5s)
    expect receive("cy") == Deed.vote.news
  })
}

test "a crewmate's flood doesn't hold up a slow reader's vote" with scenarios {
  with_server(() => {
    bo = board_with_client(["ann", "bo", "cy"], "bo")
    tasks.cancel_when(
      () => {
        flood_the_crew("sail")
        flood_the_crew("point k7\n".repeat(8000))
        wait(15s)
        for heading in ["N", "NE", "E", "SE", "S"] {
          flood_the_crew("point k7\n".repeat(1000))
          bo.add("steer {heading}\n")
          wait(1.8s)
          expect send("cy", "look").contains("  bo reads the stars, and would steer {heading}.\n")
          wait(18s)
        }
      },
      () => read_slowly(bo, 1000),
    )
  })
}

test "a flood of talk doesn't cost a crewmate their seat" with scenarios {
  with_server(() => {
    board("tern", ["ann", "bo"])
    for _ in 0..10 { _ = send("ann", speech.repeat(40)) }
    heard = receive("bo")
    expect heard.contains("! You fell behind") and heard.size < 130 << 10  // The rest wasn't kept.
    expect receive("ann") == ""
    expect send("bo", "say Still here") == "bo says: Still here\n"
  })
}

const long_name: Text = "a".repeat(20)

// Bo reads nothing. Cy is sent the same news and reads it at once, and this returns that.
//
// With this name, a speech is heard as 528 bytes. Bo's simulated connection takes 95 of those
// before pacing holds back the rest, and his outbox of 64 KB takes 124 more. So four rounds of 53
// leave room for 7, which a small flood fits in and a large one overflows. The next test checks it.
fn nearly_fill_outbox() -> Text {
  var news = ""
  for _ in 0..4 {
    _ = send(long_name, speech.repeat(53))
    news.add(receive("cy"))
  }

  news
}

test "a nearly full outbox has room for seven more speeches" with scenarios {
  more = each(7, 8)
  with_server(() => {
    board("tern", ["bo", "cy", long_name])
    _ = nearly_fill_outbox()
    _ = send(long_name, speech.repeat(more))
    expect receive("bo").contains("! You fell behind") == (more == 8)
  })
}

data Flood { noise: Noise, repeats: Repeats, pause: Seconds }
type Seconds = Int where 0 <= it <= 15

test "whatever others send, a player who reads within a minute plays on" (
  is_at_sea: Bool,
  floods: [Flood; 3],
) with scenarios {
  with_server(() => {
    board("tern", ["bo", "cy", long_name])
    news = nearly_fill_outbox()

    // Each is told their own sign, so only what comes after that is the same for both.
    if is_at_sea { _ = send("cy", "sail") }
    var latest = ""
    for flood in floods {
      _ = send(long_name, "{flood.noise.text.replace("NAME", long_name)}\n".repeat(flood.repeats))
      latest.add(receive("cy"))
      wait(Duration.from_seconds(flood.pause))
    }

    heard = receive("bo")
    expect receive("cy") == ""
    expect send("bo", "look").contains(if is_at_sea { "You alone" } else { refused(:not_at_sea) })

    // Bo has all of the news, or else a warning and all that came after it.
    match heard.cut_text("! You fell behind").1 {
      none => { expect heard.starts_with(news) and heard.ends_with(latest) }
      some(rest) => {
        after = rest.cut('\n').1 else panic("the warning is a whole line")
        expect after != "" and latest.ends_with(after)
      }
    }
  })
}

test "a player who stops reading is dropped, and delays nobody" with scenarios {
  with_server(() => {
    board("tern", ["ann", "bo"])
    for _ in 0..10 {
      expect send("ann", speech.repeat(40)).count("ann says") == 40
    }

    wait(2m)
    expect receive("ann") == "bo leaves the canoe.\n"
  })
}

test "typing doesn't keep the seat of a player who receives nothing" with scenarios {
  with_server(() => {
    bo = board_with_client(["ann", "bo", "cy"], "bo")
    bo.add("rules\n".repeat(100))
    for _ in 0..6 {
      wait(9s)
      bo.add("say Still here\n")
      expect receive("cy") == "bo says: Still here\n"
    }

    expect receive("cy", 25s) == "bo leaves the canoe.\n"
  })
}
