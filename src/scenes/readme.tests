// Plays the example in README.md.
import server/scenarios
import ../main { with_server }
import ./players { receive, send }

const readme: [u8] = embed "../../README.md"

test "the example in README.md runs as shown" with scenarios {
  page = readme.utf8_lossy()
  section =
    page.cut_text("\n## Play\n").1?.cut_text("\n#").0 else panic("there's a section on play")
  shown = section.lines().filter_map(line => line.strip_prefix("    ")).map(line => "\n{line}")
  turns = shown.join("").split_text("\n> ").map(turn => copy turn)[1..]
  expect turns.has("point S14\nann thinks we're near S14.")

  with_server(() => {
    _ = receive("ann")
    for turn in turns {
      (line, some(reply)) = turn.cut('\n') else panic("each line has a reply")
      expect is_abridged("{reply}\n", send("ann", line))
    }
  })
}

// Whether `shown` is `whole`, but for a line of three dots wherever something is left out.
fn is_abridged(shown: Str, whole: Str) -> Bool {
  (kept, some(rest)) = shown.cut_text("...\n") else return shown == whole
  after = whole.strip_prefix(kept) else return false
  for at, byte in after.bytes {
    if byte == '\n' and is_abridged(rest, after[at + 1..]) { return true }
  }

  false
}
