import random
import ./compass { Point, Turn }
import ./evidence { PrivateSign }
import ./fixtures { at, mark_at, small_ocean }
import ./reckoning { Clue, Mark }
import ./sailing { Canoe }
import ./senses { Sense }

const no_signs = Evidence { reader: "ann" }

test "a mark in a corner can leave one square in reach" {
  log = [
    Watch { heading: :e, marks: [Mark { name: "ann", square: at("A1") }] },
    Watch { heading: :nw },
  ]
  expect draw(small_ocean(), log, "ann", no_signs).lines()[19..] == [
    "From ann's mark at A1 in watch 1: 1 square in reach, and the signs fit 1.",
    "o in reach, and fits   x in reach, but doesn't fit   a, b, ... ann's earlier marks",
    "You have no signs in this watch, so all fit.",
  ]
}

test "a square that was marked twice shows the later watch" {
  marked = Watch { heading: :e, marks: [Mark { name: "ann", square: at("J10") }] }
  lines = draw(small_ocean(), [marked, marked, marked], "ann", no_signs).lines()
  expect lines[10].starts_with("10  . . . H . . . . .b# o . o .")
}

// A slow model, which follows every run of currents by itself.
fn ends_of(canoe: Canoe, headings: [Point]) -> Set<Square> {
  heading = headings.first() else return Set.of([canoe.place])
  var ends = Set<Square>()
  for turn in Turn.all {
    ends.add_all(ends_of(canoe.sailed(heading, turn), headings[1..]))
  }

  ends
}

data Entry { heading: Point, ann: Square?, bo: Square?, shared: Sense? }
type Entries = List<Entry> where 1 <= it.size <= 6

test "any plot reads back as the rules say" (
  seed: u64,
  entries: Entries,
  place: Square,
  heard: [Sense?; 2],
  sensed: [Sense?; 2],
) {
  var rng = random.new(seed)
  sea = ocean.invent(edit rng)
  heading = entries[entries.size - 1].heading
  log = entries.map(entry => Watch {
    heading: entry.heading,
    clues: clues_at(sea, place, entry.heading, [entry.shared]),
    marks: [("bo", entry.bo), ("ann", entry.ann)].filter_map(((name, square)) => {
      Mark { name, square: try square }
    }),
  })

  var expected = Map<Square, Text>(), origin = "home", start = sea.home, since = 0
  for i, entry in entries[..entries.size - 1] {
    start = entry.ann else continue
    expected[start] = "abcdef"[i..i + 1]
    origin = "ann's mark at {start.label()} in watch {i + 1}"
    since = i + 1
  }

  known = evidence_at(sea, place, heading, heard, sensed)
  headings = entries[since..].map(entry => entry.heading)
  for current in Point.all {
    for square in ends_of(Canoe { place: start, current }, headings) {
      fits = evidence_at(sea, square, heading, heard, sensed) == known
      expected[square] = if fits { "o" } else { "x" }
    }
  }

  text = draw(sea, log, "ann", known)
  lines = text.lines()
  for square in grid.squares {
    expect mark_at(lines, square) == (expected.get(square) else "")
  }

  fitting = expected.count((_, symbol) => symbol == "o")
  reach = (fitting + expected.count((_, symbol) => symbol == "x")).with_noun("square", "squares")
  expect lines[19] == "From {origin}: {reach} in reach, and the signs fit {fitting}."
  expect lines[22..].join("\n")
    == (
      known.clues.map(clue => "  {words.clue(clue, heading)}")
        + known.private_signs.map(sign => {
          "  di: {words.observation(sign.sense, sign.observation, heading)}"
        })
        + if fitting == 0 { ["That mark was wrong. Try: match"] } else { [] }
    ).join("\n")
}

fn clues_at(sea: Ocean, place: Square, heading: Point, sensed: [Sense?]) -> List<Clue> {
  sensed.filter_map(sense => sense).map(sense => {
    Clue { teller: "cy", sense, observation: senses.observe(sea, sense, place, heading) }
  })
}

// Di reads the plot. She has heard some signs from Cy, and sensed others herself.
fn evidence_at(
  sea: Ocean,
  place: Square,
  heading: Point,
  heard: [Sense?],
  sensed: [Sense?],
) -> Evidence {
  private_signs = sensed.filter_map(sense => sense).map(sense => {
    PrivateSign { sense, observation: senses.observe(sea, sense, place, heading) }
  })

  Evidence { clues: clues_at(sea, place, heading, heard), reader: "di", private_signs }
}
