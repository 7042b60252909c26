import random
import ./compass { Point, Turn }
import ./fixtures { at, mark_at, steady_voyage }
import ./ocean
import ./senses { Sense }

// Runs east with a following current. From G10, the birds fly back west to home.
fn easy_voyage(watches: Int) -> Voyage {
  var voyage = steady_voyage(:e)
  _ = voyage.share("bo", :star)
  _ = voyage.share("ann", :long_swell)
  _ = voyage.share("cy", :birds)
  for _ in 1..watches { voyage.sail(:e) }
  voyage
}

test "the summary has the track, and what each clue left" {
  lines = summary(easy_voyage(6)).lines()
  expect lines[10] == "10  . . . H . . a . .b# . . c . . d . . e . .fG . . . .  Turtle"
  expect lines[20..24] == [
    "########                  8  Watch 1 (a): sailed E, drifted E, to G10",
    "#####---             8 -> 5    bo: the Turtle star rises dead ahead",
    "#####                5 -> 5    ann: the long swell runs true, on the starboard beam (from S)",
    "###--                5 -> 3    cy: birds make for land dead astern (to W)",
  ]
  expect lines.has("LANDFALL! Oruvel rises from the sea after 6 watches.")
}

test "a mark is judged by the watch's last clue, even one that came after it" {
  var voyage = steady_voyage(:e)
  for (name, label) in [("cy", "G9"), ("bo", "G11"), ("ann", "G10")] {
    voyage.mark(name, at(label))
  }

  _ = voyage.share("bo", :star)
  voyage.sail(:e)
  voyage.mark("ann", at("A1"))
  voyage.mark("di", at("J10"))
  while voyage.outcome() is none { voyage.sail(:e) }

  lines = summary(voyage).lines()
  expect lines[21..25] == [
    "#####---             8 -> 5    bo: the Turtle star rises dead ahead",
    "                               cy pointed at G9: 1 square off, and ruled out",
    "                               bo pointed at G11: 1 square off",
    "                               ann pointed at G10: exact",
  ]
  expect lines[lines.size - 3] == "Exact marks: cy 0 of 1, bo 0 of 1, ann 1 of 2, di 1 of 1"
}

expect bar(40, 10, 80) == "##------        "

test "a watch's chart marks each square with the clue that ruled it out" {
  lines = one_watch(easy_voyage(6), 1).lines()
  expect lines[9..12].map(line => line[..19])
    == [" 9  . . . . 1 1 1 .", "10  . . . H o . @ .", "11  . . . . 3 3 o ."]
  expect lines[20] == "  1  3 squares ruled out by bo: the Turtle star rises dead ahead"
  expect lines[23] == "  o  3 squares still possible, including @, where we really were"
}

expect summary(easy_voyage(5)) fails :still_at_sea
expect one_watch(easy_voyage(5), 1) fails :still_at_sea

test "only a watch that was sailed can be charted" {
  expect one_watch(easy_voyage(6), each(0, 7, Int.min_value())) fails :bad_watch
}

test "a lost voyage says how far away the goal was" {
  var voyage = steady_voyage(:w)
  for _ in 0..11 { voyage.sail(:e) }
  expect summary(voyage).lines().has("LOST. The water ran out at P10, 6 squares from Oruvel.")
}

// With no heading, the crew holds the course that it set out on.
data Plan { shared: [Sense?; 2], guesses: [Guess?; 2], heading: Point? }

// A guess is a little way from where the canoe would be with no current, so that some are exact.
data Guess { pointer: Pointer, east: Offset, south: Offset }
type Pointer = cy | ann | bo
type Offset = Int where -2 <= it <= 2

test "any voyage's review reads back as what happened" (
  seed: u64,
  current: Point,
  turns: [Turn; 12],
  plans: [Plan; 11],
) {
  var rng = random.new(seed)
  var voyage = Voyage(ocean.invent(edit rng), current, copy turns[..])
  var reckoned = voyage.sea.home
  for plan in plans {
    if voyage.outcome() is not none { break }
    heading = voyage.watch().heading
    reckoned = reckoned.moved(2 * heading.east, 2 * heading.south)
    for guess in plan.guesses.filter_map(guess => guess) {
      voyage.mark(guess.pointer.name, reckoned.moved(guess.east, guess.south))
    }

    for sense in plan.shared.filter_map(sense => sense) {
      _ = voyage.share("ann", sense) catch :already_shared | :no_shares_left { continue }
    }

    voyage.sail(plan.heading else voyage.log[0].heading)
  }

  expect_true_review(voyage)
}

test "a review reads back with all four signs shared in any watch" {
  (current, watch) = (each(Point.e, Point.w), each(1..12))  // One makes landfall, and one is lost.
  var voyage = steady_voyage(current)
  while voyage.outcome() is none {
    if voyage.log.size == watch {
      for sense in Sense.all { _ = voyage.share("ann", sense) }
    }

    voyage.sail(:e)
  }

  expect_true_review(voyage)
}

// The stages are proved to be right, so this compares the text with them.
fn expect_true_review(voyage: Voyage) {
  stages = voyage.review() else panic("the voyage has ended")
  text = summary(voyage)
  lines = text.lines()
  expect_track(lines, stages)

  var next = 20
  for at, stage in stages {
    expect_bars(lines[next..next + stage.possible.size], at, stage)
    next += stage.possible.size
    for line in expected_verdicts(stage) {
      expect lines[next].trim_start() == line
      next += 1
    }

    expect_watch_chart(one_watch(voyage, at + 1).lines(), at, stage)
  }

  end = stages[stages.size - 1].canoe.place
  goal = voyage.sea.goal_name
  ending = match end.distance(voyage.sea.goal) {
    0 | 1 => "LANDFALL! {goal} rises from the sea after {stages.size} watches."
    gap => "LOST. The water ran out at {end.label()}, {gap} squares from {goal}."
  }

  hint = "To chart one watch's clues: review 1 to {stages.size}. To go again: sail"
  expect lines[next..].join("\n") == "\n{expected_scores(stages)}{ending}\n{hint}"
}

fn expected_verdicts(stage: Stage) -> List<Text> {
  stage.watch.marks.map(mark => {
    (guess, place) = (mark.square, stage.canoe.place)
    steps = max((guess.column - place.column).abs(), (guess.row - place.row).abs())
    var line = "{mark.name} pointed at {guess.label()}: "
    line.add(if guess == place { "exact" } else { "{in_words(steps)} off" })
    if stage.possible.any(possible => not possible.has(guess)) { line.add(", and ruled out") }
    line
  })
}

fn expected_scores(stages: [Stage]) -> Text {
  lines = stages.flat_map(stage => expected_verdicts(stage))
  var scores = List<Text>()
  for line in lines {
    name = line.cut(' ').0
    theirs = lines.filter(each => each.starts_with("{name} "))
    scores.push_unique("{name} {theirs.count(each => each.ends_with("exact"))} of {theirs.size}")
  }

  if lines.is_empty() { "" } else { "Exact marks: {scores.join(", ")}\n" }
}

const letters = "abcdefghijkl"

fn expect_track(lines: [Str], stages: [Stage]) {
  var marks = Map<Square, Text>()
  for at, stage in stages { marks[stage.canoe.place] = letters[at..at + 1] }
  for square in grid.squares { expect mark_at(lines, square) == (marks.get(square) else "") }
}

fn expected_title(at: Size, stage: Stage) -> Text {
  course = "sailed {stage.watch.heading.label()}, drifted {stage.canoe.current.label()}"
  "Watch {at + 1} ({letters[at..at + 1]}): {course}, to {stage.canoe.place.label()}"
}

fn expect_bars(lines: [Str], at: Size, stage: Stage) {
  at_first = stage.possible[0].size
  for n, line in lines {
    (before, after) = (stage.possible[max(n - 1, 0)].size, stage.possible[n].size)
    expect line[16..].trim_start()
      == if n == 0 {
        "{after}  {expected_title(at, stage)}"
      } else {
        "{before} -> {after}    {words.clue(stage.watch.clues[n - 1], stage.watch.heading)}"
      }

    (kept, lost) = (line[..16].count("#"), line[..16].count("-"))
    expect line.starts_with("#".repeat(kept) + "-".repeat(lost))
    expect is_to_scale(kept, after, at_first) and is_to_scale(kept + lost, before, at_first)
  }
}

// A mark stands for one square, or for up to a sixteenth of those that the watch began with.
fn is_to_scale(marks: Int, count: Int, at_first: Int) -> Bool {
  if at_first <= 16 {
    marks == count
  } else {
    (marks - 1) * at_first < 16 * count <= marks * at_first
  }
}

fn expect_watch_chart(lines: [Str], at: Size, stage: Stage) {
  var marks = Map<Square, Text>()
  for n, possible in stage.possible {
    for square in possible {
      marks[square] = if n < stage.watch.clues.size { "{n + 1}" } else { "o" }
    }
  }

  marks[stage.canoe.place] = "@"
  for square in grid.squares { expect mark_at(lines, square) == (marks.get(square) else "") }

  // Each number in the key is one that a player could count on the chart.
  var key = "{expected_title(at, stage)}. Drift left {in_words(marks.size)} possible."
  for n, clue in stage.watch.clues {
    count = in_words(marks.count((_, mark) => mark == "{n + 1}"))
    key.add("\n  {n + 1}  {count} ruled out by {words.clue(clue, stage.watch.heading)}")
  }

  left = in_words(marks.count((_, mark) => mark == "o" or mark == "@"))
  key.add("\n  o  {left} still possible, including @, where we really were")
  for line in expected_verdicts(stage) { key.add("\n     {line}") }
  expect lines[19..].join("\n") == key
}

fn in_words(count: Int) -> Text {
  if count == 1 { "1 square" } else { "{count} squares" }
}
