// Shows a finished voyage: where the canoe went, what each shared clue ruled out, and how near each
// mark came.
import ./chart
import ./grid { Square }
import ./reckoning { Mark }
import ./refusal { Refusal }
import ./voyage as voyages { Stage, Voyage }
import ./words

const bar_width = 16
const clue_indent = bar_width + 15  // A clue comes after its bar and its counts.

pub fn summary(voyage: Voyage) -> Text fails Refusal {
  stages = voyage.review() else fail Refusal.still_at_sea
  sea = voyage.sea
  drawing = chart.draw(sea, square => {
    chart.watch_letter(try stages.find_last_where(stage => stage.canoe.place == square))
  })

  var text =
    "{drawing}\nThe letters are our true track. Each bar is the squares we could have been in."
  for at, stage in stages {
    text.add("\n{stage_bars(at, stage)}{verdicts(stage, indent: clue_indent)}")
  }

  end = stages[stages.size - 1].canoe.place
  ending = if voyage.outcome() == :landfall {
    "LANDFALL! {sea.goal_name} rises from the sea after {stages.size} watches."
  } else {
    gap = end.distance(sea.goal)
    "LOST. The water ran out at {end.label()}, {gap} squares from {sea.goal_name}."
  }

  hint = "To chart one watch's clues: review 1 to {stages.size}. To go again: sail"
  "{text}\n{exact_marks(stages)}\n{ending}\n{hint}"
}

// Each mark gets a new line.
fn verdicts(stage: Stage, indent: Size) -> Text {
  stage.watch.marks.map(mark => "\n{" ".repeat(indent)}{verdict(stage, mark)}").join("")
}

fn verdict(stage: Stage, mark: Mark) -> Text {
  gap = mark.square.distance(stage.canoe.place)
  accuracy = if gap == 0 { "exact" } else { "{squares(gap)} off" }
  is_possible = stage.possible[stage.watch.clues.size].has(mark.square)
  "{words.mark(mark)}: {accuracy}{if is_possible { "" } else { ", and ruled out" }}"
}

data Score { exact: Int = 0, made: Int = 0 }

// This is a new line, or nothing if there were no marks.
fn exact_marks(stages: [Stage]) -> Text {
  var scores = Map<Text, Score>()
  for stage in stages {
    for mark in stage.watch.marks {
      edit score = scores.get_or_insert(mark.name, Score {})
      score.made += 1
      if mark.square == stage.canoe.place { score.exact += 1 }
    }
  }

  if scores.is_empty() { return "" }
  "\nExact marks: {scores.map((name, score) => "{name} {score.exact} of {score.made}").join(", ")}"
}

fn stage_title(at: Size, stage: Stage) -> Text {
  course = "sailed {stage.watch.heading.label()}, drifted {stage.canoe.current.label()}"
  "Watch {at + 1} ({chart.watch_letter(at)}): {course}, to {stage.canoe.place.label()}"
}

fn stage_bars(at: Size, stage: Stage) -> Text {
  sizes = stage.possible.map(possible => possible.size)
  var text =
    "{bar(sizes[0], sizes[0], sizes[0])} {"{sizes[0]}".pad_start(10)}  {stage_title(at, stage)}"
  for n, clue in stage.watch.clues {
    change = "{sizes[n]} -> {sizes[n + 1]}"
    text.add("\n{bar(sizes[n], sizes[n + 1], sizes[0])} {change.pad_start(10)}")
    text.add("    {words.clue(clue, stage.watch.heading)}")
  }

  text
}

// Draws a # for each square that's left, and a dash for each that was just ruled out. The bars of
// a watch that began with too many squares to fit are scaled down.
fn bar(before: Int, after: Int, at_first: Int) -> Text {
  full = max(at_first, bar_width)
  kept = "#".repeat((after * bar_width).ceil_div(full))
  kept.pad_end((before * bar_width).ceil_div(full), '-').pad_end(bar_width)
}

// Charts one watch, with each square marked by the clue that ruled it out.
pub fn one_watch(voyage: Voyage, number: Int) -> Text fails Refusal {
  stages = voyage.review() else fail Refusal.still_at_sea
  if not (1 <= number <= stages.size) { fail Refusal.bad_watch }
  stage = stages[number - 1]

  var text = chart.draw(voyage.sea, square => symbol(stage, square))
  text.add(
    "\n{stage_title(number - 1, stage)}. Drift left {squares(stage.possible[0].size)} possible."
  )
  for n, clue in stage.watch.clues {
    ruled_out = squares(stage.possible[n].size - stage.possible[n + 1].size)
    text.add("\n  {n + 1}  {ruled_out} ruled out by {words.clue(clue, stage.watch.heading)}")
  }

  left = stage.possible[stage.watch.clues.size].size
  text.add("\n  o  {squares(left)} still possible, including @, where we really were")
  "{text}{verdicts(stage, indent: 5)}"
}

fn squares(count: Int) -> Text { count.with_noun("square", "squares") }

fn symbol(stage: Stage, square: Square) -> Char? {
  require 1 <= stage.possible.size <= 10  // A clue's number has to be one digit.
  claim (result is none) == not stage.possible[0].has(square)
  claim (result == '@' or result == 'o') == stage.possible.all(possible => possible.has(square))
  claim if result == '@' or result == 'o' { (result == '@') == (square == stage.canoe.place) }
  claim every n in 1..stage.possible.size {
    (result is some(mark) and Int(mark) == Int('0') + n)
      == (not stage.possible[n].has(square) and every i in 0..n { stage.possible[i].has(square) })
  }

  match stage.possible.find_where(possible => not possible.has(square)) {
    some(0) => none
    some(clue_number) => Char('0' + u8(clue_number))
    none => if square == stage.canoe.place { '@' } else { 'o' }
  }
}
