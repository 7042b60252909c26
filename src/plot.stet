// Carries a player's guess forward to this watch. It's given nothing but the chart, the crew's log
// and the signs that its reader knows.
import ./chart
import ./evidence { Evidence, explains_evidence }
import ./grid { Square }
import ./ocean { Ocean }
import ./reckoning { Watch, is_in_reach }
import ./words

// Where a plot begins: at the mark of the watch at this position in the log, or else at home.
pub data Start { marked_at: Size?, square: Square }

// How many watches it took to get there. The rest of the log was sailed from there.
pub fn Start.watches_before(self) -> Int {
  if @marked_at is some(at) { at + 1 } else { 0 }
}

pub data Plot {
  marks: List<Square?>,  // One for each earlier watch.
  start: Start,
  in_reach: List<Square>,
  fitting: List<Square>,  // Those in reach that fit the signs.
}

pub fn Plot.new(sea: Ocean, log: [Watch], name: Str, known: Evidence) -> Plot {
  require not log.is_empty()
  claim is_start(sea, log, name, result.start)
  claim every square: Square {
    sailed_since = if result.start.marked_at is some(at) { log[at + 1..] } else { log }
    is_reached = is_in_reach(result.start.square, sailed_since, square)
    result.in_reach.has(square) == is_reached
      and result.fitting.has(square)
        == (is_reached and explains_evidence(sea, square, log[log.size - 1].heading, known))
  }

  marks = log[..log.size - 1].map(watch => watch.mark_of(name))
  start = latest_mark(marks) else Start { marked_at: none, square: sea.home }
  in_reach = reckoning.in_reach(start.square, log[start.watches_before()..])
  fitting = in_reach.filter(square => known.fits(sea, square, log[log.size - 1].heading))
  Plot { marks, start, in_reach, fitting }
}

// It's the name's latest mark before this watch, or home if there's none.
pub spec fn is_start(sea: Ocean, log: [Watch], name: Str, start: Start) -> Bool {
  match start.marked_at {
    none => start.square == sea.home
      and every at in 0..log.size - 1 { log[at].mark_of(name) is none }
    some(marked_at) => marked_at < log.size - 1
      and log[marked_at].mark_of(name) == start.square
      and every at in marked_at + 1..log.size - 1 { log[at].mark_of(name) is none }
  }
}

fn latest_mark(marks: [Square?]) -> Start? {
  at = try marks.find_last_where(mark => mark is not none)
  Start { marked_at: at, square: try marks[at] }
}

pub fn Plot.symbol(self, square: Square) -> Char? {
  require @marks.size <= 12  // Later watches would run into the letters o and x.
  claim (result == 'o') == @fitting.has(square)
  claim (result == 'x') == (@in_reach.has(square) and not @fitting.has(square))

  if @fitting.has(square) { return 'o' }
  if @in_reach.has(square) { return 'x' }
  chart.watch_letter(try @marks.find_last_where(mark => mark == square))
}

pub fn draw(sea: Ocean, log: [Watch], name: Str, known: Evidence) -> Text {
  plot = Plot(sea, log, name, known)
  drawing = chart.draw(sea, square => plot.symbol(square))
  origin = match plot.start.marked_at {
    none => "home"
    some(at) => "{name}'s mark at {plot.start.square.label()} in watch {at + 1}"
  }

  reach = plot.in_reach.size.with_noun("square", "squares")
  counts = "From {origin}: {reach} in reach, and the signs fit {plot.fitting.size}."
  legend = "o in reach, and fits   x in reach, but doesn't fit   a, b, ... {name}'s earlier marks"
  used = if known.is_empty() {
    "You have no signs in this watch, so all fit."
  } else {
    "The signs used:{words.signs_used(known, log[log.size - 1].heading)}"
  }

  warning = if plot.fitting.is_empty() { "\nThat mark was wrong. Try: match" } else { "" }
  "{drawing}\n{counts}\n{legend}\n{used}{warning}"
}
