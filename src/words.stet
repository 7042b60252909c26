// Puts observations, the crew's log and its news into words.
import ./compass { Point }
import ./evidence { Evidence, PrivateSign }
import ./reckoning { Clue, Mark, Watch }
import ./senses { Observation, Sense }

pub fn observation(sense: Sense, sensed: Observation, heading: Point) -> Text {
  match sensed {
    :open_swell(side) =>
      "{sense.title} runs true, {side.words} (from {side.point(heading).label()})"
    :bent_swell(side) => "{sense.title} is bent, {side.words} (from {side.point(heading).label()})"
    :blocked_swell => "{sense.title} is gone, blocked by an island"
    :rising(star, side) => "the {star.title} star rises {side.words}"
    :birds_flying(side) => "birds make for land {side.words} (to {side.point(heading).label()})"
    :birds_nesting => "birds are nesting all around, so an island is right here"
    :no_birds => "there are no birds"
  }
}

pub fn clue(shared: Clue, heading: Point) -> Text {
  "{shared.teller}: {observation(shared.sense, shared.observation, heading)}"
}

fn private_sign(label: Str, sign: PrivateSign, heading: Point) -> Text {
  "{label}: {observation(sign.sense, sign.observation, heading)}"
}

// Each sign goes on a new line, below a title.
pub fn signs_used(known: Evidence, heading: Point) -> Text {
  var text = ""
  for shared in known.clues { text.add("\n  {clue(shared, heading)}") }
  for sign in known.private_signs { text.add("\n  {private_sign(known.reader, sign, heading)}") }
  text
}

pub fn mark(made: Mark) -> Text { "{made.name} pointed at {made.square.label()}" }

// The log that the whole crew knows.
pub fn log(watches: [Watch]) -> Text {
  List.filled_by(watches.size, at => log_entry(at, watches[at], [])).join("\n")
}

// The watch at this position in the log, for a reader with these private signs in it.
pub fn log_entry(at: Size, watch: Watch, private_signs: [PrivateSign]) -> Text {
  var text = "Watch {at + 1}: sailed {watch.heading.label()}"
  for shared in watch.clues { text.add("\n  {clue(shared, watch.heading)}") }
  for sign in private_signs {
    text.add("\n  {private_sign("you alone", sign, watch.heading)}")
  }

  for made in watch.marks { text.add("\n  {mark(made)}") }
  text
}

// These three can be followed by a new watch. The lemmas in privacy_lemmas.stet have to name the
// same text to find where that begins, so it's here. Other news is worded where it's sent.
pub fn leaves(name: Str) -> Text { "{name} leaves the canoe." }
pub fn votes(name: Str, heading: Point) -> Text { "{name} would steer {heading.label()}." }
pub fn hurries(name: Str) -> Text { "{name} won't wait any longer." }

expect observation(:long_swell, :bent_swell(:port_bow), :s)
  == "the long swell is bent, on the port bow (from SE)"

expect observation(:birds, :birds_flying(:astern), :e) == "birds make for land dead astern (to W)"
