// Puts observations, the crew's log and its news into words.
import ./compass { Point }
import ./reckoning { Clue, Mark, Watch }
import ./senses { Observation, Sense }

pub fn observation(sense: Sense, sensed: Observation, heading: Point) -> Text {
  match sensed {
    :open_swell(side) =>
      "{sense.title} runs true, {side.words} (from {side.point(heading).label()})"
    :bent_swell(side) => "{sense.title} is bent, {side.words} (from {side.point(heading).label()})"
    :blocked_swell => "{sense.title} is gone, blocked by an island"
    :rising(star, side) => "the {star.title} star rises {side.words}"
    :birds_flying(side) => "birds make for land {side.words} (to {side.point(heading).label()})"
    :birds_nesting => "birds are nesting all around, so an island is right here"
    :no_birds => "there are no birds"
  }
}

pub fn clue(shared: Clue, heading: Point) -> Text {
  "{shared.teller}: {observation(shared.sense, shared.observation, heading)}"
}

// Each goes on a new line, below a title.
pub fn clues(listed: [Clue], heading: Point) -> Text {
  listed.map(each => "\n  {clue(each, heading)}").join("")
}

pub fn mark(made: Mark) -> Text { "{made.name} pointed at {made.square.label()}" }

pub fn log(watches: [Watch]) -> Text {
  var lines = List<Text>()
  for at, watch in watches {
    lines.push("Watch {at + 1}: sailed {watch.heading.label()}")
    for shared in watch.clues { lines.push("  {clue(shared, watch.heading)}") }
    for made in watch.marks { lines.push("  {mark(made)}") }
  }

  lines.join("\n")
}

pub fn leaves(name: Str) -> Text { "{name} leaves the canoe." }
pub fn votes(name: Str, heading: Point) -> Text { "{name} would steer {heading.label()}." }
pub fn hurries(name: Str) -> Text { "{name} won't wait any longer." }

expect observation(:long_swell, :bent_swell(:port_bow), :s)
  == "the long swell is bent, on the port bow (from SE)"

expect observation(:birds, :birds_flying(:astern), :e) == "birds make for land dead astern (to W)"
