// One voyage: the canoe's true track, which is private to this module, and the crew's log.
import random { Rng }
import ./compass { Point, Turn }
import ./grid { Square }
import ./ocean { Ocean }
import ./reckoning {
  Clue, Mark, Watch, could_be, could_drift, explains, is_in_reach, is_possible, leads_to,
}
import ./refusal { Refusal }
import ./sailing { Canoe }
import ./senses { Observation, Sense }

pub const max_watches = 12
pub const max_shares = 10

// A crew that knew the currents could arrive with at least this many watches left.
const spare_watches = 2

pub type Outcome = landfall | lost

pub type Voyage {
  pub readonly sea: Ocean,
  pub readonly log: List<Watch>,
  track: List<Canoe>,  // The canoe at home, and then after each watch in the log.
  turns: List<Turn>,   // How the current turns in each watch, including those to come.
}
  claim 1 <= @log.size <= 12 and @track.size == @log.size + 1
  claim @track[0].place == @sea.home and @turns.size == 12

  // The canoe follows the logged headings, and each logged clue was true where it was shared.
  claim every i in 0..@log.size { leads_to(@track[i], @log[i].heading, @track[i + 1]) }
  claim every i in 0..@log.size {
    explains(@sea, @track[i + 1].place, @log[i].heading, @log[i].clues)
  }

  claim @log.sum(watch => watch.clues.size) <= 10

// The first watch is sailed straight for the goal, so the crew begins out of sight of home.
pub fn Voyage.new(take sea: Ocean, current: Point, take turns: List<Turn>) -> Voyage {
  require turns.size == max_watches, sea.home != sea.goal
  claim result.log.size == 1 and result.log[0].clues.is_empty() and result.log[0].marks.is_empty()

  heading = sea.home.bearing_to(sea.goal)
  start = Canoe { place: sea.home, current }
  first = start.sailed(heading, turns[0])
  Voyage { sea, log: [Watch { heading }], track: [start, first], turns }
}

pub fn invent(seed: u64) -> Voyage {
  claim result.log.size == 1 and result.log[0].clues.is_empty() and result.log[0].marks.is_empty()

  // Some course makes landfall by the tenth watch.
  claim any watch in 2..11 { result.can_land_in(watch) }

  var rng = random.new(seed)
  loop {
    sea = ocean.invent(edit rng)
    current = Point.all[rng.below(8)]
    voyage = Voyage(sea, current, invent_turns(edit rng))
    if voyage.is_fair() { return voyage }
  }
}

fn invent_turns(edit rng: Rng) -> List<Turn> {
  List.filled_by(max_watches, _ => match rng.below(5) {
    0 => Turn.left
    1 => Turn.right
    else => Turn.straight
  })
}

spec fn Voyage.can_land_in(self, watch: Int) -> Bool {
  any canoe: Canoe {
    @can_steer_to(canoe, watch) and canoe.place.distance(@sea.goal) <= 1
  }
}

// Whether some headings would take the canoe from where it is to `canoe`, by the end of that watch.
spec fn Voyage.can_steer_to(self, canoe: Canoe, watch: Int) -> Bool {
  decreases watch

  if watch <= @log.size { return watch == @log.size and canoe == @track[watch] }
  watch <= @turns.size and any before: Canoe {
    @can_steer_to(before, watch - 1)
      and any heading: Point { canoe == before.sailed(heading, @turns[watch - 1]) }
  }
}

fn Voyage.is_fair(self) -> Bool {
  claim if result {
    any watch in 2..11 { @can_land_in(watch) }
  }

  var canoes = Set.of([@canoe()])
  for sailed, turn in @turns[@log.size..max_watches - spare_watches] {
    invariant every canoe in canoes { @can_steer_to(canoe, @log.size + sailed) }

    var next = Set<Canoe>()
    for canoe in canoes {
      next.extend(Point.all.map(heading => canoe.sailed(heading, turn)))
    }

    if next.any(canoe => canoe.has_reached(@sea.goal)) { return true }

    canoes = next
  }

  false
}

fn Voyage.canoe(self) -> Canoe { @track[@log.size] }

pub fn Voyage.watch(self) -> read Watch { @log[@log.size - 1] }

pub fn Voyage.shares_left(self) -> Int { max_shares - @log.sum(watch => watch.clues.size) }

// This is none while the canoe is at sea.
pub fn Voyage.outcome(self) -> Outcome? {
  claim (result == :landfall) == (@track[@track.size - 1].place.distance(@sea.goal) <= 1)
  claim if result != :landfall { (result == :lost) == (@log.size == 12) }

  if @canoe().has_reached(@sea.goal) { return :landfall }
  if @log.size == max_watches { :lost } else { none }
}

pub fn Voyage.observe(self, sense: Sense) -> Observation {
  claim result == senses.observe(@sea, sense, @track[@track.size - 1].place, @watch().heading)

  @observed_in(@log.size - 1, sense)
}

// What could be sensed in the watch at this position in the log.
pub fn Voyage.observed_in(self, at: Size, sense: Sense) -> Observation {
  require at < @log.size

  // This repeats the body on purpose. It's the promise that a past sign comes from the true place
  // and heading of its own watch, so that an edit which reads any other fails to prove.
  claim result == senses.observe(@sea, sense, @track[at + 1].place, @log[at].heading)

  senses.observe(@sea, sense, @track[at + 1].place, @log[at].heading)
}

// This is the same voyage, with the same track and headings, and perhaps more of them.
pub spec fn Voyage.carries_on(self, earlier: Voyage) -> Bool {
  @sea == earlier.sea and earlier.log.size <= @log.size and every at in 0..earlier.log.size {
    @track[at + 1] == earlier.track[at + 1] and @log[at].heading == earlier.log[at].heading
  }
}

// This is the only way into the log for an observation.
pub fn Voyage.share(edit self, teller: Str, sense: Sense) -> Clue fails Refusal {
  claim succeeds
    == ((old self).outcome() is none
      and (old @log).sum(watch => watch.clues.size) < 10
      and (old self).watch().clues.all(clue => clue.sense != sense))
  claim if fails { self == old self }
  claim if succeeds {
    result.sense == sense and @watch().clues == (old self).watch().clues + [result]
  }

  claim @track == old @track and @log[..@log.size - 1] == (old @log)[..@log.size - 1]
  claim @sea == old @sea and @turns == old @turns

  if @outcome() is not none { fail Refusal.not_at_sea }
  if @watch().clues.any(clue => clue.sense == sense) { fail Refusal.already_shared }
  if @shares_left() == 0 { fail Refusal.no_shares_left }

  clue = Clue { teller, sense, observation: @observe(sense) }
  @log[@log.size - 1].clues.push(clue)
  clue
}

// A name has one mark in a watch, which keeps its place in the list when it's moved.
pub fn Voyage.mark(edit self, name: Str, square: Square) {
  require @outcome() is none
  claim @sea == old @sea and @track == old @track and @turns == old @turns
  claim @log == (old @log).with_item_at(@log.size - 1, Watch {
    ..(old self).watch(),
    marks: with_mark((old self).watch().marks, Mark { name, square }),
  })

  edit marks = @log[@log.size - 1].marks
  match marks.find_where(mark => mark.name == name) {
    some(at) => marks[at].square = square
    none => marks.push(Mark { name, square })
  }
}

pub spec fn with_mark(marks: [Mark], made: Mark) -> [Mark] {
  at = marks.find_where(mark => mark.name == made.name) else return marks + [made]
  marks.with_item_at(at, made)
}

pub fn Voyage.sail(edit self, heading: Point) {
  require @outcome() is none
  claim @log == old @log + [Watch { heading }]
  claim @track == old @track + [(old self).canoe().sailed(heading, @turns[@log.size - 1])]
  claim @sea == old @sea and @turns == old @turns

  @track.push(@canoe().sailed(heading, @turns[@log.size]))
  @log.push(Watch { heading })
}

// One watch, looked back on. `possible[n]` has the squares that its first `n` clues left.
pub data Stage { watch: Watch, canoe: Canoe, possible: List<List<Square>> }

// This is the only way out of this module for the true track.
pub fn Voyage.review(self) -> List<Stage>? {
  claim (result is none) == (@outcome() is none)
  claim if result is some(stages) {
    stages.size == @log.size and every i in 0..stages.size { @is_honest(stages[i], i) }
  }

  if @outcome() is none { return none }
  List.filled_by(@log.size, i => @stage(i))
}

// A stage shows the true canoe, never rules its square out, and keeps exactly the squares that
// the clues shared so far allow.
spec fn Voyage.is_honest(self, stage: Stage, i: Int) -> Bool {
  0 <= i < @log.size
    and stage.watch == @log[i]
    and stage.canoe == @track[i + 1]
    and stage.possible.size == stage.watch.clues.size + 1
    and every n in 0..stage.possible.size {
      stage.possible[n].has(stage.canoe.place) and every square: Square {
        stage.possible[n].has(square)
          == is_possible(@sea, @log[..i], @log[i].heading, @log[i].clues[..n], square)
      }
    }
}

fn Voyage.stage(self, i: Size) -> Stage {
  require i < @log.size
  claim @is_honest(result, i)

  proof track_is_possible(self, i)
  Stage {
    watch: @log[i],
    canoe: @track[i + 1],
    possible: reckoning.narrowing(@sea, @log[..i], @log[i]),
  }
}

proof fn track_is_possible(voyage: Voyage, watches: Int) {
  require 0 <= watches <= voyage.log.size
  claim could_be(voyage.sea, voyage.log[..watches], voyage.track[watches])

  if watches > 0 { track_is_possible(voyage, watches - 1) }
}

// Where the canoe was once it had sailed this many watches. Only proofs can ask.
pub spec fn Voyage.was_at(self, watches: Int, square: Square) -> Bool {
  0 <= watches < @track.size and @track[watches].place == square
}

pub proof fn the_canoe_is_in_reach(voyage: Voyage, watches: Int, start: Square, place: Square) {
  require voyage.was_at(watches, start), voyage.was_at(voyage.log.size, place)
  claim is_in_reach(start, voyage.log[watches..], place)

  track_is_a_drift(voyage, watches, voyage.log.size)
}

proof fn track_is_a_drift(voyage: Voyage, from: Int, to: Int) {
  require 0 <= from <= to <= voyage.log.size
  claim could_drift(voyage.track[from].place, voyage.log[from..to], voyage.track[to])

  if to > from { track_is_a_drift(voyage, from, to - 1) }
}
