// Works out where a canoe could be, from nothing but the chart and the crew's log.
import ./compass { Point, Turn }
import ./grid { Square }
import ./ocean { Ocean }
import ./sailing { Canoe }
import ./senses { Observation, Sense }

// An observation that was shared.
pub data Clue { teller: Text, sense: Sense, observation: Observation }

// A player's guess at where the canoe is. It may be wrong, so it never counts as a clue.
pub data Mark { name: Text, square: Square }

// An entry in the log: the heading that was sailed, and the clues and marks from where that led.
// The code refers to a watch by its position in the log, from 0, in a name such as `at` or
// `posted_at`. Players count from 1, so that's added as it's printed.
pub data Watch { heading: Point, clues: List<Clue> = [], marks: List<Mark> = [] }

pub fn Watch.is_shared(self, sense: Sense) -> Bool { @clues.any(clue => clue.sense == sense) }

pub fn Watch.mark_of(self, name: Str) -> Square? {
  claim match result {
    some(square) => any mark in @marks { mark.name == name and mark.square == square }
    none => every mark in @marks { mark.name != name }
  }

  @marks.first_where(mark => mark.name == name)?.square
}

// Whether some run of currents explains the whole log, and ends with this canoe.
pub spec fn could_be(sea: Ocean, log: [Watch], canoe: Canoe) -> Bool {
  last = log.last() else return canoe.place == sea.home
  explains(sea, canoe.place, last.heading, last.clues) and any before: Canoe {
    could_be(sea, log[..log.size - 1], before) and leads_to(before, last.heading, canoe)
  }
}

spec fn could_reach(sea: Ocean, log: [Watch], heading: Point, square: Square) -> Bool {
  any before: Canoe {
    any after: Canoe {
      could_be(sea, log, before) and leads_to(before, heading, after) and after.place == square
    }
  }
}

pub spec fn is_possible(
  sea: Ocean,
  earlier: [Watch],
  heading: Point,
  clues: [Clue],
  square: Square,
) -> Bool {
  could_reach(sea, earlier, heading, square) and explains(sea, square, heading, clues)
}

// Whether some run of currents leads from `start` to this canoe, on the headings of these watches.
pub spec fn could_drift(start: Square, watches: [Watch], canoe: Canoe) -> Bool {
  last = watches.last() else return canoe.place == start
  any before: Canoe {
    could_drift(start, watches[..watches.size - 1], before)
      and leads_to(before, last.heading, canoe)
  }
}

pub spec fn is_in_reach(start: Square, watches: [Watch], square: Square) -> Bool {
  any canoe: Canoe { could_drift(start, watches, canoe) and canoe.place == square }
}

pub spec fn leads_to(before: Canoe, heading: Point, after: Canoe) -> Bool {
  after == before.sailed(heading, :left)
    or after == before.sailed(heading, :straight)
    or after == before.sailed(heading, :right)
}

pub spec fn explains(sea: Ocean, place: Square, heading: Point, clues: [Clue]) -> Bool {
  every clue in clues {
    senses.observe(sea, clue.sense, place, heading) == clue.observation
  }
}

// How one watch's clues narrowed the position. Item `n` of the result has the squares that were
// possible once `n` of them had been shared.
pub fn narrowing(sea: Ocean, earlier: [Watch], watch: Watch) -> List<List<Square>> {
  claim result.size == watch.clues.size + 1
  claim every n in 0..result.size {
    every square: Square {
      result[n].has(square) == is_possible(sea, earlier, watch.heading, watch.clues[..n], square)
    }
  }

  squares = reachable(sea, earlier, watch.heading)
  List.filled_by(watch.clues.size + 1, n => narrow(sea, squares, watch.heading, watch.clues[..n]))
}

// The squares that a canoe could be in if it sailed on `heading` after the watches in `log`.
fn reachable(sea: Ocean, log: [Watch], heading: Point) -> List<Square> {
  claim every square: Square { result.has(square) == could_reach(sea, log, heading, square) }

  Set.of(spread(possible_canoes(sea, log), heading).map(canoe => canoe.place)).keys()
}

// The squares that some run of currents leads to from `start`, on the headings of these watches.
// Their clues play no part.
pub fn in_reach(start: Square, watches: [Watch]) -> List<Square> {
  claim every square: Square { result.has(square) == is_in_reach(start, watches, square) }

  var canoes = Point.all.map(current => Canoe { place: start, current })
  for at, watch in watches {
    invariant every canoe: Canoe {
      canoes.has(canoe) == could_drift(start, watches[..at], canoe)
    }

    canoes = spread(canoes, watch.heading)
  }

  Set.of(canoes.map(canoe => canoe.place)).keys()
}

// Keeps the squares where all of these clues could have been sensed.
fn narrow(sea: Ocean, squares: [Square], heading: Point, clues: [Clue]) -> List<Square> {
  claim every square: Square {
    result.has(square) == (squares.has(square) and explains(sea, square, heading, clues))
  }

  squares.filter(square => fits(sea, square, heading, clues))
}

// This tracks currents as well as squares, since what a clue says about the current limits where
// the next watch can end.
fn possible_canoes(sea: Ocean, log: [Watch]) -> List<Canoe> {
  claim every canoe: Canoe { result.has(canoe) == could_be(sea, log, canoe) }
  claim terminates

  last = log.last() else return Point.all.map(current => Canoe { place: sea.home, current })

  // allow(deep-input): there is one call for each watch, and a voyage has at most twelve.
  spread(possible_canoes(sea, log[..log.size - 1]), last.heading)
    .filter(canoe => fits(sea, canoe.place, last.heading, last.clues))
}

fn spread(canoes: [Canoe], heading: Point) -> List<Canoe> {
  claim every after: Canoe {
    result.has(after) == any before in canoes { leads_to(before, heading, after) }
  }

  var next = Set<Canoe>()
  for canoe in canoes {
    next.add(canoe.sailed(heading, :left))
    next.add(canoe.sailed(heading, :straight))
    next.add(canoe.sailed(heading, :right))
  }

  next.keys()
}

pub fn fits(sea: Ocean, place: Square, heading: Point, clues: [Clue]) -> Bool {
  clues.all(clue => senses.observe(sea, clue.sense, place, heading) == clue.observation)
}
