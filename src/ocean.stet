// An invented ocean. All of this is on the chart, so the whole crew knows it.
import random { Rng }
import ./compass { Point }
import ./grid { Square }

const island_count = 8
const min_island_gap = 4
const margin = 2  // An island any nearer to the edge would waste its lees and birds off the chart.

// Each island fills one square. `islands` includes home and the goal.
pub data Ocean {
  islands: List<Square>,
  home: Square,
  goal: Square,
  goal_name: Text,
  long_swell_from: Point,
  cross_swell_from: Point,
}

pub fn invent(edit rng: Rng) -> Ocean {
  west = Square { column: rng.between(3, 5), row: rng.between(3, grid.height - 4) }
  east = Square { column: rng.between(19, 21), row: rng.between(3, grid.height - 4) }
  (home, goal) = if rng.chance(0.5) { (west, east) } else { (east, west) }

  var islands: List<Square> = [home, goal]
  while islands.size < island_count {
    clear = grid.squares.filter(square => is_clear(square, islands))
    islands.push(rng.choice(clear) else panic("seven islands can't crowd the whole chart"))
  }

  // The swells cross, so that an island's two lees fall on different water.
  long_swell = rng.below(8)
  cross_swell = (long_swell + [2, 3, 5, 6][rng.below(4)]) % 8
  Ocean {
    islands,
    home,
    goal,
    goal_name: invent_name(edit rng),
    long_swell_from: Point.all[long_swell],
    cross_swell_from: Point.all[cross_swell],
  }
}

fn is_clear(square: Square, islands: [Square]) -> Bool {
  margin <= square.column < grid.width - margin
    and margin <= square.row < grid.height - margin
    and islands.all(island => island.distance(square) >= min_island_gap)
}

fn invent_name(edit rng: Rng) -> Text {
  start = ["Ave", "Ilo", "Kesi", "Melu", "Oru", "Sena", "Tevi", "Ulo"][rng.below(8)]
  end = ["lani", "mea", "nua", "ri", "sai", "toa", "vel", "wen"][rng.below(8)]
  "{start}{end}"
}
