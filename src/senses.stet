// What can be sensed from a square, on a heading. Nothing else affects an observation.
import ./compass { Point, Side, Turn }
import ./grid { Row, Square }
import ./ocean { Ocean }

const lee_length = 5
const bird_range = 3
const rows_per_star = 3

pub table Sense | word: Str | title: Str {
  long_swell    | "swell"   | "the long swell"
  star          | "stars"   | "the stars"
  birds         | "birds"   | "the birds"
  cross_swell   | "cross"   | "the cross swell"
}

// From north to south.
pub table Star | title: Str {
  heron        | "Heron"
  fishhook     | "Fishhook"
  ember        | "Ember"
  turtle       | "Turtle"
  paddle       | "Paddle"
  pearl        | "Pearl"
}

pub type Observation =
  | open_swell(Side)
  | bent_swell(Side)
  | blocked_swell
  | rising(Star, Side)
  | birds_flying(Side)
  | birds_nesting
  | no_birds

pub fn observe(sea: Ocean, sense: Sense, place: Square, heading: Point) -> Observation {
  // A swell is missing exactly when an island stands in its way.
  claim (result == :blocked_swell) == match sense {
    :long_swell => is_sheltered(sea, place, sea.long_swell_from)
    :cross_swell => is_sheltered(sea, place, sea.cross_swell_from)
    :star | :birds => false
  }

  // Whoever trusts an open swell as a compass isn't misled.
  claim if result is :open_swell(side) {
    side.point(heading)
      == if sense == :long_swell { sea.long_swell_from } else { sea.cross_swell_from }
  }

  // Outside a lee, a swell bends away from land that's on just one side.
  claim if sense == :long_swell {
    bends_truly(sea, place, sea.long_swell_from, heading, result)
  }

  claim if sense == :cross_swell {
    bends_truly(sea, place, sea.cross_swell_from, heading, result)
  }

  // Each band of three rows has its own star, which rises in the east.
  claim if sense == :star {
    result is :rising(star, side)
      and 3 * Int(star) <= place.row < 3 * Int(star) + 3
      and side.point(heading) == :e
  }

  // The bird watcher never misses land that's in range, and never sees birds without it.
  claim if sense == :birds {
    (result == :no_birds) == every island in sea.islands { island.distance(place) > 3 }
  }

  claim if sense == :birds {
    result is (:no_birds | :birds_nesting | :birds_flying(_))
      and (result == :birds_nesting) == sea.islands.has(place)
  }

  // Birds fly to the nearest island, so following them never leads away from it.
  claim if result is :birds_flying(side) {
    any island in sea.islands {
      draws_the_birds(sea.islands, island, place)
        and place.is_best_bearing(side.point(heading), island)
    }
  }

  match sense {
    :long_swell => feel_swell(sea.islands, sea.long_swell_from, place, heading)
    :cross_swell => feel_swell(sea.islands, sea.cross_swell_from, place, heading)
    :star => :rising(star_over(place.row), Point.e.side(heading))
    :birds => watch_birds(sea.islands, place, heading)
  }
}

// No sign depends on anything that the chart doesn't show, such as the order of the islands.
pub proof fn signs_follow_from_the_chart(
  a: Ocean,
  b: Ocean,
  sense: Sense,
  place: Square,
  heading: Point,
) {
  require every square: Square { a.islands.has(square) == b.islands.has(square) }
  require a.long_swell_from == b.long_swell_from and a.cross_swell_from == b.cross_swell_from
  claim observe(a, sense, place, heading) == observe(b, sense, place, heading)
}

// Whether five steps or fewer, straight into the swell, would reach an island.
spec fn is_sheltered(sea: Ocean, place: Square, from: Point) -> Bool {
  any island in sea.islands {
    any steps in 1..6 {
      island.column == place.column + steps * from.east
        and island.row == place.row + steps * from.south
    }
  }
}

spec fn bends_truly(
  sea: Ocean,
  place: Square,
  from: Point,
  heading: Point,
  felt: Observation,
) -> Bool {
  if is_sheltered(sea, place, from) { return felt == :blocked_swell }
  match (is_flanked(sea, place, from, :left), is_flanked(sea, place, from, :right)) {
    (true, false) => felt is :bent_swell(side) and side.point(heading) == from.turned(:right)
    (false, true) => felt is :bent_swell(side) and side.point(heading) == from.turned(:left)
    else => felt is :open_swell(_)
  }
}

// Whether one step to that side of the swell, and four or fewer into it, would reach an island.
spec fn is_flanked(sea: Ocean, place: Square, from: Point, side: Turn) -> Bool {
  any island in sea.islands {
    any steps in 0..5 {
      island.column == place.column + from.turned(side).east + steps * from.east
        and island.row == place.row + from.turned(side).south + steps * from.south
    }
  }
}

// No island is nearer. Of those that are as near, none is farther north, or due west.
spec fn draws_the_birds(islands: [Square], chosen: Square, place: Square) -> Bool {
  every island in islands {
    gap = island.distance(place) - chosen.distance(place)
    is_north = island.row < chosen.row
    is_due_west = island.row == chosen.row and island.column < chosen.column
    gap > 0 or (gap == 0 and not is_north and not is_due_west)
  }
}

fn feel_swell(islands: [Square], from: Point, place: Square, heading: Point) -> Observation {
  if islands.any(island => is_upswell(island, place, from, lane: 0)) { return :blocked_swell }

  // A swell wraps inward behind an island, so beside the lee it comes from farther out.
  land_on_left = islands.any(island => is_upswell(island, place, from, lane: -1))
  land_on_right = islands.any(island => is_upswell(island, place, from, lane: 1))
  if land_on_left == land_on_right { return :open_swell(from.side(heading)) }
  :bent_swell(from.turned(if land_on_left { :right } else { :left }).side(heading))
}

// Facing into the swell, lane 0 is straight ahead, and lane 1 is the next line to the right.
fn is_upswell(island: Square, place: Square, from: Point, lane: Int) -> Bool {
  east = island.column - place.column
  south = island.row - place.row
  island.distance(place) <= lee_length
    and east * from.east + south * from.south > 0
    and south * from.east - east * from.south == lane
}

pub fn star_over(row: Row) -> Star { Star.all[row / rows_per_star] }

fn watch_birds(islands: [Square], place: Square, heading: Point) -> Observation {
  nearest = islands.min_by(island => (island.distance(place), island.row, island.column))
    else return :no_birds
  if nearest.distance(place) > bird_range { return :no_birds }
  if nearest == place { return :birds_nesting }
  :birds_flying(place.bearing_to(nearest).side(heading))
}
