// An ocean and a voyage that can be worked out by hand, and a reader for printed charts.
import ./compass { Point }
import ./grid { Square }
import ./ocean { Ocean }
import ./voyage { Voyage }

pub fn at(label: Str) -> Square {
  Square.from_label(label) else panic("the label is on the chart")
}

pub fn small_ocean() -> Ocean {
  Ocean {
    islands: [at("D10"), at("V10"), at("J10")],
    home: at("D10"),
    goal: at("V10"),
    goal_name: "Oruvel",
    long_swell_from: :s,
    cross_swell_from: :ne,
  }
}

// The current never turns, and the first watch is sailed east.
pub fn steady_voyage(current: Point, sea: Ocean = small_ocean()) -> Voyage {
  Voyage(sea, current, List.filled(12, :straight))
}

// The two characters that a printed chart has for a square.
pub fn cell(lines: [Str], square: Square) -> Text {
  start = 3 + 2 * square.column
  lines[square.row + 1][start..start + 2]
}

// A square's mark, without its water or its island. This is empty if it has none.
pub fn mark_at(lines: [Str], square: Square) -> Text { cell(lines, square).trim_chars(scenery) }

const scenery = ascii_set(" .#HG")
