// A small ocean whose answers can be worked out by hand.
import ./grid { Square }
import ./ocean { Ocean }

pub fn at(label: Str) -> Square {
  Square.from_label(label) else panic("the label is on the chart")
}

pub fn small_ocean() -> Ocean {
  Ocean {
    islands: [at("D10"), at("V10"), at("J10")],
    home: at("D10"),
    goal: at("V10"),
    goal_name: "Oruvel",
    long_swell_from: :s,
    cross_swell_from: :ne,
  }
}
