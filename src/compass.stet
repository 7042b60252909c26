// Directions on the chart, and as they seem from the canoe.

// The points go clockwise. Rows are counted southward, as the chart is printed.
pub table Point | east: Step | south: Step {
  n             | 0          | -1
  ne            | 1          | -1
  e             | 1          | 0
  se            | 1          | 1
  s             | 0          | 1
  sw            | -1         | 1
  w             | -1         | 0
  nw            | -1         | -1
}

pub type Step = Int where -1 <= it <= 1

pub fn Point.label(self) -> Text { @name.upper_ascii() }

pub type Turn = left | straight | right

pub fn Point.turned(self, turn: Turn) -> Point {
  claim result.side(self) == match turn {
    :left => Side.port_bow
    :straight => Side.ahead
    :right => Side.starboard_bow
  }

  // On the chart, a turn to the right is an eighth of a circle clockwise.
  claim @east * result.south - @south * result.east == Int(turn) - 1
  claim @east * result.east + @south * result.south > 0

  match turn {
    :left => Point.all[(Int(self) + 7) % 8]
    :straight => self
    :right => Point.all[(Int(self) + 1) % 8]
  }
}

// The sides go clockwise from the bow.
pub table Side      | words: Str {
  ahead             | "dead ahead"
  starboard_bow     | "on the starboard bow"
  starboard_beam    | "on the starboard beam"
  starboard_quarter | "on the starboard quarter"
  astern            | "dead astern"
  port_quarter      | "on the port quarter"
  port_beam         | "on the port beam"
  port_bow          | "on the port bow"
}

// Where this point lies, for a canoe on `heading`.
pub fn Point.side(self, heading: Point) -> Side {
  claim result.point(heading) == self
  claim (result == :ahead) == (self == heading)

  Side.all[(Int(self) + 8 - Int(heading)) % 8]
}

pub fn Side.point(self, heading: Point) -> Point { Point.all[(Int(self) + Int(heading)) % 8] }

expect Point.n.side(:e) == :port_beam and Point.ne.side(:nw) == :starboard_beam
expect Point.n.turned(:left) == :nw and Point.nw.turned(:right) == :n
