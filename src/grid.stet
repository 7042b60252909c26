// The squares of the chart.
import ./compass { Point }

pub const width = 26
pub const height = 18

pub type Column = Int where 0 <= it < width
pub type Row = Int where 0 <= it < height
pub data Square { column: Column, row: Row }

pub const squares: List<Square> =
  List.filled_by(width * height, at => Square { column: at % width, row: at / width })

// A diagonal step counts as one, as it does when sailing.
pub fn Square.distance(self, other: Square) -> Int {
  claim every steps in 0..width {
    (result <= steps)
      == (-steps <= other.column - @column <= steps and -steps <= other.row - @row <= steps)
  }

  max((@column - other.column).abs(), (@row - other.row).abs())
}

// A compass point that leads toward another square. Within six squares, it's the most direct one.
pub fn Square.bearing_to(self, other: Square) -> Point {
  require self != other
  claim @moved(result.east, result.south).distance(other) < @distance(other)
  claim if @distance(other) <= 6 { @is_best_bearing(result, other) }

  east = other.column - @column
  south = other.row - @row
  if east.abs() > 2 * south.abs() {
    return if east > 0 { :e } else { :w }
  }

  if south.abs() > 2 * east.abs() {
    return if south > 0 { :s } else { :n }
  }

  if south > 0 {
    return if east > 0 { :se } else { :sw }
  }

  if east > 0 { :ne } else { :nw }
}

// Whether `other` lies less than half a point off `point`. The tangent of that angle is just over
// 41 / 100.
pub spec fn Square.is_best_bearing(self, point: Point, other: Square) -> Bool {
  (east, south) = (other.column - @column, other.row - @row)
  along = east * point.east + south * point.south
  across = south * point.east - east * point.south
  100 * max(across, -across) < 41 * along
}

// A reef rings the chart, and whatever meets it slides along it.
pub fn Square.moved(self, east: Int, south: Int) -> Square {
  Square { column: (@column + east).clamp(0, width - 1), row: (@row + south).clamp(0, height - 1) }
}

pub fn column_letter(column: Column) -> Char { Char('A' + u8(column)) }

pub fn Square.label(self) -> Text { "{column_letter(@column)}{@row + 1}" }

pub fn Square.from_label(label: Str) -> Square? {
  letter = (try label.get(0)).lower_ascii()
  column = try Column.of(Int(letter) - Int('a'))
  number = try label.bytes[1..].parse_digits(10)
  if number < 1 { return none }
  Square { column, row: try Row.of(number - 1) }
}
