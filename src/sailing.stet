// How a canoe moves in one watch.
import ./compass { Point, Turn }
import ./grid { Square }

const speed = 2

// Everything about a canoe that its crew can't see. The current flows toward `current`.
pub data Canoe { place: Square, current: Point }

// The current turns first, and then adds one square to the distance sailed.
pub fn Canoe.sailed(self, heading: Point, turn: Turn) -> Canoe {
  claim result.current == @current.turned(turn)
  claim result.place.column == (@place.column + 2 * heading.east + result.current.east).clamp(0, 25)
  claim result.place.row == (@place.row + 2 * heading.south + result.current.south).clamp(0, 17)

  current = @current.turned(turn)
  place = @place.moved(speed * heading.east + current.east, speed * heading.south + current.south)
  Canoe { place, current }
}

pub fn Canoe.has_reached(self, goal: Square) -> Bool { @place.distance(goal) <= 1 }
