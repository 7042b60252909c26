// How a canoe moves in one watch.
import ./compass { Point, Turn }
import ./grid { Square }

pub const speed = 2

// Everything about a canoe that its crew can't see. The current flows toward `current`.
pub data Canoe { place: Square, current: Point }

// The current turns first, and then adds one square to the distance sailed.
pub fn Canoe.sailed(self, heading: Point, turn: Turn) -> Canoe {
  current = @current.turned(turn)
  place = @place.moved(speed * heading.east + current.east, speed * heading.south + current.south)
  Canoe { place, current }
}

pub fn Canoe.has_reached(self, goal: Square) -> Bool { @place.distance(goal) <= 1 }
