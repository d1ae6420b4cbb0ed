// Lengths are in links, the distance from one bead to the next. x runs right from the middle of the
// room, and y runs up from the floor. A bead weighs 1, and time is in seconds.
import vectors

pub type Point = vectors.Vec2<F64>

pub inline fn point(x: F64, y: F64) -> Point { vectors.vec2(x, y) }

pub const bead_radius = 0.48
pub const room_half_width = 130.0

// A glide never quite ends, so a move of less than this is taken to be none.
pub const unseen_distance = 0.05

// The view can draw back to show this much. The chain may be thrown higher, but no peg can go
// there.
pub const room_height = 220.0

// Gravity is weak, so that the chain moves as it would in a slow-motion film.
pub const gravity = 70.0

// The place that's reached by going from `from` toward `to`, but no farther than `distance`.
pub fn approach(from: Point, to: Point, distance: F64) -> Point {
  gap = (to - from).length()
  if gap <= distance { to } else { from.mix(to, distance / gap) }
}

expect approach(point(1, 1), point(7, 9), 5.0) == point(4, 5)
expect approach(point(1, 1), point(7, 9), 50.0) == point(7, 9)
