// The part of the room that the window shows.
import shading { Camera2d, vec2 }
import ./units { Point, point }

// A reach is how far something goes from the middle of the floor, to either side and upward.
pub const least_reach: Point = point(88, 142)
const most_reach: Point = point(units.room_half_width + 0.5, units.room_height + 10.0)
pub const margin: Point = point(2, 9)

// `aspect` is the window's width over its height. The view has at least this `reach`, which is
// drawn toward `wanted`. `subject` is what the magnifying glass looks at.
pub data Camera {
  aspect: F64 = 1.6,
  reach: Point = least_reach,
  wanted: Point = least_reach,
  subject: Point? = none,
}

pub fn Camera.follow(edit self, at: Point, seconds: F64) {
  @subject = (@subject else at).mix(at, min(seconds * 7.0, 1.0))
}

// Draws back soon to make room for things with this reach, and is slow to come in again.
pub fn Camera.frame(edit self, reach: Point, seconds: F64) {
  needed = reach + margin
  sinking = (@wanted - needed).map(spare => 0.5 + max(spare, 0.0) * 0.12)
  @wanted = (@wanted - sinking * seconds).max(needed).max(least_reach).min(most_reach)
  @reach = @reach.mix(@wanted, min(seconds * 1.6, 1.0))
}

// This share of the window is below the floor's edge. The controls are there, and they take more
// rows in a narrow window.
fn Camera.floor_share(self) -> F64 { 0.13 + (1.0 - @aspect).clamp(0.0, 0.5) * 0.18 }

fn Camera.size(self) -> Point {
  height = max(@reach.y / (1.0 - @floor_share()), @reach.x * 2.0 / @aspect)
  point(height * @aspect, height)
}

// The place in the room for a point of the window, which runs from (0, 0) at its top left to (1,
// 1).
pub fn Camera.to_room(self, in_window: Point) -> Point {
  point(in_window.x - 0.5, 1.0 - @floor_share() - in_window.y) * @size()
}

pub fn Camera.from_room(self, at: Point) -> Point {
  share = at / @size()
  point(share.x + 0.5, 1.0 - @floor_share() - share.y)
}

// Its height is negative, since the room's y runs up and a picture's runs down.
pub fn Camera.view(self) -> Camera2d {
  Camera2d { top_left: @to_room(point(0, 0)).to_f32(), size: @size().to_f32() * vec2(1, -1) }
}
