// The part of the room that the window shows.
import shading { Camera2d, vec2 }
import ./units { Point, point }

const least_width = 176.0
const least_top = 142.0
const most_top = 230.0
const headroom = 9.0

// `aspect` is the window's width over its height. The view reaches at least up to `top`, which is
// drawn toward `wanted_top`. `subject` is what the magnifying glass looks at.
pub data Camera {
  aspect: F64 = 1.6,
  top: F64 = least_top,
  wanted_top: F64 = least_top,
  subject: Point? = none,
}

pub fn Camera.follow(edit self, at: Point, seconds: F64) {
  @subject = (@subject else at).mix(at, min(seconds * 7.0, 1.0))
}

// Draws back soon to make room for something this high, and is slow to come in again.
pub fn Camera.frame(edit self, height: F64, seconds: F64) {
  sinking = 0.5 + max(@wanted_top - height - headroom, 0.0) * 0.12
  @wanted_top = max(@wanted_top - sinking * seconds, height + headroom).clamp(least_top, most_top)
  @top += (@wanted_top - @top) * min(seconds * 1.6, 1.0)
}

// This share of the window is below the floor's edge. The controls are there, and they take more
// rows in a narrow window.
fn Camera.floor_share(self) -> F64 { 0.13 + (1.0 - @aspect).clamp(0.0, 0.5) * 0.18 }

fn Camera.size(self) -> Point {
  height = max(@top / (1.0 - @floor_share()), least_width / @aspect)
  point(height * @aspect, height)
}

// The place in the room for a point of the window, which runs from (0, 0) at its top left to (1,
// 1).
pub fn Camera.to_room(self, in_window: Point) -> Point {
  point(in_window.x - 0.5, 1.0 - @floor_share() - in_window.y) * @size()
}

// Its height is negative, since the room's y runs up and a picture's runs down.
pub fn Camera.view(self) -> Camera2d {
  Camera2d { top_left: @to_room(point(0, 0)).to_f32(), size: @size().to_f32() * vec2(1, -1) }
}
