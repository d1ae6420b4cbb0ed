// The part of the room that the window shows.
import shading { Camera2d, vec2 }
import ./units { Point, point }

const least_width = 180.0
const least_top = 142.0

// This share of the window is below the floor's edge, and has the controls on it.
const floor_share = 0.13

// `aspect` is the window's width over its height.
pub data Camera { aspect: F64 = 1.6 }

fn Camera.size(self) -> Point {
  height = max(least_top / (1.0 - floor_share), least_width / @aspect)
  point(height * @aspect, height)
}

// The place in the room for a point of the window, which runs from (0, 0) at its top left to (1,
// 1).
pub fn Camera.to_room(self, in_window: Point) -> Point {
  point(in_window.x - 0.5, 1.0 - floor_share - in_window.y) * @size()
}

// Its height is negative, since the room's y runs up and a picture's runs down.
pub fn Camera.view(self) -> Camera2d {
  Camera2d { top_left: @to_room(point(0, 0)).to_f32(), size: @size().to_f32() * vec2(1, -1) }
}
