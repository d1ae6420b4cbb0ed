// The part of the room that the window shows.
import shading { Camera2d, vec2 }
import ./jar
import ./units { Point, point }

// A reach is how far something goes from the middle of the floor, to either side and upward.
pub const least_reach: Point = point(88, 142)
const most_reach: Point = point(units.room_half_width + 0.5, units.room_height + 10.0)
pub const margin: Point = point(2, 9)

// The stand, with its clamp and a little to spare, is below this place and to its right.
const stand_corner: Point = point(jar.stand_x - 4.0, jar.highest + 6.0)

// Where the page's words and controls lie on the picture, in points of the window. The controls are
// all below `controls_top`, and the others are the bottom right corners of the heading's parts.
pub data Overlays {
  controls_top: F64 = 1.0,
  hint: Point = point(0, 0),
  counts: Point = point(0, 0),
  figures: Point = point(0, 0),
}

// `aspect` is the window's width over its height. The view has at least this `reach`, which is
// drawn toward `wanted`. `subject` is what the magnifying glass looks at.
pub data Camera {
  aspect: F64 = 1.6,
  overlays: Overlays = Overlays {},
  reach: Point = least_reach,
  wanted: Point = least_reach,
  subject: Point? = none,
}

pub fn Camera.follow(edit self, at: Point, seconds: F64) {
  @subject = (@subject else at).mix(at, min(seconds * 7.0, 1.0))
}

// Draws back soon to make room for things with this reach, and is slow to come in again.
pub fn Camera.frame(edit self, reach: Point, seconds: F64) {
  needed = reach + margin
  sinking = (@wanted - needed).map(spare => 0.5 + max(spare, 0.0) * 0.12)
  @wanted = (@wanted - sinking * seconds).max(needed).max(least_reach).min(most_reach)
  @reach = @reach.mix(@wanted, min(seconds * 1.6, 1.0))
}

// This share of the window is below the floor's edge. That's enough for the controls, unless they'd
// leave next to no room.
fn Camera.floor_share(self) -> F64 {
  usual = 0.13 + (1.0 - @aspect).clamp(0.0, 0.5) * 0.18
  (1.0 - @overlays.controls_top).clamp(usual, 0.7)
}

fn Camera.size(self) -> Point {
  height = max(@reach.y / (1.0 - @floor_share()), @reach.x * 2.0 / @aspect)
  point(@aspect, 1) * max(height, @height_to_clear_counts())
}

// A view that shows this many links from top to bottom has the stand beside the counts, or below
// them. In a window that's too small for either, it's no good drawing back for ever.
fn Camera.height_to_clear_counts(self) -> F64 {
  link_if_beside = (@overlays.counts.x - 0.5) * @aspect / stand_corner.x
  link_if_below = (1.0 - @floor_share() - @overlays.counts.y) / stand_corner.y
  1.0 / max(max(link_if_beside, link_if_below), 1.0 / 600.0)
}

// The place in the room for a point of the window, which runs from (0, 0) at its top left to (1,
// 1).
pub fn Camera.to_room(self, in_window: Point) -> Point {
  point(in_window.x - 0.5, 1.0 - @floor_share() - in_window.y) * @size()
}

pub fn Camera.from_room(self, at: Point) -> Point {
  share = at / @size()
  point(share.x + 0.5, 1.0 - @floor_share() - share.y)
}

// Its height is negative, since the room's y runs up and a picture's runs down.
pub fn Camera.view(self) -> Camera2d {
  Camera2d { top_left: @to_room(point(0, 0)).to_f32(), size: @size().to_f32() * vec2(1, -1) }
}
