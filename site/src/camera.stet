// The part of the room that the window shows.
import shading { Camera2d, vec2 }
import ./jar
import ./units { Point, point }

// A reach is how far something goes from the middle of the floor, to either side and upward.
pub const least_reach: Point = point(88, 142)
const most_reach: Point = point(units.room_half_width + 0.5, units.room_height + 10.0)
pub const margin: Point = point(2, 9)

// The stand, with its clamp and a little to spare, is below this place and to its right.
const stand_corner: Point = point(jar.stand_x - 4.0, jar.highest + 6.0)

// The middle of the room is this share of the way across the window.
const middle = 0.5

// In a square or wider window, this share is floor, which suits one row of controls. They take more
// rows in a narrower one, so the share grows at this rate, to 0.22 in the shape of an upright
// phone.
const wide_floor_share = 0.13
const floor_share_growth = 0.18
const phone_aspect = 0.5

// Controls that need more than this share cover the floor's edge, or there'd be next to no room.
const most_floor_share = 0.7

// In a tiny window no view clears the counts, so it draws back for them to at most this many links.
const most_height_for_counts = 600.0

// Where the page's words and controls lie on the picture, in points of the window. The controls are
// all below `controls_top`, and the others are the bottom right corners of the heading's parts.
pub data Overlays {
  controls_top: F64 = 1.0,
  hint: Point = point(0, 0),
  counts: Point = point(0, 0),
  figures: Point = point(0, 0),
}

// `aspect` is the window's width over its height. The view has at least this `reach`, which is
// drawn toward `wanted`. `subject` is what the magnifying glass looks at.
pub data Camera {
  aspect: F64 = 1.6,
  overlays: Overlays = Overlays {},
  reach: Point = least_reach,
  wanted: Point = least_reach,
  subject: Point? = none,
}

pub fn Camera.follow(edit self, at: Point, seconds: F64) {
  @subject = (@subject else at).mix(at, min(seconds * 7.0, 1.0))
}

// Draws back soon to make room for things with this reach, and is slow to come in again.
pub fn Camera.frame(edit self, reach: Point, seconds: F64) {
  needed = reach + margin
  sinking = (@wanted - needed).map(spare => 0.5 + max(spare, 0.0) * 0.12)
  @wanted = (@wanted - sinking * seconds).max(needed).max(least_reach).min(most_reach)
  @reach = @reach.mix(@wanted, min(seconds * 1.6, 1.0))
}

// This share of the window is below the floor's edge. It's the usual one, or more if the controls
// need that.
fn Camera.floor_share(self) -> F64 {
  narrowness = (1.0 - @aspect).clamp(0.0, 1.0 - phone_aspect)
  usual = wide_floor_share + narrowness * floor_share_growth
  (1.0 - @overlays.controls_top).clamp(usual, most_floor_share)
}

fn Camera.size(self) -> Point {
  height = max(@reach.y / (1.0 - @floor_share()), @reach.x * 2.0 / @aspect)
  point(@aspect, 1) * max(height, @height_to_clear_counts())
}

// A view that shows this many links from top to bottom has the stand beside the counts, or below
// them. Each `link_` is the share of the window's height that one link would then take.
fn Camera.height_to_clear_counts(self) -> F64 {
  link_if_beside = (@overlays.counts.x - middle) * @aspect / stand_corner.x
  link_if_below = (1.0 - @floor_share() - @overlays.counts.y) / stand_corner.y
  1.0 / max(max(link_if_beside, link_if_below), 1.0 / most_height_for_counts)
}

// The place in the room for a point of the window, which runs from (0, 0) at its top left to (1,
// 1).
pub fn Camera.to_room(self, in_window: Point) -> Point {
  point(in_window.x - middle, 1.0 - @floor_share() - in_window.y) * @size()
}

pub fn Camera.from_room(self, at: Point) -> Point {
  share = at / @size()
  point(share.x + middle, 1.0 - @floor_share() - share.y)
}

// Its height is negative, since the room's y runs up and a picture's runs down.
pub fn Camera.view(self) -> Camera2d {
  Camera2d { top_left: @to_room(point(0, 0)).to_f32(), size: @size().to_f32() * vec2(1, -1) }
}
