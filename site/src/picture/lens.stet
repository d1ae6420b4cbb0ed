// A magnifying glass, which shows the place where the chain leaves its pile.
import shading { Camera2d, Rgb, Vec2, abs, smoothstep, vec2 }
import ../camera { Camera }
import ../jar
import ../units { Point, point }
import ./lighting { brass, coverage, polished }

// This many links fit across the glass.
const field: F32 = 19

// The left side of the stand's pole, with a little to spare. Only this comes from the stand. The
// numbers below are a matter of looks, and are in links unless they're shares.
const stand_left = jar.stand_x - 1.5

// The radius is a share of the height that's in view above the floor, up to a limit.
const radius_share = 0.16
const largest_radius = 25.0

// On the left, its center is at this share of that height, unless the heading pushes it down.
const left_height_share = 0.36

// On the right, its center goes no higher than this, so that it stays near the chain in a tall
// window.
const highest_center = 172.0

// It keeps this far from each side of the gap on the left, from the window's edges on the right,
// from the floor, and from words.
const gap_clearance = 3.0
const corner_clearance = 5.0
const floor_clearance = 4.0
const words_clearance = 2.0

// `center` and `radius` say where it hangs in the room, and `subject` is what it looks at.
pub data Lens { center: Vec2, radius: F32, subject: Vec2 }

// It hangs left of the stand if there's room under the heading, and otherwise high on the right.
pub fn Lens.new(shown: Camera, subject: Vec2) -> Lens {
  top_right = shown.to_room(point(1, 0))
  radius = min(top_right.y * radius_share, largest_radius)
  center = left_of_stand(shown, top_right, radius) else high_on_right(shown, top_right, radius)
  Lens { center: center.to_f32(), radius: F32(radius), subject }
}

// Midway between the window's left edge and the stand, if it fits there.
fn left_of_stand(shown: Camera, top_right: Point, radius: F64) -> Point? {
  if top_right.x <= -stand_left + gap_clearance * 2.0 + radius * 2.0 { return none }
  midway = point((-top_right.x + stand_left) / 2.0, top_right.y * left_height_share)
  center = hung_under(shown.to_room(shown.overlays.figures), midway, radius)
  if center.y < radius + floor_clearance { none } else { center }
}

fn high_on_right(shown: Camera, top_right: Point, radius: F64) -> Point {
  var center = top_right.map(edge => edge - radius - corner_clearance)
  center.y = min(center.y, highest_center)
  for corner in [shown.overlays.hint, shown.overlays.counts] {
    center = hung_under(shown.to_room(corner), center, radius)
  }

  center
}

// Lowers the glass as far as it takes to clear words that end at this corner.
fn hung_under(corner: Point, center: Point, radius: F64) -> Point {
  reach = radius + words_clearance
  if center.x - reach > corner.x {
    center
  } else {
    point(center.x, min(center.y, corner.y - reach))
  }
}

pub fn Lens.view(self) -> Camera2d {
  Camera2d { top_left: @subject + vec2(-field, field) / 2, size: vec2(field, -field) }
}

// The point of the close view that shows at a place in the room. The glass bulges a little.
pub fn Lens.uv(self, at: Vec2) -> Vec2 {
  offset = (at - @center) / @radius
  offset * vec2(0.5, -0.5) * (0.86 + offset.length_squared() * 0.14) + vec2(0.5, 0.5)
}

// Lays the glass and its frame over the color that's `behind`. `seen` is what shows through it.
pub fn Lens.over(self, behind: Rgb, seen: Rgb, at: Vec2, pixel_size: F32) -> Rgb {
  offset = at - @center
  outside = offset.length() - @radius
  shadow = smoothstep(3, -3, (offset - vec2(2, -2.6)).length() - @radius)
  gleam = smoothstep(1.05, 1.4, (offset / @radius - vec2(0.25, -0.3)).length()) * 0.03
  glass = seen * (0.45 + smoothstep(0, -7, outside) * 0.55) + shading.gray(gleam)
  frame = polished(brass * 0.7, offset.normalize_or_zero() * shading.clamp(outside / 0.7, -1, 1))
  (behind * (1 - shadow * 0.6))
    .mix(glass, coverage(outside, pixel_size))
    .mix(frame, coverage(abs(outside) - 0.7, pixel_size))
}
