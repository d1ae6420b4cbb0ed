// A magnifying glass, which shows the place where the chain leaves its pile.
import shading { Camera2d, Rgb, Vec2, abs, smoothstep, vec2 }
import ../camera { Camera }
import ../units { Point, point }
import ./lighting { brass, coverage, polished }

// This many links fit across the glass.
const field: F32 = 19

// `center` and `radius` say where it hangs in the room, and `subject` is what it looks at.
pub data Lens { center: Vec2, radius: F32, subject: Vec2 }

// It hangs left of the stand if there's room under the heading, and otherwise high on the right.
pub fn Lens.new(shown: Camera, subject: Vec2) -> Lens {
  top_right = shown.to_room(point(1, 0))
  (half_width, top) = (top_right.x, top_right.y)
  radius = min(top * 0.16, 25.0)
  left = point((-half_width - 72.0) / 2.0, top * 0.36)
  right = point(half_width - radius - 5.0, min(top - radius - 5.0, 172.0))
  var center = hung_under(shown.to_room(shown.overlays.figures), left, radius)
  if half_width <= 78.0 + radius * 2.0 or center.y < radius + 4.0 {
    center = right
    for corner in [shown.overlays.hint, shown.overlays.counts] {
      center = hung_under(shown.to_room(corner), center, radius)
    }
  }

  Lens { center: center.to_f32(), radius: F32(radius), subject }
}

// Lowers the glass as far as it takes to clear words that end at this corner.
fn hung_under(corner: Point, center: Point, radius: F64) -> Point {
  reach = radius + 2.0
  if center.x - reach > corner.x {
    center
  } else {
    point(center.x, min(center.y, corner.y - reach))
  }
}

pub fn Lens.view(self) -> Camera2d {
  Camera2d { top_left: @subject + vec2(-field, field) / 2, size: vec2(field, -field) }
}

// The point of the close view that shows at a place in the room. The glass bulges a little.
pub fn Lens.uv(self, at: Vec2) -> Vec2 {
  offset = (at - @center) / @radius
  offset * vec2(0.5, -0.5) * (0.86 + offset.length_squared() * 0.14) + vec2(0.5, 0.5)
}

// Lays the glass and its frame over the color that's `behind`. `seen` is what shows through it.
pub fn Lens.over(self, behind: Rgb, seen: Rgb, at: Vec2, pixel_size: F32) -> Rgb {
  offset = at - @center
  outside = offset.length() - @radius
  shadow = smoothstep(3, -3, (offset - vec2(2, -2.6)).length() - @radius)
  gleam = smoothstep(1.05, 1.4, (offset / @radius - vec2(0.25, -0.3)).length()) * 0.03
  glass = seen * (0.45 + smoothstep(0, -7, outside) * 0.55) + shading.gray(gleam)
  frame = polished(brass * 0.7, offset.normalize_or_zero() * shading.clamp(outside / 0.7, -1, 1))
  (behind * (1 - shadow * 0.6))
    .mix(glass, coverage(outside, pixel_size))
    .mix(frame, coverage(abs(outside) - 0.7, pixel_size))
}
