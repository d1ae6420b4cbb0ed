// A magnifying glass, which shows the place where the chain leaves its pile.
import shading { Camera2d, Rgb, Vec2, abs, smoothstep, vec2 }
import ./lighting { brass, coverage, polished }

// This many links fit across the glass.
const field: F32 = 19

// `center` and `radius` say where it hangs in the room, and `subject` is what it looks at.
pub data Lens { center: Vec2, radius: F32, subject: Vec2 }

// It hangs left of the stand if there's room, and otherwise high on the right.
pub fn Lens.new(view: Camera2d, subject: Vec2) -> Lens {
  (half_width, top) = (view.size.x / 2, view.top_left.y)
  radius = min(top * 0.16, 25)
  center = if half_width > 78 + radius * 2 {
    vec2((-half_width - 72) / 2, top * 0.36)
  } else {
    vec2(half_width - radius - 5, min(top - radius - 5, 172))
  }

  Lens { center, radius, subject }
}

pub fn Lens.view(self) -> Camera2d {
  Camera2d { top_left: @subject + vec2(-field, field) / 2, size: vec2(field, -field) }
}

// The point of the close view that shows at a place in the room. The glass bulges a little.
pub fn Lens.uv(self, at: Vec2) -> Vec2 {
  offset = (at - @center) / @radius
  offset * vec2(0.5, -0.5) * (0.86 + offset.length_squared() * 0.14) + vec2(0.5, 0.5)
}

// Lays the glass and its frame over the color that's `behind`. `seen` is what shows through it.
pub fn Lens.over(self, behind: Rgb, seen: Rgb, at: Vec2, pixel_size: F32) -> Rgb {
  offset = at - @center
  outside = offset.length() - @radius
  shadow = smoothstep(3, -3, (offset - vec2(2, -2.6)).length() - @radius)
  gleam = smoothstep(1.05, 1.4, (offset / @radius - vec2(0.25, -0.3)).length()) * 0.03
  glass = seen * (0.45 + smoothstep(0, -7, outside) * 0.55) + shading.gray(gleam)
  frame = polished(brass * 0.7, offset.normalize_or_zero() * shading.clamp(outside / 0.7, -1, 1))
  (behind * (1 - shadow * 0.6))
    .mix(glass, coverage(outside, pixel_size))
    .mix(frame, coverage(abs(outside) - 0.7, pixel_size))
}
