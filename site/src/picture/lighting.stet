// What all the shaders share: the lamp, the edges of shapes, and the look of metal. Shaders work in
// the room's own units, with y running up.
import shading { Rgb, Rgba, Vec2, Vec3, saturate, smoothstep, sqrt, vec2, vec3 }

// The lamp is above the viewer's left shoulder.
const toward_lamp: Vec3 = vec3(-0.42, 0.62, 0.66)

pub const brass: Rgb = shading.rgb(0.85, 0.52, 0.17)
pub const steel: Rgb = shading.rgb(0.36, 0.42, 0.5)

// How much of a pixel a shape covers, given how far outside the shape the pixel's center is.
pub fn coverage(outside: F32, pixel_size: F32) -> F32 { saturate(0.5 - outside / pixel_size) }

// How far a place is outside a box with round corners, whose center is at the origin.
pub fn outside_box(at: Vec2, half_size: Vec2, rounding: F32) -> F32 {
  corner = at.abs() - half_size + vec2(rounding, rounding)
  corner.max(Vec2.zero()).length() + min(max(corner.x, corner.y), 0) - rounding
}

// How far a place is from the line between two others.
pub fn from_line(at: Vec2, from: Vec2, to: Vec2) -> F32 {
  along = saturate((at - from).dot(to - from) / max((to - from).length_squared(), 1e-6))
  (at - from.mix(to, along)).length()
}

// A polished ball or rod. `offset` is 0 where it faces the viewer, and has length 1 at its edge.
pub fn polished(color: Rgb, offset: Vec2) -> Rgb {
  normal = Vec3.of(offset, sqrt(saturate(1 - offset.length_squared())))
  facing = saturate(normal.dot(toward_lamp))
  glint = smoothstep(0.9, 0.99, facing)
  bounce = smoothstep(0.3, 1, -offset.y) * 0.22
  color * (0.24 + facing * facing * 1.15 + bounce) + (color + shading.gray(0.55)) * (glint * 0.7)
}

// Paints a color over a premultiplied one.
pub fn paint(under: Rgba, color: Rgb, alpha: F32) -> Rgba { under.mix(color.opaque(), alpha) }
