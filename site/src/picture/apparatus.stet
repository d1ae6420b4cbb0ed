// The jar, and the stand that holds it.
import gpu
import graphics as g
import shading as s { Rgba, Vec2, abs, smoothstep, vec2 }
import ../jar { Pose }
import ./lighting { brass, coverage, outside_box, paint, polished, steel }

const stand_x = F32(jar.stand_x)
const stand_height = F32(jar.highest + 4.0)
const half_width = F32(jar.half_width)
const depth = F32(jar.depth)
const glass = F32(jar.glass)

const glass_color: s.Rgb = s.rgb(0.5, 0.8, 0.95)

// A pole on a heavy foot, with an arm that slides along it and holds the jar from below.
pub fn draw_stand(edit pass: g.RenderPass, pose: Pose, pixel_size: F32) {
  pivot = pose.origin.to_f32() - pose.up.to_f32() * 2.6
  area = s.Quad.rectangle(vec2(stand_x + 16, stand_height / 2), vec2(70, stand_height + 8), 0)
  pass.draw_quads(
    gpu.Buffer.of([area]),
    :premultiplied,
    quad => quad,
    (pixel, _) => arm(
      pole(pixel.position_2d(), pixel_size),
      pixel.position_2d(),
      pivot,
      pixel_size,
    ),
  )
}

fn pole(at: Vec2, pixel_size: F32) -> Rgba {
  x = at.x - stand_x
  rod = outside_box(vec2(x, at.y - stand_height / 2), vec2(1.2, stand_height / 2), 1.1)
  notch = coverage(abs(s.modulo(at.y + 5, 10) - 5) - 0.15, pixel_size)
  color = polished(steel * (0.7 - notch * 0.55), vec2(x / 1.2, 0.2))
  foot = outside_box(vec2(x - 3, at.y), vec2(17, 3), 2.2)
  paint(
    color.opaque() * coverage(rod, pixel_size),
    polished(steel * 0.3, vec2((x - 3) / 40, at.y / 3.2)),
    coverage(max(foot, -at.y), pixel_size),
  )
}

fn arm(under: Rgba, at: Vec2, pivot: Vec2, pixel_size: F32) -> Rgba {
  from_clamp = at - vec2(stand_x, pivot.y)
  reach = (pivot.x - stand_x) / 2
  bar = outside_box(from_clamp - vec2(reach, 0), vec2(reach, 0.9), 0.5)
  clamp = outside_box(from_clamp, vec2(2.6, 3.8), 1)
  knob = (at - pivot).length() - 2.3
  var color =
    paint(under, polished(steel * 0.7, vec2(0, from_clamp.y / 0.9)), coverage(bar, pixel_size))
  color = paint(color, polished(brass, from_clamp / vec2(3, 9)), coverage(clamp, pixel_size))
  paint(color, polished(brass, (at - pivot) / 2.3), coverage(knob, pixel_size))
}

// The glass is drawn over the beads that are in it.
pub fn draw_jar(edit pass: g.RenderPass, pose: Pose, pixel_size: F32) {
  (origin, up, right) = (pose.origin.to_f32(), pose.up.to_f32(), pose.right().to_f32())
  area = s.Quad {
    center: origin + up * (depth / 2),
    across: right * (half_width + 4),
    down: up * (depth / 2 + 4),
  }

  pass.draw_quads(
    gpu.Buffer.of([area]),
    :premultiplied,
    quad => quad,
    (pixel, _) => {
      offset = pixel.position_2d() - origin
      jar_color(vec2(offset.dot(right), offset.dot(up)), pixel_size)
    },
  )
}

fn jar_color(at: Vec2, pixel_size: F32) -> Rgba {
  outline = outside_box(at - vec2(0, depth - glass), vec2(half_width, depth), 2)
  below_rim = coverage(at.y - depth, pixel_size)
  lip = vec2(abs(at.x) - half_width, at.y - depth).length() - F32(jar.lip)
  wall = min(max(abs(outline) - glass, at.y - depth), lip)

  // Glass shows mostly at its edges, and where it reflects the lamp.
  across = at.x / half_width
  streaks =
    smoothstep(0.09, 0.05, abs(across + 0.68)) + smoothstep(0.03, 0.01, abs(across + 0.5)) * 0.6
  sheen = 0.012 + across.powi(8) * 0.07 + streaks * smoothstep(0, depth, at.y) * 0.1
  rim = coverage(abs(at.y - depth + 0.2) - 0.2, pixel_size) * 0.16
  edges = coverage(wall, pixel_size) * (0.13 + smoothstep(-0.55, 0, wall) * 0.5)
  amount = max((sheen + rim) * below_rim * coverage(outline, pixel_size), edges)
  (glass_color * amount).with_alpha(amount * 0.8)
}
