// The pegs and the pulleys.
import gpu
import graphics as g
import shading as s { Rgba, Vec2, smoothstep, vec2 }
import ../pegs { Peg }
import ./lighting { brass, coverage, paint, polished, steel }

// `blur` runs from 0 to 1 as a pulley spins too fast for its spokes to be seen.
data Wheel { at: Vec2, radius: F32, is_pulley: Bool, angle: F32, blur: F32, opacity: F32 }

fn Wheel.of(peg: Peg) -> Wheel {
  Wheel {
    at: peg.at.to_f32(),
    radius: F32(peg.kind.radius * (0.6 + peg.out * 0.4)),
    is_pulley: peg.kind == :pulley,
    angle: F32(peg.angle),
    blur: smoothstep(30, 160, F32(peg.spin.abs())),
    opacity: F32(0.22 + peg.out * 0.78),
  }
}

pub fn draw(edit pass: g.RenderPass, pegs: [Peg], pixel_size: F32) {
  if pegs.is_empty() { return }
  pass.draw_quads(
    gpu.Buffer.of(pegs.map(Wheel.of)),
    :premultiplied,
    wheel => s.Quad.square(wheel.at, wheel.radius + pixel_size),
    (pixel, wheel) => {
      offset = (pixel.position_2d() - wheel.at) / wheel.radius
      edge = pixel_size / wheel.radius
      (if wheel.is_pulley { wheel.pulley(offset, edge) } else { peg(offset, edge) }) * wheel.opacity
    },
  )
}

// `offset` and `edge` are in radii, here and below.
fn peg(offset: Vec2, edge: F32) -> Rgba {
  collar = polished(steel, offset).opaque() * coverage(offset.length() - 1, edge)
  paint(collar, polished(brass, offset / 0.76), coverage(offset.length() - 0.74, edge))
}

fn Wheel.pulley(self, offset: Vec2, edge: F32) -> Rgba {
  distance = offset.length()
  outward = offset.normalize_or_zero()

  // The five spokes curve, so the eye can tell which way they turn.
  around =
    s.modulo((offset.y.atan2(offset.x + 1e-6) - @angle + distance * 0.7) * 5, 6.2832) - 3.1416
  across_spoke = around / 5 * distance / 0.075
  spoke = s.mix(coverage((s.abs(across_spoke) - 1) * 0.075, edge), 0.25, @blur)
  spokes =
    polished(brass * 0.7, outward.perpendicular() * (s.clamp(across_spoke, -1, 1) * (1 - @blur)))
  var color = spokes.opaque() * (spoke * s.step(distance, 0.9))

  across_rim = (distance - 0.88) / 0.12
  color = paint(
    color,
    polished(brass, outward * across_rim),
    coverage((s.abs(across_rim) - 1) * 0.12, edge),
  )
  paint(color, polished(steel * 1.3, offset / 0.22), coverage(distance - 0.22, edge))
}
