// Rings of light that show the hand, a flick, and the end of the chain that's waiting to be taken.
import gpu
import graphics as g
import shading as s { Rgb, Vec2 }
import ../flick
import ../world { World }
import ./lighting { coverage }

const gold: Rgb = s.rgb(1.0, 0.72, 0.3)

data Ring { at: Vec2, radius: F32, color: Rgb }

fn rings(world: World) -> List<Ring> {
  var shown = List<Ring>()
  if world.hand.job is not :open {
    shown.push(Ring { at: world.hand.at.to_f32(), radius: 2.4, color: gold })
  } else if world.flick is some(touch) {
    spread = F32(touch.age / flick.lasts_seconds)
    shown.push(Ring { at: touch.at.to_f32(), radius: 2 + spread * 6, color: gold * (1 - spread) })
  }

  if world.glowing_end() is some(end) {
    ripple = F32((world.time * 0.7).floor_mod(1.0))
    shown.extend([
      Ring { at: end.to_f32(), radius: 1.6, color: s.white },
      Ring { at: end.to_f32(), radius: 1.6 + ripple * 5, color: gold * (1 - ripple).powi(2) },
    ])
  }

  shown
}

pub fn draw(edit pass: g.RenderPass, world: World, pixel_size: F32) {
  pass.draw_quads(
    gpu.Buffer.of(rings(world)),
    :add,
    ring => s.Quad.square(ring.at, ring.radius + 3),
    (pixel, ring) => {
      off = s.abs((pixel.position_2d() - ring.at).length() - ring.radius)
      ring.color.with_alpha(coverage(off - 0.16, pixel_size) + s.smoothstep(2.5, 0, off) * 0.05)
    },
  )
}
