// The beads, and the little rods that join them.
import gpu
import graphics as g
import shading as s { Rgb, Vec2 }
import ../chain { Chain }
import ../jar { Pose }
import ../ledger { bead_count }
import ../units
import ./lighting { coverage, paint, polished }

const radius = F32(units.bead_radius)

// `link` reaches to the bead that's drawn next.
pub data Bead { at: Vec2, link: Vec2, color: Rgb }

// Each pile is listed from the bottom up, so that later folds cover earlier ones. The beads in
// flight come last.
pub fn list(chain: Chain, jar_pose: Pose, colors: [Rgb]) -> List<Bead> {
  // Each bead is drawn once, at its own place and in its own color.
  claim result.size == bead_count
  claim every k, bead in result {
    number = if k < chain.ledger.in_jar { bead_count - 1 - k } else { k - chain.ledger.in_jar }
    identical(bead.at, chain.places(jar_pose)[number].to_f32())
      and identical(some(bead.color), colors.get(number))
  }

  places = chain.places(jar_pose).map(at => at.to_f32())
  var beads = List<Bead>()
  for level in 0..chain.ledger.in_jar {
    number = ledger.bead_in_pile(:jar, level)
    beads.push(joined(places[number], places.get(number - 1), colors[number]))
  }

  for number in 0..bead_count - chain.ledger.in_jar {
    beads.push(joined(places[number], places.get(number + 1), colors[number]))
  }

  beads
}

fn joined(at: Vec2, next: Vec2?, color: Rgb) -> Bead {
  Bead { at, link: (next else at) - at, color }
}

pub fn draw(edit pass: g.RenderPass, beads: gpu.Buffer<Bead>, pixel_size: F32) {
  pass.draw_quads(
    beads,
    :premultiplied,
    bead => s.Quad.square(bead.at, 0.8 + pixel_size),
    (pixel, bead) => bead.color_at(pixel.position_2d() - bead.at, pixel_size),
  )
}

fn Bead.color_at(self, offset: Vec2, pixel_size: F32) -> s.Rgba {
  rod = coverage(lighting.from_line(offset, Vec2.zero(), @link * 0.6) - 0.08, pixel_size)
  ball = coverage(offset.length() - radius, pixel_size)

  // A little shade around each bead sets it off from the ones behind it.
  shade = s.black.opaque() * (s.smoothstep(0.8, 0.4, offset.length()) * 0.3)
  paint(paint(shade, lighting.steel, rod), polished(@color, offset / radius), ball)
}
