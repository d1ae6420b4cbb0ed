// The outline of the pour that's being compared. It's in faint gray dashes, with no beads, shadow
// or reflection, so that it can't be taken for the chain.
import gpu
import graphics as g
import shading as s { Rgb, Vec2 }
import ../dot
import ../jar { Jar }
import ../pour { Outline }
import ../units { Point, point }
import ./lighting { coverage }

const chalk: Rgb = s.rgb(0.2, 0.24, 0.29)

// One link's length of a dash.
data Stroke { from: Vec2, to: Vec2 }

// Along a path whose places are about a link apart, two links are drawn and the next two aren't.
fn dashed(path: [Point]) -> List<Stroke> {
  var strokes = List<Stroke>()
  for k in 1..path.size {
    if k % 4 is 1 | 2 {
      strokes.push(Stroke { from: path[k - 1].to_f32(), to: path[k].to_f32() })
    }
  }

  strokes
}

fn strokes_of(outline: Outline) -> List<Stroke> {
  pose = Jar.new(outline.jar).pose()
  var strokes = dashed(outline.strand.map(dot.place))
  for side in [-jar.half_width, jar.half_width] {
    corner = point(side, -jar.glass)
    wall = List.filled_by(27, k => corner.mix(point(side, jar.depth), F64(k) / 26.0))
    half_of_bottom = List.filled_by(20, k => corner.mix(point(0, -jar.glass), F64(k) / 19.0))
    for path in [wall, half_of_bottom] { strokes.append(dashed(path.map(at => pose.to_room(at)))) }
  }

  strokes
}

pub fn draw(edit pass: g.RenderPass, outline: Outline, pixel_size: F32) {
  pass.draw_quads(
    gpu.Buffer.of(strokes_of(outline)),
    :max,
    stroke => s.Quad.square(stroke.from.mix(stroke.to, 0.5), 1.5 + pixel_size),
    (pixel, stroke) => {
      off = lighting.from_line(pixel.position_2d(), stroke.from, stroke.to)
      (chalk * coverage(off - max(0.16, pixel_size * 0.6), pixel_size)).opaque()
    },
  )
}
