// The flying chain leaves a veil of its own colors where it has been, as in a long exposure. It
// shows how the arch has swayed, and how still a wiggle hangs.
import gpu
import graphics as g
import shading as s { Camera2d }
import ./beads { Bead }
import ./lighting

const fading_seconds = 1.5
const radius: F32 = 0.8
const cool: s.Rgb = s.rgb(0.16, 0.3, 1.2)

// `seconds` is how long it has been since the last frame, in the world's own time.
pub fn draw(edit frame: g.Frame, flying: [Bead], camera: Camera2d, seconds: F64) -> g.Texture {
  kept = F32((-seconds / fading_seconds).exp())
  (width, height) = (max(frame.width / 2, 1), max(frame.height / 2, 1))
  frame.render_to_persistent_texture(0, width, height, (edit pass, before) => {
    pass.camera = camera
    pass.fill(pixel => {
      // Warm colors would fade to mud on the blue wall, so they cool as they fade.
      old_color = pixel.sample(before, pixel.uv).rgb()
      old_color.mix(cool * max(old_color.r, max(old_color.g, old_color.b)), 1 - kept.powi(2)) * kept
    })

    if not flying.is_empty() {
      pass.draw_quads(
        gpu.Buffer.of(flying),
        :max,
        bead => s.Quad.square(bead.at, radius + 1),
        (pixel, bead) => {
          distance = lighting.from_line(pixel.position_2d(), bead.at, bead.at + bead.link)
          (bead.color * bead.color * s.smoothstep(radius, radius * 0.3, distance)).opaque()
        },
      )
    }
  })
}
