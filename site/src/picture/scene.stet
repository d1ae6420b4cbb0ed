// Puts the picture together. The things in the room are drawn on a clear layer, which then also
// gives their shadows on the wall and their reflections in the floor.
import browser
import gpu
import graphics as g
import shading as s { Camera2d, Rgb, Vec2, vec2 }
import ../camera { Camera }
import ../pour { Outline }
import ../world { World }
import ./afterglow
import ./apparatus
import ./beads
import ./dashes
import ./lens { Lens }
import ./marks
import ./room
import ./sparks
import ./wheels

const blur_samples = 24

// Turning by this much each time spreads samples evenly around a point.
const golden_angle: F32 = 2.4

const shadow_offset: Vec2 = vec2(2.6, -3.2)

pub fn draw(
  world: World,
  shown: Camera,
  compared: read Outline?,
  colors: [Rgb],
  seconds: F64,
  canvas: HTMLCanvasElement,
) {
  var frame = g.Frame.new(canvas)
  camera = shown.view()
  pixel_size = camera.size.x / F32(frame.width)
  all_beads = beads.list(world.chain, world.jar.pose(), colors)
  flying = all_beads[all_beads.size - world.chain.flying.size..]
  veil = afterglow.draw(edit frame, flying, camera, seconds)
  chain = gpu.Buffer.of(all_beads)
  things = frame.render_to_texture(frame.width, frame.height, s.transparent, (edit pass) => {
    draw_things(edit pass, world, chain, camera, pixel_size)
  })

  haze = blurred(edit frame, things, camera)
  lens = Lens.new(shown, (world.camera.subject else world.jar.pose().origin).to_f32() + vec2(0, 2))
  across = (lens.radius * 2.4 / pixel_size).to_int_clamped(1, 2048)
  close_up = frame.render_to_texture(across, across, room.lit_wall.opaque() * 0.6, (edit pass) => {
    draw_things(edit pass, world, chain, lens.view(), lens.view().size.x / F32(across))
  })

  frame.render_to_screen(s.black, (edit pass) => {
    pass.camera = camera
    pass.fill(pixel => {
      (at, sharp) = (pixel.position_2d(), things.sample(pixel.uv))
      behind = backdrop(at, camera, things, haze, pixel_size) + veil.sample(pixel.uv).rgb() * 0.17
      framed = lens.over(behind, close_up.sample(lens.uv(at)).rgb(), at, pixel_size)
      framed * (1 - sharp.a) + sharp.rgb() + haze.sample(pixel.uv).rgb() * 0.2
    })

    if compared is some(outline) { dashes.draw(edit pass, outline, pixel_size) }
    marks.draw(edit pass, world, pixel_size)
  })
}

fn draw_things(
  edit pass: g.RenderPass,
  world: World,
  chain: gpu.Buffer<beads.Bead>,
  camera: Camera2d,
  pixel_size: F32,
) {
  pass.camera = camera
  apparatus.draw_stand(edit pass, world.jar.pose(), pixel_size)
  wheels.draw(edit pass, world.pegs, pixel_size)
  beads.draw(edit pass, chain, pixel_size)
  apparatus.draw_jar(edit pass, world.jar.pose(), pixel_size)
  sparks.draw(edit pass, world.sparks, pixel_size)
}

fn blurred(edit frame: g.Frame, things: g.Texture, camera: Camera2d) -> g.Texture {
  (width, height) = (max(frame.width / 3, 1), max(frame.height / 3, 1))
  frame.render_to_texture(width, height, s.transparent, (edit pass) => {
    pass.fill_with_alpha(:replace, pixel => {
      var sum = s.transparent
      for k in 0..blur_samples {
        offset = s.direction(F32(k) * golden_angle) * (F32(k) / F32(blur_samples) * 2.4)
        sum += things.sample(pixel.uv + offset / camera.size)
      }

      sum / F32(blur_samples)
    })
  })
}

fn backdrop(
  at: Vec2,
  camera: Camera2d,
  things: g.Texture,
  haze: g.Texture,
  pixel_size: F32,
) -> Rgb {
  if at.y > 0 {
    shadow = haze.sample((at - shadow_offset - camera.top_left) / camera.size).a
    return room.wall(at, pixel_size) * (1 - s.saturate(shadow * 1.6) * 0.7)
  }

  // A reflection gets fainter and less sharp as it gets farther from the floor's edge.
  mirrored = (vec2(at.x, -at.y) - camera.top_left) / camera.size
  reflection = things.sample(mirrored).mix(haze.sample(mirrored), s.smoothstep(1, -7, at.y))
  room.floor(at) + reflection.rgb() * (0.3 * s.exp(at.y / 8))
}
