// The pegboard wall and the polished floor.
import shading { Rgb, Vec2, exp, modulo, noise, rgb, smoothstep, vec2 }
import ./lighting { coverage }

const unlit_wall: Rgb = rgb(0.003, 0.004, 0.012)
pub const lit_wall: Rgb = rgb(0.014, 0.034, 0.066)
const hole_spacing: F32 = 10

// The lamp throws a pool of light on the wall behind the arch.
fn pool_of_light(at: Vec2) -> F32 {
  exp(-((at - vec2(-4, 78)) / vec2(110, 100)).length_squared())
}

pub fn wall(at: Vec2, pixel_size: F32) -> Rgb {
  from_hole = at.map(x => modulo(x + hole_spacing / 2, hole_spacing) - hole_spacing / 2)
  hole = coverage(from_hole.length() - 0.42, pixel_size)
  lit_edge = coverage((from_hole - vec2(0.1, -0.16)).length() - 0.5, pixel_size)
  grain = noise(at * vec2(0.05, 0.02)) * 0.14 + noise(at * 1.7) * 0.06
  unlit_wall.mix(lit_wall, pool_of_light(at)) * (0.9 + grain + lit_edge * 0.4 - hole * 0.95)
    * (0.55 + 0.45 * smoothstep(0, 14, at.y))
}

pub fn floor(at: Vec2) -> Rgb {
  edge = smoothstep(-0.9, 0, at.y)
  rgb(0.003, 0.004, 0.008)
    + lit_wall * (pool_of_light(vec2(at.x, 60)) * (exp(at.y / 9) * 0.4 + edge))
}
