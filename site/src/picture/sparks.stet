// A spark flies up from the coil for each kick that it gives.
import gpu
import graphics as g
import shading as s { Vec2 }
import ../world { Spark, spark_seconds }
import ./lighting

data Streak { from: Vec2, to: Vec2, radius: F32, brightness: F32 }

// A spark goes the way of its push, scattered a little, and farther for a harder one.
fn Streak.of(spark: Spark) -> Streak {
  life = F32(spark.age / spark_seconds)
  (at, push) = (spark.kick.at.to_f32(), spark.kick.push.to_f32())
  scatter = s.direction((s.random(spark.bead) - 0.5) * 2.0)
  path = push.rotate(scatter) * (0.05 + s.random(spark.bead +% 7) * 0.11)
  Streak {
    from: at + path * (life * life),
    to: at + path * (life * (2 - life)),
    radius: 0.13,
    brightness: (1 - life).powi(2) * 1.6,
  }
}

// The flash at the place where the section pressed on the coil.
fn Streak.flash(spark: Spark) -> Streak {
  at = spark.kick.at.to_f32()
  strength = F32(spark.kick.push.length()) / 45
  brightness = strength * s.exp(F32(spark.age) * -18) * 0.07
  Streak { from: at, to: at + s.vec2(0, 0.01), radius: 3, brightness }
}

pub fn draw(edit pass: g.RenderPass, sparks: [Spark], pixel_size: F32) {
  if sparks.is_empty() { return }
  pass.draw_quads(
    gpu.Buffer.of(sparks.map(Streak.flash) + sparks.map(Streak.of)),
    :sum,
    streak => s.Quad.stroke(streak.from, streak.to + s.vec2(0.001, 0), streak.radius + pixel_size),
    (pixel, streak) => {
      distance = lighting.from_line(pixel.position_2d(), streak.from, streak.to)
      glow = s.smoothstep(streak.radius + pixel_size * 0.5, 0, distance).powi(2)
      (s.rgb(1, 0.66, 0.25) * (glow * streak.brightness)).with_alpha(0)
    },
  )
}
