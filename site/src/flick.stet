// A flick of the chain, which leaves a wiggle in it. Near the top of the arch, waves run back along
// the chain almost as fast as it runs forward. So a push in one place builds up a wiggle that stays
// there, while the beads race through it.
import math { pi, tau }
import ./chain { Chain }
import ./flight { Bead, step_seconds }
import ./units { Point }

pub const lasts_seconds = 0.3
const force = 1000.0

// These are in beads.
const wavelength = 24.0
const half_length = 30

pub data Flick { at: Point, age: F64 = 0.0 }

pub fn Flick.is_over(self) -> Bool { @age >= lasts_seconds }

// The flick that a pointer gives by passing from one place to another, if it crosses the chain.
pub fn by_brushing(chain: Chain, from: Point, to: Point) -> Flick? {
  for k in 1..chain.flying.size {
    (a, b) = (chain.flying[k - 1].at, chain.flying[k].at)
    if is_between(a, b, from, to) and is_between(from, to, a, b) { return Flick { at: a } }
  }

  none
}

// Whether the line through `a` and `b` passes between two places.
fn is_between(a: Point, b: Point, one: Point, other: Point) -> Bool {
  ((b - a).cross(one - a) < 0.0) != ((b - a).cross(other - a) < 0.0)
}

// A flick on the rising side of the arch, a little below its top.
pub fn near_top(chain: Chain) -> Flick? {
  height = chain.top() - 9.0
  Flick { at: (try chain.flying.last_where(bead => bead.at.y > height)).at }
}

// Pushes the beads on each side of `middle` across the chain, in the shape of a wiggle.
pub fn Flick.push(self, edit beads: [Bead], middle: Int) {
  for k in max(middle - half_length, 1)..min(middle + half_length, beads.size - 1) {
    along = F64(k - middle)
    shape = (along / wavelength * tau).sin() * (along / F64(half_length) * pi / 2.0).cos()
    across = (beads[k + 1].at - beads[k - 1].at).normalize_or_zero().perpendicular()
    beads[k].velocity += across * (shape * force * step_seconds)
  }
}
