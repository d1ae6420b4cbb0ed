// The stiff section at the jar's end of the flight. This measures it, asks kick.stet what it's
// owed, and gives it that.
import ./flight { Bead }
import ./jar { Pose }
import ./kick { Section, Stiffness, section_beads }
import ./pile { Pile }
import ./units { Point }
import ./yardstick { is_direction }

// Where a section was kicked, and the push that it got.
pub data Kick { at: Point, push: Point }

// The section is the last three beads in flight, or as many as there are.
spec fn front_index(beads: [Bead]) -> Int { max(beads.size - 3, 0) }

// An empty coil still has a surface, which is the jar's bare bottom, but there's nothing to touch.
spec fn is_touching(beads: [Bead], coil: Pile, pose: Pose) -> Bool {
  not coil.spots.is_empty()
    and beads.last() is some(back)
    and yardstick.is_within(0.5, back, coil, pose)
}

spec fn front_rise(beads: [Bead], pose: Pose) -> F64 {
  if beads.is_empty() { 0.0 } else { yardstick.rise(beads[front_index(beads)], pose) }
}

// A push points out of the jar, along its axis, and is no more than half of the speed at which the
// section is rising. The small numbers allow for rounding.
spec fn is_fair(push: Point, up: Point, rise: F64) -> Bool {
  along = push.x * up.x + push.y * up.y
  across = push.x * up.y - push.y * up.x
  0.0 < along <= rise * 0.5 + 1e-6 and across.abs() <= 1e-6
}

// `beads` are all those in flight, and the last of them has just been lifted from the coil.
pub fn push_off(edit beads: [Bead], coil: Pile, pose: Pose, stiffness: Stiffness) -> Kick? {
  // A kick is given only if the section's back end is touching the coil and its front is rising.
  claim if result is not none {
    is_touching(old beads, coil, pose) and front_rise(old beads, pose) > 0.0
  }

  // Such a section always gets one, unless the chain is limp or all but still.
  claim if is_touching(old beads, coil, pose) and front_rise(old beads, pose) >= 0.25 {
    result is not none or stiffness == 0
  }

  // Otherwise no bead is changed, and a kick changes none but the section's.
  claim every k in 0..beads.size {
    identical(beads[k], (old beads)[k]) or (result is not none and k >= front_index(beads))
  }

  // The section's beads share the push evenly, and none is moved.
  claim if result is some(given) {
    every k in front_index(beads)..beads.size {
      was = (old beads)[k]
      share = given.push / F64(beads.size - front_index(beads))
      identical(beads[k], Bead { ..was, velocity: was.velocity + share })
    }
  }

  // So this is all the speed that a kick adds.
  claim if result is some(given) and is_direction(pose.up) {
    is_fair(given.push, pose.up, front_rise(old beads, pose))
  }

  if coil.spots.is_empty() { return none }
  back = (try beads.last()).at
  first = max(beads.size - section_beads, 0)

  // The gap is rounded up and the rise down, so that rounding never earns a kick.
  section = Section {
    gap: -thousandths(-(try coil.gap(pose.from_room(back)))),
    rise: thousandths((beads[first].velocity - pose.velocity_at(beads[first].at)).dot(pose.up)),
  }

  strength = kick.strength(section, stiffness)
  if strength == 0 { return none }

  speed = F64(strength) / 1000.0
  push = pose.up * speed
  proof is_at_most_half(strength, section.rise, front_rise(beads, pose))
  proof is_fair_along(pose.up, speed, front_rise(beads, pose))
  for k in first..beads.size { beads[k].velocity += push / F64(beads.size - first) }
  Kick { at: back, push }
}

// An amount in whole thousandths, rounded down.
fn thousandths(amount: F64) -> i32 {
  claim (result >= -500) == (amount >= -0.5)
  claim if result > 0 { amount > 0.0 }
  claim if amount >= 0.25 { result >= 200 }
  claim if amount > 0.0 { F64(result) <= amount * 1000.0 }

  i32((amount * 1000.0).floor().to_int_clamped(-1_000_000, 1_000_000))
}

proof fn is_at_most_half(strength: Int, rounded: i32, rise: F64) {
  require 1 <= strength <= 500_000, 2 * strength <= rounded <= 1_000_000
  require F64(rounded) <= rise * 1000.0
  claim 0.0009 <= F64(strength) / 1000.0 <= 501.0
  claim F64(strength) / 1000.0 <= min(rise, 2000.0) * 0.5 + 1e-9

  prove if rise <= 2000.0 { rise >= 0.0 }
}

proof fn is_fair_along(up: Point, speed: F64, rise: F64) {
  require 0.0009 <= speed <= 501.0, rise > 0.0, speed <= min(rise, 2000.0) * 0.5 + 1e-9
  claim if is_direction(up) { is_fair(up * speed, up, rise) }

  prove if is_direction(up) {
    (up.x * speed * up.x + up.y * speed * up.y - speed).abs() <= 1e-8
  }
}
