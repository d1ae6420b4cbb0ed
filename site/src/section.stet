// The stiff section at the jar's end of the flight. This measures it, asks kick.stet what it's
// owed, and gives it that.
import ./flight { Bead }
import ./jar { Pose }
import ./kick { Section, Stiffness, section_beads }
import ./pile { Pile }
import ./units { Point }
import ./yardstick

// Where a section was kicked, and the push that it got.
pub data Kick { at: Point, push: Point }

// The section is the last three beads in flight, or as many as there are.
spec fn front_index(beads: [Bead]) -> Int { max(beads.size - 3, 0) }

spec fn is_touching(beads: [Bead], coil: Pile, pose: Pose) -> Bool {
  beads.last() is some(back) and yardstick.is_within(0.5, back, coil, pose)
}

spec fn front_rise(beads: [Bead], pose: Pose) -> F64 {
  if beads.is_empty() { 0.0 } else { yardstick.rise(beads[front_index(beads)], pose) }
}

// `beads` are all those in flight, and the last of them has just been lifted from the coil.
pub fn push_off(edit beads: [Bead], coil: Pile, pose: Pose, stiffness: Stiffness) -> Kick? {
  // A kick is given only if the section's back end is touching the coil and its front is rising.
  claim if result is not none {
    is_touching(old beads, coil, pose) and front_rise(old beads, pose) > 0.0
  }

  // Such a section always gets one, unless the chain is limp or all but still.
  claim if is_touching(old beads, coil, pose) and front_rise(old beads, pose) >= 0.25 {
    result is not none or stiffness == 0
  }

  // Otherwise no bead is changed, and a kick changes none but the section's.
  claim every k in 0..beads.size {
    identical(beads[k], (old beads)[k]) or (result is not none and k >= front_index(beads))
  }

  back = (try beads.last()).at
  first = max(beads.size - section_beads, 0)

  // The gap is rounded up and the rise down, so that rounding never earns a kick.
  section = Section {
    gap: -thousandths(-(try coil.gap(pose.from_room(back)))),
    rise: thousandths((beads[first].velocity - pose.velocity).dot(pose.up)),
  }

  strength = kick.strength(section, stiffness)
  if strength == 0 { return none }

  push = pose.up * (F64(strength) / 1000.0)
  for k in first..beads.size { beads[k].velocity += push / F64(beads.size - first) }
  Kick { at: back, push }
}

// An amount in whole thousandths, rounded down.
fn thousandths(amount: F64) -> i32 {
  claim (result >= -500) == (amount >= -0.5)
  claim if result > 0 { amount > 0.0 }
  claim if amount >= 0.25 { result >= 200 }

  i32((amount * 1000.0).floor().to_int_clamped(-1_000_000, 1_000_000))
}
