// The stiff section at the jar's end of the flight. This measures it, asks kick.stet what it's
// owed, and gives it that.
import ./flight { Bead }
import ./jar { Pose }
import ./kick { Section, Stiffness, section_beads }
import ./pile { Pile }
import ./units { Point }

// Where a section was kicked, and the push that it got.
pub data Kick { at: Point, push: Point }

spec fn is_touching_while_lifted(beads: [Bead], coil: Pile, pose: Pose) -> Bool {
  back = beads.last() else return false
  front = beads[max(beads.size - section_beads, 0)]
  gap = coil.gap(pose.from_room(back.at)) else return false
  thousandths(gap) <= kick.touching_gap
    and thousandths((front.velocity - pose.velocity).dot(pose.up)) > 0
}

// `beads` are all those in flight, and the last of them has just been lifted from the coil.
pub fn push_off(edit beads: [Bead], coil: Pile, pose: Pose, stiffness: Stiffness) -> Kick? {
  // A kick is given only if the section's back end is touching the coil and its front is rising.
  claim if result is not none { is_touching_while_lifted(old beads, coil, pose) }

  // Otherwise no bead is changed, and a kick changes none but the section's.
  claim every k in 0..beads.size {
    identical(beads[k], (old beads)[k]) or (result is not none and k >= beads.size - section_beads)
  }

  back = (try beads.last()).at
  first = max(beads.size - section_beads, 0)
  section = Section {
    gap: thousandths(try coil.gap(pose.from_room(back))),
    rise: thousandths((beads[first].velocity - pose.velocity).dot(pose.up)),
  }

  strength = kick.strength(section, stiffness)
  if strength == 0 { return none }

  push = pose.up * (F64(strength) / 1000.0)
  for k in first..beads.size { beads[k].velocity += push / F64(beads.size - first) }
  Kick { at: back, push }
}

fn thousandths(amount: F64) -> i32 { i32((amount * 1000.0).to_int_clamped(-1_000_000, 1_000_000)) }
