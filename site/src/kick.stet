// The kick that makes the chain climb. A few beads in a row are too stiff to bend, so when the
// front of such a section is pulled up, its back end is levered down against the pile, which pushes
// back.
// The rule is in whole numbers: thousandths of a link, and thousandths of a link a second.

// This many beads move as one stiff section.
pub const section_beads = 3

// A bead touches the pile if it's no more than half a link from it.
pub const touching_gap = 500

// At 0 the chain is as limp as string, and at 100 it kicks as hard as any chain can.
pub type Stiffness = Int where 0 <= it <= 100

// `gap` is how far the section's back end is above the pile, and `rise` is how fast its front end
// is moving away from the pile.
pub data Section { gap: i32, rise: i32 }

// The push that the pile gives a section, as the speed that it would give to one bead.
pub fn strength(section: Section, stiffness: Stiffness) -> Int {
  // Only a section that's touching the pile while being lifted is kicked.
  claim if result != 0 { section.gap <= touching_gap and section.rise > 0 }

  // Such a section always is, unless the chain is limp or the lift is too slow to measure.
  claim if section.gap <= touching_gap and section.rise * stiffness >= 200 { result > 0 }

  // The pile never pulls. Nor does it give more than half of a bead's speed, beyond which the chain
  // would be getting energy from nowhere.
  claim 0 <= 2 * result <= max(section.rise, 0)

  if section.gap > touching_gap or section.rise <= 0 { return 0 }
  Int(section.rise) * stiffness / 200
}

expect strength(Section { gap: 0, rise: 90_000 }, 80) == 36_000
expect strength(Section { gap: 501, rise: 90_000 }, 80) == 0
expect strength(Section { gap: 0, rise: -90_000 }, 80) == 0
expect strength(Section { gap: 0, rise: 90_000 }, 0) == 0
