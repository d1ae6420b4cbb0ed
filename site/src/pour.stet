// What's kept of one whole pour.
import ./dot { Dot }
import ./jar { Setting }
import ./ledger { bead_count }
import ./setup { Setup }

// The jar and the flying strand, as they were at one moment.
pub data Outline { jar: Setting, strand: List<Dot> }

// `pile` has each bead's spot on the floor, from the head of the chain to its tail. The arches are
// in links above the rim, and the outline is of the usual one.
pub data Pour {
  pile: List<Dot>,
  usual_arch: Int,
  best_arch: Int,
  seconds: Int,
  setup: Setup,
  has_changed: Bool,
  outline: Outline,
} where pile.size == bead_count
