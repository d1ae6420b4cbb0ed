// What the page says about the world, in words and figures.
import ./kick { Stiffness }
import ./ledger { Ledger }
import ./world { Stage, World }

// `climb` is how far the arch stands above the rim, in links, and `pace` is in beads a second.
pub data Readout {
  ledger: Ledger,
  stage: Stage,
  climb: Int,
  pace: Int,
  stiffness: Stiffness,
  height: Int,
  tilt_degrees: Int,
  peg_count: Int,
  can_grab: Bool,
  is_holding: Bool,
}

pub fn Readout.of(world: World) -> Readout {
  Readout {
    ledger: world.chain.ledger,
    stage: world.stage(),
    climb: world.climb().round().to_int_clamped(),
    pace: world.pace.abs().round().to_int_clamped(),
    stiffness: world.stiffness,
    peg_count: world.pegs.size,
    can_grab: world.has_something_to_grab(),
    is_holding: world.is_holding(),
    height: world.jar.goal.height.round().to_int_clamped(),
    tilt_degrees: world.jar.goal.tilt.to_degrees().round().to_int_clamped(),
  }
}

pub table hint(stage: Stage) -> Str {
  :coiled  => "Pull the glowing end over the rim, and let go."
  :held    => "Bring it down outside the jar, and let go."
  :pouring => "Brush the chain to make a wiggle, or put a peg in its way."
  :stalled => "The chain has stopped. Tug it again, or lay it back in."
  :poured  => "Carry the glowing end up over the jar to lay it back in."
  :laying  => "Move over the jar to shape the coil. Its folds make the next arch sway."
}
