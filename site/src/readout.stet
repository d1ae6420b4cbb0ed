// What the page says about the world, in words and figures.
import ./kick { Stiffness }
import ./ledger { Ledger }
import ./stage { Stage }
import ./world { World }

// `climb` is how far the arch stands above the rim, in links, and `pace` is in beads a second.
pub data Readout {
  ledger: Ledger,
  stage: Stage,
  climb: Int,
  pace: Int,
  stiffness: Stiffness,
  height: Int,
  tilt_degrees: Int,
  peg_count: Int,
  can_grab: Bool,
  is_holding: Bool,
}

pub fn Readout.of(world: World) -> Readout {
  Readout {
    ledger: world.chain.ledger,
    stage: Stage.of(world),
    climb: world.climb().round().to_int_clamped(),
    pace: world.pace.abs().round().to_int_clamped(),
    stiffness: world.stiffness,
    peg_count: world.pegs.size,
    can_grab: world.has_something_to_grab(),
    is_holding: world.is_holding(),
    height: world.jar.goal.height.round().to_int_clamped(),
    tilt_degrees: world.jar.goal.tilt.to_degrees().round().to_int_clamped(),
  }
}
