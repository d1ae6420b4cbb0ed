// What the page says about the world, in words and figures.
import ./kick { Stiffness }
import ./ledger { Ledger }
import ./world { Stage, World }

// `climb` is how far the arch stands above the rim, in links, and `pace` is in beads a second.
pub data Readout {
  ledger: Ledger,
  stage: Stage,
  hint: Hint,
  climb: Int,
  pace: Int,
  stiffness: Stiffness,
  height: Int,
  tilt_degrees: Int,
  peg_count: Int,
  can_grab: Bool,
  is_holding: Bool,
}

pub fn Readout.of(world: World) -> Readout {
  Readout {
    ledger: world.chain.ledger,
    stage: world.stage(),
    hint: hint_for(world),
    climb: world.climb().round().to_int_clamped(),
    pace: world.pace.abs().round().to_int_clamped(),
    stiffness: world.stiffness,
    peg_count: world.pegs.size,
    can_grab: world.has_something_to_grab(),
    is_holding: world.is_holding(),
    height: world.jar.goal.height.round().to_int_clamped(),
    tilt_degrees: world.jar.goal.tilt.to_degrees().round().to_int_clamped(),
  }
}

pub table Hint | words: Str {
  pull_end     | "Pull the glowing end over the rim, and let go."
  bring_down   | "Bring it down outside the jar, and let go."
  brush        | "Brush the chain to make a wiggle, or put a peg in its way."
  tug          | "The chain has stopped. Tug it again."
  tug_or_lay   | "The chain has stopped. Tug it again, or lay it back in."
  landing      | "The last beads are landing."
  carry_end    | "Carry the glowing end up over the jar to lay it back in."
  press_lay    | "Press Lay it in to put the chain back in the jar."
  shape_coil   | "Move over the jar to shape the coil. Its folds make the next arch sway."
  filling      | "The last beads are dropping into the jar."
}

fn hint_for(world: World) -> Hint {
  claim if world.is_card_at_stake() { result is :landing | :shape_coil }

  // It names the glowing end only when that's there, or is being held.
  claim if result == :pull_end {
    world.chain.ledger.in_jar == 3000 and world.hand.job is :open
  }

  claim if result == :carry_end {
    (world.chain.ledger.on_floor == 3000 and world.hand.job is :open)
      or (world.hand.job is :hold(number) and number >= 2990)
  }

  has_end = world.glowing_end() is not none or world.hand.holds_tail()
  match world.stage() {
    :coiled => :pull_end
    :held => :bring_down
    :pouring => :brush
    :stalled => if world.has_stopped() { :tug_or_lay } else { :tug }
    :landing => :landing
    :poured => if has_end { :carry_end } else { :press_lay }
    :laying => :shape_coil
    :filling => :filling
  }
}
