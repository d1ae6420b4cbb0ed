// The whole chain: a pile on the floor and a pile in the jar.
import ./jar { Pose }
import ./ledger { Ledger, bead_count }
import ./pile { Pile, Shape }
import ./units { Point }

const jar_shape = Shape { half_width: jar.half_width - 1.5, layer: 0.3, fold: 7.0 }
const floor_shape = Shape { half_width: units.room_half_width, layer: 0.5, fold: 13.0 }

pub type Chain {
  pub readonly ledger: Ledger,
  pub readonly on_floor: Pile,
  pub readonly in_jar: Pile,
}

// A chain that has been coiled into the jar by a hand that swept from side to side.
pub fn Chain.new() -> Chain {
  var coil = Pile.new(jar_shape)
  for level in 0..bead_count { coil.lay((F64(level) * 0.011).sin() * 14.0) }
  Chain { ledger: Ledger.new(), on_floor: Pile.new(floor_shape), in_jar: coil }
}

// Where each bead is in the room, from the head of the chain to its tail.
pub fn Chain.places(self, jar_pose: Pose) -> List<Point> {
  @on_floor.places() + @in_jar.places().reversed().map(at => jar_pose.to_room(at))
}
