import ./jar { Pose }
import ./pile { Pile }
import ./units { Point, point }
import ./world { World }

// For a place that's over a pile, this is its height above the surface.
fn distance_to(pile: Pile, pose: Pose, at: Point) -> F64 {
  local = pose.from_room(at)
  x = local.x.clamp(-pile.shape.half_width, pile.shape.half_width)
  (local - point(x, local.y.clamp(0.0, pile.surface(x)))).length()
}

// How far a bead may be moved as it's folded into the floor's pile.
const farthest_shift = 100.0

data Sighting { at: Point, from_floor: F64, from_coil: F64 }

// Moves the world on by a sixtieth of a second, in which no bead may vanish from the air.
pub fn next_frame(edit world: World) {
  (first, pose) = (world.chain.ledger.on_floor, world.jar.pose())
  sightings = world.chain.flying.map(bead => Sighting {
    at: bead.at,
    from_floor: distance_to(world.chain.on_floor, jar.floor_pose, bead.at),
    from_coil: distance_to(world.chain.in_jar, pose, bead.at),
  })

  world.advance(1.0 / 60.0)
  for k, seen in sightings {
    place = world.chain.ledger.place_of(first + k)
    if place == :jar { expect seen.from_coil <= 20.0 }
    if place == :floor {
      expect seen.from_floor <= 20.0
      expect (world.chain.on_floor.spots[first + k] - seen.at).length() < farthest_shift
    }
  }
}
