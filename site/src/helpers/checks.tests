// What has to hold in every frame. It's checked wherever a test moves the world on by `next_frame`.
import ../jar { Pose }
import ../ledger { bead_count }
import ../pile { Pile }
import ../units { Point, bead_radius, point }
import ../world { World }

// Moves the world on by a sixtieth of a second.
pub fn next_frame(edit world: World) {
  before = copy world
  world.advance(1.0 / 60.0)
  expect_no_bead_vanished(before, world)
  expect_glass_held(before, world)
  for spark in world.sparks {
    if spark.age == 0.0 {
      expect is_near(world.chain.in_jar, world.jar.pose(), spark.kick.at, 3.0)
    }
  }

  // These go through every bead, so they're done only four times a second.
  if (world.time * 4.0).floor() > (before.time * 4.0).floor() {
    expect_coil_in_jar(world)
    expect_surface_on_beads(world.chain.in_jar)
    expect_surface_on_beads(world.chain.on_floor)
  }
}

// Whether a place is within reach of a bead that lies in a pile, or of the bare base. This doesn't
// ask the pile where its surface is.
fn is_near(pile: Pile, pose: Pose, at: Point, reach: F64) -> Bool {
  local = pose.from_room(at)
  on_base = point(local.x.clamp(-pile.shape.half_width, pile.shape.half_width), bead_radius)
  (local - on_base).length() <= reach
    or pile.spots.last_where(spot => (local - spot).length() <= reach) is not none
}

// How far a bead may be moved as it's folded into the floor's pile.
pub const farthest_shift = 80.0

fn expect_no_bead_vanished(before: World, after: World) {
  for k, seen in before.chain.flying {
    number = before.chain.ledger.on_floor + k
    match after.chain.ledger.place_of(number) {
      :flight => continue
      :jar => expect is_near(before.chain.in_jar, before.jar.pose(), seen.at, 20.0)
      :floor => {
        expect is_near(before.chain.on_floor, jar.floor_pose, seen.at, 20.0)
        expect (after.chain.on_floor.spots[number] - seen.at).length() < farthest_shift
      }
    }
  }
}

// The beads in flight that are numbered below this are slipping off the jar.
fn slipping_until(world: World) -> Int {
  if world.chain.shedding() == 0 { 0 } else { world.chain.ledger.on_floor + world.chain.shedding() }
}

// Whether two of the jar's own places are both below a height, with a wall or the bottom between
// them.
fn is_glass_between(a: Point, b: Point, below: F64) -> Bool {
  a.y < below and b.y < below and is_within_walls(a) != is_within_walls(b)
}

fn is_within_walls(at: Point) -> Bool { at.x.abs() < jar.half_width and at.y > -jar.glass }

fn expect_glass_held(before: World, after: World) {
  if slipping_until(after) > slipping_until(before) {
    is_pour_over = before.chain.ledger.in_jar == 0 and before.pace < 1.0
    expect before.chain.ledger.in_flight > 520 or is_pour_over
  }

  // No link of the rest reaches through the glass.
  (pose_before, pose) = (before.jar.pose(), after.jar.pose())
  places = after.chain.flying.map(bead => pose.from_room(bead.at))
  for k in after.chain.shedding() + 1..places.size {
    expect not is_glass_between(places[k - 1], places[k], jar.depth)
  }

  // Nor has a bead gone through it. Only one that's near the rim had time to go over that.
  first_held = max(slipping_until(before), slipping_until(after))
  for k, at in places {
    number = after.chain.ledger.on_floor + k
    if number >= first_held and before.chain.bead(number) is some(seen) {
      expect not is_glass_between(pose_before.from_room(seen.at), at, jar.depth - 2.0)
    }
  }
}

// Whether a bead at one of the jar's own places is inside the glass, and wholly under the rim.
pub fn is_in_jar(at: Point) -> Bool {
  at.x.abs() < jar.half_width - jar.glass and 0.0 < at.y < jar.depth - bead_radius
}

// The beads that are counted in the jar are drawn inside it.
fn expect_coil_in_jar(world: World) {
  (stand, places) = (world.jar, world.chain.places(world.jar.pose()))
  (origin, upright) = (point(jar.center_x, stand.height), point(stand.tilt.cos(), stand.tilt.sin()))
  coil = places[places.size - world.chain.ledger.in_jar..]
  expect coil.all(at => is_in_jar((at - origin).rotate(upright)))
}

// From wall to wall, a pile's surface is compared with the highest bead that's within a link and a
// half to either side, or with a bead on the bare base. Folds make it differ more in some places
// than it may on average.
pub fn expect_surface_on_beads(pile: Pile) {
  wall = pile.shape.half_width.to_int_clamped(1, 999)
  var tops = List.filled(2 * wall + 1, 0.0)
  for spot in pile.spots {
    expect spot.y - pile.surface(spot.x) < 3.0
    column = spot.x.round().to_int_clamped(-wall, wall) + wall
    for k in max(column - 1, 0)..=min(column + 1, 2 * wall) { tops[k] = max(tops[k], spot.y) }
  }

  var total = 0.0, covered = 0
  for k, top in tops {
    excess = pile.surface(F64(k - wall)) - max(top, bead_radius)
    is_bare = tops[max(k - 2, 0)..=min(k + 2, 2 * wall)].all(near => near == 0.0)
    if is_bare { expect excess.abs() < 1e-6 } else { expect excess < 2.0 }
    if top > 0.0 { (total, covered) = (total + excess, covered + 1) }
  }

  // The surface is where the next bead would rest, a layer up, and the turn of a fold sticks out.
  if covered >= 20 { expect -1.2 < total / F64(covered) < 0.6 }
}

// A link that's any longer than this could reach right through the jar's wall.
pub const breaking_length = 2.3

pub fn widest_gap(world: World) -> F64 {
  places = world.chain.places(world.jar.pose())
  List.filled_by(bead_count - 1, k => (places[k + 1] - places[k]).length()).max() else 0.0
}
