// Laying the chain back into the jar. It runs up from the floor, through a ring that the hand holds
// over the jar, and straight down onto the coil.
import ./chain { Chain }
import ./flight { step_seconds }
import ./grip { Grip, Ring }
import ./jar { Pose }
import ./units { Point, approach, point }

const top_speed = 240.0
const fetching_speed = 110.0
const acceleration = 130.0
const ring_speed = 70.0

// The pointer moves the ring only as a bead goes through it, and by no more than this. So it can't
// lead the ring away from the bead that's on its way there, however it moves.
const stride = 0.45

// This many beads at the head are laid in the middle, since from one side it could fall past the
// rim.
const last_few = 50

// `bead` is the next to go through the ring, and `ring` is one of the jar's own places. Left alone,
// the ring sweeps from side to side by `sweep` radians for each bead.
pub data Laying { bead: Int, sweep: F64, ring: Point = usual_place, speed: F64 = 0.0 }

const usual_place: Point = point(0, jar.depth + 16.0)

// Whether a hand at this place, which is one of the jar's own, is near enough to guide the chain
// in.
pub fn is_near_jar(at: Point) -> Bool { (at - usual_place).length() < 42.0 }

// The nearest place to this one from which the chain would fall into the jar.
fn over_jar(at: Point) -> Point {
  edge = jar.half_width - 4.0
  point(at.x.clamp(-edge, edge), at.y.clamp(jar.depth + 8.0, jar.depth + 26.0))
}

pub fn Laying.is_done(self) -> Bool { @bead < 0 }

// Moves the ring toward the pointer, and returns the hold that draws the chain through it.
pub fn Laying.step(edit self, chain: Chain, pose: Pose, pointer: Point?) -> Grip? {
  steering = match pointer.map(at => pose.from_room(at)) {
    some(at) if is_near_jar(at) and @bead >= last_few => over_jar(at)
    else => none
  }

  if steering is none {
    sway = if @bead < last_few { 0.0 } else { (F64(@bead) * @sweep).sin() * 14.0 }
    @ring = approach(@ring, usual_place + point(sway, 0), ring_speed * step_seconds)
  }

  // A stream that hung over the rim would be torn apart, so the hand starts again from the coil.
  if @has_spilled(chain, pose) {
    (@bead, @speed) = (chain.ledger.on_floor + chain.flying.size - 1, 0.0)
  }

  bead = try chain.bead(@bead)
  at = pose.from_room(bead.at)

  // The bead is fetched to the ring at first, and again if it's ever torn away.
  if (at - @ring).length() > 4.0 { @speed = 0.0 }
  if @speed == 0.0 and (at - @ring).length() > 1.0 {
    var way = pose.to_room(way_to(@ring, at)) - bead.at

    // The way out from under a tilted jar runs downhill, and would jam the bead into the pile.
    if chain.is_lying(bead) { way.y = max(way.y, 0.0) }
    speed = min(fetching_speed, 25.0 + (at - @ring).length() * 2.0)
    return Grip { bead: @bead, velocity: way.normalize_or_zero() * speed }
  }

  // It slows down at the last, so that the head of the chain doesn't crack like a whip.
  @speed = min(@speed + acceleration * step_seconds, min(top_speed, 40.0 + F64(@bead) * 0.8))
  if (at - @ring).length() < 0.5 {
    @bead -= 1
    if steering is some(goal) { @ring = approach(@ring, goal, stride) }
  }

  ring = Ring { at: pose.to_room(@ring), direction: pose.up * -1.0, speed: @speed }
  heading = (ring.at - (try chain.bead(@bead)).at).normalize_or_zero()
  Grip { bead: @bead, velocity: heading * (@speed + 20.0), ring }
}

// Whether any of the chain between the hand and the coil has swung out past the jar's walls.
fn Laying.has_spilled(self, chain: Chain, pose: Pose) -> Bool {
  stream_start = (@bead + 1 - chain.ledger.on_floor).clamp(0, chain.flying.size)
  chain.flying[stream_start..].any(bead => pose.from_room(bead.at).x.abs() > jar.half_width)
}

// Where to head for next, to get to the ring without going through the glass.
fn way_to(ring: Point, from: Point) -> Point {
  is_inside = from.x.abs() < jar.half_width and from.y > 0.0
  if is_inside or from.y > jar.depth + 4.0 { return ring }
  beside = (jar.half_width + 18.0) * (if from.x < 0.0 { -1.0 } else { 1.0 })
  if from.x.abs() < jar.half_width + 4.0 {
    point(beside, min(from.y, -6.0))
  } else {
    point(beside, ring.y)
  }
}
