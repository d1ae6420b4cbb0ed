// A pile of chain, in the jar or on the floor. It's a stack: the last bead that was laid is the
// first to be lifted. The chain folds back and forth under the strand that feeds it, and each bead
// then keeps its spot. Places here are measured from the middle of the pile's base.
import shading
import ./flight { Contact }
import ./jar { Pose }
import ./units { Point, approach, bead_radius, point }

// A fold keeps going down any slope that's steeper than this. Most folds end near a pile's rounded
// top, so its sides come out about a third steeper.
const steepest_slope = 0.52

// The strand that's being lifted follows the folds under it by this much for each bead. That's what
// turns the way a chain was laid into wiggles.
const wander = 0.17

// A strand that leans drags the mouth after it, by up to this much for each bead.
const drag = 0.4

// A bead shifts from the mouth to its spot as it lands, so the two are kept close. Any farther
// apart than this, the folds head for the mouth, and lifting draws the mouth in a link at a time.
const leash = 50.0

// Each bead raises the surface over this many columns on each side of it.
const spread = 2

// `layer` is how much one pass of the chain raises the pile. It's less than a bead, since a real
// pile has room for several strands from front to back. `fold` is how far a fold usually runs past
// the strand that feeds it, and `topple` is how far to one side of that strand the folds may fall.
// Above the `brim`, they run toward the lower wall, and any that reach the `ceiling` are packed
// in beside each other.
pub data Shape {
  half_width: F64,
  layer: F64,
  fold: F64,
  topple: F64 = 0.0,
  brim: F64,
  ceiling: F64 = F64.infinity(),
}

// `heights` has the surface's height in columns that are one link wide. The mouth is where the
// strand meets the pile.
pub type Pile {
  pub readonly shape: Shape,
  pub readonly spots: List<Point> = [],
  heights: List<F64>,
  mouth_x: F64 = 0.0,
  ever_laid: Int = 0,
}

pub fn Pile.new(shape: Shape) -> Pile {
  claim result.spots.is_empty()

  Pile { shape, heights: List.filled((shape.half_width * 2.0 - 1.0).to_int_clamped(1, 9999), 0.0) }
}

fn Pile.column(self, index: Int) -> Int { index.clamp(0, @heights.size - 1) }

// The height of the center of a bead that rests on the pile at x.
pub fn Pile.surface(self, x: F64) -> F64 {
  across = x + @shape.half_width - 1.0
  left = across.floor().to_int_clamped(-1, @heights.size)
  share = across - across.floor()
  height = @heights[@column(left)] * (1.0 - share) + @heights[@column(left + 1)] * share
  min(height + bead_radius, @shape.ceiling)
}

pub fn Pile.slope(self, x: F64) -> F64 { (@surface(x + 2.0) - @surface(x - 2.0)) / 4.0 }

pub fn Pile.mouth(self) -> Point { point(@mouth_x, @surface(@mouth_x)) }

// How far a place is above the pile, or none if it's beside the pile or under it.
pub fn Pile.gap(self, at: Point) -> F64? {
  if at.x.abs() > @shape.half_width + 1.0 or at.y < -1.0 { return none }
  at.y - @surface(at.x)
}

// The surface that a bead at this place in the room has sunk into, if any.
pub fn Pile.contact(self, pose: Pose, at: Point) -> Contact? {
  local = pose.from_room(at)
  gap = try @gap(local)
  if gap >= 0.0 { return none }
  normal = (pose.up - pose.right() * @slope(local.x)).normalize_or_zero()
  Contact {
    normal,
    depth: -gap * normal.dot(pose.up),
    friction: 0.7,
    velocity: pose.velocity_at(at),
  }
}

// Adds a bead that has come down at x.
pub fn Pile.lay(edit self, x: F64) {
  claim @spots.size == old @spots.size + 1
    and identical(@spots[..old @spots.size], (old @spots)[..])

  @mouth_x = x.clamp(-@shape.half_width, @shape.half_width)
  spot = @next_spot()
  @raise(spot.x, @bulk(spot))
  @spots.push(spot)
  @ever_laid +%= 1
}

// Takes away the top bead. `lean` is the sideways part of the strand's direction, from -1 to 1.
pub fn Pile.lift(edit self, lean: F64 = 0.0) {
  require not @spots.is_empty()
  claim @spots.size == old @spots.size - 1 and identical(@spots[..], (old @spots)[..@spots.size])

  spot = @spots.pop() else panic("the pile is empty")
  @raise(spot.x, -@bulk(spot))
  if (@mouth_x - spot.x).abs() > leash {
    @relax(1.0)
    return
  }

  @relax(wander)
  @mouth_x = (@mouth_x + lean.powi(3) * drag).clamp(-@shape.half_width, @shape.half_width)
}

// Slides the mouth toward the top bead's own spot.
pub fn Pile.relax(edit self, distance: F64) {
  claim identical(@spots, old @spots)

  top = @spots.last() else return
  @mouth_x += (top.x - @mouth_x).clamp(-distance, distance)
}

fn Pile.next_spot(self) -> Point {
  last = @spots.last() else return @mouth()
  before = @spots.get(@spots.size - 2) else last
  heading = if last.x < before.x { -1.0 } else { 1.0 }

  // A fold begins with a half step up and back, so that its beads nestle between those below.
  if @should_turn(last.x, heading) and last.y < @surface(last.x) + 0.5 {
    return last + point(-heading * 0.6, 0.8)
  }

  x = last.x + (if (last.x + heading) * heading > @shape.half_width { -heading } else { heading })
  last + (point(x, @surface(x)) - last).normalize_or_zero()
}

// Folds are of uneven lengths, and topple to one side for a while and then to the other, so no two
// piles are alike.
fn Pile.should_turn(self, x: F64, heading: F64) -> Bool {
  if (x + heading) * heading > @shape.half_width { return true }
  if (x - @mouth_x).abs() > leash { return (x - @mouth_x) * heading > 0.0 }
  if @surface(x) > @shape.brim {
    near_wall = (@shape.half_width - 4.0) * heading
    return @surface(near_wall) > @surface(-near_wall) + 1.0
  }

  reach = @shape.fold * (0.4 + 1.2 * F64(shading.random(@ever_laid / 16)))
  topple =
    @shape.topple * (F64(shading.noise(shading.vec2(F32(@ever_laid) / 170, 0.5))) * 2.0 - 1.0)

  // It looks well ahead too, so that a little ledge doesn't stop it on a steep side.
  descent = max(-@slope(x) * heading, (@surface(x) - @surface(x + heading * 8.0)) / 8.0)
  (x - @mouth_x - topple) * heading > reach and descent < steepest_slope
}

// How much a bead at this spot, on top of the others, adds to the pile. Beads are closer together
// on a slope, so each adds less there, or else every bump would grow into a spike.
fn Pile.bulk(self, spot: Point) -> F64 {
  last = @spots.last() else return @shape.layer
  @shape.layer * (spot.x - last.x).abs()
}

// The columns' shares add up to 1, wherever x falls between two of them.
fn Pile.raise(edit self, x: F64, amount: F64) {
  claim identical(@spots, old @spots)

  across = x + @shape.half_width - 1.0
  left = across.floor().to_int_clamped(-1, @heights.size)
  for index in left - spread + 1..=left + spread {
    share = (F64(spread) - (F64(index) - across).abs()) / F64(spread * spread)
    @heights[@column(index)] += amount * share
  }
}

// Whether a bead is the top one, at the mouth, or else follows the one above it, which is off its
// spot too.
spec fn Pile.is_drawn_off(self, places: [Point], level: Int) -> Bool {
  require 0 <= level < places.size, places.size == @spots.size

  if level == places.size - 1 { return identical(places[level], @mouth()) }
  places[level + 1] != @spots[level + 1]
    and identical(places[level], @creep(places[level + 1], @spots[level]))
}

// Where each bead is, from the bottom up. The top one is at the mouth, and it draws the next few
// off their spots, as far as their links make them follow.
pub fn Pile.places(self) -> List<Point> {
  claim result.size == @spots.size
  claim every level in 0..result.size {
    identical(result[level], @spots[level]) or @is_drawn_off(result, level)
  }

  var places = @spots, place = @mouth()
  for level in reverse 0..places.size {
    invariant if level == places.size { identical(place, @mouth()) }
    invariant if 0 < level < places.size {
      places[level] != @spots[level] and identical(place, @creep(places[level], @spots[level - 1]))
    }

    if place == @spots[level] { break }
    places[level] = place
    if level > 0 { place = @creep(place, @spots[level - 1]) }
  }

  places
}

// Goes one link toward a spot, keeping to the surface until it's near.
fn Pile.creep(self, from: Point, spot: Point) -> Point {
  if (spot.x - from.x).abs() < 2.0 { return approach(from, spot, 1.0) }
  x = from.x + (spot.x - from.x).sign()
  approach(from, point(x, @surface(x)), 1.0)
}
