// A pile of chain, in the jar or on the floor. It's a stack: the last bead that was laid is the
// first to be lifted. The chain folds back and forth under the strand that feeds it, and each bead
// then keeps its spot. Places here are measured from the middle of the pile's base.
import shading
import ./units { Point, approach, bead_radius, point }

// A fold keeps going down any slope that's steeper than this.
const steepest_slope = 0.42

// The strand that's being lifted follows the folds under it by this much for each bead. That's what
// turns the way a chain was laid into wiggles.
const wander = 0.22

// Each bead raises the surface over this many columns on each side of it.
const spread = 2

// `layer` is how much one pass of the chain raises the pile. It's less than a bead, since a real
// pile has room for several strands from front to back. `fold` is how far a fold usually runs past
// the strand that feeds it.
pub data Shape { half_width: F64, layer: F64, fold: F64 }

// `heights` has the surface's height in columns that are one link wide. The mouth is where the
// strand meets the pile.
pub type Pile {
  pub readonly shape: Shape,
  pub readonly spots: List<Point> = [],
  heights: List<F64>,
  mouth_x: F64 = 0.0,
}

pub fn Pile.new(shape: Shape) -> Pile {
  claim result.spots.is_empty()

  Pile { shape, heights: List.filled((shape.half_width * 2.0).to_int_clamped(1, 9999), 0.0) }
}

fn Pile.column(self, index: Int) -> Int { index.clamp(0, @heights.size - 1) }

// The height of the center of a bead that rests on the pile at x.
pub fn Pile.surface(self, x: F64) -> F64 {
  across = x + @shape.half_width - 0.5
  left = across.floor().to_int_clamped(-1, @heights.size)
  share = across - across.floor()
  @heights[@column(left)] * (1.0 - share) + @heights[@column(left + 1)] * share + bead_radius
}

pub fn Pile.slope(self, x: F64) -> F64 { (@surface(x + 2.0) - @surface(x - 2.0)) / 4.0 }

pub fn Pile.mouth(self) -> Point { point(@mouth_x, @surface(@mouth_x)) }

// Adds a bead that has come down at x.
pub fn Pile.lay(edit self, x: F64) {
  claim @spots.size == old @spots.size + 1

  @mouth_x = x.clamp(-@shape.half_width, @shape.half_width)
  spot = @next_spot()
  @raise(spot.x, @bulk(spot))
  @spots.push(spot)
}

// Takes away the top bead.
pub fn Pile.lift(edit self) {
  require not @spots.is_empty()
  claim @spots.size == old @spots.size - 1

  spot = @spots.pop() else panic("the pile is empty")
  @raise(spot.x, -@bulk(spot))
  @relax(wander)
}

// Slides the mouth toward the top bead's own spot.
pub fn Pile.relax(edit self, distance: F64) {
  claim @spots.size == old @spots.size

  top = @spots.last() else return
  @mouth_x += (top.x - @mouth_x).clamp(-distance, distance)
}

fn Pile.next_spot(self) -> Point {
  last = @spots.last() else return @mouth()
  before = @spots.get(@spots.size - 2) else last
  heading = if last.x < before.x { -1.0 } else { 1.0 }
  x = last.x + (if @should_turn(last.x, heading) { -heading } else { heading })
  last + (point(x, @surface(x)) - last).normalize_or_zero()
}

fn Pile.should_turn(self, x: F64, heading: F64) -> Bool {
  if (x + heading) * heading > @shape.half_width { return true }
  reach = @shape.fold * (0.3 + 1.4 * F64(shading.random(@spots.size / 24)))
  (x - @mouth_x) * heading > reach and @slope(x) * heading > -steepest_slope
}

// How much a bead at this spot, on top of the others, adds to the pile. Beads are closer together
// on a slope, so each adds less there, or else every bump would grow into a spike.
fn Pile.bulk(self, spot: Point) -> F64 {
  last = @spots.last() else return @shape.layer
  @shape.layer * (spot.x - last.x).abs()
}

// The columns' shares add up to 1, wherever x falls between two of them.
fn Pile.raise(edit self, x: F64, amount: F64) {
  claim identical(@spots, old @spots)

  across = x + @shape.half_width - 0.5
  left = across.floor().to_int_clamped(-1, @heights.size)
  for index in left - spread + 1..=left + spread {
    share = (F64(spread) - (F64(index) - across).abs()) / F64(spread * spread)
    @heights[@column(index)] += amount * share
  }
}

// Where each bead is, from the bottom up. The top one is at the mouth, and it draws the next few
// off their spots, as far as their links make them follow.
pub fn Pile.places(self) -> List<Point> {
  claim result.size == @spots.size

  var places = @spots, leader = @mouth(), slack = 0.0
  for level in reverse 0..places.size {
    invariant places.size == @spots.size

    leader = approach(leader, @spots[level], slack)
    if leader == @spots[level] { break }
    places[level] = leader
    slack = 1.0
  }

  places
}
