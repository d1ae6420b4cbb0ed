// The whole chain: a pile on the floor, the beads in flight, and a pile in the jar. Beads pass
// between them only by `lift` and `land`, which keep the ledger.
import ./flick { Flick }
import ./flight { Bead, Contact, step_seconds }
import ./grip { Grip }
import ./jar { Pose }
import ./kick { Section, Stiffness }
import ./ledger { BeadNumber, Ledger, Side, bead_count }
import ./pegs { Peg }
import ./pile { Pile, Shape }
import ./units { Point, approach, point }

const jar_shape = Shape {
  half_width: jar.half_width - 1.5,
  layer: 0.29,
  fold: 5.0,
  brim: jar.depth - 4.0,
}

const floor_shape = Shape {
  half_width: units.room_half_width,
  layer: 0.56,
  fold: 8.0,
  topple: 27.0,
}

// `flying` runs from the floor's end to the jar's.
pub type Chain {
  pub readonly ledger: Ledger,
  pub readonly on_floor: Pile,
  pub readonly flying: List<Bead> = [],
  pub readonly in_jar: Pile,
}

// A chain that has been coiled into the jar by a hand that swept from side to side.
pub fn Chain.new() -> Chain {
  var coil = Pile.new(jar_shape)
  for level in 0..bead_count { coil.lay((F64(level) * 0.011).sin() * 14.0) }
  coil.relax(jar.half_width * 2.0)
  Chain { ledger: Ledger.new(), on_floor: Pile.new(floor_shape), in_jar: coil }
}

// Where each bead is in the room, from the head of the chain to its tail.
pub fn Chain.places(self, jar_pose: Pose) -> List<Point> {
  @on_floor.places()
    + @flying.map(bead => bead.at)
    + @in_jar.places().reversed().map(at => jar_pose.to_room(at))
}

// The height of the highest bead in flight.
pub fn Chain.top(self) -> F64 { @flying.map(bead => bead.at.y).max() else 0.0 }

// A bead by its number, if it's in flight.
pub fn Chain.bead(self, number: Int) -> Bead? { @flying.get(number - @ledger.on_floor) }

fn Chain.pile(self, side: Side) -> edit Pile {
  match side {
    :floor => @on_floor
    :jar => @in_jar
  }
}

// The index in `flying` of the bead that's this many from one end, or else of the far end.
fn Chain.from_end(self, side: Side, distance: Size) -> Int {
  match side {
    :floor => min(distance, @flying.size - 1)
    :jar => max(@flying.size - 1 - distance, 0)
  }
}

// Takes a pile's top bead into the air. It starts at rest, so the chain has to jerk it along.
fn Chain.lift(edit self, side: Side, at: Point, lean: F64 = 0.0) {
  require @ledger.in_pile(side) > 0

  _ = @ledger.lift(side)
  @pile(side).lift(lean)
  @flying.insert(if side == :floor { 0 } else { @flying.size }, Bead.new(at, point(0, 0)))
}

fn Chain.land(edit self, side: Side, pose: Pose) {
  require not @flying.is_empty()

  _ = @ledger.land(side)
  bead = @flying.remove(@from_end(side, 0))
  @pile(side).lay(pose.from_room(bead.at).x)
}

// Where the chain is leaving the jar's coil, or else the top of the floor's pile.
pub fn Chain.source(self, jar_pose: Pose) -> Point {
  if @ledger.in_jar > 0 { jar_pose.to_room(@in_jar.mouth()) } else { @on_floor.mouth() }
}

// When the whole chain is in one pile, this is the end that lies on top.
pub fn Chain.loose_end(self, jar_pose: Pose) -> Point? {
  is_piled = @ledger.in_jar == bead_count or @ledger.on_floor == bead_count
  if is_piled { @source(jar_pose) } else { none }
}

pub fn Chain.pick_up_end(edit self, jar_pose: Pose) {
  end = @loose_end(jar_pose) else return
  @lift(if @ledger.in_jar > 0 { :jar } else { :floor }, end)
}

// The index in `flying` of the nearest bead, unless it's out of reach.
pub fn Chain.nearest_flying(self, at: Point, reach: F64) -> Int? {
  var nearest: Int? = none, least = reach
  for index, bead in @flying {
    distance = (bead.at - at).length()
    if distance < least { (nearest, least) = (index, distance) }
  }

  nearest
}

pub fn Chain.feel(edit self, touch: Flick) {
  if @nearest_flying(touch.at, 12.0) is some(middle) { touch.push(edit @flying, middle) }
}

// A bead that moves more slowly than this along a pile counts as lying still.
const creeping_speed = 1.5

// A loop of more beads than this is too heavy to stand up on a pile.
const longest_loop = 20

// Where a section was kicked, and the push that it got.
pub data Kick { at: Point, push: Point }

// Moves the chain on by one step, and returns the kick that it got from the coil in the jar.
pub fn Chain.step(
  edit self,
  jar_pose: Pose,
  stiffness: Stiffness,
  grip: Grip?,
  edit pegs: [Peg],
) -> Kick? {
  loose_link = if grip is some(held) {
    held.pull(edit @flying, held.bead - @ledger.on_floor)
  } else {
    none
  }

  flight.fly(edit @flying, loose_link)
  for edit peg in pegs { peg.deflect(edit @flying) }
  for edit bead in @flying { collide(edit bead, @on_floor, @in_jar, jar_pose) }

  // The glass has the last word, so that nothing can push a bead through it. But the stream from a
  // ring is held to its line, and would be torn apart if it caught on the rim.
  stream_size = if grip is some(held) and held.ring is not none {
    @ledger.on_floor + @flying.size - 1 - held.bead
  } else {
    0
  }

  jar.deflect(jar_pose, edit @flying[..(@flying.size - stream_size).clamp(0, @flying.size)])
  flight.finish(edit @flying)

  _ = @trade(:floor, jar.floor_pose, grip?.bead)
  if @trade(:jar, jar_pose, grip?.bead) { @kick(jar_pose, stiffness) } else { none }
}

// Passes beads between a pile and its end of the flight. Returns whether one was lifted.
fn Chain.trade(edit self, side: Side, pose: Pose, held: Int?) -> Bool {
  for _ in 0..@count_come_down(side, pose, held) { @land(side, pose) }
  if @flying.is_empty() {
    @pile(side).relax(40.0 * step_seconds)
    return false
  }

  in_pile = @ledger.in_pile(side)
  while @place_to_lift(side, pose) is some(at) {
    @lift(side, at, lean: (@flying[@from_end(side, 0)].at - at).dot(pose.right()))
  }

  @ledger.in_pile(side) < in_pile
}

fn collide(edit bead: Bead, on_floor: Pile, in_jar: Pile, jar_pose: Pose) {
  if on_floor.contact(jar.floor_pose, bead.at) is some(heap) { bead.press(heap) }
  if in_jar.contact(jar_pose, bead.at) is some(coil) { bead.press(coil) }
  bead.at.x = bead.at.x.clamp(-units.room_half_width, units.room_half_width)
  bead.at.y = max(bead.at.y, 0.0)
}

// Once the end of the flight has gone a link from a pile's mouth, the top bead has to follow it.
fn Chain.place_to_lift(self, side: Side, pose: Pose) -> Point? {
  if @ledger.in_pile(side) == 0 { return none }
  end = @flying[@from_end(side, 0)]
  mouth = pose.to_room(@pile(side).mouth())
  is_leaving = (end.at - mouth).dot(end.velocity - pose.velocity) > creeping_speed
  if (end.at - mouth).length() <= (if is_leaving { 1.0 } else { 1.3 }) { return none }
  approach(end.at, mouth, 1.0)
}

// How many beads are lying on the floor's pile, but can't be counted there since those ahead of
// them haven't landed.
pub fn Chain.slack(self) -> Size {
  @flying.count(bead => bead.at.y < @on_floor.surface(bead.at.x) + 1.0)
}

// If an end is held or caught while the rest pours on, slack heaps up that can't be laid in order.
// The hand then lets go, and all that's ahead of the heap is counted in with it.
pub fn Chain.is_snarled(self) -> Bool { @flying.size > 520 }

// How many beads at one end of the flight have come down on its pile. One has if it touches the
// pile and isn't being dragged away, and then so have any that are looped up between it and the
// end.
fn Chain.count_come_down(self, side: Side, pose: Pose, held: Int?) -> Size {
  for distance in 0..(if @is_snarled() { @flying.size } else { min(longest_loop, @flying.size) }) {
    index = @from_end(side, distance)
    if @ledger.on_floor + index == held { break }
    (bead, next) = (@flying[index], @flying[@from_end(side, distance + 1)])
    gap = @pile(side).gap(pose.from_room(bead.at)) else continue
    if gap < 0.05 and (next.at - bead.at).dot(next.velocity - pose.velocity) < creeping_speed {
      return distance + 1
    }
  }

  0
}

// Measures the section at the jar's end of the flight, and gives it whatever kick it's owed.
fn Chain.kick(edit self, pose: Pose, stiffness: Stiffness) -> Kick? {
  back = @flying[@from_end(:jar, 0)].at
  front = @flying[@from_end(:jar, kick.section_beads - 1)]
  gap = try @in_jar.gap(pose.from_room(back))
  section = Section {
    gap: thousandths(gap),
    rise: thousandths((front.velocity - pose.velocity).dot(pose.up)),
  }

  strength = kick.strength(section, stiffness)
  if strength == 0 { return none }

  push = pose.up * (F64(strength) / 1000.0)
  for distance in 0..kick.section_beads {
    @flying[@from_end(:jar, distance)].velocity += push / F64(kick.section_beads)
  }

  Kick { at: back, push }
}

fn thousandths(amount: F64) -> i32 { i32((amount * 1000.0).to_int_clamped(-1_000_000, 1_000_000)) }
