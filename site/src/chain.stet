// The whole chain: a pile on the floor, the beads in flight, and a pile in the jar. Beads pass
// between them only by `lift` and `land`, which keep the ledger.
import ./ends
import ./flick { Flick }
import ./flight { Bead, step_seconds }
import ./grip { Grip }
import ./jar { Pose }
import ./kick { Stiffness }
import ./ledger { Ledger, Side, bead_count }
import ./pegs { Peg }
import ./pile { Pile, Shape }
import ./section { Kick }
import ./units { Point, point }

// A fold can put a bead 1.3 links above the surface, so this ceiling keeps it all under the rim.
const jar_shape = Shape {
  half_width: jar.half_width - 1.5,
  layer: 0.29,
  fold: 5.0,
  brim: jar.depth - 4.0,
  ceiling: jar.depth - 1.8,
}

const floor_shape = Shape {
  half_width: units.room_half_width,
  layer: 0.56,
  fold: 8.0,
  topple: 27.0,
  brim: 27.0,
}

// `flying` runs from the floor's end to the jar's. The beads that are numbered below `shed_until`
// are being shed.
pub type Chain {
  pub readonly ledger: Ledger,
  pub readonly on_floor: Pile,
  pub readonly flying: List<Bead> = [],
  pub readonly in_jar: Pile,
  shed_until: Int = 0,
}
  // The ledger counts the beads that are really there.
  claim @on_floor.spots.size == @ledger.on_floor and @in_jar.spots.size == @ledger.in_jar
  claim @flying.size == @ledger.in_flight

  // Only `shed` lets more beads slip past the glass.
  claim every pub method except [shed] { @shed_until <= max(old @shed_until, 0) }

// A chain that has been coiled into the jar by a hand that swept from side to side.
pub fn Chain.new() -> Chain {
  var coil = Pile.new(jar_shape)
  for level in 0..bead_count { coil.lay((F64(level) * 0.011).sin() * 14.0) }
  coil.relax(jar.half_width * 2.0)
  Chain { ledger: Ledger.new(), on_floor: Pile.new(floor_shape), in_jar: coil }
}

// Where each bead is in the room, from the head of the chain to its tail.
pub fn Chain.places(self, jar_pose: Pose) -> List<Point> {
  claim result.size == bead_count
  claim identical(result[..@ledger.on_floor], @on_floor.places()[..])
  claim every k, bead in @flying { identical(result[@ledger.on_floor + k], bead.at) }

  // The tail is at the bottom of the coil.
  claim every level, at in @in_jar.places() {
    identical(result[bead_count - 1 - level], jar_pose.to_room(at))
  }

  @on_floor.places()
    + @flying.map(bead => bead.at)
    + @in_jar.places().reversed().map(at => jar_pose.to_room(at))
}

// The height of the highest bead in flight.
pub fn Chain.top(self) -> F64 { @flying.map(bead => bead.at.y).max() else 0.0 }

// How far that is above the middle of the jar's rim.
pub fn Chain.climb(self, jar_pose: Pose) -> F64 {
  max(@top() - jar_pose.to_room(point(0, jar.depth)).y, 0.0)
}

// A bead by its number, if it's in flight.
pub fn Chain.bead(self, number: Int) -> Bead? { @flying.get(number - @ledger.on_floor) }

fn Chain.pile(self, side: Side) -> edit Pile {
  match side {
    :floor => @on_floor
    :jar => @in_jar
  }
}

// Two chains differ only in that the top `count` beads of one pile are now at that end of the
// flight. Every other bead is where it was, so their order is kept.
spec fn are_lifted(count: Size, side: Side, before: Chain, after: Chain) -> Bool {
  (floor, coil) = (after.on_floor.spots.size, after.in_jar.spots.size)
  after.flying.size == before.flying.size + count
    and identical(after.on_floor.spots[..], before.on_floor.spots[..floor])
    and identical(after.in_jar.spots[..], before.in_jar.spots[..coil])
    and match side {
      :floor => floor == before.on_floor.spots.size - count
        and identical(after.flying[count..], before.flying[..])
      :jar => coil == before.in_jar.spots.size - count
        and identical(after.flying[..before.flying.size], before.flying[..])
    }
}

// Takes a pile's top bead into the air. It starts at rest, so the chain has to jerk it along.
fn Chain.lift(edit self, side: Side, at: Point, lean: F64 = 0.0) {
  require @ledger.in_pile(side) > 0
  claim are_lifted(1, side, old self, self)

  _ = @ledger.lift(side)
  @pile(side).lift(lean)
  @flying.insert(if side == :floor { 0 } else { @flying.size }, Bead.new(at, point(0, 0)))
}

// Lays `count` beads from one end of the flight on the pile at that end.
fn Chain.land(edit self, side: Side, pose: Pose, count: Size) {
  require count <= @flying.size

  // No bead vanishes from the air.
  proved require every distance in 0..count {
    match side {
      :floor => ends.may_join(@flying[distance], @on_floor, pose)
      :jar => ends.may_join(@flying[@flying.size - 1 - distance], @in_jar, pose)
    }
  }

  claim are_lifted(count, side, self, old self)

  for landed in 0..count {
    invariant are_lifted(landed, side, self, old self)

    _ = @ledger.land(side)
    bead = @flying.remove(ends.index_from(side, @flying, 0))
    @pile(side).lay(pose.from_room(bead.at).x)
  }
}

// Where the chain is leaving the jar's coil, or else the top of the floor's pile.
pub fn Chain.source(self, jar_pose: Pose) -> Point {
  if @ledger.in_jar > 0 { jar_pose.to_room(@in_jar.mouth()) } else { @on_floor.mouth() }
}

// When the whole chain is in one pile, this is the end that lies on top.
pub fn Chain.loose_end(self, jar_pose: Pose) -> Point? {
  is_piled = @ledger.in_jar == bead_count or @ledger.on_floor == bead_count
  if is_piled { @source(jar_pose) } else { none }
}

pub fn Chain.pick_up_end(edit self, jar_pose: Pose) {
  end = @loose_end(jar_pose) else return
  @lift(if @ledger.in_jar > 0 { :jar } else { :floor }, end)
}

// The index in `flying` of the nearest bead, unless it's out of reach.
pub fn Chain.nearest_flying(self, at: Point, reach: F64) -> Int? {
  var nearest: Int? = none, least = reach
  for index, bead in @flying {
    distance = (bead.at - at).length()
    if distance < least { (nearest, least) = (index, distance) }
  }

  nearest
}

pub fn Chain.feel(edit self, touch: Flick) {
  if @nearest_flying(touch.at, 12.0) is some(middle) { touch.push(edit @flying, middle) }
}

// How many beads are lying on the floor's pile, but can't be counted there since those ahead of
// them haven't landed.
pub fn Chain.slack(self) -> Size { @flying.count(bead => @is_lying(bead)) }

pub fn Chain.is_lying(self, bead: Bead) -> Bool { bead.at.y < @on_floor.surface(bead.at.x) + 1.0 }

// Clears a snarl, by shedding all that's ahead of the last bead of slack. Those beads slip off the
// front of the jar if they're on it, and land as soon as they're down, even if they're sliding.
pub fn Chain.shed(edit self) {
  last = @flying.find_last_where(bead => @is_lying(bead)) else return
  @shed_until = max(@shed_until, @ledger.on_floor + last)
}

// How many beads at the floor's end of the flight are being shed.
pub fn Chain.shedding(self) -> Size { (@shed_until - @ledger.on_floor).clamp(0, @flying.size) }

// Moves the chain on by one step, and returns the kick that it got from the coil in the jar.
pub fn Chain.step(
  edit self,
  jar_pose: Pose,
  stiffness: Stiffness,
  grip: Grip?,
  edit pegs: [Peg],
) -> Kick? {
  // The coil kicks at most once, and only if a bead has just been lifted from it.
  claim before section.push_off(_, _, _, _) { last Chain.trade(side: :jar) returned true }
  claim section.push_off.calls.size <= 1

  @fly(jar_pose, grip, edit pegs)
  _ = @trade(:floor, jar.floor_pose, grip)
  if not @trade(:jar, jar_pose, grip) { return none }
  section.push_off(edit @flying, @in_jar, jar_pose, stiffness)
}

fn Chain.fly(edit self, jar_pose: Pose, grip: Grip?, edit pegs: [Peg]) {
  // The glass acts on every bead that isn't being shed, and nothing moves one after that.
  claim jar.deflect called
  claim every jar.deflect(pose, held_out) returned _ {
    first = @flying.size - held_out.size
    identical(pose, jar_pose)
      and 0 <= first <= max(old @shed_until - @ledger.on_floor, 0)
      and every k, bead in held_out { identical(@flying[first + k].at, bead.at) }
  }

  var loose_link: Int? = none, stream_start = @flying.size
  if grip is some(held) {
    index = held.bead - @ledger.on_floor
    loose_link = held.pull(edit @flying, index)
    if held.ring is not none { stream_start = (index + 1).clamp(0, @flying.size) }
  }

  // A hand puts an end to shedding, but not while that would leave a strand through the glass.
  var shed = min(@shedding(), stream_start)
  if grip is not none and not jar.is_touched(jar_pose, @flying[..shed]) { shed = 0 }
  @shed_until = if shed > 0 { @ledger.on_floor + shed } else { 0 }

  flight.fly(edit @flying, loose_link)
  for edit peg in pegs { peg.deflect(edit @flying) }
  for index, edit bead in @flying {
    collide(edit bead, @on_floor, @in_jar, jar_pose, is_shed: index < shed)
  }

  // The glass has the last word, so that nothing can push a bead through it. Only what's shed
  // passes in front of it.
  jar.deflect(jar_pose, edit @flying[shed..])
  flight.finish(edit @flying)
}

fn collide(edit bead: Bead, on_floor: Pile, in_jar: Pile, jar_pose: Pose, is_shed: Bool) {
  if on_floor.contact(jar.floor_pose, bead.at) is some(heap) { bead.press(heap) }
  if not is_shed and in_jar.contact(jar_pose, bead.at) is some(coil) { bead.press(coil) }
  bead.at.x = bead.at.x.clamp(-units.room_half_width, units.room_half_width)
  bead.at.y = max(bead.at.y, 0.0)
}

// Passes beads between a pile and its end of the flight. Returns whether one was lifted.
fn Chain.trade(edit self, side: Side, pose: Pose, grip: Grip?) -> Bool {
  claim if result { Chain.lift(side: side) called }

  held = grip.map(hold => hold.bead - @ledger.on_floor)
  @land(side, pose, ends.count_come_down(side, @flying, @pile(side), pose, held, @shedding()))
  if @flying.is_empty() {
    @pile(side).relax(40.0 * step_seconds)
    return false
  }

  in_pile = @ledger.in_pile(side)
  while @ledger.in_pile(side) > 0 {
    end = @flying[ends.index_from(side, @flying, 0)]
    at = ends.place_to_lift(end, @pile(side), pose) else break
    @lift(side, at, lean: (end.at - at).dot(pose.right()))
  }

  @ledger.in_pile(side) < in_pile
}
