// Pegs and pulleys, which stand out from the wall in the chain's way. The chain glances off a peg.
// A pulley has a motor, which runs whichever way helps the chain along.
import math
import ./flight { Bead, Contact, step_seconds }
import ./jar { Pose }
import ./units { Point, approach, bead_radius, point }

pub table Kind | radius: F64 {
  peg          | 2.6
  pulley       | 7.5
}

pub const most_pegs = 8

const dragging_speed = 130.0
const ducking_seconds = 1.2
const clearance = 3.5
const hole_radius = 1.3

// A link on a peg is only stretched this long if it's being pinched, as against the floor's pile.
const pinched_length = 1.7

// A pulley draws the beads in its groove toward this speed, with this force on each.
const motor_speed = 95.0
const motor_force = 650.0
const groove = 0.7

// A peg glides to its `goal`. `out` runs from 0, when it's drawn into the wall, to 1, and it stays
// in for `ducking` more seconds. `spin` is the speed of a pulley's edge, counterclockwise.
pub data Peg {
  kind: Kind,
  at: Point,
  goal: Point,
  velocity: Point = point(0, 0),
  is_solid: Bool = false,
  out: F64 = 0.0,
  ducking: F64 = 0.0,
  angle: F64 = 0.0,
  spin: F64 = 0.0,
}

pub fn Peg.new(kind: Kind, at: Point) -> Peg { Peg { kind, at, goal: at } }

// Where one kind of peg stands.
pub data Placing { kind: Kind, at: Point }

pub fn Placing.is_at(self, at: Point) -> Bool { (at - @at).length() < units.unseen_distance }

pub fn Peg.send_to(edit self, at: Point) { @goal = in_room(@kind, at) }

// A peg stays in the room, where the view can find it, unless it goes under the floor.
fn in_room(kind: Kind, at: Point) -> Point {
  side = units.room_half_width - kind.radius
  point(at.x.clamp(-side, side), min(at.y, units.room_height))
}

// The room begins with a few that are just out of the chain's way.
pub fn first_few() -> List<Peg> {
  [
    Peg.new(:pulley, point(68, 82)), Peg.new(:peg, point(80, 56)), Peg.new(:peg, point(58, 108)),
  ].map(peg => Peg { ..peg, is_solid: true, out: 1.0 })
}

// The pegs for these places. One that's already in its place stays as it is, and the others are
// new. A peg that was being held under the floor's edge would have been put away if it were left
// there.
pub fn rearranged(standing: [Peg], wanted: [Placing]) -> List<Peg> {
  var missing = wanted.filter(place => place.at.y >= 0.0), arranged = List<Peg>()
  for peg in standing {
    index =
      missing.find_where(place => place.kind == peg.kind and place.is_at(peg.goal)) else continue
    _ = missing.remove(index)
    arranged.push(peg)
  }

  for place in missing {
    if arranged.size < most_pegs {
      arranged.push(Peg.new(place.kind, in_room(place.kind, place.at)))
    }
  }

  arranged
}

// Moves all the pegs on by one step. A peg draws back into the wall while it's near enough to the
// jar or to another peg to pinch the chain, and all of them do when they're told to.
pub fn step(edit pegs: [Peg], beads: [Bead], jar_pose: Pose, should_hide: Bool) {
  for k in 0..pegs.size {
    peg = pegs[k]
    is_settled = peg.out == 1.0 and peg.velocity.length() < 1.0
    is_crowded = jar.distance(jar_pose, peg.at) < peg.kind.radius + clearance
      or (not is_settled
        and pegs.count(other => other.crowds(peg)) > (if peg.is_solid { 1 } else { 0 }))
    pegs[k].show(beads, should_hide or is_crowded)
    pegs[k].glide()
  }
}

fn Peg.crowds(self, other: Peg) -> Bool {
  @is_solid and (@at - other.at).length() < @kind.radius + other.kind.radius + clearance
}

// A peg that has gone in waits to come out until the chain isn't right across its hole.
fn Peg.show(edit self, beads: [Bead], should_hide: Bool) {
  @ducking = max(@ducking - step_seconds, 0.0)
  if should_hide or @ducking > 0.0 {
    @is_solid = false
  } else if @out == 0.0 {
    @is_solid = beads.all(bead => (bead.at - @at).length() > hole_radius)
  }

  @out = (@out + (if @is_solid { 2.0 } else { -6.0 }) * step_seconds).clamp(0.0, 1.0)
}

fn Peg.glide(edit self) {
  @velocity = approach(point(0, 0), (@goal - @at) * 22.0, dragging_speed)
  @at += @velocity * step_seconds
  @angle = (@angle + @spin / @kind.radius * step_seconds).floor_mod(math.tau)
  @spin -= @spin * 0.4 * step_seconds
}

// Ducks into the wall for a moment, if the chain is hanging on it.
pub fn Peg.shrug_off(edit self, beads: [Bead]) {
  if @out == 1.0 and beads.any(bead => (bead.at - @at).length() < @reach() + groove) {
    @ducking = ducking_seconds
  }
}

fn Peg.reach(self) -> F64 {
  hole_radius + (@kind.radius + bead_radius - hole_radius) * @out
}

pub fn Peg.deflect(edit self, edit beads: [Bead]) {
  if not @is_solid { return }
  reach = @reach()
  for k in 0..beads.size {
    away = beads[k].at - @at
    if away.length_squared() > (reach + groove) * (reach + groove) { continue }
    (normal, depth) = (away.normalize_or_zero(), reach - away.length())
    onward = beads[max(k - 1, 0)].at - beads[k].at
    if onward.length() > pinched_length { @ducking = ducking_seconds }
    if @kind == :pulley { @drive(edit beads[k], normal, onward) }
    if depth > 0.0 {
      beads[k].press(Contact { normal, depth, friction: 0.02, velocity: @velocity })
    }
  }
}

// `onward` points along the chain, toward its head.
fn Peg.drive(edit self, edit bead: Bead, normal: Point, onward: Point) {
  turning = onward.dot(normal.perpendicular())
  if bead.velocity.dot(onward) < motor_speed {
    bead.at += normal.perpendicular() * (turning * motor_force * step_seconds * step_seconds)
  }

  @spin += (turning * motor_speed - @spin) * step_seconds
}

// The index of the topmost peg that a press at this place catches.
pub fn find(pegs: [Peg], at: Point) -> Int? {
  pegs.find_last_where(peg => (peg.at - at).length() < max(peg.kind.radius + 1.0, 5.0))
}

// Somewhere for a new peg that's clear of the others, and near where the chain usually falls.
pub fn free_place(pegs: [Peg]) -> Point {
  places = List.filled_by(
    24,
    k => point(14.0 + F64(k / 3) * 9.0 + F64(k % 3) * 7.0, 84.0 - F64(k % 3) * 22.0),
  )

  // These are too far apart for a peg to crowd two, and there are more of them than of pegs.
  spares = List.filled_by(9, k => point(14.0 + F64(k / 3) * 40.0, 40.0 + F64(k % 3) * 40.0))
  room = Kind.pulley.radius * 2.0 + clearance
  (places + spares).first_where(place => pegs.all(peg => (peg.goal - place).length() > room))
    else panic("there are as many pegs as spare places")
}
