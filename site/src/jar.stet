// The glass jar, which is clamped to a stand. Its own places are measured from the middle of the
// floor inside it, and turn with it as it tilts.
import ./flight { Bead, Contact, step_seconds }
import ./units { Point, bead_radius, point }
import ./yardstick

pub const half_width = 20.5
pub const depth = 26.0

// The glass reaches this far on each side of the jar's outline.
pub const glass = 0.7

// The rim is rolled into a thicker lip, for the chain to run over.
pub const lip = 1.35

pub const center_x = -40.0
pub const stand_x = -70.5
pub const lowest = 36.0
pub const highest = 100.0
pub const most_tilt = 0.44

const sliding_speed = 40.0
const turning_speed = 0.35

// `tilt` is in radians, toward the right.
pub data Setting { height: F64 = 74.0, tilt: F64 = 0.2 }

// The jar glides to its `goal`, so that it never jumps past a bead. `rising` and `turning` are how
// fast its height and its tilt are growing.
pub data Jar { height: F64, tilt: F64, goal: Setting, rising: F64 = 0.0, turning: F64 = 0.0 }

pub fn Jar.new(goal: Setting = Setting {}) -> Jar {
  Jar { height: goal.height, tilt: goal.tilt, goal }
}

// Where it has got to.
pub fn Jar.setting(self) -> Setting { Setting { height: @height, tilt: @tilt } }

pub fn Jar.set_height(edit self, height: F64) { @goal.height = height.clamp(lowest, highest) }

pub fn Jar.set_tilt(edit self, tilt: F64) { @goal.tilt = tilt.clamp(0.0, most_tilt) }

pub fn Jar.step(edit self) {
  // Those two speeds account for all of its motion.
  claim identical(@height, old @height + @rising * step_seconds)
  claim identical(@tilt, old @tilt + @turning * step_seconds)

  @rising = ((@goal.height - @height) * 9.0).clamp(-sliding_speed, sliding_speed)
  @height += @rising * step_seconds
  @turning = ((@goal.tilt - @tilt) * 6.0).clamp(-turning_speed, turning_speed)
  @tilt += @turning * step_seconds
}

// Whether a place is on the jar, or on the arm that joins it to the stand.
pub fn Jar.covers(self, at: Point) -> Bool {
  local = @pose().from_room(at)
  is_on_arm = stand_x - 5.0 < at.x < center_x and (at.y - @height + 2.5).abs() < 5.0
  is_on_arm or (local.x.abs() < half_width + 2.0 and -5.0 < local.y < depth)
}

// The direction in which the jar's mouth points.
pub fn Jar.up(self) -> Point { point(@tilt.sin(), @tilt.cos()) }

// Where a pile is in the room: the middle of its base, and the direction in which it grows. The
// base slides at `velocity`, and tilts to the right at `turning` radians a second.
pub data Pose { origin: Point, up: Point, velocity: Point = point(0, 0), turning: F64 = 0.0 }

pub const floor_pose = Pose { origin: point(0, 0), up: point(0, 1) }

// Whether a pose has the jar's own height and tilt, and the speed of each.
pub spec fn Jar.is_at(self, pose: Pose) -> Bool {
  identical(pose.origin, point(center_x, @height))
    and identical(pose.up, point(@tilt.sin(), @tilt.cos()))
    and identical(pose.velocity, point(0, @rising))
    and identical(pose.turning, @turning)
}

pub fn Jar.pose(self) -> Pose {
  claim @is_at(result)
  tested claim if @tilt.abs() <= 7.0 { yardstick.is_direction(result.up) }

  Pose {
    origin: point(center_x, @height),
    up: @up(),
    velocity: point(0, @rising),
    turning: @turning,
  }
}

pub inline fn Pose.right(self) -> Point { point(@up.y, -@up.x) }

pub inline fn Pose.to_room(self, at: Point) -> Point { @origin + @right() * at.x + @up * at.y }

pub inline fn Pose.from_room(self, at: Point) -> Point {
  point((at - @origin).dot(@right()), (at - @origin).dot(@up))
}

// The velocity of something that's at this place in the room, and is fixed to the base.
pub inline fn Pose.velocity_at(self, at: Point) -> Point {
  arm = at - @origin
  @velocity + point(arm.y, -arm.x) * @turning
}

// How far a place is from the jar, or 0 if it's inside.
pub fn distance(pose: Pose, at: Point) -> F64 {
  local = pose.from_room(at)
  (local - point(local.x.clamp(-half_width, half_width), local.y.clamp(0.0, depth))).length()
}

// Whether any of these beads is in the jar, or up against its glass.
pub fn is_touched(pose: Pose, beads: [Bead]) -> Bool {
  beads.any(bead => distance(pose, bead.at) < lip + 1.0)
}

// The glass that a bead at this place has sunk into, if any.
fn glass_contact(pose: Pose, at: Point) -> Contact? {
  local = pose.from_room(at)
  wall_x = if local.x < 0.0 { -half_width } else { half_width }
  from_wall = local - point(wall_x, local.y.clamp(-glass, depth))
  from_bottom = local - point(local.x.clamp(-half_width, half_width), -glass)
  away = if from_wall.length_squared() < from_bottom.length_squared() {
    from_wall
  } else {
    from_bottom
  }

  reach = thickness(local.y) + bead_radius
  if away.length_squared() >= reach * reach { return none }
  normal = pose.right() * away.x + pose.up * away.y
  Contact {
    normal: normal.normalize_or_zero(),
    depth: reach - away.length(),
    friction: 0.04,
    velocity: pose.velocity_at(at),
  }
}

// The wall swells gradually into the lip, so that there's no corner to catch a bead.
fn thickness(y: F64) -> F64 {
  glass + (lip - glass) * ((y - depth) / 5.0 + 1.0).clamp(0.0, 1.0)
}

// Keeps beads out of the glass. A hard pull could draw two of them down the two sides of the rim,
// with their link slicing through it, so the middle of a link that's stretched is kept out too.
pub fn deflect(pose: Pose, edit beads: [Bead]) {
  for edit bead in beads {
    if glass_contact(pose, bead.at) is some(contact) { bead.press(contact) }
  }

  for k in 1..beads.size {
    (a, b) = (beads[k - 1].at, beads[k].at)
    if (b - a).length_squared() < 1.1 { continue }
    contact = glass_contact(pose, a.mix(b, 0.5)) else continue
    beads[k - 1].at += contact.normal * contact.depth
    beads[k].at += contact.normal * contact.depth
  }
}

test "a tilted jar's mouth is to the right of its bottom" {
  pose = Jar.new(Setting { height: 50.0, tilt: 0.3 }).pose()
  mouth = pose.to_room(point(0, depth))
  expect mouth.x.is_near(center_x + 7.68, 0.01) and mouth.y.is_near(74.84, 0.01)
  expect (pose.from_room(pose.to_room(point(3, 4))) - point(3, 4)).length() < 1e-9
}
