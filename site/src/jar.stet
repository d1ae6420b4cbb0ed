// The glass jar, which is clamped to a stand. Its own places are measured from the middle of the
// floor inside it, and turn with it as it tilts.
import ./flight { Contact }
import ./units { Point, bead_radius, point }

pub const half_width = 20.5
pub const depth = 28.0

// The glass reaches this far on each side of the jar's outline.
pub const glass = 0.7

pub const center_x = -40.0
pub const lowest = 36.0
pub const highest = 100.0
pub const most_tilt = 0.44

// `tilt` is in radians, toward the right.
pub data Jar { height: F64 = 72.0, tilt: F64 = 0.2 }

// The direction in which the jar's mouth points.
pub fn Jar.up(self) -> Point { point(@tilt.sin(), @tilt.cos()) }

// Where a pile is in the room: the middle of its base, and the direction in which it grows.
pub data Pose { origin: Point, up: Point }

pub const floor_pose = Pose { origin: point(0, 0), up: point(0, 1) }

pub fn Jar.pose(self) -> Pose { Pose { origin: point(center_x, @height), up: @up() } }

pub inline fn Pose.right(self) -> Point { point(@up.y, -@up.x) }

pub inline fn Pose.to_room(self, at: Point) -> Point { @origin + @right() * at.x + @up * at.y }

pub inline fn Pose.from_room(self, at: Point) -> Point {
  point((at - @origin).dot(@right()), (at - @origin).dot(@up))
}

// The glass that a bead at this place has sunk into, if any.
pub fn glass_contact(pose: Pose, at: Point) -> Contact? {
  local = pose.from_room(at)
  on_wall =
    point(if local.x < 0.0 { -half_width } else { half_width }, local.y.clamp(-glass, depth))
  on_bottom = point(local.x.clamp(-half_width, half_width), -glass)
  is_wall_nearer = (local - on_wall).length_squared() < (local - on_bottom).length_squared()
  away = local - (if is_wall_nearer { on_wall } else { on_bottom })
  reach = glass + bead_radius
  if away.length_squared() >= reach * reach { return none }
  normal = pose.right() * away.x + pose.up * away.y
  Contact { normal: normal.normalize_or_zero(), depth: reach - away.length(), friction: 0.04 }
}

test "a tilted jar's mouth is to the right of its bottom" {
  pose = Jar { height: 50.0, tilt: 0.3 }.pose()
  mouth = pose.to_room(point(0, depth))
  expect mouth.x.is_near(center_x + 8.27, 0.01) and mouth.y.is_near(76.75, 0.01)
  expect (pose.from_room(pose.to_room(point(3, 4))) - point(3, 4)).length() < 1e-9
}
