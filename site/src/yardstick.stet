// How the claims measure a bead against a pile. It's written out apart from the code that they
// judge, so that a slip there can't change them too. All that the two share is `Pile.surface`.
import ./flight { Bead }
import ./jar { Pose }
import ./pile { Pile }
import ./units { Point }

// Whether a bead is over a pile's base, give or take a link, and no more than `height` links above
// its surface.
pub spec fn is_within(height: F64, bead: Bead, pile: Pile, pose: Pose) -> Bool {
  (x, y) = (bead.at.x - pose.origin.x, bead.at.y - pose.origin.y)
  across = x * pose.up.y + y * -pose.up.x
  along = x * pose.up.x + y * pose.up.y
  not (across.abs() > pile.shape.half_width + 1.0 or along < -1.0)
    and along - pile.surface(across) <= height
}

// How fast a bead is moving away from a pile's base, in links a second. One that's only carried
// along as the base slides and turns isn't rising.
pub spec fn rise(bead: Bead, pose: Pose) -> F64 {
  (x, y) = (bead.at.x - pose.origin.x, bead.at.y - pose.origin.y)
  (bead.velocity.x - (pose.velocity.x + y * pose.turning)) * pose.up.x
    + (bead.velocity.y - (pose.velocity.y + -x * pose.turning)) * pose.up.y
}

// Whether a vector's length is 1, but for rounding.
pub spec fn is_direction(up: Point) -> Bool {
  up.x.abs() <= 1.0 and up.y.abs() <= 1.0 and (up.x * up.x + up.y * up.y - 1.0).abs() <= 1e-12
}
