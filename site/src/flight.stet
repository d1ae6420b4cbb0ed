// The beads that are in the air. Each step lets them coast, and then pulls them back together by
// their links and pushes them out of whatever they've hit. Nothing here knows about arches: the
// fountain comes from these steps and the pile's kick.
import ./units { Point, gravity, point }

// A step is short enough that no bead moves half a link in one, so none can jump through the glass.
pub const step_seconds = 1.0 / 960.0
const top_speed = 420.0

const air_drag = 0.01

// The joints resist being bent, which rounds off kinks. Their friction calms a rattle from bead to
// bead at once, but lets a long wiggle last for seconds.
const joint_spring = 1000.0
const joint_friction = 14.0

// Without this bit of stretch, rounding errors would grow in a chain that's dead straight.
const compliance = 1e-5

// `was` is where the bead was before this step.
pub data Bead { at: Point, was: Point, velocity: Point }

pub fn Bead.new(at: Point, velocity: Point) -> Bead { Bead { at, was: at, velocity } }

// `loose_link` is a link that's left out, by the index of the bead before it.
pub fn fly(edit beads: [Bead], loose_link: Int? = none) {
  cut = ((loose_link else -1) + 1).clamp(0, beads.size)
  fly_joined(edit beads[..cut])
  fly_joined(edit beads[cut..])
}

fn fly_joined(edit beads: [Bead]) {
  for k in 2..beads.size {
    bend = beads[k - 2].at + beads[k].at - beads[k - 1].at * 2.0
    bending = beads[k - 2].velocity + beads[k].velocity - beads[k - 1].velocity * 2.0
    straightening = (bend * joint_spring + bending * joint_friction) * step_seconds
    beads[k - 2].velocity -= straightening
    beads[k - 1].velocity += straightening * 2.0
    beads[k].velocity -= straightening
  }

  for edit bead in beads {
    bead.velocity += (point(0, -gravity) - bead.velocity * air_drag) * step_seconds
    bead.was = bead.at
    bead.at += bead.velocity * step_seconds
  }

  tighten(edit beads)
  for edit bead in beads {
    bead.at = units.approach(bead.was, bead.at, top_speed * step_seconds)
  }
}

// Ends a step. Each bead's velocity is now the way that it really went.
pub fn finish(edit beads: [Bead]) {
  for edit bead in beads { bead.velocity = (bead.at - bead.was) / step_seconds }
}

// A link's pull is `pull`, plus `coupling` times the pull of the link after it.
data Link { direction: Point, pull: F64, coupling: F64 }

// Brings every link back to its length at once, so that a tug is felt along the whole chain. Each
// link's pull depends only on its two neighbors', so one sweep each way solves for all of them.
fn tighten(edit beads: [Bead]) {
  if beads.size < 2 { return }
  var links = List.filled_by(beads.size - 1, k => {
    span = beads[k + 1].at - beads[k].at

    // Pulling only along the new span would damp every wave, and only along the old would be shaky.
    direction = span.mix(beads[k + 1].was - beads[k].was, 0.75).normalize_or_zero()
    Link { direction, pull: span.length() - 1.0, coupling: 0.0 }
  })

  var before = Link { direction: point(0, 0), pull: 0.0, coupling: 0.0 }
  for k in 0..links.size {
    link = links[k]
    behind = link.direction.dot(before.direction)
    ahead = if k + 1 < links.size { link.direction.dot(links[k + 1].direction) } else { 0.0 }
    give = 2.0 + compliance - behind * before.coupling
    before = Link {
      ..link,
      pull: (link.pull + behind * before.pull) / give,
      coupling: ahead / give,
    }

    links[k] = before
  }

  var pull = 0.0
  for k, link in reverse links {
    pull = link.pull + link.coupling * pull
    beads[k].at += link.direction * pull
    beads[k + 1].at -= link.direction * pull
  }
}

// A surface that a bead has sunk into by `depth`. `normal` points out of it, and `velocity` is the
// surface's own.
pub data Contact { normal: Point, depth: F64, friction: F64, velocity: Point = point(0, 0) }

// A bead that's found deep inside something is eased out at this speed, and not shot out.
const easing_speed = 20.0

// Pushes a bead out of a surface, with no bounce.
pub fn Bead.press(edit self, contact: Contact) {
  moved = @at - @was - contact.velocity * step_seconds
  inward = -moved.dot(contact.normal)
  push = min(contact.depth, max(inward + easing_speed * step_seconds, 0.0))
  sliding = moved + contact.normal * inward
  @at += contact.normal * push - units.approach(point(0, 0), sliding, push * contact.friction)
}
