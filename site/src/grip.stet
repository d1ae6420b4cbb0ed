// How a hand's hold moves the beads that are in flight.
import ./flight { Bead, step_seconds }
import ./units { Point, approach, point }

// A hand is only this strong, so it can't tear the chain or pull it through the glass.
const force = 75_000.0

// A bead that has gone through a ring closes the gap to its place in the stream at this rate.
const steadying = 40.0

// A ring that the chain is being fed through, and the stream that comes out of it.
pub data Ring { at: Point, direction: Point, speed: F64 }

// The hand tries to move the bead with this number at `velocity`.
pub data Grip { bead: Int, velocity: Point, ring: Ring? = none }

// `index` is where the held bead is in `beads`. The link after it is cut short as it turns the
// corner in a ring, so this returns its index for as long as it should be left loose.
pub fn Grip.pull(self, edit beads: [Bead], index: Int) -> Int? {
  if not (0 <= index < beads.size) { return none }
  beads[index].velocity = approach(beads[index].velocity, @velocity, force * step_seconds)

  // The stream waits if that link begins to stretch.
  ring = try @ring
  held = beads[index].at
  link = ((try beads.get(index + 1)).at - held).length()
  speed = ring.speed * ((1.3 - link) * 4.0).clamp(-1.0, 1.0)
  for k in index + 1..beads.size {
    past_ring = F64(k - index) - (held - ring.at).length()
    place = approach(held, ring.at, F64(k - index)) + ring.direction * max(past_ring, 0.0)
    beads[k].velocity =
      ring.direction * speed + approach(point(0, 0), (place - beads[k].at) * steadying, 150.0)
  }

  if link < 1.4 { index } else { none }
}
