// How a hand's hold moves the beads that are in flight.
import ./flight { Bead, step_seconds }
import ./units { Point, approach, point }

// A hand is only this strong, so it can't tear the chain or pull it through the glass.
const force = 100_000.0

// A bead that has gone through a ring closes the gap to its place in the stream at this rate.
const steadying = 40.0

// A ring that the chain is being fed through, and the stream that comes out of it.
pub data Ring { at: Point, direction: Point, speed: F64 }

// The hand tries to move the bead with this number at `velocity`.
pub data Grip { bead: Int, velocity: Point, ring: Ring? = none }

// `index` is where the held bead is in `beads`.
pub fn Grip.pull(self, edit beads: [Bead], index: Int) {
  if not (0 <= index < beads.size) { return }
  beads[index].velocity = approach(beads[index].velocity, @velocity, force * step_seconds)

  ring = @ring else return
  held_back = min((beads[index].at - ring.at).length(), 1.0)
  for k in index + 1..beads.size {
    place = ring.at + ring.direction * (F64(k - index) - held_back)
    beads[k].velocity =
      ring.direction * ring.speed + approach(point(0, 0), (place - beads[k].at) * steadying, 150.0)
  }
}
