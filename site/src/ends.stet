// Where the flight meets a pile: when a bead has come down, and when one has to be lifted. The
// beads in flight are listed from the floor's end to the jar's.
import ./flight { Bead }
import ./jar { Pose }
import ./ledger { Side }
import ./pile { Pile }
import ./units { Point, approach }
import ./yardstick

// A bead that moves more slowly than this along a pile counts as lying still.
const creeping_speed = 1.5

// A loop of more beads than this is too heavy to stand up on a pile.
const longest_loop = 20

// A loop that reaches any higher than this above a pile is still in the air.
const tallest_loop = 12.0

// If an end is held or caught while the rest pours on, slack heaps up that can't be laid in order.
// The hand and the pegs then let go, so that all that's ahead of the heap can fall.
pub fn is_snarled(beads: [Bead]) -> Bool { beads.size > 520 }

// The index of the bead that's this many from one end, or else of the far end.
pub fn index_from(side: Side, beads: [Bead], distance: Size) -> Int {
  match side {
    :floor => min(distance, beads.size - 1)
    :jar => max(beads.size - 1 - distance, 0)
  }
}

// A bead may join a pile only from over it, and from no more than 12 links up. It can move 7 links
// in a sixtieth of a second, so it was last seen less than 20 up.
pub spec fn may_join(bead: Bead, pile: Pile, pose: Pose) -> Bool {
  yardstick.is_within(12.0, bead, pile, pose)
}

// How many beads at one end have come down on its pile. One has if it touches the pile and isn't
// being dragged away, and then so have any in a low loop between it and the end. The bead at the
// index `held` stays in the air, and the first `shed` beads come down even if they're dragged.
pub fn count_come_down(
  side: Side,
  beads: [Bead],
  pile: Pile,
  pose: Pose,
  held: Int?,
  shed: Size,
) -> Size {
  claim result <= beads.size
  claim every distance in 0..result {
    may_join(beads[index_from(side, beads, distance)], pile, pose)
  }

  for distance in 0..min(longest_loop, beads.size) {
    invariant every done in 0..distance {
      may_join(beads[index_from(side, beads, done)], pile, pose)
    }

    index = index_from(side, beads, distance)
    if index == held { break }
    (bead, next) = (beads[index], beads[index_from(side, beads, distance + 1)])
    gap = pile.gap(pose.from_room(bead.at)) else break
    if not (gap <= tallest_loop) { break }
    is_still = (next.at - bead.at).dot(next.velocity - pose.velocity_at(next.at)) < creeping_speed
    if gap < 0.05 and (is_still or index < shed) { return distance + 1 }
  }

  0
}

// Once the end of the flight has gone a link from a pile's mouth, the top bead has to follow it to
// this place. An end that's barely moving gets some leeway, so that a bead doesn't go back and
// forth.
pub fn place_to_lift(end: Bead, pile: Pile, pose: Pose) -> Point? {
  mouth = pose.to_room(pile.mouth())
  is_leaving = (end.at - mouth).dot(end.velocity - pose.velocity_at(end.at)) > creeping_speed
  if (end.at - mouth).length() <= (if is_leaving { 1.0 } else { 1.3 }) { return none }
  approach(end.at, mouth, 1.0)
}
