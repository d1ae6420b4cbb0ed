// The hand that works the chain, whether it's the viewer's or one that a button has sent.
import ./chain { Chain }
import ./ends
import ./flight { step_seconds }
import ./grip { Grip }
import ./jar { Pose }
import ./laying { Laying }
import ./ledger
import ./units { Point, approach, point }

const tug_seconds = 1.25
const top_speed = 170.0

// A press catches a bead from this far away. The chain's loose end is easier to catch.
const reach = 6.0
const end_reach = 9.0

// A held bead closes the gap to the hand at this rate.
const eagerness = 24.0

// `bead` is the number of the bead that's held. A tug began at `from`, in the jar's own places, and
// its `progress` runs from 0 to 1.
pub type Job = open | hold(bead: Int) | tug(bead: Int, from: Point, progress: F64) | lay(Laying)

pub type Hand { pub readonly job: Job = :open, pub readonly at: Point = point(0, 0) }

pub fn Hand.new() -> Hand { Hand {} }

pub fn Hand.let_go(edit self) { @job = :open }

fn is_near_end(chain: Chain, jar_pose: Pose, at: Point) -> Bool {
  chain.loose_end(jar_pose) is some(end) and (end - at).length() < end_reach
}

pub fn can_reach(chain: Chain, jar_pose: Pose, at: Point) -> Bool {
  is_near_end(chain, jar_pose, at) or chain.nearest_flying(at, reach) is not none
}

// Takes hold of the nearest bead that's free to move, if there's one within reach.
pub fn Hand.grab(edit self, edit chain: Chain, jar_pose: Pose, at: Point) -> Bool {
  if not can_reach(chain, jar_pose, at) { return false }
  chain.pick_up_end(jar_pose)
  index = chain.nearest_flying(at, end_reach) else return false
  (@job, @at) = (:hold(chain.ledger.on_floor + index), at)
  true
}

// Starts to haul the chain out of the jar and over its rim, by the bead that's nearest to the coil.
pub fn Hand.tug(edit self, edit chain: Chain, jar_pose: Pose) {
  if chain.ledger.in_jar == 0 { return }
  chain.pick_up_end(jar_pose)
  last = chain.flying.last() else return
  number = chain.ledger.on_floor + chain.flying.size - 1
  (@job, @at) = (:tug(number, jar_pose.from_room(last.at), 0.0), last.at)
}

// Starts to lay the chain into the jar, from the bead that's nearest to the tail.
pub fn Hand.lay(edit self, edit chain: Chain, jar_pose: Pose, sweep: F64) {
  if chain.ledger.in_jar == ledger.bead_count { return }
  chain.pick_up_end(jar_pose)
  @job = :lay(Laying { bead: chain.ledger.on_floor + chain.flying.size - 1, sweep })
}

pub fn Hand.holds_tail(self) -> Bool { @job is :hold(number) and number >= ledger.bead_count - 10 }

// Whether the viewer has carried the tail of the chain up over the jar.
pub fn Hand.has_brought_tail(self, chain: Chain, jar_pose: Pose) -> Bool {
  tail = chain.bead(ledger.bead_count - 1) else return false
  at = jar_pose.from_room(tail.at)
  is_over_jar = at.x.abs() < jar.half_width and at.y > jar.depth
  @holds_tail() and is_over_jar
}

// Moves the hand on by one step, and returns its hold on the chain.
pub fn Hand.step(edit self, chain: Chain, jar_pose: Pose, pointer: Point?) -> Grip? {
  match @job {
    :open => none
    :hold(number) => {
      @at = pointer else @at
      if ends.is_snarled(chain.flying) { @job = :open }
      @draw_in(chain, number)
    }
    :tug(number, from, progress) => {
      @at = jar_pose.to_room(tug_path(from, progress))
      @job = if progress < 1.0 {
        :tug(number, from, progress + step_seconds / tug_seconds)
      } else {
        :open
      }

      @draw_in(chain, number)
    }
    :lay(before) => {
      var work = before
      grip = work.step(chain, jar_pose, pointer)
      @at = jar_pose.to_room(work.ring)
      @job = if work.is_done() { :open } else { :lay(work) }
      grip
    }
  }
}

fn Hand.draw_in(self, chain: Chain, number: Int) -> Grip? {
  bead = try chain.bead(number)
  Grip { bead: number, velocity: approach(point(0, 0), (@at - bead.at) * eagerness, top_speed) }
}

// A curve that rises out of the jar and comes down beside it. It starts gently and ends fast.
fn tug_path(from: Point, progress: F64) -> Point {
  t = progress * (0.3 + progress * 0.7)
  (over_jar, beyond) = (point(from.x, jar.depth + 30.0), point(38, jar.depth + 44.0))
  middle = over_jar.mix(beyond, t)
  from.mix(over_jar, t).mix(middle, t).mix(middle.mix(beyond.mix(point(54, 0), t), t), t)
}
