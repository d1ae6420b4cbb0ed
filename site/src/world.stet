// Everything that's in the room. It knows nothing of the page or the GPU, so tests can run it.
import shading
import ./camera { Camera }
import ./chain { Chain }
import ./flight { step_seconds }
import ./hand { Hand }
import ./jar { Jar }
import ./kick { Stiffness }
import ./units { Point, point }

// Something that the viewer does. Its points run from (0, 0) to (1, 1) across the window.
pub type Order =
  | press(Point)
  | move(Point)
  | release
  | leave
  | tug
  | lay
  | let_go
  | set_stiffness(Stiffness)

// How far along the show is.
pub type Stage = coiled | held | pouring | stalled | poured | laying

// A press catches things that are this far away.
const reach = 6.0

// `pace` is how many beads a second have lately left the jar. `pointer` is a point of the window,
// and `unspent` is time that's too short for a step.
pub type World {
  pub readonly chain: Chain,
  pub readonly jar: Jar = Jar {},
  pub readonly hand: Hand = Hand.new(),
  pub readonly stiffness: Stiffness = 95,
  pub readonly time: F64 = 0.0,
  pub readonly pace: F64 = 0.0,
  pub camera: Camera = Camera {},
  pointer: Point? = none,
  unspent: F64 = 0.0,
}

pub fn World.new() -> World { World { chain: Chain.new() } }

pub fn World.obey(edit self, order: Order) {
  match order {
    :press(at) => {
      @pointer = at
      if @hand.job is not :lay(_) {
        _ = @hand.grab(edit @chain, @jar.pose(), @camera.to_room(at), reach)
      }
    }
    :move(at) => @pointer = at
    :release => if @hand.job is :hold(_) { @hand.let_go() }
    :leave => @pointer = none
    :lay => @start_laying()
    :let_go => @hand.let_go()
    :set_stiffness(stiffness) => @stiffness = stiffness
    :tug => @hand.tug(edit @chain, @jar.pose())
  }
}

// A hand that's left to itself sweeps at a different pace each time.
fn World.start_laying(edit self) {
  sweep = 0.004 + F64(shading.random((@time * 60.0).to_int_clamped())) * 0.02
  @hand.lay(edit @chain, @jar.pose(), sweep)
}

pub fn World.advance(edit self, seconds: F64) {
  if @hand.has_brought_tail(@chain, @jar.pose()) { @start_laying() }
  @time += seconds
  @unspent += seconds
  while @unspent >= step_seconds {
    @unspent -= step_seconds
    @step()
  }
}

fn World.step(edit self) {
  pose = @jar.pose()
  grip = @hand.step(@chain, pose, @pointer.map(at => @camera.to_room(at)))
  in_jar = @chain.ledger.in_jar
  _ = @chain.step(pose, @stiffness, grip)
  @pace += (F64(in_jar - @chain.ledger.in_jar) - @pace * step_seconds) * 2.0
}

pub fn World.stage(self) -> Stage {
  if @hand.job is :lay(_) { return :laying }
  if @hand.job is not :open { return :held }
  if @chain.loose_end(@jar.pose()) is not none {
    return if @chain.ledger.in_jar > 0 { :coiled } else { :poured }
  }

  if @pace > 2.0 { :pouring } else { :stalled }
}

// How far the top of the chain is above the middle of the jar's rim.
pub fn World.climb(self) -> F64 {
  rim = @jar.pose().to_room(point(0, jar.depth))
  max(@chain.top() - rim.y, 0.0)
}
