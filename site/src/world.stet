// Everything that's in the room. It knows nothing of the page or the GPU, so tests can run it.
import shading
import ./camera { Camera }
import ./chain { Chain }
import ./ends
import ./flick { Flick }
import ./flight { step_seconds }
import ./hand { Hand }
import ./jar { Jar, Pose }
import ./kick { Stiffness }
import ./laying
import ./ledger
import ./pegs { Peg }
import ./pour { Pour }
import ./recorder { Recorder, Sight }
import ./section { Kick }
import ./setup { Setup }
import ./stage { Stage, Timers }
import ./units { Point, point }

// Something that the viewer does. A pointer's points run from (0, 0) to (1, 1) across the window,
// and a peg's are in the room. To `browse` is to use the shelf, which only the attendant minds.
pub type Order =
  | press(Point)
  | move(Point)
  | release
  | leave
  | tug
  | flick
  | lay
  | let_go
  | set_stiffness(Stiffness)
  | set_height(F64)
  | set_tilt(F64)
  | add_peg(pegs.Kind)
  | move_peg(Int, Point)
  | clear_pegs
  | set_up(Setup)
  | browse

// What the pointer is dragging, other than the chain. `offset` is from the pointer to its middle.
type Drag = nothing | jar(offset: F64) | peg(index: Int, offset: Point)

// A kick that was given `age` seconds ago, as this bead was lifted.
pub data Spark { kick: Kick, bead: Int, age: F64 = 0.0 }

pub const spark_seconds = 0.32

// `pace` is how many beads a second have lately left the jar. `pointer_in_own_view` is the point
// of this `camera`'s window that has what the viewer is pointing at, even if the Viewpoint shows a
// wider view. `unspent` is time that's too short for a step.
pub type World {
  pub readonly chain: Chain,
  pub readonly jar: Jar = Jar.new(),
  pub readonly hand: Hand = Hand.new(),
  pub readonly pegs: List<Peg> = pegs.first_few(),
  pub readonly flick: Flick? = none,
  pub readonly sparks: List<Spark> = [],
  pub readonly stiffness: Stiffness = 100,
  pub readonly time: F64 = 0.0,
  pub readonly pace: F64 = 0.0,
  pub readonly timers: Timers = Timers.new(),
  pub camera: Camera = Camera {},
  pointer_in_own_view: Point? = none,
  drag: Drag = :nothing,
  unspent: F64 = 0.0,
  recorder: Recorder = Recorder.new(),
}

pub fn World.new() -> World { World { chain: Chain.new() } }

pub fn World.obey(edit self, order: Order) {
  match order {
    :press(at) => {
      @pointer_in_own_view = at
      @press(@camera.to_room(at))
    }
    :move(at) => {
      @move(@camera.to_room(@pointer_in_own_view else at), @camera.to_room(at))
      @pointer_in_own_view = at
    }
    :flick => @flick = flick.near_top(@chain)
    :release => @release()
    :add_peg(kind) => if @pegs.size < pegs.most_pegs {
      @pegs.push(Peg.new(kind, pegs.free_place(@pegs)))
    }
    :move_peg(index, at) => if edit @pegs.get(index) is some(peg) { peg.send_to(at) }
    :clear_pegs => (@pegs, @drag) = ([], :nothing)
    :set_height(height) => @jar.set_height(height)
    :set_tilt(tilt) => @jar.set_tilt(tilt)
    :leave => @pointer_in_own_view = none
    :lay => @start_laying()
    :let_go => @hand.let_go()
    :set_stiffness(stiffness) => @stiffness = stiffness
    :tug => @hand.tug(edit @chain, @jar.pose())
    :set_up(setup) => @set_up(setup)
    :browse => {}
  }

  @record(steps: 0)
}

// Says where the pointer is, when it's the view that has moved. Unlike a move, that brushes
// nothing.
pub fn World.place_pointer(edit self, at: Point?) { @pointer_in_own_view = at }

// The recorder looks after every order and every step, so that nothing is too brief for it to see.
fn World.record(edit self, steps: Size) {
  // Recording changes nothing in the room.
  claim identical(self, World { ..old self, recorder: @recorder })

  sight = Sight { chain: @chain, jar: @jar, pegs: @pegs, hand: @hand, stiffness: @stiffness }
  @recorder.watch(sight, steps)
}

// Whether a pour is under way that will get a card if it's left to finish.
pub fn World.is_recording(self) -> Bool { @recorder.is_recording() }

// The pour that has just ended, if it was a whole one. It's given out only once.
pub fn World.take_pour(edit self) -> Pour? {
  claim identical(self, World { ..old self, recorder: @recorder })

  @recorder.take_pour()
}

fn World.set_up(edit self, setup: Setup) {
  // It moves no bead, and so starts no pour. The jar only sets off for its new place.
  claim identical(@chain, old @chain) and identical(@hand, old @hand)
  claim identical(@jar, Jar { ..old @jar, goal: @jar.goal }) and @stiffness == setup.stiffness

  @jar.set_height(setup.jar.height)
  @jar.set_tilt(setup.jar.tilt)
  @stiffness = setup.stiffness
  @pegs = pegs.rearranged(@pegs, setup.pegs)
  if @drag is :peg(_, _) { @drag = :nothing }
}

fn World.press(edit self, at: Point) {
  @release()
  if pegs.find(@pegs, at) is some(index) {
    @drag = :peg(index, @pegs[index].at - at)
    return
  }

  if @hand.job is :lay(_) or @hand.grab(edit @chain, @jar.pose(), at) { return }
  if @jar.covers(at) { @drag = :jar(@jar.height - at.y) }
}

fn World.move(edit self, from: Point, at: Point) {
  match @drag {
    :nothing => if @flick is none and Stage.of(self) == :pouring {
      @flick = flick.by_brushing(@chain, from, at)
    }
    :jar(offset) => @jar.set_height(at.y + offset)
    :peg(index, offset) => @pegs[index].send_to(at + offset)
  }
}

// A peg that's let go below the floor's edge is put away.
fn World.release(edit self) {
  if @drag is :peg(index, _) and @pegs[index].goal.y < 0.0 { _ = @pegs.remove(index) }
  @drag = :nothing
  if @hand.job is :hold(_) { @hand.let_go() }
}

// A hand that's left to itself sweeps at a different pace each time.
fn World.start_laying(edit self) {
  sweep = 0.004 + F64(shading.random((@time * 60.0).to_int_clamped())) * 0.02
  @hand.lay(edit @chain, @jar.pose(), sweep)
  @record(steps: 0)
}

pub fn World.advance(edit self, seconds: F64) {
  // A strand begins to slip past the glass only in a snarl, or once the pour is over.
  claim before Chain.shed(chain) {
    chain.ledger.in_flight > 520 or (chain.ledger.in_jar == 0 and old @pace < 1.0)
  }

  if @hand.has_brought_tail(@chain, @jar.pose()) { @start_laying() }

  // Chain that's left hanging on a peg would keep all that's behind it out of the pile.
  is_over = @hand.job is not :lay(_) and @chain.ledger.in_jar == 0 and @pace < 1.0
  if @chain.slack() > 25 or is_over {
    for edit peg in @pegs { peg.shrug_off(@chain.flying) }
  }

  // So would chain that's draped over the jar, which can't draw into the wall.
  is_left_draped = is_over and jar.is_touched(@jar.pose(), @chain.flying)
  if @hand.job is :open and (ends.is_snarled(@chain.flying) or is_left_draped) { @chain.shed() }

  for edit spark in @sparks { spark.age += seconds }
  @sparks.retain(spark => spark.age < spark_seconds)
  @time += seconds
  @unspent += seconds
  while @unspent >= step_seconds {
    @unspent -= step_seconds
    @step()
    @timers = @timers.after_step(self)
    @record(steps: 1)
  }

  @camera.frame(@reach(), seconds)
  @camera.follow(@chain.source(@jar.pose()), seconds)
}

// The view keeps this many links above the jar's bottom, for the jar and the start of an arch.
const headroom = 58.0

// How far things go from the middle of the floor, to either side and upward. What's being held is
// left out, or it could be led on and on by the view that's following it.
fn World.reach(self) -> Point {
  var reach = point(@chain.on_floor.mouth().x.abs(), @jar.height + headroom)
  for spot in @chain.on_floor.spots { reach.x = max(reach.x, spot.x.abs()) }
  if @hand.job is :open {
    for bead in @chain.flying { reach = reach.max(bead.at.abs()) }
  }

  for index, peg in @pegs {
    if @drag is :peg(dragged, _) and dragged == index { continue }
    reach = reach.max(point(peg.at.x.abs() + peg.kind.radius, peg.at.y))
  }

  reach
}

fn World.step(edit self) {
  // A kick is given to the beads in flight, and is measured against the jar's own coil, where the
  // jar has now got to.
  claim every section.push_off(beads, coil, measured_at, stiffness) returned _ {
    identical(beads[..], @chain.flying[..])
      and identical(coil, @chain.in_jar)
      and @jar.is_at(measured_at)
      and stiffness == @stiffness
  }

  // So is a landing in the jar, and one on the floor is measured from the middle of the room.
  claim every Chain.land(_, side, measured_at, _) returned _ {
    match side {
      :floor => identical(measured_at, Pose { origin: point(0, 0), up: point(0, 1) })
      :jar => @jar.is_at(measured_at)
    }
  }

  // The glass that holds the chain is there too.
  claim jar.deflect called
  claim every jar.deflect(glass_at, _) returned _ { @jar.is_at(glass_at) }

  @jar.step()
  pose = @jar.pose()

  // Pegs get out of the way while the chain is laid back in or a snarl clears, so that it can't
  // snag on them.
  should_hide = @hand.job is :lay(_) or ends.is_snarled(@chain.flying) or @chain.shedding() > 0
  pegs.step(edit @pegs, @chain.flying, pose, should_hide)
  grip = @hand.step(@chain, pose, @pointer_in_own_view.map(at => @camera.to_room(at)))
  if edit @flick is some(touch) {
    @chain.feel(touch)
    touch.age += step_seconds
    if touch.is_over() { @flick = none }
  }

  in_jar = @chain.ledger.in_jar
  if @chain.step(pose, @stiffness, grip, edit @pegs) is some(given) {
    @sparks.push(Spark { kick: given, bead: ledger.bead_count - in_jar })
  }

  @pace += (F64(in_jar - @chain.ledger.in_jar) - @pace * step_seconds) * 2.0
}

pub fn World.is_dragging(self) -> Bool { @drag is not :nothing }

// Whether the viewer has hold of the jar, a peg or the chain.
pub fn World.is_holding(self) -> Bool { @is_dragging() or @hand.job is :hold(_) }

// Whether the pointer is holding something or shaping the coil, or has just flicked the chain.
pub fn World.is_pointer_at_work(self) -> Bool {
  at = @jar.pose().from_room(@camera.to_room(@pointer_in_own_view else return false))
  @is_holding()
    or (@hand.job is :lay(_) and laying.is_near_jar(at))
    or (@flick is some(touch) and touch.age == 0.0)
}

// Whether a press would catch something, or one already has.
pub fn World.has_something_to_grab(self) -> Bool {
  at = @camera.to_room(@pointer_in_own_view else return false)
  if @is_holding() or pegs.find(@pegs, at) is not none { return true }
  @hand.job is not :lay(_) and (@jar.covers(at) or hand.can_reach(@chain, @jar.pose(), at))
}

// The end of the chain that's waiting to be taken.
pub fn World.glowing_end(self) -> Point? {
  if @hand.job is :open { @chain.loose_end(@jar.pose()) } else { none }
}

// How far the top of the chain is above the middle of the jar's rim.
pub fn World.climb(self) -> F64 { @chain.climb(@jar.pose()) }
