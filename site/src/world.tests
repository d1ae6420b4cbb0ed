import math
import random
import ./helpers/checks { next_frame }
import ./helpers/worlds { carry, drag, in_window, loose_end, move_to, press_at, run }
import ./ledger { bead_count }

fn pouring() -> World {
  var world = World.new()
  world.obey(:tug)
  run(edit world, 7.0)
  world
}

test "a tug starts the fountain" { expect pouring().chain.top() > 125.0 }

test "so does pulling the end over the rim by hand" {
  var world = World.new()
  drag(edit world, [loose_end(world), point(-25, 115), point(5, 100), point(12, 55)])
  run(edit world, 6.0)
  expect world.chain.top() > 120.0
}

test "an end that's dropped back into the jar is counted there again" {
  var world = World.new()
  drag(edit world, [loose_end(world), point(-38, 125), point(-38, 125)])
  expect world.chain.ledger.in_flight > 20
  run(edit world, 4.0)
  expect world.chain.ledger.in_jar == bead_count
}

test "a press far from the chain takes nothing" {
  var world = World.new()
  drag(edit world, [point(60, 60), point(20, 40)])
  expect world.chain.ledger.in_jar == bead_count
}

fn poured() -> World {
  var world = pouring()
  run(edit world, 35.0)
  expect world.chain.ledger.on_floor == bead_count
  world
}

test "the chain can be laid back in the jar, and climbs again" {
  var world = poured()
  world.obey(:lay)
  run(edit world, 24.0)
  expect world.chain.ledger.in_jar == bead_count and world.hand.job is :open

  world.obey(:tug)
  run(edit world, 7.0)
  expect world.chain.top() > 125.0
}

test "it can be laid back in the middle of a pour" {
  var world = pouring()
  world.obey(:lay)
  run(edit world, 10.0)
  expect world.chain.ledger.in_jar == bead_count
}

test "carrying the tail over the jar starts laying, and the coil grows under the pointer" {
  x = each(-15.0, 15.0)
  var world = poured()
  over_jar = world.jar.pose().to_room(point(x, 45))
  drag(edit world, [loose_end(world), point(30, 70), point(0, 120), over_jar, over_jar])
  run(edit world, 6.0)
  expect world.chain.in_jar.surface(x) > world.chain.in_jar.surface(-x) + 6.0

  // However lopsided it's laid, it all fits under the rim.
  run(edit world, 18.0)
  expect world.chain.ledger.in_jar == bead_count
  expect world.chain.in_jar.spots.all(spot => spot.y < jar.depth)
}

test "holding the head while the rest pours out doesn't fill the air with slack" {
  var world = World.new()
  world.obey(:tug)
  run(edit world, 1.8)
  head = world.chain.bead(0) else panic("the head has landed")
  world.obey(press_at(world, head.at))
  world.obey(move_to(world, point(70, 40)))
  for _ in 0..20 {
    run(edit world, 1.0)
    expect world.chain.ledger.in_flight < 600
  }

  expect world.chain.ledger.on_floor > 600
}

test "a plain pour is over within 45 seconds" {
  var world = World.new()
  world.obey(:tug)
  run(edit world, 45.0)
  expect world.chain.ledger.on_floor == bead_count
}

test "a strand that runs over a new pulley spins it, and comes down in sight" {
  var world = World.new(), fastest_spin = 0.0
  world.obey(:add_peg(:pulley))
  run(edit world, 1.0)
  world.obey(:tug)
  for _ in 0..60 {
    run(edit world, 1.0)
    fastest_spin = max(fastest_spin, world.pegs[3].spin.abs())
  }

  expect fastest_spin > 30.0 and world.chain.ledger.on_floor == bead_count
}

test "so does one that the highest, most tilted jar throws over the room's pegs" {
  var world = World.new()
  world.obey(:set_height(100.0))
  world.obey(:set_tilt(jar.most_tilt))
  run(edit world, 2.0)
  world.obey(:tug)
  run(edit world, 60.0)
  expect world.chain.ledger.on_floor == bead_count
}

test "a head that's held high is seen to fall when the hand lets go" {
  var world = World.new()
  world.obey(:tug)
  run(edit world, 1.8)
  head = world.chain.bead(0) else panic("the head has landed")
  carry(edit world, [head.at, point(60, 120)])
  run(edit world, 1.0)
  expect world.chain.bead(0) is some(held) and held.at.y > 110.0

  run(edit world, 11.0)
  world.obey(:release)
  run(edit world, 60.0)
  expect world.chain.ledger.on_floor == bead_count
}

test "a pulley that's dragged into the arch makes no bead vanish, into either pile" {
  var world = World.new()
  world.obey(:tug)
  run(edit world, 6.0)
  (from, to) = (world.pegs[0].at, point(-10, 125))
  drag(edit world, [from, from.mix(to, 0.5), to])
  run(edit world, 63.0)
  expect world.chain.ledger.on_floor == bead_count

  world.obey(:lay)
  run(edit world, 30.0)
  expect world.chain.ledger.in_jar == bead_count
}

test "dragging the jar slides it along its stand, as far as that goes" {
  var world = World.new()
  drag(edit world, [point(-40, 78), point(-20, 58)])
  run(edit world, 1.0)
  expect world.jar.height.is_near(54.0, 0.1) and world.chain.ledger.in_jar == bead_count

  drag(edit world, [point(-70, 52), point(-70, -10)])
  run(edit world, 1.0)
  expect world.jar.height.is_near(jar.lowest, 0.1)
}

test "the fountain outlasts a jar that's raised and tilted, and the view keeps all of it" {
  var world = pouring()
  world.obey(:set_height(jar.highest))
  world.obey(:set_tilt(0.3))
  run(edit world, 3.0)
  for _ in 0..20 {
    run(edit world, 0.25)
    expect 150.0 < world.chain.top() < world.camera.to_room(point(0, 0)).y
  }
}

fn is_in_view(world: World, at: Point) -> Bool {
  seen = in_window(world.camera, at)
  0.0 < seen.x < 1.0 and 0.0 < seen.y < 1.0
}

test "in a phone's window, the pile and its glowing end can be seen after a tilted jar's pour" {
  var world = World.new()
  world.camera.aspect = 0.5
  world.obey(:set_height(90.0))
  world.obey(:set_tilt(jar.most_tilt))
  run(edit world, 2.0)
  world.obey(:tug)
  run(edit world, 60.0)
  expect is_in_view(world, loose_end(world))
  expect world.chain.on_floor.spots.all(spot => is_in_view(world, spot))
}

test "a peg that's put over a tall arch can still be reached when the pour is over" {
  var world = pouring()
  world.obey(:set_height(jar.highest))
  run(edit world, 8.0)
  drag(edit world, [world.pegs[2].at, point(60, 185)])
  run(edit world, 60.0)
  expect world.pegs[2].at.y > 170.0 and is_in_view(world, world.pegs[2].at)
}

// A view that always showed the whole room would pass the two tests above.
test "a phone's view stays close while everything fits in it" {
  var world = World.new()
  world.camera.aspect = 0.5
  world.obey(:tug)
  run(edit world, 45.0)
  expect not is_in_view(world, point(95, 10))
}

fn nearest_bead(world: World, at: Point) -> F64 {
  world.chain.flying.map(bead => (bead.at - at).length()).min() else 999.0
}

test "a peg or a pulley that's dragged into the stream pushes it aside, and never lets it through" {
  index = each(0, 1)
  var world = pouring(), touches = 0, fastest_spin = 0.0
  drag(edit world, [world.pegs[index].at, point(30, 70), point(8, 70)])
  for _ in 0..300 {
    run(edit world, 1.0 / 60.0)
    peg = world.pegs[index]
    clearance = nearest_bead(world, peg.at) - peg.kind.radius
    if peg.out == 1.0 { expect clearance > 0.2 }
    if clearance < 0.7 { touches += 1 }
    fastest_spin = max(fastest_spin, peg.spin.abs())
  }

  expect touches > 10 and (world.pegs[index].at - point(8, 70)).length() < 0.1
  expect (fastest_spin > 30.0) == (world.pegs[index].kind == :pulley)
}

test "pegs are added up to a limit, and one that's dragged under the floor is put away" {
  var world = World.new()
  for _ in 0..20 { world.obey(:add_peg(:peg)) }
  expect world.pegs.size == pegs.most_pegs

  drag(edit world, [world.pegs[0].at, point(60, -8)])
  expect world.pegs.size == pegs.most_pegs - 1 and world.pegs.all(peg => peg.kind == :peg)
}

test "pulleys that are added in the show's fifth round come out of the wall" {
  var world = World.new()
  world.obey(:move_peg(0, point(4, 56)))
  run(edit world, 2.0)
  for _ in 0..2 { world.obey(:add_peg(:pulley)) }
  run(edit world, 2.0)
  expect world.pegs.all(peg => peg.out == 1.0)
}

// The others are put just where new ones go, so that there's often little room left.
test "wherever the jar and the others stand, a new peg or pulley comes out of the wall" {
  var world = World.new(), dice = random.new(each(0..300))
  world.obey(:clear_pegs)
  world.obey(:set_height(jar.lowest + dice.float() * (jar.highest - jar.lowest)))
  world.obey(:set_tilt(dice.float() * jar.most_tilt))
  for index in 0..pegs.most_pegs {
    world.obey(:add_peg(if dice.below(4) == 0 { :peg } else { :pulley }))
    world.advance(1.0)
    expect world.pegs[index].out == 1.0
    world.obey(:move_peg(index, point(10.0 + dice.float() * 80.0, 40.0 + dice.float() * 44.0)))
    world.advance(1.0)
  }
}

// How much the chain bends, in radians, within 22 links of a place.
fn bending_near(world: World, at: Point) -> F64 {
  beads = world.chain.flying
  var total = 0.0
  for k in 2..beads.size {
    turn = (beads[k - 1].at - beads[k - 2].at).cross(beads[k].at - beads[k - 1].at)
    if (beads[k].at - at).length() < 22.0 { total += turn.abs() }
  }

  total
}

test "brushing the arch leaves a wiggle that hangs there while the beads race through it" {
  var brushed = pouring(), calm = pouring()
  at = (flick.near_top(brushed.chain) else panic("there's no arch")).at
  brushed.obey(move_to(brushed, at - point(4, -4)))
  expect brushed.flick is none
  brushed.obey(move_to(brushed, at + point(4, -4)))
  in_jar = brushed.chain.ledger.in_jar

  run(edit brushed, 1.0)
  run(edit calm, 1.0)
  expect brushed.chain.ledger.in_jar < in_jar - 80
  expect bending_near(brushed, at) > bending_near(calm, at) + 2.0
}

// A place near something that can be dragged, or else anywhere in the window.
fn somewhere(world: World, edit dice: random.Rng) -> Point {
  places = world.chain.flying.map(bead => bead.at)
    + world.pegs.flat_map(peg => List.filled(20, peg.at))
    + List.filled(40, world.chain.loose_end(world.jar.pose()) else world.jar.pose().origin)
  anywhere = point(dice.float(), dice.float())
  if dice.below(2) == 0 {
    anywhere
  } else {
    in_window(world.camera, places[dice.below(places.size)])
  }
}

fn any_order(world: World, edit dice: random.Rng) -> Order {
  match dice.below(24) {
    0..=3 => :press(somewhere(world, edit dice))
    4..=11 => :move(somewhere(world, edit dice))
    12..=13 => :release
    14..=15 => :tug
    16 => :lay
    17 => :let_go
    18 => :flick
    19 => :set_height(dice.float() * 140.0)
    20 => :set_tilt(dice.float() - 0.3)
    21 => :set_stiffness(Stiffness.of(dice.below(200)) else 100)
    else => :add_peg(if dice.below(2) == 0 { :peg } else { :pulley })
  }
}

test "the pointer doesn't offer to grab the jar while the chain is being laid in" {
  var world = pouring()
  world.obey(:lay)
  world.obey(move_to(world, point(-40, 80)))
  expect not world.has_something_to_grab()
}

test "at any point of a session, the pointer offers a grab just where a press would make one" {
  var world = World.new(), dice = random.new(each(0..4))
  for _ in 0..60 {
    world.obey(any_order(world, edit dice))
    run(edit world, 0.3)
    for _ in 0..10 {
      var tried = copy world
      at = somewhere(world, edit dice)
      tried.obey(:release)
      tried.obey(:move(at))
      is_offered = tried.has_something_to_grab()
      tried.obey(:press(at))
      expect tried.is_holding() == is_offered
    }
  }
}

fn widest_gap(world: World) -> F64 {
  places = world.chain.places(world.jar.pose())
  List.filled_by(bead_count - 1, k => (places[k + 1] - places[k]).length()).max() else 0.0
}

// A snarl isn't over until the glass holds every bead again.
fn is_in_snarl(world: World) -> Bool {
  world.chain.ledger.in_flight > 520 or world.chain.shedding() > 0
}

// A link that's any longer than this could reach right through the jar's wall.
const breaking_length = 2.3

test "no amount of meddling breaks the chain, and it can always be laid back in" {
  set_time_limit(2m)
  var world = World.new()
  var dice = random.new(each(0, 1, 10, 15, 21, 50, 65, 107, 149, 207, 246, 307, 322))
  var slipping_for = 0.0
  for _ in 0..80 {
    world.obey(any_order(world, edit dice))
    for _ in 0..1 + dice.below(12) {
      run(edit world, 0.1)
      slipping_for = if world.chain.shedding() > 0 { slipping_for + 0.1 } else { 0.0 }
      expect widest_gap(world) < breaking_length and slipping_for < 10.0
    }
  }

  for order in [Order.release, Order.leave, Order.lay] { world.obey(order) }
  run(edit world, 25.0)
  expect world.chain.ledger.in_jar == bead_count
}

// Lays the chain in from partway through a pour, while the pointer and the jar are jerked about.
fn laid_roughly(seed: Int) -> World {
  var world = World.new(), dice = random.new(seed)
  world.obey(:set_height(jar.lowest + dice.float() * (jar.highest - jar.lowest)))
  world.obey(:set_tilt(dice.float() * 0.6))
  run(edit world, 2.0)
  world.obey(:tug)
  run(edit world, 2.0 + dice.float() * 20.0)
  world.obey(:lay)
  deadline = world.time + 40.0
  while world.hand.job is :lay(_) {
    over_jar =
      world.jar.pose().to_room(point(dice.float() * 60.0 - 30.0, dice.float() * 50.0 + 20.0))
    world.obey(match dice.below(6) {
      0 => :set_height(dice.float() * 140.0)
      1 => :set_tilt(dice.float() - 0.3)
      else => move_to(world, over_jar)
    })

    for _ in 0..1 + dice.below(10) {
      run(edit world, 0.1)
      expect widest_gap(world) < breaking_length and world.time < deadline
    }
  }

  run(edit world, 3.0)
  world
}

test "however roughly it's laid in, the chain goes over the rim and not through the wall" {
  set_time_limit(2m)
  expect laid_roughly(each(0..12)).chain.ledger.in_jar == bead_count
}

// Fifty seconds after a tug, with everything as it is on a fresh page.
fn long_poured() -> World {
  var world = poured()
  run(edit world, 8.0)
  world
}

// Where a smooth sweep over the jar has got to, in the jar's own places. It goes `reach` links to
// each side, 16 above the rim, and takes `each_way` seconds to cross. There's none until it begins.
fn sweep(seconds: F64, reach: F64 = 20.0, each_way: F64 = 0.5) -> Point? {
  if seconds < 0.0 { return none }
  point((seconds / each_way * math.pi).sin() * reach, jar.depth + 16.0)
}

// Moves the pointer to one of the jar's own places, if there is one.
fn point_over_jar(edit world: World, place: Point?) {
  if place is some(at) { world.obey(move_to(world, world.jar.pose().to_room(at))) }
}

// How many seconds a laying took until there were 100 beads in the jar, and until all were.
data LayingTimes { to_hundred: F64, to_all: F64 }

// Sees through a laying that has just started. `pointer_at` gives the pointer, in the jar's own
// places, for each time since the start.
fn time_laying(edit world: World, pointer_at: fn(F64) -> Point?) -> LayingTimes {
  expect world.stage() == :laying
  var seconds = 0.0, to_hundred = 0.0
  while world.chain.ledger.in_jar < bead_count and seconds < 40.0 {
    point_over_jar(edit world, pointer_at(seconds))
    is_short = world.chain.ledger.in_jar < 100
    next_frame(edit world)
    seconds += 1.0 / 60.0
    if is_short { to_hundred = seconds }
    expect widest_gap(world) < breaking_length
  }

  LayingTimes { to_hundred, to_all: seconds }
}

fn expect_prompt_laying(edit world: World, pointer_at: fn(F64) -> Point?) {
  times = time_laying(edit world, pointer_at)
  expect times.to_hundred <= 6.0 and times.to_all <= 35.0
}

test "the chain goes in while the pointer sweeps over the jar" {
  (reach, each_way) = each((20.0, 0.5), (10.0, 0.3))
  var world = long_poured()
  world.obey(:lay)
  expect_prompt_laying(
    edit world,
    seconds => sweep(seconds - 1.0, reach: reach, each_way: each_way),
  )
}

test "it goes in under a sweep that starts as soon as the end is carried over the jar" {
  var world = long_poured()
  over_jar = world.jar.pose().to_room(point(0, jar.depth + 16.0))
  carry(edit world, [loose_end(world), point(30, 70), point(0, 120), over_jar])
  for _ in 0..120 {
    if world.stage() != :laying { next_frame(edit world) }
  }

  world.obey(:release)
  expect_prompt_laying(edit world, seconds => sweep(seconds))
}

test "it goes in under a sweep from partway through a pour" {
  var world = pouring()
  run(edit world, 8.0)
  expect 1400 < world.chain.ledger.in_jar < 1600
  world.obey(:lay)
  expect time_laying(edit world, seconds => sweep(seconds - 1.0)).to_all <= 35.0
}

test "it goes in under a sweep with the jar at its highest and most tilted, or at its lowest" {
  (height, tilt) = each((100.0, jar.most_tilt), (jar.lowest, 0.0))
  var world = long_poured()
  world.obey(:set_height(height))
  world.obey(:set_tilt(tilt))
  run(edit world, 3.0)
  world.obey(:lay)
  expect_prompt_laying(edit world, seconds => sweep(seconds - 1.0))
}

test "a pointer that's held to one side of the jar draws the first 500 beads to that side" {
  side = each(-1.0, 1.0)
  var world = long_poured()
  world.obey(:lay)
  aside = point(side * 20.0, jar.depth + 16.0)
  times = time_laying(edit world, seconds => if seconds < 1.0 { none } else { aside })
  expect world.chain.in_jar.spots[..500].sum(spot => spot.x * side) / 500.0 >= 8.0
  expect times.to_all <= 25.0
}

// One part of a pointer's motion, from side to side or up and down. It swings `reach` links each
// way from its `middle`, either smoothly or in jumps.
data Swing { middle: F64, reach: F64, each_way: F64, head_start: F64, is_jumpy: Bool }

// It may be anything from a tremor to a slow wave, and may take the pointer right away from the
// jar.
fn any_swing(edit dice: random.Rng, middle: F64, most_reach: F64) -> Swing {
  Swing {
    middle: middle + dice.float() * 20.0 - 10.0,
    reach: dice.float() * most_reach,
    each_way: 0.05 + dice.float().powi(2),
    head_start: dice.float() * 2.0,
    is_jumpy: dice.below(3) == 0,
  }
}

fn Swing.at(self, seconds: F64) -> F64 {
  wave = ((seconds / @each_way + @head_start) * math.pi).sin()
  @middle + @reach * (if @is_jumpy { wave.sign() } else { wave })
}

// Each end of the jar's height and of its tilt comes up one time in six.
fn set_jar_anywhere(edit world: World, edit dice: random.Rng) {
  world.obey(:set_height(jar.lowest + (dice.float() * 1.5 - 0.25) * (jar.highest - jar.lowest)))
  world.obey(:set_tilt((dice.float() * 1.5 - 0.25) * jar.most_tilt))
  run(edit world, 3.0)
}

fn time_restless_laying(edit world: World, edit dice: random.Rng) -> LayingTimes {
  across = any_swing(edit dice, 0.0, 45.0)
  upward = any_swing(edit dice, jar.depth + 16.0, 20.0)
  world.obey(:lay)
  time_laying(edit world, seconds => point(across.at(seconds), upward.at(seconds)))
}

test "however the pointer moves and the jar stands, a poured chain goes in promptly" {
  set_time_limit(3m)
  var world = long_poured(), dice = random.new(each(0..16))
  set_jar_anywhere(edit world, edit dice)
  times = time_restless_laying(edit world, edit dice)
  expect times.to_hundred <= 6.0 and times.to_all <= 35.0
}

test "however the pointer moves, laying from any point of any jar's pour finishes promptly" {
  set_time_limit(3m)
  var world = World.new(), dice = random.new(each(100..116))
  set_jar_anywhere(edit world, edit dice)
  world.obey(:tug)
  run(edit world, 0.1 + dice.float() * 35.0)
  expect time_restless_laying(edit world, edit dice).to_all <= 35.0
}

// A hand that just ignored a moving pointer would pass the tests above.
test "once the chain is running in, the hand keeps up with a sweep" {
  (each_way, least_reach) = each((0.5, 12.0), (2.0, 16.0))
  var world = long_poured()
  world.obey(:lay)
  run(edit world, 5.0)
  for crossing in 0..6 {
    var reached = 0.0
    side = if crossing % 2 == 0 { 1.0 } else { -1.0 }
    for frame in 0..(each_way * 60.0).to_int_clamped() {
      seconds = F64(crossing) * each_way + F64(frame) / 60.0
      point_over_jar(edit world, sweep(seconds, each_way: each_way))
      next_frame(edit world)
      reached = max(reached, world.jar.pose().from_room(world.hand.at).x * side)
    }

    expect reached > least_reach
  }
}

test "the head falls back inside the jar, even if the pointer is off to one side" {
  var world = World.new()
  world.obey(:set_tilt(each(0.0, jar.most_tilt)))
  run(edit world, 1.5)
  world.obey(:tug)
  run(edit world, 0.08)
  world.obey(:lay)
  world.obey(move_to(world, world.jar.pose().to_room(point(each(-20.0, 20.0), 55))))
  run(edit world, 6.0)
  expect world.chain.ledger.in_jar == bead_count
}

test "in a quiet pour, neighbors stay a link apart all along the chain" {
  var world = pouring()
  for _ in 0..200 {
    run(edit world, 0.1)
    expect widest_gap(world) < 1.31
  }
}

// Sets the jar and a few pegs and pulleys anywhere, from the floor up.
fn arrange(edit world: World, edit dice: random.Rng) {
  world.obey(:set_height(jar.lowest + dice.float() * (jar.highest - jar.lowest)))
  world.obey(:set_tilt(dice.float() * jar.most_tilt))
  for _ in 0..dice.below(6) {
    world.obey(:add_peg(if dice.below(3) == 0 { :peg } else { :pulley }))
  }

  for index in 0..world.pegs.size {
    world.obey(:move_peg(index, point(dice.float() * 140.0 - 60.0, dice.float() * 135.0)))
  }

  run(edit world, 2.5)
}

// Runs until the whole chain is on the floor, which it has to be within this many seconds.
fn pour_out(edit world: World, seconds: Int) {
  var snarled_for = 0.0
  for _ in 0..seconds * 10 {
    if world.chain.ledger.on_floor == bead_count { break }
    run(edit world, 0.1)
    snarled_for = if is_in_snarl(world) { snarled_for + 0.1 } else { 0.0 }
    expect snarled_for < 10.0 and world.chain.ledger.in_flight < 1200
    expect widest_gap(world) < breaking_length
  }

  expect world.chain.ledger.on_floor == bead_count
}

test "wherever things stand and the strand is carried, it all comes down in sight" {
  set_time_limit(2m)
  var world = World.new(), dice = random.new(each(0..16))
  arrange(edit world, edit dice)
  world.obey(:tug)
  run(edit world, 2.0 + dice.float() * 15.0)

  var path: List<Point> = [world.chain.flying[dice.below(world.chain.flying.size)].at]
  for _ in 0..3 {
    path.push(point(dice.float() * 220.0 - 120.0, dice.float() * 140.0))
  }

  carry(edit world, path)
  run(edit world, dice.float() * 4.0)
  world.obey(:release)
  pour_out(edit world, 90)
}

// Carries the falling strand over the jar, once this many beads are on the floor, and drops it on
// the far side.
fn draped(on_floor: Int) -> World {
  var world = pouring()
  while world.chain.ledger.on_floor < on_floor { next_frame(edit world) }
  strand = world.chain.flying[60].at
  drag(edit world, [strand, point(-10, 120), point(-75, 115), point(-75, 70)])
  world
}

// The last of these comes too late to put 520 beads in flight.
test "a strand that's draped over the jar slips off it, and the pour finishes" {
  var world = draped(each(400, 1200, 2000, 2750))
  pour_out(edit world, 45)
  run(edit world, 2.0)
  expect world.pegs.all(peg => peg.out == 1.0)
}

// Whether any bead in flight is passing the glass of the jar's bottom.
fn is_through_glass(world: World) -> Bool {
  world.chain.flying.any(bead => {
    at = world.jar.pose().from_room(bead.at)
    at.x.abs() < jar.half_width and -2.0 * jar.glass < at.y < 0.0
  })
}

fn run_until_slipping(edit world: World) {
  for _ in 0..600 {
    if not is_through_glass(world) { next_frame(edit world) }
  }

  expect is_through_glass(world)
}

test "with no snarl, the glass holds a draped strand until the pour is over" {
  var world = draped(2750)
  run_until_slipping(edit world)
  expect world.chain.ledger.in_jar == 0 and world.pace < 1.0
  expect world.chain.ledger.in_flight < 520
}

test "a strand can be laid in while it's slipping off the jar, and the glass then holds it again" {
  var world = draped(400)
  run_until_slipping(edit world)
  world.obey(:lay)
  for _ in 0..150 {
    run(edit world, 0.1)
    expect widest_gap(world) < breaking_length
  }

  expect world.chain.ledger.in_jar == bead_count
  world.obey(:tug)
  for _ in 0..420 {
    next_frame(edit world)
    expect not is_through_glass(world)
  }

  expect world.chain.top() > 125.0
}

test "pulleys that the pile grows up around don't pull the chain apart" {
  set_time_limit(2m)
  var world = World.new(), dice = random.new(each(0, 1, 2, 3, 25, 105))
  for index in 3..pegs.most_pegs {
    world.obey(:add_peg(:pulley))
    world.obey(:move_peg(index, point(dice.float() * 70.0 - 10.0, dice.float() * 30.0)))
  }

  run(edit world, 2.0)
  world.obey(:tug)
  pour_out(edit world, 60)
}

test "the tail can be fetched from anywhere under the jar, however that's set" {
  set_time_limit(2m)

  // A limper chain from an upright jar piles up right under it.
  var piled = World.new()
  for order in [Order.set_height(60.0), Order.set_tilt(0.0), Order.set_stiffness(70)] {
    piled.obey(order)
  }

  run(edit piled, 1.0)
  piled.obey(:tug)
  pour_out(edit piled, 90)
  for (height, tilt) in [(40.0, 0.0), (40.0, jar.most_tilt), (74.0, 0.2), (74.0, jar.most_tilt)] {
    for x in -80..=0 by 10 {
      var world = copy piled
      world.obey(:set_height(height))
      world.obey(:set_tilt(tilt))
      drag(edit world, [loose_end(world), point(F64(x), 8), point(F64(x), 8)])
      run(edit world, 4.0)
      world.obey(:lay)
      run(edit world, 5.0)
      expect world.chain.ledger.in_jar > 50
    }
  }
}

// How fast a place was carried along the jar's axis in a step, going by how the jar really moved.
fn carried_up(at: Point, before: Jar, after: Jar) -> F64 {
  slid = (after.height - before.height) * after.tilt.cos()
  (slid - (after.tilt - before.tilt) * after.pose().from_room(at).x) / step_seconds
}

// A limp twin takes the same step without the kick, so any difference between them is the kick.
test "a kick adds up to half of the section's rising speed, along a jar that's on the move" {
  (stiffness, height, tilt) = each((100, 36.0, 0.44), (100, 100.0, 0.0), (40, 100.0, 0.44))
  var world = pouring(), kick_count = 0
  world.obey(:set_stiffness(Stiffness.of(stiffness) else panic("not a stiffness")))
  world.obey(:set_height(height))
  world.obey(:set_tilt(tilt))
  for _ in 0..1500 {
    var limp = copy world
    limp.obey(:set_stiffness(0))
    (spark_count, was) = (world.sparks.size, copy world.jar)
    world.step()
    limp.step()

    (kicked, plain) = (world.chain.flying, limp.chain.flying)
    front = plain.size - 3
    expect kicked[..front] == plain[..front] and limp.sparks.size == spark_count
    var added = point(0, 0)
    for k in front..plain.size { added += kicked[k].velocity - plain[k].velocity }
    expect world.sparks.size == spark_count + (if added == point(0, 0) { 0 } else { 1 })
    spark = world.sparks.get(spark_count) else continue

    axis = point(world.jar.tilt.sin(), world.jar.tilt.cos())
    rise = plain[front].velocity.dot(axis) - carried_up(plain[front].at, was, world.jar)
    expect added.length() <= rise / 2.0 + 1e-9
    expect (added - axis * (rise * F64(stiffness) / 200.0)).length() < 0.002
    expect (spark.kick.push - added).length() < 1e-9
    kick_count += 1
  }

  expect kick_count > 50
}

// This goes by the beads that are drawn, and doesn't ask the coil where its surface is.
test "to the very end of any jar's pour, each kick is within a link of a bead of the coil" {
  set_time_limit(2m)
  var world = World.new(), dice = random.new(each(0..6)), kick_count = 0
  set_jar_anywhere(edit world, edit dice)
  world.obey(:tug)
  for _ in 0..120 * 960 {
    if world.chain.ledger.in_jar == 0 { break }
    world.advance(step_seconds)
    spark = world.sparks.last() else continue
    if spark.age > 0.0 { continue }
    at = world.jar.pose().from_room(spark.kick.at)
    expect world.chain.in_jar.places().last_where(bead => (bead - at).length() < 1.0) is not none
    kick_count += 1
  }

  expect world.chain.ledger.in_jar == 0 and kick_count > 2000
}

test "in any window, once things have settled, every bead and every peg is in view" {
  set_time_limit(2m)
  var world = World.new(), dice = random.new(each(0..8))
  world.camera.aspect = 0.4 + dice.float() * 2.2
  arrange(edit world, edit dice)
  world.obey(:tug)
  for index in 0..3 {
    run(edit world, 3.0)
    anywhere = point(dice.float() * 1.4 - 0.2, dice.float() - 0.3).map(x => x.clamp(0.0, 1.0))
    drag(edit world, [world.pegs[index].at, world.camera.to_room(anywhere)])
  }

  pour_out(edit world, 90)
  for aspect in [world.camera.aspect, 0.4 + dice.float() * 2.2] {
    world.camera.aspect = aspect
    run(edit world, 15.0)
    expect world.chain.places(world.jar.pose()).all(at => is_in_view(world, at))
    expect world.pegs.all(peg => is_in_view(world, peg.at))
  }
}
