// Laying the chain back into the jar, in the whole world.
import math
import random
import ./helpers/checks { breaking_length, next_frame, widest_gap }
import ./helpers/worlds {
  carry, drag, laid_roughly, long_poured, loose_end, move_to, pour_out, poured, pouring, run,
  set_jar_anywhere,
}
import ./ledger { bead_count }
import ./stage { Stage }
import ./world { Order, World }

test "the chain can be laid back in the jar, and climbs again" {
  var world = poured()
  world.obey(:lay)
  run(edit world, 24.0)
  expect world.chain.ledger.in_jar == bead_count and world.hand.job is :open

  world.obey(:tug)
  run(edit world, 7.0)
  expect world.chain.top() > 125.0
}

test "it can be laid back in the middle of a pour" {
  var world = pouring()
  world.obey(:lay)
  run(edit world, 10.0)
  expect world.chain.ledger.in_jar == bead_count
}

test "carrying the tail over the jar starts laying, and the coil grows under the pointer" {
  x = each(-15.0, 15.0)
  var world = poured()
  over_jar = world.jar.pose().to_room(point(x, 45))
  drag(edit world, [loose_end(world), point(30, 70), point(0, 120), over_jar, over_jar])
  run(edit world, 6.0)
  expect world.chain.in_jar.surface(x) > world.chain.in_jar.surface(-x) + 6.0

  // However lopsided it's laid, it all fits under the rim.
  run(edit world, 18.0)
  expect world.chain.ledger.in_jar == bead_count
  expect world.chain.in_jar.spots.all(spot => spot.y < jar.depth)
}

test "however roughly it's laid in, the chain goes over the rim and not through the wall" {
  set_time_limit(2m)
  expect laid_roughly(each(0..12)).chain.ledger.in_jar == bead_count
}

// Where a smooth sweep over the jar has got to, in the jar's own places. It goes `reach` links to
// each side, 16 above the rim, and takes `each_way` seconds to cross. There's none until it begins.
fn sweep(seconds: F64, reach: F64 = 20.0, each_way: F64 = 0.5) -> Point? {
  if seconds < 0.0 { return none }
  point((seconds / each_way * math.pi).sin() * reach, jar.depth + 16.0)
}

// Moves the pointer to one of the jar's own places, if there is one.
fn point_over_jar(edit world: World, place: Point?) {
  if place is some(at) { world.obey(move_to(world, world.jar.pose().to_room(at))) }
}

// How many seconds a laying took until there were 100 beads in the jar, and until all were.
data LayingTimes { to_hundred: F64, to_all: F64 }

// Sees through a laying that has just started. `pointer_at` gives the pointer, in the jar's own
// places, for each time since the start.
fn time_laying(edit world: World, pointer_at: fn(F64) -> Point?) -> LayingTimes {
  expect Stage.of(world) == :laying
  var seconds = 0.0, to_hundred = 0.0
  while world.chain.ledger.in_jar < bead_count and seconds < 40.0 {
    point_over_jar(edit world, pointer_at(seconds))
    is_short = world.chain.ledger.in_jar < 100
    next_frame(edit world)
    seconds += 1.0 / 60.0
    if is_short { to_hundred = seconds }
    expect widest_gap(world) < breaking_length
  }

  LayingTimes { to_hundred, to_all: seconds }
}

fn expect_prompt_laying(edit world: World, pointer_at: fn(F64) -> Point?) {
  times = time_laying(edit world, pointer_at)
  expect times.to_hundred <= 6.0 and times.to_all <= 35.0
}

test "the chain goes in while the pointer sweeps over the jar" {
  (reach, each_way) = each((20.0, 0.5), (10.0, 0.3))
  var world = long_poured()
  world.obey(:lay)
  expect_prompt_laying(
    edit world,
    seconds => sweep(seconds - 1.0, reach: reach, each_way: each_way),
  )
}

test "it goes in under a sweep that starts as soon as the end is carried over the jar" {
  var world = long_poured()
  over_jar = world.jar.pose().to_room(point(0, jar.depth + 16.0))
  carry(edit world, [loose_end(world), point(30, 70), point(0, 120), over_jar])
  for _ in 0..120 {
    if Stage.of(world) != :laying { next_frame(edit world) }
  }

  world.obey(:release)
  expect_prompt_laying(edit world, seconds => sweep(seconds))
}

test "it goes in under a sweep from partway through a pour" {
  var world = pouring()
  run(edit world, 8.0)
  expect 1400 < world.chain.ledger.in_jar < 1600
  world.obey(:lay)
  expect time_laying(edit world, seconds => sweep(seconds - 1.0)).to_all <= 35.0
}

test "it goes in under a sweep with the jar at its highest and most tilted, or at its lowest" {
  (height, tilt) = each((100.0, jar.most_tilt), (jar.lowest, 0.0))
  var world = long_poured()
  world.obey(:set_height(height))
  world.obey(:set_tilt(tilt))
  run(edit world, 3.0)
  world.obey(:lay)
  expect_prompt_laying(edit world, seconds => sweep(seconds - 1.0))
}

test "a pointer that's held to one side of the jar draws the first 500 beads to that side" {
  side = each(-1.0, 1.0)
  var world = long_poured()
  world.obey(:lay)
  aside = point(side * 20.0, jar.depth + 16.0)
  times = time_laying(edit world, seconds => if seconds < 1.0 { none } else { aside })
  expect world.chain.in_jar.spots[..500].sum(spot => spot.x * side) / 500.0 >= 8.0
  expect times.to_all <= 25.0
}

// One part of a pointer's motion, from side to side or up and down. It swings `reach` links each
// way from its `middle`, either smoothly or in jumps.
data Swing { middle: F64, reach: F64, each_way: F64, head_start: F64, is_jumpy: Bool }

// It may be anything from a tremor to a slow wave, and may take the pointer right away from the
// jar.
fn any_swing(edit dice: random.Rng, middle: F64, most_reach: F64) -> Swing {
  Swing {
    middle: middle + dice.float() * 20.0 - 10.0,
    reach: dice.float() * most_reach,
    each_way: 0.05 + dice.float().powi(2),
    head_start: dice.float() * 2.0,
    is_jumpy: dice.below(3) == 0,
  }
}

fn Swing.at(self, seconds: F64) -> F64 {
  wave = ((seconds / @each_way + @head_start) * math.pi).sin()
  @middle + @reach * (if @is_jumpy { wave.sign() } else { wave })
}

fn time_restless_laying(edit world: World, edit dice: random.Rng) -> LayingTimes {
  across = any_swing(edit dice, 0.0, 45.0)
  upward = any_swing(edit dice, jar.depth + 16.0, 20.0)
  world.obey(:lay)
  time_laying(edit world, seconds => point(across.at(seconds), upward.at(seconds)))
}

test "however the pointer moves and the jar stands, a poured chain goes in promptly" {
  set_time_limit(3m)
  var world = long_poured(), dice = random.new(each(0..16))
  set_jar_anywhere(edit world, edit dice)
  times = time_restless_laying(edit world, edit dice)
  expect times.to_hundred <= 6.0 and times.to_all <= 35.0
}

test "however the pointer moves, laying from any point of any jar's pour finishes promptly" {
  set_time_limit(3m)
  var world = World.new(), dice = random.new(each(100..116))
  set_jar_anywhere(edit world, edit dice)
  world.obey(:tug)
  run(edit world, 0.1 + dice.float() * 35.0)
  expect time_restless_laying(edit world, edit dice).to_all <= 35.0
}

// A hand that just ignored a moving pointer would pass the tests above.
test "once the chain is running in, the hand keeps up with a sweep" {
  (each_way, least_reach) = each((0.5, 12.0), (2.0, 16.0))
  var world = long_poured()
  world.obey(:lay)
  run(edit world, 5.0)
  for crossing in 0..6 {
    var reached = 0.0
    side = if crossing % 2 == 0 { 1.0 } else { -1.0 }
    for frame in 0..(each_way * 60.0).to_int_clamped() {
      seconds = F64(crossing) * each_way + F64(frame) / 60.0
      point_over_jar(edit world, sweep(seconds, each_way: each_way))
      next_frame(edit world)
      reached = max(reached, world.jar.pose().from_room(world.hand.at).x * side)
    }

    expect reached > least_reach
  }
}

test "the head falls back inside the jar, even if the pointer is off to one side" {
  var world = World.new()
  world.obey(:set_tilt(each(0.0, jar.most_tilt)))
  run(edit world, 1.5)
  world.obey(:tug)
  run(edit world, 0.08)
  world.obey(:lay)
  world.obey(move_to(world, world.jar.pose().to_room(point(each(-20.0, 20.0), 55))))
  run(edit world, 6.0)
  expect world.chain.ledger.in_jar == bead_count
}

test "the tail can be fetched from anywhere under the jar, however that's set" {
  set_time_limit(2m)

  // A limper chain from an upright jar piles up right under it.
  var piled = World.new()
  for order in [Order.set_height(60.0), Order.set_tilt(0.0), Order.set_stiffness(70)] {
    piled.obey(order)
  }

  run(edit piled, 1.0)
  piled.obey(:tug)
  pour_out(edit piled, 90)
  for (height, tilt) in [(40.0, 0.0), (40.0, jar.most_tilt), (74.0, 0.2), (74.0, jar.most_tilt)] {
    for x in -80..=0 by 10 {
      var world = copy piled
      world.obey(:set_height(height))
      world.obey(:set_tilt(tilt))
      drag(edit world, [loose_end(world), point(F64(x), 8), point(F64(x), 8)])
      run(edit world, 4.0)
      world.obey(:lay)
      run(edit world, 5.0)
      expect world.chain.ledger.in_jar > 50
    }
  }
}
