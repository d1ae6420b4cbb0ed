import random
import ./helpers/checks { expect_surface_on_beads, farthest_shift, is_in_jar }
import ./jar { Jar, Setting }

// A step in a room that has no pegs.
fn step(edit chain: Chain, pose: Pose, stiffness: Stiffness, grip: Grip?) -> Kick? {
  var no_pegs = List<Peg>()
  chain.step(pose, stiffness, grip, edit no_pegs)
}

// Hauls the head of the chain over the rim and lets go.
fn tugged(stand: Jar, stiffness: Stiffness) -> Chain {
  var chain = Chain.new()
  pose = stand.pose()
  chain.pick_up_end(pose)
  for goal in [point(12, 48), point(38, 45), point(60, 0)] {
    for _ in 0..330 {
      head = chain.bead(0) else panic("the head was dropped")
      velocity = units.approach(point(0, 0), (pose.to_room(goal) - head.at) * 20.0, 110.0)
      _ = step(edit chain, pose, stiffness, Grip { bead: 0, velocity })
    }
  }

  chain
}

fn let_it_fly(edit chain: Chain, stand: Jar, stiffness: Stiffness, seconds: F64) {
  for _ in 0..(seconds / step_seconds).to_int_clamped() {
    _ = step(edit chain, stand.pose(), stiffness, none)
  }
}

// The rim of the usual jar is between 95 and 104 links above the floor.
test "a stiff chain climbs well above the rim, and a limp one only slides over it" {
  var stiff = tugged(Jar.new(), 95), limp = tugged(Jar.new(), 0)
  let_it_fly(edit stiff, Jar.new(), 95, 5.0)
  let_it_fly(edit limp, Jar.new(), 0, 5.0)
  for _ in 0..10 {
    let_it_fly(edit stiff, Jar.new(), 95, 1.0)
    let_it_fly(edit limp, Jar.new(), 0, 1.0)
    expect stiff.top() > 120.0 and limp.top() < 100.0
  }

  expect limp.ledger.on_floor > 300
}

test "a higher jar makes a taller arch" {
  (low, high) = (Jar.new(Setting { height: 45.0 }), Jar.new(Setting { height: 100.0 }))
  var from_low = tugged(low, 95), from_high = tugged(high, 95)
  let_it_fly(edit from_low, low, 95, 8.0)
  let_it_fly(edit from_high, high, 95, 8.0)
  expect from_high.top() - high.height > from_low.top() - low.height + 15.0
}

test "the whole chain pours out, and ends up on the floor" {
  var chain = tugged(Jar.new(), 95)
  let_it_fly(edit chain, Jar.new(), 95, 45.0)
  expect chain.ledger.on_floor == bead_count
}

test "every kick is given at the coil's surface, on a step when a bead leaves it" {
  pose = Jar.new().pose()
  var chain = tugged(Jar.new(), 95), kick_count = 0
  let_it_fly(edit chain, Jar.new(), 95, 3.0)
  for _ in 0..3000 {
    before = chain.ledger.in_jar
    if step(edit chain, pose, 95, none) is some(given) {
      local = pose.from_room(given.at)
      expect chain.ledger.in_jar == before - 1
      expect (local.y - chain.in_jar.surface(local.x)).abs() <= 0.5
      kick_count += 1
    }
  }

  expect kick_count > 200
}

test "the tail isn't kicked as it leaves, since no pile is left" {
  var chain = tugged(Jar.new(), 95), last_kick: Kick? = none
  for _ in 0..45 * 960 {
    if chain.ledger.in_jar > 0 { last_kick = step(edit chain, Jar.new().pose(), 95, none) }
  }

  expect chain.ledger.in_jar == 0 and last_kick is none
}

test "a section isn't kicked if it's clear of the pile, or is only dragged along it" {
  pose = Jar.new(Setting { tilt: 0.0 }).pose()
  for (clearance, velocity, is_kicked) in [
    (0.0, point(0, 90), true),
    (0.4995, point(0, 90), true),
    (0.5005, point(0, 90), false),
    (0.6, point(0, 90), false),
    (0.0, point(90, 0), false),
    (0.0, point(0, -90), false),
  ] {
    var chain = Chain.new()
    chain.lift(:jar, point(0, 0))
    chain.flying[0] = Bead.new(pose.to_room(chain.in_jar.mouth() + point(0, clearance)), velocity)
    expect (section.push_off(edit chain.flying, chain.in_jar, pose, 95) is not none) == is_kicked
    expect (chain.flying[0].velocity != velocity) == is_kicked
  }
}

test "a section that's sinking into the coil isn't kicked, even as a tilting jar carries it up" {
  var stand = Jar.new(Setting { tilt: 0.0 })
  before = stand.pose()
  stand.set_tilt(jar.most_tilt)
  stand.step()

  (pose, coil) = (stand.pose(), Chain.new().in_jar)
  spot = point(-15, coil.surface(-15.0))
  carried = (pose.to_room(spot) - before.to_room(spot)) / step_seconds
  var beads = [Bead.new(pose.to_room(spot), carried - pose.up)]
  expect section.push_off(edit beads, coil, pose, 100) is none
}

// A stiff loop once held the end of the flight just off the pile, and nothing after it could land.
test "the chain goes on landing when it falls slowly" {
  stiffness = each(60, 100)
  stand = Jar.new(Setting { height: 50.0, tilt: 0.1 })
  var chain = tugged(stand, stiffness)
  for _ in 0..30 {
    let_it_fly(edit chain, stand, stiffness, 1.0)
    expect chain.ledger.in_flight < 200
  }
}

test "slack that's being dragged along the floor is folded in only if it's shed" {
  is_shed = each(false, true)
  var chain = Chain.new()
  for k in 0..100 {
    chain.lift(:jar, point(0, 0))
    chain.flying[k] = Bead.new(point(F64(k), units.bead_radius), point(30, 0))
  }

  if is_shed { chain.shed() }

  // A step may lift again the bead that it has just landed, so this takes over a step for each.
  for _ in 0..200 { _ = chain.trade(:floor, jar.floor_pose, none) }
  expect chain.ledger.on_floor == if is_shed { 100 } else { 0 }
}

// Feeds the whole chain onto a pile, in runs that come down anywhere, and lifts some off between.
fn piled_at_random(shape: Shape, seed: Int) -> Pile {
  var pile = Pile.new(shape), dice = random.new(seed)
  longest_run = [50, 400, 1500, 3000][seed % 4]
  while pile.spots.size < bead_count {
    x = (dice.float() * 2.0 - 1.0) * (shape.half_width + 1.0)
    for _ in 0..min(1 + dice.below(longest_run), bead_count - pile.spots.size) { pile.lay(x) }
    if longest_run > 50 and pile.spots.size < bead_count and dice.below(6) == 0 {
      for _ in 0..dice.below(min(pile.spots.size, 500)) { pile.lift() }
    }
  }

  pile
}

test "however the chain is fed in, the coil fits in the jar" (seed: u32) {
  expect piled_at_random(jar_shape, seed).places().all(is_in_jar)
}

// These once stood from 4 to 11 links above the rim.
test "so does a coil that's heaped against both walls" {
  expect piled_at_random(jar_shape, each(138, 694, 2274)).places().all(is_in_jar)
}

test "however a pile is fed, its surface is where its beads are" (seed: u32) {
  expect_surface_on_beads(piled_at_random(jar_shape, seed))
  expect_surface_on_beads(piled_at_random(floor_shape, seed))
}

// The strand comes down a link away at most from where it last did, and is sometimes hauled off.
test "however the strand wanders, the floor's pile grows near where it comes down" {
  var pile = Pile.new(floor_shape), dice = random.new(each(0..100))
  while pile.spots.size < bead_count {
    drift = if dice.below(2) == 0 { 0.0 } else { dice.float() * 2.0 - 1.0 }
    for _ in 0..min(1 + dice.below(400), bead_count - pile.spots.size) {
      pile.lay(pile.mouth().x + drift)
      expect (pile.spots[pile.spots.size - 1] - pile.mouth()).length() < farthest_shift
    }

    if pile.spots.size < bead_count and dice.below(3) == 0 {
      lean = dice.float() * 2.0 - 1.0
      for _ in 0..dice.below(min(pile.spots.size, 600)) { pile.lift(lean) }
    }
  }
}
