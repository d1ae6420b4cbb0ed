// Starting a pour, what the pointer can take hold of, and meddling of every kind.
import random
import ./helpers/checks { breaking_length, widest_gap }
import ./helpers/worlds { drag, in_window, loose_end, move_to, pouring, run }
import ./ledger { bead_count }

test "a tug starts the fountain" { expect pouring().chain.top() > 125.0 }

test "so does pulling the end over the rim by hand" {
  var world = World.new()
  drag(edit world, [loose_end(world), point(-25, 115), point(5, 100), point(12, 55)])
  run(edit world, 6.0)
  expect world.chain.top() > 120.0
}

test "an end that's dropped back into the jar is counted there again" {
  var world = World.new()
  drag(edit world, [loose_end(world), point(-38, 125), point(-38, 125)])
  expect world.chain.ledger.in_flight > 20
  run(edit world, 4.0)
  expect world.chain.ledger.in_jar == bead_count
}

test "a press far from the chain takes nothing" {
  var world = World.new()
  drag(edit world, [point(60, 60), point(20, 40)])
  expect world.chain.ledger.in_jar == bead_count
}

test "a plain pour is over within 45 seconds" {
  var world = World.new()
  world.obey(:tug)
  run(edit world, 45.0)
  expect world.chain.ledger.on_floor == bead_count
}

test "dragging the jar slides it along its stand, as far as that goes" {
  var world = World.new()
  drag(edit world, [point(-40, 78), point(-20, 58)])
  run(edit world, 1.0)
  expect world.jar.height.is_near(54.0, 0.1) and world.chain.ledger.in_jar == bead_count

  drag(edit world, [point(-70, 52), point(-70, -10)])
  run(edit world, 1.0)
  expect world.jar.height.is_near(jar.lowest, 0.1)
}

// A place near something that can be dragged, or else anywhere in the window.
fn somewhere(world: World, edit dice: random.Rng) -> Point {
  places = world.chain.flying.map(bead => bead.at)
    + world.pegs.flat_map(peg => List.filled(20, peg.at))
    + List.filled(40, world.chain.loose_end(world.jar.pose()) else world.jar.pose().origin)
  anywhere = point(dice.float(), dice.float())
  if dice.below(2) == 0 {
    anywhere
  } else {
    in_window(world.camera, places[dice.below(places.size)])
  }
}

fn any_order(world: World, edit dice: random.Rng) -> Order {
  match dice.below(24) {
    0..=3 => :press(somewhere(world, edit dice))
    4..=11 => :move(somewhere(world, edit dice))
    12..=13 => :release
    14..=15 => :tug
    16 => :lay
    17 => :let_go
    18 => :flick
    19 => :set_height(dice.float() * 140.0)
    20 => :set_tilt(dice.float() - 0.3)
    21 => :set_stiffness(Stiffness.of(dice.below(200)) else 100)
    else => :add_peg(if dice.below(2) == 0 { :peg } else { :pulley })
  }
}

test "the pointer doesn't offer to grab the jar while the chain is being laid in" {
  var world = pouring()
  world.obey(:lay)
  world.obey(move_to(world, point(-40, 80)))
  expect not world.has_something_to_grab()
}

test "at any point of a session, the pointer offers a grab just where a press would make one" {
  var world = World.new(), dice = random.new(each(0..4))
  for _ in 0..60 {
    world.obey(any_order(world, edit dice))
    run(edit world, 0.3)
    for _ in 0..10 {
      var tried = copy world
      at = somewhere(world, edit dice)
      tried.obey(:release)
      tried.obey(:move(at))
      is_offered = tried.has_something_to_grab()
      tried.obey(:press(at))
      expect tried.is_holding() == is_offered
    }
  }
}

test "no amount of meddling breaks the chain, and it can always be laid back in" {
  set_time_limit(2m)
  var world = World.new()
  var dice = random.new(each(0, 1, 10, 15, 21, 50, 65, 107, 149, 207, 246, 307, 322))
  var slipping_for = 0.0
  for _ in 0..80 {
    world.obey(any_order(world, edit dice))
    for _ in 0..1 + dice.below(12) {
      run(edit world, 0.1)
      slipping_for = if world.chain.shedding() > 0 { slipping_for + 0.1 } else { 0.0 }
      expect widest_gap(world) < breaking_length and slipping_for < 10.0
    }
  }

  for order in [Order.release, Order.leave, Order.lay] { world.obey(order) }
  run(edit world, 25.0)
  expect world.chain.ledger.in_jar == bead_count
}

test "in a quiet pour, neighbors stay a link apart all along the chain" {
  var world = pouring()
  for _ in 0..200 {
    run(edit world, 0.1)
    expect widest_gap(world) < 1.31
  }
}

// One bare step of the physics, for the tests of the kick.
pub fn take_step(edit world: World) { world.step() }
