// Runs a world with no page, and does to it what a viewer would.
import random
import ../camera { Camera }
import ../jar
import ../ledger { bead_count }
import ../units { Point, point }
import ../world { Order, World }
import ./checks { breaking_length, next_frame, widest_gap }

// The point of a camera's window that shows a place in the room. The tests work this out for
// themselves, and don't ask `Camera.from_room`.
pub fn in_window(camera: Camera, at: Point) -> Point {
  corner = camera.to_room(point(0, 0))
  (at - corner) / (camera.to_room(point(1, 1)) - corner)
}

pub fn press_at(world: World, at: Point) -> Order { :press(in_window(world.camera, at)) }

pub fn move_to(world: World, at: Point) -> Order { :move(in_window(world.camera, at)) }

// Every frame of this is checked.
pub fn run(edit world: World, seconds: F64) {
  for _ in 0..(seconds * 60.0).round().to_int_clamped() { next_frame(edit world) }
}

// Presses at the first place, and moves on to each of the others in half a second.
pub fn carry(edit world: World, path: [Point]) {
  world.obey(press_at(world, path[0]))
  for leg in 1..path.size {
    for k in 1..=30 {
      world.obey(move_to(world, path[leg - 1].mix(path[leg], F64(k) / 30.0)))
      next_frame(edit world)
    }
  }
}

pub fn drag(edit world: World, path: [Point]) {
  carry(edit world, path)
  world.obey(:release)
}

pub fn loose_end(world: World) -> Point {
  world.chain.loose_end(world.jar.pose()) else panic("part of the chain is in flight")
}

pub fn pouring() -> World {
  var world = World.new()
  world.obey(:tug)
  run(edit world, 7.0)
  world
}

pub fn poured() -> World {
  var world = pouring()
  run(edit world, 35.0)
  expect world.chain.ledger.on_floor == bead_count
  world
}

// Fifty seconds after a tug, with everything as it is on a fresh page.
pub fn long_poured() -> World {
  var world = poured()
  run(edit world, 8.0)
  world
}

// Carries the falling strand over the jar, once this many beads are on the floor, and drops it on
// the far side.
pub fn draped(on_floor: Int) -> World {
  var world = pouring()
  while world.chain.ledger.on_floor < on_floor { next_frame(edit world) }
  strand = world.chain.flying[60].at
  drag(edit world, [strand, point(-10, 120), point(-75, 115), point(-75, 70)])
  world
}

// Lays the chain in from partway through a pour, while the pointer and the jar are jerked about.
pub fn laid_roughly(seed: Int) -> World {
  var world = World.new(), dice = random.new(seed)
  world.obey(:set_height(jar.lowest + dice.float() * (jar.highest - jar.lowest)))
  world.obey(:set_tilt(dice.float() * 0.6))
  run(edit world, 2.0)
  world.obey(:tug)
  run(edit world, 2.0 + dice.float() * 20.0)
  world.obey(:lay)
  deadline = world.time + 40.0
  while world.hand.job is :lay(_) {
    over_jar =
      world.jar.pose().to_room(point(dice.float() * 60.0 - 30.0, dice.float() * 50.0 + 20.0))
    world.obey(match dice.below(6) {
      0 => :set_height(dice.float() * 140.0)
      1 => :set_tilt(dice.float() - 0.3)
      else => move_to(world, over_jar)
    })

    for _ in 0..1 + dice.below(10) {
      run(edit world, 0.1)
      expect widest_gap(world) < breaking_length and world.time < deadline
    }
  }

  run(edit world, 3.0)
  world
}

// Each end of the jar's height and of its tilt comes up one time in six.
pub fn set_jar_anywhere(edit world: World, edit dice: random.Rng) {
  world.obey(:set_height(jar.lowest + (dice.float() * 1.5 - 0.25) * (jar.highest - jar.lowest)))
  world.obey(:set_tilt((dice.float() * 1.5 - 0.25) * jar.most_tilt))
  run(edit world, 3.0)
}

// Sets the jar and a few pegs and pulleys anywhere, from the floor up.
pub fn arrange(edit world: World, edit dice: random.Rng) {
  world.obey(:set_height(jar.lowest + dice.float() * (jar.highest - jar.lowest)))
  world.obey(:set_tilt(dice.float() * jar.most_tilt))
  for _ in 0..dice.below(6) {
    world.obey(:add_peg(if dice.below(3) == 0 { :peg } else { :pulley }))
  }

  for index in 0..world.pegs.size {
    world.obey(:move_peg(index, point(dice.float() * 140.0 - 60.0, dice.float() * 135.0)))
  }

  run(edit world, 2.5)
}

// A snarl isn't over until the glass holds every bead again.
fn is_in_snarl(world: World) -> Bool {
  world.chain.ledger.in_flight > 520 or world.chain.shedding() > 0
}

// Runs until the whole chain is on the floor, which it has to be within this many seconds.
pub fn pour_out(edit world: World, seconds: Int) {
  var snarled_for = 0.0
  for _ in 0..seconds * 10 {
    if world.chain.ledger.on_floor == bead_count { break }
    run(edit world, 0.1)
    snarled_for = if is_in_snarl(world) { snarled_for + 0.1 } else { 0.0 }
    expect snarled_for < 10.0 and world.chain.ledger.in_flight < 1200
    expect widest_gap(world) < breaking_length
  }

  expect world.chain.ledger.on_floor == bead_count
}
