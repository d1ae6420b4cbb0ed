import ./ledger { bead_count }
import ./units { point }

fn run(edit world: World, seconds: F64) {
  for _ in 0..(seconds * 60.0).round().to_int_clamped() { world.advance(1.0 / 60.0) }
}

fn in_window(world: World, at: Point) -> Point {
  corner = world.camera.to_room(point(0, 0))
  (at - corner) / (world.camera.to_room(point(1, 1)) - corner)
}

// Presses at the first place, and moves on to each of the others in half a second.
fn drag(edit world: World, path: [Point]) {
  world.obey(:press(in_window(world, path[0])))
  for leg in 1..path.size {
    for k in 1..=30 {
      world.obey(:move(in_window(world, path[leg - 1].mix(path[leg], F64(k) / 30.0))))
      world.advance(1.0 / 60.0)
    }
  }

  world.obey(:release)
}

fn loose_end(world: World) -> Point {
  world.chain.loose_end(world.jar.pose()) else panic("part of the chain is in flight")
}

fn top(world: World) -> F64 { world.chain.flying.map(bead => bead.at.y).max() else 0.0 }

fn pouring() -> World {
  var world = World.new()
  world.obey(:tug)
  run(edit world, 7.0)
  world
}

test "a tug starts the fountain" { expect top(pouring()) > 125.0 }

test "so does pulling the end over the rim by hand" {
  var world = World.new()
  drag(edit world, [loose_end(world), point(-25, 115), point(5, 100), point(12, 55)])
  run(edit world, 6.0)
  expect top(world) > 120.0
}

test "an end that's dropped back into the jar is counted there again" {
  var world = World.new()
  drag(edit world, [loose_end(world), point(-38, 125), point(-38, 125)])
  expect world.chain.ledger.in_flight > 20
  run(edit world, 4.0)
  expect world.chain.ledger.in_jar == bead_count
}

test "a press far from the chain takes nothing" {
  var world = World.new()
  drag(edit world, [point(60, 60), point(20, 40)])
  expect world.chain.ledger.in_jar == bead_count
}
