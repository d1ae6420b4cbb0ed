// The world's own view keeps everything in sight.
import random
import ./helpers/worlds { arrange, drag, in_window, loose_end, pour_out, pouring, run }
import ./world { World }

test "the fountain outlasts a jar that's raised and tilted, and the view keeps all of it" {
  var world = pouring()
  world.obey(:set_height(jar.highest))
  world.obey(:set_tilt(0.3))
  run(edit world, 3.0)
  for _ in 0..20 {
    run(edit world, 0.25)
    expect 150.0 < world.chain.top() < world.camera.to_room(point(0, 0)).y
  }
}

fn is_in_view(world: World, at: Point) -> Bool {
  seen = in_window(world.camera, at)
  0.0 < seen.x < 1.0 and 0.0 < seen.y < 1.0
}

test "in a phone's window, the pile and its glowing end can be seen after a tilted jar's pour" {
  var world = World.new()
  world.camera.aspect = 0.5
  world.obey(:set_height(90.0))
  world.obey(:set_tilt(jar.most_tilt))
  run(edit world, 2.0)
  world.obey(:tug)
  run(edit world, 60.0)
  expect is_in_view(world, loose_end(world))
  expect world.chain.on_floor.spots.all(spot => is_in_view(world, spot))
}

test "a peg that's put over a tall arch can still be reached when the pour is over" {
  var world = pouring()
  world.obey(:set_height(jar.highest))
  run(edit world, 8.0)
  drag(edit world, [world.pegs[2].at, point(60, 185)])
  run(edit world, 60.0)
  expect world.pegs[2].at.y > 170.0 and is_in_view(world, world.pegs[2].at)
}

// A view that always showed the whole room would pass the two tests above.
test "a phone's view stays close while everything fits in it" {
  var world = World.new()
  world.camera.aspect = 0.5
  world.obey(:tug)
  run(edit world, 45.0)
  expect not is_in_view(world, point(95, 10))
}

test "in any window, once things have settled, every bead and every peg is in view" {
  set_time_limit(2m)
  var world = World.new(), dice = random.new(each(0..8))
  world.camera.aspect = 0.4 + dice.float() * 2.2
  arrange(edit world, edit dice)
  world.obey(:tug)
  for index in 0..3 {
    run(edit world, 3.0)
    anywhere = point(dice.float() * 1.4 - 0.2, dice.float() - 0.3).map(x => x.clamp(0.0, 1.0))
    drag(edit world, [world.pegs[index].at, world.camera.to_room(anywhere)])
  }

  pour_out(edit world, 90)
  for aspect in [world.camera.aspect, 0.4 + dice.float() * 2.2] {
    world.camera.aspect = aspect
    run(edit world, 15.0)
    expect world.chain.places(world.jar.pose()).all(at => is_in_view(world, at))
    expect world.pegs.all(peg => is_in_view(world, peg.at))
  }
}
