import ./helpers { in_window, next_frame }

// Runs the show, and returns the stages that it went through.
fn watch(edit world: World, edit attendant: Attendant, seconds: Int) -> List<Stage> {
  var stages = List<Stage>()
  for _ in 0..seconds * 60 {
    for order in attendant.orders(world, 1.0 / 60.0) { world.obey(order) }
    next_frame(edit world)
    if stages.last() != world.stage() { stages.push(world.stage()) }
  }

  stages
}

fn give(edit world: World, edit attendant: Attendant, order: Order) {
  world.obey(order)
  attendant.notice(order, world)
}

test "left alone, the show goes round and round, and each pile is a new one" {
  set_time_limit(3m)
  var world = World.new(), attendant = Attendant.new(), piles = List<List<Point>>()
  for _ in 0..430 {
    _ = watch(edit world, edit attendant, 1)
    pile = world.chain.on_floor.spots
    if pile.size == 3000 and piles.last() != pile { piles.push(pile) }
  }

  expect piles.size > arrangements.size
  for k in 1..piles.size {
    moved = List.filled_by(3000, bead => (piles[k][bead] - piles[k - 1][bead]).length())
    expect moved.count(distance => distance > 5.0) > 1500
  }
}

test "it holds back after the viewer acts, and keeps the viewer's jar where it was put" {
  var world = World.new(), attendant = Attendant.new()
  give(edit world, edit attendant, :set_height(90.0))
  expect watch(edit world, edit attendant, 19) == [Stage.coiled]
  expect watch(edit world, edit attendant, 55).has(:laying)
  expect world.jar.goal.height == 90.0
}

test "it doesn't take the end from a viewer who's still holding it" {
  var world = World.new(), attendant = Attendant.new()
  _ = watch(edit world, edit attendant, 42)
  end = world.chain.loose_end(world.jar.pose()) else panic("the pour isn't over")
  give(edit world, edit attendant, :press(in_window(world, end)))
  give(edit world, edit attendant, :move(in_window(world, end + point(0, 30))))
  expect watch(edit world, edit attendant, 30) == [Stage.poured] and world.hand.job is :hold(_)
}

test "it doesn't pour away a coil that the viewer has just shaped" {
  var world = World.new(), attendant = Attendant.new()
  _ = watch(edit world, edit attendant, 50)
  expect world.stage() == :laying
  while world.stage() == :laying {
    over_jar = world.jar.pose().to_room(point(world.time.sin() * 15.0, 42))
    give(edit world, edit attendant, :move(in_window(world, over_jar)))
    _ = watch(edit world, edit attendant, 1)
  }

  expect watch(edit world, edit attendant, 17) == [Stage.coiled]
}
