import random
import ./helpers/checks { next_frame }
import ./helpers/samples { plain_pour }
import ./helpers/worlds { move_to, press_at }

// Runs the show, and returns the stages that it went through.
fn watch(edit world: World, edit attendant: Attendant, seconds: Int) -> List<Stage> {
  var stages = List<Stage>()
  for _ in 0..seconds * 60 {
    for order in attendant.orders(world, 1.0 / 60.0) { world.obey(order) }
    next_frame(edit world)
    if stages.last() != Stage.of(world) { stages.push(Stage.of(world)) }
  }

  stages
}

fn give(edit world: World, edit attendant: Attendant, order: Order) {
  world.obey(order)
  attendant.notice(order, world)
}

test "left alone, the show goes round and round, and each pile is a new one" {
  set_time_limit(3m)
  var world = World.new(), attendant = Attendant.new(), piles = List<List<Point>>()
  for _ in 0..430 {
    _ = watch(edit world, edit attendant, 1)
    pile = world.chain.on_floor.spots
    if pile.size == 3000 and piles.last() != pile { piles.push(pile) }
  }

  expect piles.size > arrangements.size
  for k in 1..piles.size {
    moved = List.filled_by(3000, bead => (piles[k][bead] - piles[k - 1][bead]).length())
    expect moved.count(distance => distance > 5.0) > 1500
  }
}

test "left alone for twelve rounds, the show makes twelve cards" {
  set_time_limit(6m)
  var world = World.new(), attendant = Attendant.new(), rounds = 0, cards = 0
  while rounds < 12 {
    for order in attendant.orders(world, 1.0 / 60.0) {
      world.obey(order)
      if order is :lay { rounds += 1 }
    }

    world.advance(1.0 / 60.0)
    if world.take_pour() is not none { cards += 1 }
    expect cards >= rounds and world.time < 1000.0
  }

  expect cards == 12
}

test "it holds back after the viewer acts, and keeps the viewer's jar where it was put" {
  var world = World.new(), attendant = Attendant.new()
  give(edit world, edit attendant, :set_height(90.0))
  expect watch(edit world, edit attendant, 19) == [Stage.coiled]
  expect watch(edit world, edit attendant, 55).has(:laying)
  expect world.jar.goal.height == 90.0
}

test "it doesn't take the end from a viewer who's still holding it" {
  var world = World.new(), attendant = Attendant.new()
  _ = watch(edit world, edit attendant, 42)
  end = world.chain.loose_end(world.jar.pose()) else panic("the pour isn't over")
  give(edit world, edit attendant, press_at(world, end))
  give(edit world, edit attendant, move_to(world, end + point(0, 30)))
  expect watch(edit world, edit attendant, 30) == [Stage.poured] and world.hand.job is :hold(_)
}

test "it doesn't pour away a coil that the viewer has just shaped" {
  var world = World.new(), attendant = Attendant.new()
  _ = watch(edit world, edit attendant, 50)
  expect Stage.of(world) == :laying
  while Stage.of(world) == :laying {
    over_jar = world.jar.pose().to_room(point(world.time.sin() * 15.0, 42))
    give(edit world, edit attendant, move_to(world, over_jar))
    _ = watch(edit world, edit attendant, 1)
  }

  expect watch(edit world, edit attendant, 17) == [Stage.coiled]
}

// Whether the next frame would be any different with no pointer at all, in place of this order.
fn has_effect(world: World, order: Order) -> Bool {
  var ordered = copy world, alone = copy world
  ordered.obey(order)
  alone.obey(:leave)
  next_frame(edit ordered)
  next_frame(edit alone)
  ordered.chain != alone.chain or ordered.hand != alone.hand
}

test "it waits 20 seconds after any move of the pointer that has had an effect" {
  set_time_limit(2m)
  var world = World.new(), attendant = Attendant.new(), dice = random.new(each(0..6))
  var last_effect: F64? = none, acted_since = false
  while world.time < 200.0 {
    order = Order.move(point(dice.float(), dice.float()))
    if has_effect(world, order) { last_effect = world.time }
    give(edit world, edit attendant, order)
    for _ in 0..1 + dice.below(600) {
      for step in attendant.orders(world, 1.0 / 60.0) {
        if last_effect is some(time) {
          expect world.time - time > 19.9
          acted_since = true
        }

        world.obey(step)
      }

      next_frame(edit world)
    }
  }

  expect acted_since
}

test "a pointer that only wanders about the room doesn't hold up the show" {
  var world = World.new(), attendant = Attendant.new()
  for second in 0..50 {
    give(edit world, edit attendant, move_to(world, point(90, 40.0 + F64(second))))
    _ = watch(edit world, edit attendant, 1)
  }

  expect Stage.of(world) == :laying
}

test "after Set up like this it waits 20 seconds, and keeps that setup for rounds that are all recorded" {
  set_time_limit(2m)
  var world = World.new(), attendant = Attendant.new(), recorded = 0
  setup = plain_pour().setup
  give(edit world, edit attendant, :set_up(setup))
  expect watch(edit world, edit attendant, 19) == [Stage.coiled]
  expect watch(edit world, edit attendant, 2).has(:held)
  for _ in 0..190 {
    _ = watch(edit world, edit attendant, 1)
    pour = world.take_pour() else continue
    expect pour.setup == setup and not pour.has_changed
    recorded += 1
  }

  expect recorded == 3
}

test "other use of the shelf makes it wait too, but it goes on rearranging" {
  var world = World.new(), attendant = Attendant.new()
  give(edit world, edit attendant, :browse)
  expect watch(edit world, edit attendant, 19) == [Stage.coiled]
  expect watch(edit world, edit attendant, 55).has(:laying) and world.jar.goal.tilt == 0.24
}
