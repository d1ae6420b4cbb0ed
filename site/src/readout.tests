import random
import ./helpers { in_window }
import ./units { point }
import ./world { Order }
import ./jar

const frame = 1.0 / 60.0

fn hint_in(world: World) -> Text { hint(world.stage()) }

// Whether Lay it in is lit, or the hint speaks of laying.
fn asks_for_laying(world: World) -> Bool {
  world.stage() == :poured or hint_in(world).lower_ascii().contains("lay")
}

// The jar is high enough for a pour to finish by itself.
fn any_room(edit dice: random.Rng) -> World {
  var world = World.new()
  world.obey(:set_height(45.0 + dice.float() * 55.0))
  world.obey(:set_tilt(dice.float() * jar.most_tilt))
  world.obey(:set_stiffness(Stiffness.of(dice.below(300)) else 100))
  world.advance(2.0)
  world
}

test "in any room, the page asks for laying once the pour has its card, and not before" {
  set_time_limit(3m)
  var dice = random.new(each(0..16)), world = any_room(edit dice)
  world.obey(:tug)
  while world.take_pour() is none {
    expect not asks_for_laying(world) and world.time < 150.0
    world.advance(frame)
  }

  expect asks_for_laying(world)
}

// Takes hold of the tail or any other bead, moves it, or lets it go, or lays for a moment.
fn meddle(edit world: World, edit dice: random.Rng) {
  places = world.chain.places(world.jar.pose())
  match dice.below(6) {
    0 => world.obey(:press(in_window(world, places[2999])))
    1 => world.obey(:press(in_window(world, places[2900 + dice.below(100)])))
    2 => world.obey(:move(in_window(world, point(dice.float() * 80.0, dice.float() * 60.0))))
    3 => if world.stage() != :laying { world.obey(:release) }
    4 => world.obey(:flick)
    else => for order in [Order.lay, Order.let_go] { world.obey(order) }
  }
}

test "whatever is done at the end of a pour, the hint names the end only if it's there or held" {
  set_time_limit(3m)
  var dice = random.new(each(0..6)), world = any_room(edit dice), times_named = 0
  world.obey(:tug)
  while world.chain.ledger.in_jar > 100 { world.advance(frame) }
  for _ in 0..40 * 60 {
    if dice.below(90) == 0 { meddle(edit world, edit dice) }
    world.advance(frame)
    if hint_in(world).contains("glowing end") {
      is_there = world.chain.ledger.on_floor == 3000 or world.chain.ledger.in_jar == 3000
      expect is_there or (world.hand.job is :hold(number) and number >= 2990)
      times_named += 1
    }
  }

  expect times_named > 0
}
