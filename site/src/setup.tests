import ./helpers/checks { next_frame }
import ./helpers/samples { plain_pour }
import ./helpers/worlds { move_to, press_at, run }
import ./pour { Pour }
import ./units { point }
import ./world { Order, World }

fn setup_of(world: World) -> Setup { Setup.of(world.jar, world.stiffness, world.pegs) }

fn finish(edit world: World) -> Pour {
  run(edit world, 50.0)
  world.take_pour() else panic("the pour isn't over")
}

test "the jar glides back and the pegs come out at their places, and no bead leaves the jar" {
  var world = World.new()
  for order in [Order.clear_pegs, :set_height(50.0), :set_tilt(0.4), :set_stiffness(0)] {
    world.obey(order)
  }

  run(edit world, 3.0)
  world.obey(:set_up(plain_pour().setup))
  next_frame(edit world)
  expect 50.0 < world.jar.height < 51.0 and world.pegs.all(peg => 0.0 < peg.out < 0.1)

  run(edit world, 3.0)
  expect world.jar.height.is_near(74.0, 1e-6) and world.jar.tilt.is_near(0.2, 1e-6)
  expect world.pegs == pegs.first_few() and world.stiffness == 100
  expect world.chain.ledger.in_jar == 3000
}

// A new pulley is put at (14, 84).
const with_new_pulley = Setup {
  jar: Setting { height: 90.0, tilt: 0.3 },
  stiffness: 70,
  pegs: [Placing { kind: :pulley, at: point(14, 84) }],
}

test "at any stage, it does just what the controls would" {
  var by_card = World.new()
  (seconds, is_laying) =
    each((0, false), (1, false), (9, false), (9, true), (42, false), (42, true))
  if seconds > 0 { by_card.obey(:tug) }
  run(edit by_card, F64(seconds))
  if is_laying { by_card.obey(:lay) }

  var by_hand = copy by_card
  by_card.obey(:set_up(with_new_pulley))
  for order in [
    Order.set_height(90.0), :set_tilt(0.3), :set_stiffness(70), :clear_pegs, :add_peg(:pulley),
  ] {
    by_hand.obey(order)
  }

  run(edit by_card, 5.0)
  run(edit by_hand, 5.0)
  expect by_card == by_hand
}

test "partway through a pour it's a change, unless the room is already set up that way" {
  var changed = World.new()
  changed.obey(:tug)
  run(edit changed, 12.0)
  var same = copy changed, alone = copy changed
  changed.obey(:set_up(Setup { ..setup_of(changed), pegs: setup_of(changed).pegs[1..] }))
  expect finish(edit changed).has_changed

  same.obey(:set_up(Setup { ..setup_of(same), pegs: setup_of(same).pegs.reversed() }))
  expect finish(edit same) == finish(edit alone)
}

test "a peg that's being dragged is let go, so that no other is moved in its place" {
  var world = World.new()
  world.obey(press_at(world, point(58, 108)))
  world.obey(:set_up(with_new_pulley))
  world.obey(move_to(world, point(20, -5)))
  world.obey(:release)
  expect world.pegs.map(peg => peg.goal) == [point(14, 84)]
}

test "no card gives more than eight pegs, or one that's out of reach" (setup: Setup) {
  var world = World.new()
  world.obey(:set_up(setup))
  expect world.pegs.size == min(setup.pegs.count(peg => peg.at.y >= 0.0), 8)
  expect world.pegs.all(peg => not (peg.at.x.abs() > 130.0) and 0.0 <= peg.at.y <= 220.0)
}
