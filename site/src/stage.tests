import random
import ./helpers/worlds { move_to, press_at }
import ./kick { Stiffness }
import ./units { point }
import ./world { Order }

const frame = 1.0 / 60.0

fn hint_in(world: World) -> Text { Stage.of(world).hint() }

// Whether Lay it in is lit, or the hint speaks of laying.
fn asks_for_laying(world: World) -> Bool {
  Stage.of(world).lay == :lit or hint_in(world).lower_ascii().contains("lay")
}

// The jar is high enough for a pour to finish by itself.
fn any_room(edit dice: random.Rng) -> World {
  var world = World.new()
  world.obey(:set_height(45.0 + dice.float() * 55.0))
  world.obey(:set_tilt(dice.float() * jar.most_tilt))
  world.obey(:set_stiffness(Stiffness.of(dice.below(300)) else 100))
  world.advance(2.0)
  world
}

test "in any room, the page asks for laying once the pour has its card, and not before" {
  set_time_limit(3m)
  var dice = random.new(each(0..16)), world = any_room(edit dice)
  world.obey(:tug)
  while world.take_pour() is none {
    expect not asks_for_laying(world) and world.time < 150.0
    world.advance(frame)
  }

  expect asks_for_laying(world)
}

// Takes hold of the tail or any other bead, moves it, or lets it go, or lays for a moment.
fn meddle_at_the_end(edit world: World, edit dice: random.Rng) {
  places = world.chain.places(world.jar.pose())
  match dice.below(6) {
    0 => world.obey(press_at(world, places[2999]))
    1 => world.obey(press_at(world, places[2900 + dice.below(100)]))
    2 => world.obey(move_to(world, point(dice.float() * 80.0, dice.float() * 60.0)))
    3 => if Stage.of(world) != :laying { world.obey(:release) }
    4 => world.obey(:flick)
    else => for order in [Order.lay, Order.let_go] { world.obey(order) }
  }
}

test "whatever is done at the end of a pour, the hint names the end only if it's there or held" {
  set_time_limit(3m)
  var dice = random.new(each(0..6)), world = any_room(edit dice), times_named = 0
  world.obey(:tug)
  while world.chain.ledger.in_jar > 100 { world.advance(frame) }
  for _ in 0..40 * 60 {
    if dice.below(90) == 0 { meddle_at_the_end(edit world, edit dice) }
    world.advance(frame)
    if hint_in(world).contains("glowing end") {
      is_there = world.chain.ledger.on_floor == 3000 or world.chain.ledger.in_jar == 3000
      expect is_there or (world.hand.job is :hold(number) and number >= 2990)
      times_named += 1
    }
  }

  expect times_named > 0
}

test "if beads are still in flight 20 seconds after the jar emptied, the page goes on to laying" {
  var world = World.new()
  world.obey(:tug)
  while world.chain.ledger.in_jar > 0 { world.advance(frame) }
  holds_tail = each(true, false)
  held = world.chain.bead(if holds_tail { 2999 } else { 2960 }) else panic("it has landed")
  world.obey(press_at(world, held.at))
  world.obey(move_to(world, point(40, 70)))
  world.advance(19.9)
  expect Stage.of(world) == :landing and not asks_for_laying(world)
  world.advance(0.2)
  expect Stage.of(world).lay == :lit
  expect hint_in(world)
    .starts_with(if holds_tail { "Carry the glowing end" } else { "Press Lay it in" })
}

test "a pour that has already lost its card isn't waited for" {
  var world = World.new()
  world.obey(:tug)
  world.advance(10.0)
  for order in [Order.lay, Order.let_go] { world.obey(order) }
  while world.chain.ledger.in_jar > 0 { world.advance(frame) }
  expect Stage.of(world).lay == :lit and hint_in(world).starts_with("Press Lay it in")
}

// The head is brought over the rim, and only far enough down to hang there.
fn hanging() -> World {
  var world = World.new()
  world.obey(:set_stiffness(0))
  path = [world.chain.source(world.jar.pose()), point(-30, 103), point(-15, 100), point(-12, 92)]
  world.obey(press_at(world, path[0]))
  for leg in 1..path.size {
    for k in 1..=120 {
      world.obey(move_to(world, path[leg - 1].mix(path[leg], F64(k) / 120.0)))
      world.advance(frame)
    }
  }

  world.obey(:release)
  world
}

test "a chain that has really stopped can be tugged, and the hint offers to lay it in" {
  var world = hanging()
  for _ in 0..8 * 60 { world.advance(frame) }
  expect Stage.of(world).tug == :enabled and hint_in(world).ends_with("or lay it back in.")
  world.obey(:tug)
  world.advance(90.0)
  expect world.take_pour() is not none
}

test "the hint offers to lay in a chain that has stopped only after it has been still for a while" {
  var world = hanging()
  for _ in 0..2 * 60 { world.advance(frame) }
  for _ in 0..60 {
    expect hint_in(world) == "The chain has stopped. Tug it again."
    world.advance(frame)
  }

  for _ in 0..60 { world.advance(frame) }
  expect hint_in(world) == "The chain has stopped. Tug it again, or lay it back in."
}

// Whether Tug can be pressed, or the hint asks for a pull.
fn offers_a_tug(world: World) -> Bool {
  Stage.of(world).tug is :lit | :enabled
    or ["Pull", "Tug"].any(word => hint_in(world).contains(word))
}

test "however short or long a laying is, a tug is offered just as the jar is full again" {
  set_time_limit(3m)
  var dice = random.new(each(0..40)), world = any_room(edit dice)
  world.obey(:tug)
  world.advance(dice.float().powi(4) * 10.0)
  world.obey(:lay)
  while world.chain.ledger.in_jar < 3000 {
    expect not offers_a_tug(world) and world.time < 60.0
    world.advance(frame)
  }

  expect offers_a_tug(world)
}

test "the show's wait runs on as the chain comes to rest, and otherwise starts with each stage" {
  (before, now) = (each(Stage.all), each(Stage.all))
  runs_on = match (before, now) {
    (:landing | :poured | :strewn, :poured | :strewn) | (:filling, :coiled) => true
    (:faltering | :stopped, :faltering | :stopped) => true
    else => before == now
  }

  // With no cue, there's nothing to wait for.
  expect now.cue is none or now.starts_wait(before) == not runs_on
}
