import random
import ./helpers/checks { next_frame }
import ./helpers/worlds { move_to, press_at }
import ./stage { Stage }
import ./units { point }
import ./world { Order, World }

fn run_with_no_card(edit world: World, seconds: Int) {
  for _ in 0..seconds * 60 {
    next_frame(edit world)
    expect world.take_pour() is none
  }
}

// Runs until every bead is on the floor, with a tug if the chain stops.
fn finish_pour(edit world: World, frame: F64 = 1.0 / 60.0) -> Pour? {
  deadline = world.time + 200.0
  while world.chain.ledger.on_floor < bead_count {
    expect world.take_pour() is none and world.time < deadline
    if Stage.of(world) is :coiled | :faltering | :stopped { world.obey(:tug) }
    world.advance(frame)
  }

  world.take_pour()
}

fn whole_pour(edit world: World, frame: F64 = 1.0 / 60.0) -> Pour {
  finish_pour(edit world, frame: frame) else panic("the pour wasn't recorded")
}

fn expect_figures(pour: Pour, usual: Int, best: Int, seconds: Int) {
  expect (pour.usual_arch - usual).abs() <= 4 and (pour.best_arch - best).abs() <= 4
  expect (pour.seconds - seconds).abs() <= 4
}

test "a plain pour is recorded once, with its arches, its time, its setup and its pile" {
  var world = World.new()
  run_with_no_card(edit world, 6)
  pour = whole_pour(edit world)
  expect_figures(pour, usual: 38, best: 50, seconds: 38)
  expect pour.setup.jar.height == 74.0 and pour.setup.jar.tilt == 0.2 and not pour.has_changed
  expect pour.setup.stiffness == 100
  expect pour.setup.pegs.map(peg => (peg.kind.name, peg.at))
    == [("pulley", point(68, 82)), ("peg", point(80, 56)), ("peg", point(58, 108))]

  // Even in a pile that has settled, the top few beads are drawn a little off their spots.
  run_with_no_card(edit world, 5)
  for number, drawn_at in world.chain.places(world.jar.pose()) {
    kept_at = dot.place(pour.pile[number])
    expect (kept_at - world.chain.on_floor.spots[number]).length() < 0.01
    expect (kept_at - drawn_at).length() < units.bead_radius
  }
}

test "slow motion changes nothing in the record" {
  var plain = World.new(), slow = World.new()
  expect whole_pour(edit slow, frame: 0.18 / 60.0) == whole_pour(edit plain)
}

test "a high jar has taller arches and a quicker pour, and a limp chain has no arch" {
  var high = World.new(), limp = World.new()
  high.obey(:set_height(100.0))
  run_with_no_card(edit high, 3)
  pour = whole_pour(edit high)
  expect_figures(pour, usual: 55, best: 65, seconds: 32)
  expect pour.setup.jar.height.is_near(100.0, 1e-6) and not pour.has_changed

  limp.obey(:set_stiffness(0))
  expect_figures(whole_pour(edit limp), usual: 0, best: 0, seconds: 52)
}

// Tugs, and gives these orders, with no time between them, once so many beads have left the jar.
fn pour_with(orders: fn(World) -> List<Order>, after_beads: Int) -> Pour {
  var world = World.new()
  world.obey(:tug)
  while bead_count - world.chain.ledger.in_jar < after_beads { world.advance(step_seconds) }
  for order in orders(world) { world.obey(order) }
  whole_pour(edit world)
}

fn changes(world: World) -> List<List<Order>> {
  [
    [:set_height(100.0)],
    [:set_height(75.0)],
    [:set_tilt(12.0.to_radians())],
    [:set_stiffness(99)],
    [:set_stiffness(0), :set_stiffness(100)],
    [:add_peg(:peg)],
    [:clear_pegs],
    [press_at(world, point(80, 56)), move_to(world, point(81, 56)), :release],
    [press_at(world, point(80, 56)), move_to(world, point(80, -8)), :release],
    [press_at(world, world.chain.flying[60].at), :release],
  ]
}

test "any change from bead 501 to bead 2,500 is marked, and the setup is the one before it" {
  set_time_limit(2m)
  (index, beads) = (each(0..10), each(501, 2490))
  pour = pour_with(world => changes(world)[index], after_beads: beads)
  expect pour.has_changed
  expect pour.setup == Setup.of(Jar.new(), 100, pegs.first_few())
}

test "a change at bead 500 is the setup, and one after bead 2,500 is too late to count" {
  early = pour_with(_ => [:set_stiffness(90)], after_beads: 500)
  expect early.setup.stiffness == 90 and not early.has_changed
  expect pour_with(_ => [:set_stiffness(90)], after_beads: 2499).has_changed
  late = pour_with(_ => [:set_stiffness(90), :set_height(90.0)], after_beads: 2500)
  expect late.setup.stiffness == 100 and not late.has_changed
}

test "a jar that's still gliding at bead 501 is recorded where it was, and has changed on the way" {
  pour = pour_with(_ => [:set_height(100.0)], after_beads: 480)
  expect 78.0 < pour.setup.jar.height < 90.0 and pour.has_changed
}

test "a flick, a setting that's set as it was, and a press that moves nothing aren't changes" {
  pour = pour_with(
    world => [
      :flick,
      :set_height(74.0),
      :set_stiffness(100),
      press_at(world, point(80, 56)),
      :release,
    ],
    after_beads: 1000,
  )
  expect not pour.has_changed
}

test "nor are pegs that draw into the wall" {
  var world = World.new(), has_drawn_in = false
  world.obey(:add_peg(:pulley))
  run_with_no_card(edit world, 1)
  world.obey(:tug)
  while world.chain.ledger.in_jar > 600 {
    next_frame(edit world)
    if world.chain.ledger.in_jar < 2400 and world.pegs[3].out == 0.0 { has_drawn_in = true }
  }

  expect has_drawn_in and not whole_pour(edit world).has_changed
}

test "a pour isn't recorded once laying has begun, however briefly, but the next whole one is" {
  var world = World.new()
  world.obey(:tug)
  run_with_no_card(edit world, 15)
  world.obey(:lay)
  run_with_no_card(edit world, each(0, 3))
  world.obey(:let_go)
  expect finish_pour(edit world) is none

  world.obey(:lay)
  run_with_no_card(edit world, 25)
  expect world.chain.ledger.in_jar == bead_count
  expect 30 < whole_pour(edit world).seconds < 46
}

test "an end that's dropped back into the jar is no part of the next pour" {
  var world = World.new()
  world.obey(press_at(world, world.chain.source(world.jar.pose())))
  world.obey(move_to(world, point(-36, 105)))
  run_with_no_card(edit world, 10)
  expect world.chain.ledger.in_jar < bead_count
  world.obey(:release)
  run_with_no_card(edit world, 5)
  expect world.chain.ledger.in_jar == bead_count
  expect (whole_pour(edit world).seconds - 38).abs() <= 4
}

test "lifting the tail off the finished pile and dropping it doesn't end the pour again" {
  var world = World.new()
  _ = whole_pour(edit world)
  end = world.chain.source(world.jar.pose())
  world.obey(press_at(world, end))
  world.obey(move_to(world, end + point(0, 20)))
  run_with_no_card(edit world, 2)
  expect world.chain.ledger.on_floor < bead_count
  world.obey(:release)
  run_with_no_card(edit world, 5)
  expect world.chain.ledger.on_floor == bead_count
}

// What a slow model keeps as a bead first leaves the jar.
data Moment { climb: F64, stand: Jar, strand: List<units.Point> }

fn moment_of(world: World) -> Moment {
  strand = world.chain.flying.map(bead => bead.at)
  rim = world.jar.height + world.jar.tilt.cos() * 26.0
  Moment {
    climb: max((strand.map(at => at.y).max() else 0.0) - rim, 0.0),
    stand: world.jar,
    strand,
  }
}

fn is_drawn_from(outline: Outline, moment: Moment) -> Bool {
  (outline.jar.height, outline.jar.tilt) == (moment.stand.height, moment.stand.tilt)
    and outline.strand == moment.strand.map(dot.of)
}

fn meddle_midway(edit world: World, edit dice: random.Rng) {
  match dice.below(6) {
    0 => world.obey(:set_height(60.0 + dice.float() * 40.0))
    1 => world.obey(:set_tilt(dice.float() * 0.4))
    2 => world.obey(:set_stiffness(Stiffness.of(60 + dice.below(41)) else 100))
    3 => world.obey(:flick)
    4 => world.obey(:release)
    // A bead that's pushed back toward the coil makes others fall back into it.
    else => if world.chain.flying.last() is some(bead) { world.obey(press_at(world, bead.at)) }
  }
}

test "through random meddling, the record agrees with a model that keeps every measurement" {
  set_time_limit(2m)
  var world = World.new(), dice = random.new(each(0..5))
  var moments = List<Moment>(), fewest_in_jar = bead_count, has_fallen_back = false
  world.obey(:tug)
  while world.chain.ledger.on_floor < bead_count {
    expect world.take_pour() is none and world.time < 300.0
    if world.chain.ledger.in_jar is 100..=2700 and dice.below(1500) == 0 {
      meddle_midway(edit world, edit dice)
    }

    if world.hand.job is :hold(_) and dice.below(500) == 0 { world.obey(:release) }
    if Stage.of(world) is :faltering | :stopped { world.obey(:tug) }
    world.advance(step_seconds)
    if world.chain.ledger.in_jar > fewest_in_jar and 0 < moments.size < 2000 {
      has_fallen_back = true
    }

    while fewest_in_jar > world.chain.ledger.in_jar {
      fewest_in_jar -= 1
      if 3000 - fewest_in_jar is 501..=2500 { moments.push(moment_of(world)) }
    }
  }

  pour = world.take_pour() else panic("the pour wasn't recorded")
  (usual, best) = (F64(pour.usual_arch), F64(pour.best_arch))
  expect moments.size == 2000 and has_fallen_back
  expect moments.count(seen => seen.climb < usual - 0.5) < 1000
  expect moments.count(seen => seen.climb < usual + 0.5) >= 1000
  expect moments.map(seen => seen.climb.round()).max() == best
  expect moments.any(seen => seen.climb.round() == usual and is_drawn_from(pour.outline, seen))
  expect (pour.setup.jar.height, pour.setup.jar.tilt)
    == (moments[0].stand.height, moments[0].stand.tilt)
  expect F64(pour.seconds) == world.time.round()
  expect pour.pile == world.chain.on_floor.spots.map(dot.of)
}
