// A chain that is held up or draped over the jar still comes down in sight.
import random
import ./helpers/checks { breaking_length, next_frame, widest_gap }
import ./helpers/worlds { arrange, carry, draped, move_to, pour_out, press_at, run }
import ./jar
import ./ledger { bead_count }
import ./units { Point, point }
import ./world { World }

test "holding the head while the rest pours out doesn't fill the air with slack" {
  var world = World.new()
  world.obey(:tug)
  run(edit world, 1.8)
  head = world.chain.bead(0) else panic("the head has landed")
  world.obey(press_at(world, head.at))
  world.obey(move_to(world, point(70, 40)))
  for _ in 0..20 {
    run(edit world, 1.0)
    expect world.chain.ledger.in_flight < 600
  }

  expect world.chain.ledger.on_floor > 600
}

test "a head that's held high is seen to fall when the hand lets go" {
  var world = World.new()
  world.obey(:tug)
  run(edit world, 1.8)
  head = world.chain.bead(0) else panic("the head has landed")
  carry(edit world, [head.at, point(60, 120)])
  run(edit world, 1.0)
  expect world.chain.bead(0) is some(held) and held.at.y > 110.0

  run(edit world, 11.0)
  world.obey(:release)
  run(edit world, 60.0)
  expect world.chain.ledger.on_floor == bead_count
}

test "wherever things stand and the strand is carried, it all comes down in sight" {
  set_time_limit(2m)
  var world = World.new(), dice = random.new(each(0..16))
  arrange(edit world, edit dice)
  world.obey(:tug)
  run(edit world, 2.0 + dice.float() * 15.0)

  var path: List<Point> = [world.chain.flying[dice.below(world.chain.flying.size)].at]
  for _ in 0..3 {
    path.push(point(dice.float() * 220.0 - 120.0, dice.float() * 140.0))
  }

  carry(edit world, path)
  run(edit world, dice.float() * 4.0)
  world.obey(:release)
  pour_out(edit world, 90)
}

// The last of these comes too late to put 520 beads in flight.
test "a strand that's draped over the jar slips off it, and the pour finishes" {
  var world = draped(each(400, 1200, 2000, 2750))
  pour_out(edit world, 45)
  run(edit world, 2.0)
  expect world.pegs.all(peg => peg.out == 1.0)
}

// Whether any bead in flight is passing the glass of the jar's bottom.
fn is_through_glass(world: World) -> Bool {
  world.chain.flying.any(bead => {
    at = world.jar.pose().from_room(bead.at)
    at.x.abs() < jar.half_width and -2.0 * jar.glass < at.y < 0.0
  })
}

fn run_until_slipping(edit world: World) {
  for _ in 0..600 {
    if not is_through_glass(world) { next_frame(edit world) }
  }

  expect is_through_glass(world)
}

test "with no snarl, the glass holds a draped strand until the pour is over" {
  var world = draped(2750)
  run_until_slipping(edit world)
  expect world.chain.ledger.in_jar == 0 and world.pace < 1.0
  expect world.chain.ledger.in_flight < 520
}

test "a strand can be laid in while it's slipping off the jar, and the glass then holds it again" {
  var world = draped(400)
  run_until_slipping(edit world)
  world.obey(:lay)
  for _ in 0..150 {
    run(edit world, 0.1)
    expect widest_gap(world) < breaking_length
  }

  expect world.chain.ledger.in_jar == bead_count
  world.obey(:tug)
  for _ in 0..420 {
    next_frame(edit world)
    expect not is_through_glass(world)
  }

  expect world.chain.top() > 125.0
}
