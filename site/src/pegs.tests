// Pegs and pulleys, in the whole world.
import random
import ./helpers/worlds { drag, pour_out, pouring, run }
import ./ledger { bead_count }
import ./world { World }

fn nearest_bead(world: World, at: Point) -> F64 {
  world.chain.flying.map(bead => (bead.at - at).length()).min() else 999.0
}

test "a peg or a pulley that's dragged into the stream pushes it aside, and never lets it through" {
  index = each(0, 1)
  var world = pouring(), touches = 0, fastest_spin = 0.0
  drag(edit world, [world.pegs[index].at, point(30, 70), point(8, 70)])
  for _ in 0..300 {
    run(edit world, 1.0 / 60.0)
    peg = world.pegs[index]
    clearance = nearest_bead(world, peg.at) - peg.kind.radius
    if peg.out == 1.0 { expect clearance > 0.2 }
    if clearance < 0.7 { touches += 1 }
    fastest_spin = max(fastest_spin, peg.spin.abs())
  }

  expect touches > 10 and (world.pegs[index].at - point(8, 70)).length() < 0.1
  expect (fastest_spin > 30.0) == (world.pegs[index].kind == :pulley)
}

test "pegs are added up to a limit, and one that's dragged under the floor is put away" {
  var world = World.new()
  for _ in 0..20 { world.obey(:add_peg(:peg)) }
  expect world.pegs.size == most_pegs

  drag(edit world, [world.pegs[0].at, point(60, -8)])
  expect world.pegs.size == most_pegs - 1 and world.pegs.all(peg => peg.kind == :peg)
}

test "pulleys that are added in the show's fifth round come out of the wall" {
  var world = World.new()
  world.obey(:move_peg(0, point(4, 56)))
  run(edit world, 2.0)
  for _ in 0..2 { world.obey(:add_peg(:pulley)) }
  run(edit world, 2.0)
  expect world.pegs.all(peg => peg.out == 1.0)
}

// The others are put just where new ones go, so that there's often little room left.
test "wherever the jar and the others stand, a new peg or pulley comes out of the wall" {
  var world = World.new(), dice = random.new(each(0..300))
  world.obey(:clear_pegs)
  world.obey(:set_height(jar.lowest + dice.float() * (jar.highest - jar.lowest)))
  world.obey(:set_tilt(dice.float() * jar.most_tilt))
  for index in 0..most_pegs {
    world.obey(:add_peg(if dice.below(4) == 0 { :peg } else { :pulley }))
    world.advance(1.0)
    expect world.pegs[index].out == 1.0
    world.obey(:move_peg(index, point(10.0 + dice.float() * 80.0, 40.0 + dice.float() * 44.0)))
    world.advance(1.0)
  }
}

test "a strand that runs over a new pulley spins it, and comes down in sight" {
  var world = World.new(), fastest_spin = 0.0
  world.obey(:add_peg(:pulley))
  run(edit world, 1.0)
  world.obey(:tug)
  for _ in 0..60 {
    run(edit world, 1.0)
    fastest_spin = max(fastest_spin, world.pegs[3].spin.abs())
  }

  expect fastest_spin > 30.0 and world.chain.ledger.on_floor == bead_count
}

test "so does one that the highest, most tilted jar throws over the room's pegs" {
  var world = World.new()
  world.obey(:set_height(100.0))
  world.obey(:set_tilt(jar.most_tilt))
  run(edit world, 2.0)
  world.obey(:tug)
  run(edit world, 60.0)
  expect world.chain.ledger.on_floor == bead_count
}

test "a pulley that's dragged into the arch makes no bead vanish, into either pile" {
  var world = World.new()
  world.obey(:tug)
  run(edit world, 6.0)
  (from, to) = (world.pegs[0].at, point(-10, 125))
  drag(edit world, [from, from.mix(to, 0.5), to])
  run(edit world, 63.0)
  expect world.chain.ledger.on_floor == bead_count

  world.obey(:lay)
  run(edit world, 30.0)
  expect world.chain.ledger.in_jar == bead_count
}

test "pulleys that the pile grows up around don't pull the chain apart" {
  set_time_limit(2m)
  var world = World.new(), dice = random.new(each(0, 1, 2, 3, 25, 105))
  for index in 3..most_pegs {
    world.obey(:add_peg(:pulley))
    world.obey(:move_peg(index, point(dice.float() * 70.0 - 10.0, dice.float() * 30.0)))
  }

  run(edit world, 2.0)
  world.obey(:tug)
  pour_out(edit world, 60)
}
