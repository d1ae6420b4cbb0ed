import ../world { World }

test "every bead is drawn once, in its own color, wherever it is" {
  var world = World.new()
  world.obey(:tug)
  world.advance(8.0)
  expect world.chain.ledger.on_floor > 0 and world.chain.ledger.in_jar > 0

  // Here a bead's color is its number.
  numbers = List.filled_by(bead_count, number => s.gray(F32(number)))
  drawn =
    list(world.chain, world.jar.pose(), numbers).sorted_by(bead => bead.color.r.to_int_clamped())
  expect drawn.map(bead => bead.color) == numbers
  expect drawn.map(bead => bead.at) == world.chain.places(world.jar.pose()).map(at => at.to_f32())
}
