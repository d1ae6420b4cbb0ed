import ./helpers/worlds { move_to, pouring, run }
import ./units { point }
import ./world { World }

// How much the chain bends, in radians, within 22 links of a place.
fn bending_near(world: World, at: Point) -> F64 {
  beads = world.chain.flying
  var total = 0.0
  for k in 2..beads.size {
    turn = (beads[k - 1].at - beads[k - 2].at).cross(beads[k].at - beads[k - 1].at)
    if (beads[k].at - at).length() < 22.0 { total += turn.abs() }
  }

  total
}

test "brushing the arch leaves a wiggle that hangs there while the beads race through it" {
  var brushed = pouring(), calm = pouring()
  at = (near_top(brushed.chain) else panic("there's no arch")).at
  brushed.obey(move_to(brushed, at - point(4, -4)))
  expect brushed.flick is none
  brushed.obey(move_to(brushed, at + point(4, -4)))
  in_jar = brushed.chain.ledger.in_jar

  run(edit brushed, 1.0)
  run(edit calm, 1.0)
  expect brushed.chain.ledger.in_jar < in_jar - 80
  expect bending_near(brushed, at) > bending_near(calm, at) + 2.0
}
