// The coil's kick, in the whole world.
import random
import ./flight { step_seconds }
import ./helpers/worlds { pouring, set_jar_anywhere }
import ./jar { Jar }
import ./units { Point, point }
import ./world { World, take_step }

// How fast a place was carried along the jar's axis in a step, going by how the jar really moved.
fn carried_up(at: Point, before: Jar, after: Jar) -> F64 {
  slid = (after.height - before.height) * after.tilt.cos()
  (slid - (after.tilt - before.tilt) * after.pose().from_room(at).x) / step_seconds
}

// A limp twin takes the same step without the kick, so any difference between them is the kick.
test "a kick adds up to half of the section's rising speed, along a jar that's on the move" {
  (stiffness, height, tilt) = each((100, 36.0, 0.44), (100, 100.0, 0.0), (40, 100.0, 0.44))
  var world = pouring(), kick_count = 0
  world.obey(:set_stiffness(Stiffness.of(stiffness) else panic("not a stiffness")))
  world.obey(:set_height(height))
  world.obey(:set_tilt(tilt))
  for _ in 0..1500 {
    var limp = copy world
    limp.obey(:set_stiffness(0))
    (spark_count, was) = (world.sparks.size, copy world.jar)
    take_step(edit world)
    take_step(edit limp)

    (kicked, plain) = (world.chain.flying, limp.chain.flying)
    front = plain.size - 3
    expect kicked[..front] == plain[..front] and limp.sparks.size == spark_count
    var added = point(0, 0)
    for k in front..plain.size { added += kicked[k].velocity - plain[k].velocity }
    expect world.sparks.size == spark_count + (if added == point(0, 0) { 0 } else { 1 })
    spark = world.sparks.get(spark_count) else continue

    axis = point(world.jar.tilt.sin(), world.jar.tilt.cos())
    rise = plain[front].velocity.dot(axis) - carried_up(plain[front].at, was, world.jar)
    expect added.length() <= rise / 2.0 + 1e-9
    expect (added - axis * (rise * F64(stiffness) / 200.0)).length() < 0.002
    expect (spark.kick.push - added).length() < 1e-9
    kick_count += 1
  }

  expect kick_count > 50
}

// This goes by the beads that are drawn, and doesn't ask the coil where its surface is.
test "to the very end of any jar's pour, each kick is within a link of a bead of the coil" {
  set_time_limit(2m)
  var world = World.new(), dice = random.new(each(0..6)), kick_count = 0
  set_jar_anywhere(edit world, edit dice)
  world.obey(:tug)
  for _ in 0..120 * 960 {
    if world.chain.ledger.in_jar == 0 { break }
    world.advance(step_seconds)
    spark = world.sparks.last() else continue
    if spark.age > 0.0 { continue }
    at = world.jar.pose().from_room(spark.kick.at)
    expect world.chain.in_jar.places().last_where(bead => (bead - at).length() < 1.0) is not none
    kick_count += 1
  }

  expect world.chain.ledger.in_jar == 0 and kick_count > 2000
}
