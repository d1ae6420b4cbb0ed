import ./dot
import ./helpers/samples { sample_pour }
import ./units { point }

const sixtieth = Frame { real_seconds: 1.0 / 60.0, plays_itself: true }

test "the show's first six pours have their known figures" {
  set_time_limit(3m)
  var engine = Engine.new(), pours = List<Pour>()
  while pours.size < 6 {
    if engine.play(sixtieth, none) is some(pour) { pours.push(pour) }
    expect engine.world.time < 500.0
  }

  expect pours.map(pour => (pour.usual_arch, pour.best_arch, pour.seconds))
    == [(34, 50, 36), (41, 93, 32), (53, 62, 30), (29, 48, 38), (23, 33, 35), (41, 52, 35)]
  expect pours.map(pour => pour.setup.jar.height.round()) == [74.0, 74.0, 98.0, 80.0, 66.0, 84.0]
  expect not pours.any(pour => pour.has_changed)
}

test "the show holds back in the very frame in which the viewer acts" {
  var engine = Engine.new(), just_before = Engine.new()
  while engine.world.chain.ledger.in_jar == 3000 {
    just_before = copy engine
    _ = engine.play(sixtieth, none)
  }

  _ = just_before.play(Frame { ..sixtieth, orders: [:browse] }, none)
  expect just_before.world.chain.ledger.in_jar == 3000
}

test "Slow slows the world, but not the view's drawing back for an outline" {
  var plain = Engine.new(), slow = Engine.new(), outline = sample_pour(1).outline
  outline.strand.push(dot.of(point(0, 200)))
  for _ in 0..60 {
    _ = plain.play(sixtieth, outline)
    _ = slow.play(Frame { ..sixtieth, is_slow: true }, outline)
  }

  expect plain.world.time.is_near(1.0, 1e-9) and slow.world.time.is_near(0.18, 1e-9)
  expect plain.shown().reach.y > 180.0 and slow.shown().reach == plain.shown().reach
}
