fn row(count: Int) -> List<Bead> {
  List.filled_by(count, k => Bead.new(point(F64(k), 0), point(0, 0)))
}

fn take_steps(edit beads: List<Bead>, steps: Int) {
  for _ in 0..steps {
    fly(edit beads)
    finish(edit beads)
  }
}

test "a loose chain falls as a stone does" {
  var beads = row(20)
  take_steps(edit beads, 960)
  expect beads.all(bead => bead.at.y.is_near(-35.0, 0.5))
}

test "a jerk at one end is shared by the whole chain at once" {
  var beads = row(100)
  beads[99].velocity = point(200, 0)
  take_steps(edit beads, 1)
  expect beads.all(bead => bead.velocity.x.is_near(2.0, 0.1))
}

test "nothing is felt across a loose link" {
  var beads = row(4)
  beads[3].velocity = point(100, 0)
  fly(edit beads, loose_link: 1)
  finish(edit beads)
  expect beads[1].velocity.x == 0.0 and beads[2].velocity.x.is_near(50.0, 0.1)
}

test "a chain that's thrown about keeps its links, and gains no energy" (throws: [(i8, i8); 24]) {
  var beads = row(24)
  for k, (x, y) in throws { beads[k].velocity = point(F64(x), F64(y)) }
  before = beads.sum(energy)
  take_steps(edit beads, 100)
  expect beads.sum(energy) <= before
  for k in 1..24 {
    expect (beads[k].at - beads[k - 1].at).length().is_near(1.0, 0.02)
  }
}

fn energy(bead: Bead) -> F64 { bead.velocity.length_squared() / 2.0 + bead.at.y * gravity }

test "a bead that hits a surface stops sinking, and friction slows its slide" {
  var bead = Bead { at: point(0.1, -0.05), was: point(0, 0), velocity: point(0, 0) }
  bead.press(Contact { normal: point(0, 1), depth: 0.05, friction: 0.4 })
  expect (bead.at - point(0.08, 0)).length() < 1e-9
}
