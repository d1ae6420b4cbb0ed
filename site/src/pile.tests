const tray = Shape { half_width: 25.0, layer: 0.4, fold: 6.0, brim: 999.0 }

fn pile_of(count: Int, x: F64) -> Pile {
  var pile = Pile.new(tray)
  for _ in 0..count { pile.lay(x) }
  pile
}

test "however it's fed, a pile is one unbroken chain between its walls" (feeds: List<(i8, u8)>) {
  var pile = Pile.new(tray)
  for (x, count) in feeds {
    for _ in 0..count { pile.lay(F64(x) / 4.0) }
  }

  places = pile.places()
  expect (places.last() else pile.mouth()) == pile.mouth()
  expect places.all(place => place.x.abs() <= 25.0 and place.y > 0.0)
  for level in 1..places.size {
    expect (places[level] - places[level - 1]).length() < 1.001
    expect (pile.spots[level] - pile.spots[level - 1]).length().is_near(1.0, 0.001)
  }
}

test "a pile is highest under the strand that feeds it, and spreads out in place of towering" {
  pile = pile_of(1500, -15.0)
  expect pile.surface(-15.0) > pile.surface(15.0) + 5.0
  expect pile.surface(-15.0) - pile.surface(5.0) < 16.0 and pile.surface(-15.0) < 22.0
}

test "lifting beads leaves the pile as it was before they were laid" {
  var pile = pile_of(900, 3.0)
  before = pile_of(300, 3.0)
  for _ in 0..600 { pile.lift() }
  expect pile.spots == before.spots
  for x in -25..=25 {
    expect pile.surface(F64(x)).is_near(before.surface(F64(x)), 1e-9)
  }
}
