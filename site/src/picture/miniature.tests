import ../helpers/samples { sample_pour }
import ../pour { Pour }
import ../threading { Threading }

test "a card's picture has each bead once, in its own color and place, whatever the pile's shape" {
  (stretch, threading) =
    (each(point(0.2, 1), point(2.6, 1), point(1, 4)), each(Threading.carnival, :ember))
  places = sample_pour(0).pile.map(kept => dot.place(kept) * stretch - point(128, 0))
  drawn =
    discs(Card { number: 1, pour: Pour { ..sample_pour(0), pile: places.map(dot.of) }, threading })
  expect drawn.map(disc => disc.color) == threading.colors()

  scale = drawn[0].radius / 0.48
  for number, disc in drawn {
    expect ((disc.at - drawn[0].at) / point(scale, -scale) - (places[number] - places[0])).length()
      < 0.02
    expect disc.radius < disc.at.x < 720.0 - disc.radius and disc.radius < disc.at.y < 276.0
  }

  expect scale > 2.0 and (drawn[0].at.y + places[0].y * scale).is_near(276.0, 0.1)
}
