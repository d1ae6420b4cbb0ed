import ./helpers { next_frame }
import ./jar { Jar, Setting }
import ./units { point }
import ./world { World }

// A strand from the highest jar, which is flung higher than the world's own view ever goes.
fn flung(top: Point, tilt: F64 = 0.2) -> Outline {
  strand = [point(top.x, 0.48), top, point(-40, 105)].map(dot.of)
  Outline { jar: Setting { height: jar.highest, tilt }, strand }
}

fn settled_on(outline: Outline) -> Viewpoint {
  var viewpoint = Viewpoint.new()
  for _ in 0..180 { viewpoint.frame(outline, 1.0 / 60.0) }
  viewpoint
}

test "in any window, all of an outline is in sight within three seconds, and the view comes back" {
  own = Camera { aspect: each(0.45, 1.0, 2.2) }
  outline = flung(each(point(0, 110), point(129, 150), point(-129, 260)), tilt: each(0.0, 0.44))
  var viewpoint = settled_on(outline)
  shown = viewpoint.shown(own)
  (top_left, bottom_right) = (shown.to_room(point(0, 0)), shown.to_room(point(1, 1)))
  rim = [-20.5, 20.5].map(x => Jar.new(outline.jar).pose().to_room(point(x, 26)))
  for at in outline.strand.map(dot.place) + rim {
    expect top_left.x < at.x < bottom_right.x and bottom_right.y < at.y < top_left.y
  }

  for _ in 0..180 { viewpoint.frame(none, 1.0 / 60.0) }
  expect viewpoint.shown(own) == own
}

// The point of a camera's window that shows a place in the room.
fn seen_at(shown: Camera, at: Point) -> Point {
  corner = shown.to_room(point(0, 0))
  (at - corner) / (shown.to_room(point(1, 1)) - corner)
}

test "in a view that has drawn back, a drag takes what's seen under it to where it's seen to go" {
  var world = World.new()
  world.camera.aspect = each(0.5, 1.6)
  viewpoint = settled_on(flung(point(129, 220)))
  shown = viewpoint.shown(world.camera)
  for order in [
    Order.press(seen_at(shown, point(80, 56))),
    :move(seen_at(shown, point(120, 200))),
  ] {
    world.obey(viewpoint.translate(order, world.camera))
  }

  expect (world.pegs[1].goal - point(120, 200)).length() < 1e-6
}

test "a press on the outline catches nothing" {
  var world = World.new()
  viewpoint = settled_on(flung(point(10, 180)))
  at = seen_at(viewpoint.shown(world.camera), each(point(10, 180), point(-40, 115)))
  world.obey(viewpoint.translate(:press(at), world.camera))
  next_frame(edit world)
  expect not world.has_something_to_grab() and world.chain.ledger.in_jar == 3000
}
