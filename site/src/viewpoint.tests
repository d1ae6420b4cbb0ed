import random
import ./engine { Engine, Frame }
import ./helpers/checks { next_frame }
import ./helpers/worlds { in_window }
import ./jar { Jar, Setting }
import ./units { point }

// A strand from the highest jar, which is flung higher than the world's own view ever goes.
fn flung(top: Point, tilt: F64 = 0.2) -> Outline {
  strand = [point(top.x, 0.48), top, point(-40, 105)].map(dot.of)
  Outline { jar: Setting { height: jar.highest, tilt }, strand }
}

fn settle(edit viewpoint: Viewpoint, outline: read Outline?) {
  world = World.new()
  for _ in 0..180 { viewpoint.frame(outline, world, 1.0 / 60.0) }
}

fn settled_on(outline: Outline) -> Viewpoint {
  var viewpoint = Viewpoint.new()
  settle(edit viewpoint, outline)
  viewpoint
}

test "in any window, all of an outline is in sight within three seconds, and the view comes back" {
  own = Camera { aspect: each(0.45, 1.0, 2.2) }
  outline = flung(each(point(0, 110), point(129, 150), point(-129, 260)), tilt: each(0.0, 0.44))
  var viewpoint = settled_on(outline)
  shown = viewpoint.shown(own)
  (top_left, bottom_right) = (shown.to_room(point(0, 0)), shown.to_room(point(1, 1)))
  rim = [-20.5, 20.5].map(x => Jar.new(outline.jar).pose().to_room(point(x, 26)))
  for at in outline.strand.map(dot.place) + rim {
    expect top_left.x < at.x < bottom_right.x and bottom_right.y < at.y < top_left.y
  }

  settle(edit viewpoint, none)
  expect viewpoint.shown(own) == own
}

test "in a view that has drawn back, a drag takes what's seen under it to where it's seen to go" {
  var world = World.new()
  world.camera.aspect = each(0.5, 1.6)
  var viewpoint = settled_on(flung(point(129, 220)))
  shown = viewpoint.shown(world.camera)
  for order in [
    Order.press(in_window(shown, point(80, 56))),
    :move(in_window(shown, point(120, 200))),
  ] {
    world.obey(viewpoint.translate(order, world.camera))
  }

  expect (world.pegs[1].goal - point(120, 200)).length() < 1e-6
}

test "a press on the outline catches nothing" {
  var world = World.new()
  var viewpoint = settled_on(flung(point(10, 180)))
  at = in_window(viewpoint.shown(world.camera), each(point(10, 180), point(-40, 115)))
  world.obey(viewpoint.translate(:press(at), world.camera))
  next_frame(edit world)
  expect not world.has_something_to_grab() and world.chain.ledger.in_jar == 3000
}

// What a page has running, and the outline that it's comparing with.
data Page { engine: Engine = Engine.new(), outline: Outline? = none }

fn Page.play(edit self, take orders: List<Order> = []) {
  _ = @engine.play(Frame { real_seconds: 1.0 / 60.0, orders }, @outline)
}

fn any_outline(edit dice: random.Rng) -> Outline? {
  if dice.below(3) == 0 { return none }
  flung(point(dice.float() * 129.0, 110.0 + dice.float() * 120.0))
}

// Any window, with a comparison or none, whose view may not have settled.
fn any_page(edit dice: random.Rng) -> Page {
  var page = Page { outline: any_outline(edit dice) }
  page.engine.fit(0.45 + dice.float() * 1.8)
  for _ in 0..dice.below(180) { page.play() }
  page
}

test "however the views move, the hand is at the place that's shown under the pointer" {
  var dice = random.new(each(0..24)), page = any_page(edit dice)
  page.play([
    :press(
      in_window(page.engine.shown(), page.engine.world.chain.source(page.engine.world.jar.pose()))
    ),
  ])
  var pointer = in_window(page.engine.shown(), point(-35, 125))
  page.play([:move(pointer)])
  for _ in 0..360 {
    var orders = List<Order>()
    match dice.below(120) {
      0 => page.outline = any_outline(edit dice)
      1 => orders.push(:set_height(60.0 + dice.float() * 40.0))
      2 => {
        pointer.y -= 0.002
        orders.push(:move(pointer))
      }
      else => {}
    }

    under_pointer = page.engine.shown().to_room(pointer)
    page.play(orders)
    expect page.engine.world.is_holding()
      and (page.engine.world.hand.at - under_pointer).length() < 1e-6
  }
}

test "a comparison that starts or ends neither moves what's held nor slides it from the pointer" {
  var dice = random.new(each(0..8)), page = any_page(edit dice)
  held = each(
    page.engine.world.chain.source(page.engine.world.jar.pose()),
    point(80, 56),
    point(-40, 78),
  )
  pointer = in_window(page.engine.shown(), held)
  page.play([:press(pointer)])
  var twin = copy page
  for _ in 0..6 {
    page.outline = any_outline(edit dice)
    for _ in 0..30 {
      page.play()
      twin.play()
    }

    expect page.engine.world.is_holding() and page.engine.world == twin.engine.world
    expect (page.engine.shown().to_room(pointer) - held).length() < 1e-6
  }
}
