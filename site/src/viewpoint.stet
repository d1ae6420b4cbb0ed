// The view that's shown: the world's own, drawn back as far as an outline needs. It's kept apart
// from the world, whose camera says where the pointer is, so that comparing can't move the chain.
import ./camera { Camera }
import ./dot
import ./pour { Outline }
import ./units { Point }
import ./world { Order, World }

// This is short of any view that the world has, and those all show the jar at its highest.
const idle_reach: Point = camera.least_reach - camera.margin

// `pointer_in_shown_view` is the point of the window where the viewer's pointer really is.
pub type Viewpoint { reach: Point = idle_reach, pointer_in_shown_view: Point? = none }

pub fn Viewpoint.new() -> Viewpoint { Viewpoint {} }

// It waits while the pointer is at work, or it would lead what's held about the room.
pub fn Viewpoint.frame(edit self, outline: read Outline?, world: World, seconds: F64) {
  claim if world.is_pointer_at_work() { identical(self, old self) }

  if world.is_pointer_at_work() { return }
  var needed = idle_reach
  if outline is some(shown) {
    for bead in shown.strand { needed = needed.max(dot.place(bead).abs() + camera.margin) }
  }

  @reach = @reach.mix(needed, min(seconds * 1.6, 1.0))
}

// `own` is the world's camera, here and below.
pub fn Viewpoint.shown(self, own: Camera) -> Camera {
  Camera { ..own, reach: own.reach.max(@reach) }
}

// The point of the world's own view that has the place in the room that the viewer sees at this
// one.
fn Viewpoint.to_own(self, at: Point, own: Camera) -> Point {
  shown = @shown(own)
  if shown == own { at } else { own.from_room(shown.to_room(at)) }
}

// The order that has the world's pointer at the place in the room where the viewer sees it.
pub fn Viewpoint.translate(edit self, take order: Order, own: Camera) -> Order {
  if order is :press(at) | :move(at) { @pointer_in_shown_view = at }
  if order is :leave { @pointer_in_shown_view = none }
  match order {
    :press(at) => :press(@to_own(at, own))
    :move(at) => :move(@to_own(at, own))
    else => order
  }
}

// Where the world's pointer belongs. The two views move apart, so that changes even while the
// viewer's is still.
pub fn Viewpoint.pointer_in_own_view(self, own: Camera) -> Point? {
  @pointer_in_shown_view.map(at => @to_own(at, own))
}
