// The view that's shown: the world's own, drawn back as far as an outline needs. It's kept apart
// from the world, whose camera says where the pointer is, so that comparing can't move the chain.
import ./camera { Camera }
import ./dot
import ./pour { Outline }
import ./units { Point }
import ./world { Order }

// This is short of any view that the world has, and those all show the jar at its highest.
const idle_reach: Point = camera.least_reach - camera.margin

pub type Viewpoint { reach: Point = idle_reach }

pub fn Viewpoint.new() -> Viewpoint { Viewpoint {} }

pub fn Viewpoint.frame(edit self, outline: read Outline?, seconds: F64) {
  var needed = idle_reach
  if outline is some(shown) {
    for bead in shown.strand { needed = needed.max(dot.place(bead).abs() + camera.margin) }
  }

  @reach = @reach.mix(needed, min(seconds * 1.6, 1.0))
}

// `own` is the world's camera, here and below.
pub fn Viewpoint.shown(self, own: Camera) -> Camera {
  Camera { ..own, reach: own.reach.max(@reach) }
}

// The order that has the world's pointer at the place in the room where the viewer sees it.
pub fn Viewpoint.translate(self, take order: Order, own: Camera) -> Order {
  shown = @shown(own)
  if shown == own { return order }
  match order {
    :press(at) => :press(own.from_room(shown.to_room(at)))
    :move(at) => :move(own.from_room(shown.to_room(at)))
    else => order
  }
}
