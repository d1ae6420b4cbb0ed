// All that happens in a frame, but for saving and drawing. It knows nothing of the browser, so
// tests run the very steps that the page does.
import ./attendant { Attendant }
import ./camera { Camera, Overlays }
import ./pour { Outline, Pour }
import ./viewpoint { Viewpoint }
import ./world { Order, World }

const slow_motion_rate = 0.18

// How long it is since the last frame, and what the viewer has done meanwhile. The pointer's
// `orders` are in points of the window, as the viewer sees it.
pub data Frame {
  real_seconds: F64,
  orders: List<Order> = [],
  is_slow: Bool = false,
  plays_itself: Bool = false,
}

pub fn Frame.world_seconds(self) -> F64 {
  @real_seconds * (if @is_slow { slow_motion_rate } else { 1.0 })
}

pub type Engine {
  pub readonly world: World = World.new(),
  attendant: Attendant = Attendant.new(),
  viewpoint: Viewpoint = Viewpoint.new(),
}

pub fn Engine.new() -> Engine { Engine {} }

// Plays one frame, and gives the pour that ended in it, if that was a whole one. `outline` is that
// of the card that's being compared.
pub fn Engine.play(edit self, frame: Frame, outline: read Outline?) -> Pour? {
  // The viewer goes first, so that the show holds back from this very frame.
  @obey_viewer(frame.orders)
  if frame.plays_itself {
    for order in @attendant.orders(@world, frame.world_seconds()) { @world.obey(order) }
  }

  @world.advance(frame.world_seconds())
  @viewpoint.frame(outline, @world, frame.real_seconds)
  @world.take_pour()
}

fn Engine.obey_viewer(edit self, orders: [Order]) {
  @world.place_pointer(@viewpoint.pointer_in_own_view(@world.camera))
  for sent in orders {
    order = @viewpoint.translate(sent, @world.camera)
    @world.obey(order)
    @attendant.notice(order, @world)
  }
}

// Fits the view to the window. The `overlays` stay as they were if they couldn't be measured.
pub fn Engine.fit(edit self, aspect: F64, overlays: Overlays? = none) {
  @world.camera.aspect = aspect
  if overlays is some(measured) { @world.camera.overlays = measured }
}

// The view that the viewer sees.
pub fn Engine.shown(self) -> Camera { @viewpoint.shown(@world.camera) }
