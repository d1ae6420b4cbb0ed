// The running world. The page sends it orders, and reads back what it has to say.
import browser
import gpu
import graphics
import ./attendant { Attendant }
import ./picture/scene
import ./pour { Outline }
import ./pours
import ./readout { Readout }
import ./threading { Threading }
import ./viewpoint { Viewpoint }
import ./world { Order, World }

const slow_motion_rate = 0.18

pub var has_gpu: Bool? = none
pub var latest = Readout.of(World.new())
pub var threading = Threading.carnival
pub var is_slow = false
pub var plays_itself = true

var screen: HTMLCanvasElement? = none
var orders: List<Order> = []

// The id of the pointer that's in charge, from when it presses until it lets go.
var pressing: Int? = none

pub fn show_on(canvas: HTMLCanvasElement) { @screen = canvas }

pub fn send(order: Order) { @orders.push(order) }

// The world has one pointer, but a screen can have many fingers on it. The others are ignored while
// one is pressing, except that they may take over from one that has caught nothing.
pub fn send_from(pointer: Int, order: Order) {
  may_take_over = order is :press(_) and not @latest.is_holding
  if @pressing is some(id) and id != pointer and not may_take_over { return }
  if order is :press(_) { @pressing = pointer }
  if order is :release { @pressing = none }
  send(order)
}

pub fn thread(choice: Threading) { @threading = choice }

pub fn toggle_slow_motion() { @is_slow = not @is_slow }

pub fn let_it_play_itself(is_on: Bool) { @plays_itself = is_on }

// A browser may take its GPU away, as after a long sleep, and then have none for a while.
task find_gpu {
  loop {
    @has_gpu = await gpu.start()
    if @has_gpu == true {
      await gpu.lost()
      @has_gpu = none
    }

    await sleep(2s)
  }
}

live colors = @threading.colors()

// The world is kept by this task alone, and carries on if the GPU is lost.
task play {
  var world = World.new(), attendant = Attendant.new(), viewpoint = Viewpoint.new()
  var last_frame = await Window.next_frame()
  loop {
    now = await Window.next_frame()
    world.place_pointer(viewpoint.own_pointer(world.camera))
    for sent in replace(edit @orders, []) {
      order = viewpoint.translate(sent, world.camera)
      world.obey(order)
      attendant.notice(order, world)
    }

    // A hidden tab gets no frames, so the gap is limited.
    real_seconds = (now - last_frame).clamp(0.0, 70.0) / 1000.0
    seconds = real_seconds * (if @is_slow { slow_motion_rate } else { 1.0 })
    last_frame = now
    if @plays_itself {
      for order in attendant.orders(world, seconds) { world.obey(order) }
    }

    world.advance(seconds)
    if world.take_pour() is some(pour) { pours.keep(pour, @threading) }
    @latest = Readout.of(world)
    outline: read Outline? = pours.compared?.pour.outline
    viewpoint.frame(outline, world, real_seconds)
    if @has_gpu == true and @screen is some(canvas) {
      graphics.resize_to_display(canvas)
      world.camera.aspect = F64(max(canvas.width, 1)) / F64(max(canvas.height, 1))
      scene.draw(world, viewpoint.shown(world.camera), outline, @colors, seconds, canvas)
    }
  }
}
