// The running world. The page sends it orders, and reads back what it has to say.
import browser
import gpu
import graphics
import page
import ./camera { Overlays }
import ./engine { Engine, Frame }
import ./picture/scene
import ./pour { Outline }
import ./pours
import ./readout { Readout }
import ./threading { Threading }
import ./units { Point, point }
import ./world { Order, World }

// A hidden tab gets no frames, so a frame counts for no longer than this. With fewer than about 14
// a second, the world slows down.
const longest_frame_ms = 70.0

// The floor's edge is at least this many pixels above the controls.
const floor_clearance = 6.0

pub var has_gpu: Bool? = none
pub var latest = Readout.of(World.new())
pub var threading = Threading.carnival
pub var is_slow = false
pub var plays_itself = true

var screen: HTMLCanvasElement? = none
var orders: List<Order> = []

// The id of the pointer that's in charge, from when it presses until it lets go.
var pressing: Int? = none

pub fn show_on(canvas: HTMLCanvasElement) { @screen = canvas }

pub fn send(order: Order) { @orders.push(order) }

// The world has one pointer, but a screen can have many fingers on it. The others are ignored while
// one is pressing, except that they may take over from one that has caught nothing.
pub fn send_from(pointer: Int, order: Order) {
  may_take_over = order is :press(_) and not @latest.is_holding
  if @pressing is some(id) and id != pointer and not may_take_over { return }
  if order is :press(_) { @pressing = pointer }
  if order is :release { @pressing = none }
  send(order)
}

pub fn thread(choice: Threading) { @threading = choice }

pub fn toggle_slow_motion() { @is_slow = not @is_slow }

pub fn let_it_play_itself(is_on: Bool) { @plays_itself = is_on }

// A browser may take its GPU away, as after a long sleep, and then have none for a while.
task find_gpu {
  loop {
    @has_gpu = await gpu.start()
    if @has_gpu == true {
      await gpu.lost()
      @has_gpu = none
    }

    await sleep(2s)
  }
}

live colors = @threading.colors()

fn bottom_right(box: page.Rect) -> Point { point(box.x + box.width, box.y + box.height) }

// These are measured, since how the words and the controls wrap depends on the font.
fn measure_overlays() -> Overlays? {
  window_size = bottom_right(try page.rect("main > canvas")).max(point(1, 1))
  counts = try page.rect(".counts")
  Overlays {
    controls_top: ((try page.rect(".controls")).y - floor_clearance) / window_size.y,
    hint: bottom_right(try page.rect(".hint")) / window_size,
    counts: bottom_right(counts) / window_size,
    // The figures come and go, so this allows for two lines of them.
    figures: (bottom_right(counts) + point(0, counts.height * 1.2)) / window_size,
  }
}

// The world is kept by this task alone, and carries on if the GPU is lost.
task play {
  var engine = Engine.new(), last_ms = await Window.next_frame()
  loop {
    now_ms = await Window.next_frame()
    frame = Frame {
      real_seconds: (now_ms - last_ms).clamp(0.0, longest_frame_ms) / 1000.0,
      orders: replace(edit @orders, []),
      is_slow: @is_slow,
      plays_itself: @plays_itself,
    }

    last_ms = now_ms
    if engine.play(frame, pours.compared_card?.pour.outline) is some(pour) {
      pours.keep(pour, @threading)
    }

    @latest = Readout.of(engine.world)
    if @has_gpu == true and @screen is some(canvas) { draw(edit engine, frame, canvas) }
  }
}

fn draw(edit engine: Engine, frame: Frame, canvas: HTMLCanvasElement) {
  graphics.resize_to_display(canvas)
  aspect = F64(max(canvas.width, 1)) / F64(max(canvas.height, 1))
  engine.fit(aspect, overlays: measure_overlays())
  outline: read Outline? = pours.compared_card?.pour.outline
  scene.draw(engine.world, engine.shown(), outline, @colors, frame.world_seconds(), canvas)
}
