// The page: it passes the viewer's orders to the world, moves that on, and draws it on each frame.
import browser
import gpu
import graphics
import ./picture/scene
import ./threading { Threading }
import ./units { Point, point }
import ./world { Order, World }

var screen: HTMLCanvasElement? = none
var has_gpu: Bool? = none
var orders: List<Order> = []

// A browser may take its GPU away, as after a long sleep, and then have none for a while.
task find_gpu {
  loop {
    @has_gpu = await gpu.start()
    if @has_gpu == true {
      await gpu.lost()
      @has_gpu = none
    }

    await sleep(2s)
  }
}

// The world is kept by this task alone, and carries on if the GPU is lost.
task play {
  var world = World.new(), last_frame = await Window.next_frame()
  colors = Threading.carnival.colors()
  loop {
    now = await Window.next_frame()
    for order in replace(edit @orders, []) { world.obey(order) }

    // A hidden tab gets no frames, so the gap is limited.
    world.advance((now - last_frame).clamp(0.0, 70.0) / 1000.0)
    last_frame = now
    if @has_gpu == true and @screen is some(canvas) {
      graphics.resize_to_display(canvas)
      world.camera.aspect = F64(max(canvas.width, 1)) / F64(max(canvas.height, 1))
      scene.draw(world, colors, canvas)
    }
  }
}

fn in_window(event: PointerEvent) -> Point {
  point(event.x / max(event.width, 1.0), event.y / max(event.height, 1.0))
}

view Page() {
  <main>
    <canvas
      role="img"
      aria-label="A bead chain in a jar on a stand. Pull its end over the rim, and it climbs into an arch."
      on.mount={@screen = element}
      on.pointerdown={@orders.push(:press(in_window(event)))}
      on.pointermove={@orders.push(:move(in_window(event)))}
      on.pointerup={@orders.push(:release)}
      on.pointercancel={@orders.push(:release)}
      on.pointerleave={@orders.push(:leave)}
    ></canvas>
    <nav>
      <button on.click={@orders.push(:tug)}>"Tug"</button>
      <button on.click={@orders.push(:lay)}>"Lay it in"</button>
    </nav>
    if @has_gpu == false { <p>"This page needs WebGPU."</p> }
  </main>
}
