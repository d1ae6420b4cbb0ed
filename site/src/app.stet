// The page: it draws the world on each frame.
import browser
import gpu
import graphics
import ./picture/scene
import ./threading { Threading }
import ./world { World }

var screen: HTMLCanvasElement? = none
var has_gpu: Bool? = none

// A browser may take its GPU away, as after a long sleep, and then have none for a while.
task find_gpu {
  loop {
    @has_gpu = await gpu.start()
    if @has_gpu == true {
      await gpu.lost()
      @has_gpu = none
    }

    await sleep(2s)
  }
}

task play {
  run while @has_gpu == true and @screen is some(canvas)

  var world = World.new()
  colors = Threading.carnival.colors()
  loop {
    _ = await Window.next_frame()
    graphics.resize_to_display(canvas)
    world.camera.aspect = F64(max(canvas.width, 1)) / F64(max(canvas.height, 1))
    scene.draw(world, colors, canvas)
  }
}

view Page() {
  <main>
    <canvas
      role="img"
      aria-label="A bead chain in a jar on a stand"
      on.mount={@screen = element}
    ></canvas>
    if @has_gpu == false { <p>"This page needs WebGPU."</p> }
  </main>
}
