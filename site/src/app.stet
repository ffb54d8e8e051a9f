// The page.
import browser
import gpu
import graphics
import shading { vec2 }
import ./camera { Camera }
import ./draw/scene { Scene }
import ./market/market { Market }

var screen: HTMLCanvasElement? = none
var has_gpu: Bool? = none

// A browser may take its GPU away, as after a long sleep, and then have none for a while.
task find_gpu {
  loop {
    @has_gpu = await gpu.start()
    if @has_gpu == true {
      await gpu.lost()
      @has_gpu = none
    }

    await sleep(2s)
  }
}

task play {
  run while @has_gpu == true and @screen is some(canvas)

  scene = Scene()
  var market = Market(1), last_frame = await Window.next_frame()
  var camera = Camera()

  // The page opens with the women already on their way to the first meeting.
  market.advance(20_000)
  loop {
    now = await Window.next_frame()
    market.advance((now - last_frame).round().to_int_clamped(0, 250))
    last_frame = now
    graphics.resize_to_display(canvas)
    (width, height) = Window.size()
    camera.window = vec2(F32(width), F32(height))
    scene.draw(canvas, market, camera, F32(now / 1000.0))
  }
}

view Page() {
  <main>
    <canvas
      role="img"
      aria-label="A market in Bamako, seen from above."
      on.mount={@screen = element}
    ></canvas>
    if @has_gpu == false { <p>"This page needs WebGPU."</p> }
  </main>
}
