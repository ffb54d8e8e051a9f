// Puts the picture together, from the ground up.
import browser
import gpu
import graphics { Frame }
import shading { black }
import ../camera { Camera }
import ../market/market { Market }
import ./booths
import ./coins { Shine }
import ./ground
import ./people
import ./shapes { Shape, Sketch }
import ./trees
import ./weave

// What's kept on the GPU from one frame to the next.
pub type Scene { booths: gpu.Buffer<Shape>, trees: gpu.Buffer<Shape> }

pub fn Scene.new() -> Scene {
  var sketch = Sketch()
  booths.sketch_booths(edit sketch)
  people.sketch_keepers(edit sketch)
  var canopy = Sketch()
  trees.sketch_trees(edit canopy)
  Scene { booths: gpu.Buffer.of(sketch.shapes), trees: gpu.Buffer.of(canopy.shapes) }
}

pub fn Scene.draw(self, canvas: HTMLCanvasElement, market: Market, camera: Camera, seconds: F32) {
  var figures = Sketch()
  people.sketch_people(edit figures, market)
  money = market.money
  stitches = gpu.Buffer.of(market.cloth.stitches)
  frame = Frame.new(canvas)
  visible = camera.visible()
  blur = visible.size.y / F32(frame.height)
  frame.render_to_screen(black, (edit pass) => {
    pass.camera = visible
    pass.fill(
      pixel => weave.color_at(
        pixel.position_2d(),
        ground.color_at(pixel.position_2d(), seconds, blur),
        stitches.items(),
        seconds,
        blur,
      )
    )
    shapes.draw(edit pass, @booths, blur)
    shapes.draw(edit pass, gpu.Buffer.of(figures.shapes), blur)
    shapes.draw(edit pass, @trees, blur)
    shine = Shine { now: u32.wrap(money.now), seconds, blur }
    coins.draw(edit pass, gpu.Buffer.of(money.specks), gpu.Buffer.of(money.poses), shine)
  })
}
