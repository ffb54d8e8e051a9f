// Puts the picture together, from the ground up.
import browser
import gpu
import graphics { Frame, RenderPass }
import shading { black }
import ../market/cloth { Stitch }
import ../market/market { Market }
import ../market/speck { Speck, Time }
import ../show { Show }
import ./assets
import ./boats
import ./booths
import ./coins { Shine }
import ./dial { Dial }
import ./ground
import ./light
import ./marks
import ./people
import ./shapes { Shape, Sketch }
import ./sky { Sky }
import ./spotlight { Spotlight }
import ./trees
import ./weave

// What's kept on the GPU from one frame to the next.
pub type Scene {
  booths: gpu.Buffer<Shape>,
  trees: gpu.Buffer<Shape>,
  specks: gpu.Buffer<Speck>,
  specks_edition: Int,
  stitches: gpu.Buffer<Stitch>,
  stitches_sent_at: Time,
}

pub fn Scene.new(market: Market) -> Scene {
  var stalls = Sketch(), canopy = Sketch()
  booths.sketch_booths(edit stalls)
  people.sketch_keepers(edit stalls)
  trees.sketch_trees(edit canopy)
  Scene {
    booths: gpu.Buffer.of(stalls.shapes),
    trees: gpu.Buffer.of(canopy.shapes),
    specks: gpu.Buffer.of(market.money.swarm.specks),
    specks_edition: market.money.swarm.edition,
    stitches: gpu.Buffer.of(market.cloth.stitches),
    stitches_sent_at: market.now(),
  }
}

// Sending everything to the GPU would take half of each frame. So it's only sent the coins that
// have begun a hop, and gets the cloth ten times a second.
pub fn Scene.catch_up(edit self, show: Show) {
  market = show.market
  coins.update(edit @specks, market.money.swarm.changed_since(@specks_edition))
  @specks_edition = market.money.swarm.edition
  if market.now() - @stitches_sent_at > 100 * show.pace.speed {
    @stitches = gpu.Buffer.of(market.cloth.stitches)
    @stitches_sent_at = market.now()
  }
}

pub fn Scene.draw(self, canvas: HTMLCanvasElement, show: Show) {
  market = show.market
  (camera, dial) = (show.camera, Dial.at(show.watched))
  var frame = Frame.new(canvas)
  (visible, sky) =
    (camera.visible(), Sky.at(market.now(), dial).steadied(max(show.haste, show.dimming)))
  shine = Shine {
    now: u32.wrap(market.now()),
    dial,
    blur: visible.size.y / F32(frame.height),
    spotlight: Spotlight.of(show),
  }

  lighting = light.render_light(edit frame, visible, sky)
  picture = frame.render_to_texture(frame.width, frame.height, black.opaque(), (edit pass) => {
    pass.camera = visible
    @draw_solids(edit pass, show, shine)
    pass.fill_with_alpha(:multiply, pixel => lighting.sample(pixel.uv))

    // The coins come after the lighting, since they shine by themselves.
    coins.draw(edit pass, @specks, gpu.Buffer.of(market.money.poses), shine)
    marks.draw(edit pass, marks.of(show), 2 / camera.scale(), shine.blur)
  })

  glow = light.render_glow(edit frame, picture)
  frame.render_to_screen(black, (edit pass) => {
    pass.camera = visible
    pass.fill(pixel => {
      color = picture.sample(pixel.uv) + glow.sample(pixel.uv) * (0.3 + sky.night * 0.35)
      light.develop(sky.veil(color.rgb(), pixel.position_2d()))
    })
  })
}

fn Scene.draw_solids(self, edit pass: RenderPass, show: Show, shine: Shine) {
  pass.fill(pixel => {
    place = pixel.position_2d()
    bare = ground.color_at(place, shine.dial, shine.blur)
    dyed = weave.color_at(place, bare, @stitches.items(), shine.dial, shine.blur)
    shine.spotlight.on_ground(dyed, place, weave.reached_at(place, @stitches.items()))
  })

  var figures = Sketch()
  assets.sketch_assets(edit figures, show.market.circle.unveiled)
  boats.sketch_boats(edit figures, show.watched)
  people.sketch_people(edit figures, show.market)
  shapes.draw(edit pass, @booths, shine.blur, shine.spotlight)
  shapes.draw(edit pass, gpu.Buffer.of(figures.shapes), shine.blur, shine.spotlight)
  shapes.draw(edit pass, @trees, shine.blur, shine.spotlight)
}
