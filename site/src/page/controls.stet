// The canvas with its gestures, and the controls for pace and zoom.
import browser
import icons { Icon }
import shading { vec2 }
import extra/gestures { Motion }
import extra/zoomable/buttons
import ../show { Pace }
import ./presses
import ./stage

// A motion may come from a pointer, the wheel or a key. Any that leaves the scale alone is a drag.
pub fn move_view(motion: Motion) {
  to = vec2(F32(motion.x), F32(motion.y))
  (from, growth) = (to - vec2(F32(motion.dx), F32(motion.dy)), F32(motion.scale))
  stage.send(if growth == 1 { :drag(from, to) } else { :pinch(from, to, growth) })
}

pub view MarketCanvas() {
  var pointers = gestures.Pointers.new()

  <canvas
    role="img"
    aria-label="A market in Bamako from above, where coins of twelve colors pass from stall to stall."
    on.mount={stage.attach(element)}
    on.pointerdown={
      if event.button != 0 { return }
      @pointers.press(event)
      presses.touch_market(event)
    }
    on.pointermove={if @pointers.move(event) is some(motion) { move_view(motion) }}
    on.pointerup={if @pointers.lift(event) { presses.finish_tap() }}
    on.pointercancel={@pointers.cancel(event)}
    on.wheel.prevent={move_view(gestures.wheel(event, always_zooms: true))}
  ></canvas>
}

pub view PaceButtons() {
  <div class="segmented" role="group" aria-label="Pace">
    for pace in Pace.all {
      <button
        aria-label={pace.label}
        aria-pressed={stage.pace == pace}
        on.click={stage.send(:set_pace(pace))}
      >
        if pace == :paused { <Icon name={icons.pause}/> } else { {pace.label} }
      </button>
    }
  </div>
}

pub view ZoomButtons() {
  <div class="zoom">
    <buttons.Buttons
      can_zoom_in={stage.camera.can_zoom_in()}
      can_zoom_out={stage.camera.can_zoom_out()}
      on.zoom={stage.send(:zoom_by(F32(value)))}
    />
  </div>
}
