// The page: the market fills the window, and its words and controls lie round the edges.
import extra/gestures
import widgets/dialog
import widgets/tooltips
import ./market/swaps { SwapRecord }
import ./page/about { About }
import ./page/board { Pots, Signs, Turns }
import ./page/cards { FocusCard }
import ./page/controls { MarketCanvas, PaceButtons, ZoomButtons }
import ./page/notebook { Notebook }
import ./page/presses
import ./page/stage
import ./rules/rota { Rota }
import ./rules/tontine { Tontine }
import ./show { Show }

// The tontine is only opened as the show begins, and turns are only swapped when a woman asks or a
// swap is taken back.
claim never uses Tontine.new except [Show.new]
claim never uses Rota.swap except [SwapRecord.ask, SwapRecord.take_back]

// The page's dialogs go through the view that watches their presses.
claim never uses dialog.Dialog except [presses.Dialog]

fn hear_key(event: KeyEvent) {
  // The book's keys are its own, even if nothing in it has the focus.
  if notebook.is_open { return }
  if event.key == "Escape" { stage.send(:let_go) }

  // No button has a use for the camera's keys, so they work wherever the focus is.
  key = KeyEvent { ..event, target_is_self: true }
  window = stage.camera.window
  if gestures.key(key, F64(window.x), F64(window.y)) is some(motion) { controls.move_view(motion) }
}

view Page() {
  <presses.Main class="dark" on.keydown={hear_key(event)}>
    <MarketCanvas/>
    if stage.has_gpu == true { <Signs/> }
    <header>
      <hgroup><h1>"Her Week for the Pot"</h1><p>{stage.bulletin.dateline}</p></hgroup>
      <FocusCard/>
      <div class="tools"><div class="row"><PaceButtons/><About/></div><Pots/></div>
    </header>
    <footer>
      <Notebook/>
      <ZoomButtons/>
      <div class="news"><p class="headline" role="status">{stage.bulletin.headline}</p></div>
      <Turns/>
    </footer>
    <tooltips.Tooltips/>
    if stage.has_gpu == false { <p class="no-gpu alert">"This page needs WebGPU."</p> }
  </presses.Main>
}
