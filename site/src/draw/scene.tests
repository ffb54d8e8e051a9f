import shading { Rgb, Vec2, vec2 }
import ../helpers { tap, window }
import ../rules/rota { Member }
import ../show { Command, Pace }

// One frame, in the order in which page/stage.stet plays it.
fn play_frame(edit show: Show, edit scene: Scene, milliseconds: Size) {
  show.advance(milliseconds, window)
  scene.catch_up(show)
}

// The GPU has a speck for each of the 30,000 coins, with the holder, color and pot that the tontine
// gives.
fn shows_the_tontine(scene: Scene, market: Market) -> Bool {
  (specks, tontine) = (scene.specks.read(), market.money.tontine)
  for purse, coins in tontine.ledger.purses {
    for coin in coins {
      speck = specks[coin]
      if speck.coin != coin
          or speck.holder != purse
          or speck.dye != tontine.dyes[coin]
          or speck.origin != tontine.origins[coin] {
        return false
      }
    }
  }

  specks.size == 30_000 and specks == market.money.swarm.specks
}

test "the GPU has every coin as the market does, after each frame of a week at each pace" {
  set_time_limit(3m)
  (pace, frame) = each((Pace.stroll, 250), (Pace.bustle, 100), (Pace.race, 17))
  var show = Show(7, window)
  var scene = Scene(show.market)
  show.obey(:set_pace(pace))
  while show.market.now() < 64_000 {
    play_frame(edit show, edit scene, frame)
    expect shows_the_tontine(scene, show.market)
  }
}

type FrameLength = Int where 0 <= it <= 250

type Event =
  | set_pace(Pace)
  | touch(x: u8, y: u8)
  | follow_a_red_coin
  | ask_for_swap(Member)
  | let_go
  | lose_gpu

type Session = List<(Event, FrameLength)> where it.size <= 10

// Each event is followed by a few frames of the given length.
fn keeps_up_through(events: [(Event, FrameLength)], start: Size) -> Bool {
  var show = Show(1, window)
  show.advance(start, window)
  var scene = Scene(show.market)
  for (event, frame) in events {
    match event {
      :set_pace(pace) => show.obey(:set_pace(pace))
      :touch(x, y) => tap(edit show, window * vec2(F32(x), F32(y)) / 255)
      :follow_a_red_coin => show.obey(:follow_coin_of(0))
      :ask_for_swap(member) => show.obey(:ask_for_swap(member))
      :let_go => show.obey(:let_go)
      :lose_gpu => scene = Scene(show.market)
    }

    for _ in 0..3 {
      play_frame(edit show, edit scene, frame)
      if not shows_the_tontine(scene, show.market) { return false }
    }
  }

  true
}

// Coins only set off on a tick, and the pot is filled, awarded and spent 99 ms after these starts.
test "a pause or a lost GPU loses no coin, just before a tick, on it or just after it" {
  set_time_limit(3m)
  (start, frame) = (each(6901, 11_901, 16_901), each(32, 33, 34))
  events: List<(Event, FrameLength)> = [
    (:set_pace(:stroll), frame),
    (:set_pace(:paused), 250),
    (each(Event.lose_gpu, Event.follow_a_red_coin), 0),
    (:set_pace(:stroll), 1),
    (:set_pace(:race), 250),
    (:lose_gpu, 250),
  ]
  expect keeps_up_through(events, start)
}

test "the GPU keeps up, whatever the viewer does" (events: Session, seconds: u8) {
  set_time_limit(5m)
  expect keeps_up_through(events, Size(seconds % 20) * 1000)
}

test "the GPU's cloth is at most a tenth of a second old, and is up to date in a pause" {
  var show = Show(1, window)
  show.advance(30_000, window)
  var scene = Scene(show.market)
  play_frame(edit show, edit scene, 101)
  expect scene.stitches.read() == show.market.cloth.stitches

  play_frame(edit show, edit scene, 99)
  show.obey(:set_pace(:paused))
  play_frame(edit show, edit scene, 16)
  expect scene.stitches.read() == show.market.cloth.stitches
}

// All that moves by the viewer's clock, and so goes on in a pause.
type Scenery = boats | river | fringe | shade | dust | rain | glints | marks

fn sampled(color_at: fn(Vec2) -> Rgb) -> List<F32> {
  List.filled_by(2000, k => color_at(vec2(F32(k / 40), F32(k % 40)) * 4.37).r)
}

// Some numbers that say how it looks.
fn Scenery.look(self, show: Show) -> List<F32> {
  dial = Dial.at(show.watched)
  sky = Sky.at(15_000, dial)
  match self {
    :boats => {
      var sketch = Sketch()
      boats.sketch_boats(edit sketch, show.watched)

      // A boat starts again as far upstream as it had gone downstream.
      sketch.shapes.map(shape => (shape.at.x - 184).abs())
    }
    :river => sampled(place => ground.color_at(place + vec2(0, 220), dial, 0.3))
    :fringe => {
      cloth = show.market.cloth.stitches.map(stitch => Stitch { ..stitch, dye: 0, depth: 20 })
      sampled(place => weave.color_at(place * vec2(-0.06, 1), black, cloth, dial, 0.3))
    }
    :shade => sampled(place => sky.light_at(place))
    :dust => sampled(place => Sky { ..sky, dust: 1 }.veil(black, place))
    :rain => sampled(place => Sky { ..sky, rain: 1 }.veil(black, place))
    :glints => show.market.money.swarm.specks.map(speck => coins.twinkle(speck, dial))
    :marks => marks.of(show).map(mark => mark.from.y + mark.radius * 100)
  }
}

fn Scenery.change_in(self, milliseconds: Size, edit show: Show) -> F32 {
  before = @look(show)
  show.advance(milliseconds, window)
  var change: F32 = 0
  for k, number in @look(show) { change += (number - before[k]).abs() }
  change
}

test "nothing jumps or freezes, however long the page has been open" (hours: u8) {
  set_time_limit(3m)
  var show = Show(1, window)
  for command in [Command.set_pace(:paused), :ask_for_swap(6), :follow_middle_coin] {
    show.obey(command)
  }

  var jerky = List<Scenery>()
  for scenery in Scenery.all {
    var later = copy show
    later.advance((Size(hours) + 1) * 3_600_000 - 1, window)
    on_the_hour = scenery.change_in(2, edit later)
    if not (0 < on_the_hour < scenery.change_in(10, edit later)) { jerky.push(scenery) }
  }

  expect jerky == []
}
