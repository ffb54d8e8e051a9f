// Runs the show on a canvas. The market is too large to keep in a var, so the task that plays it
// owns it. Views send it commands, and read the few values that it publishes after each frame.
import browser
import gpu
import graphics
import router
import shading { Vec2, vec2 }
import ../book { Book, Line, edition_of }
import ../camera { Camera }
import ../draw/scene { Scene }
import ../portrait { Portrait }
import ../show { Command, Pace, Show }
import ../story { Bulletin }
import ../tale { Tale }
import ./measure

// A hidden tab gets no frames, and the market waits for it. This is in milliseconds.
const longest_frame = 250

pub var has_gpu: Bool? = none
pub var camera = Camera(window_size())
pub var pace = Pace.stroll
pub var bulletin = Bulletin {}
pub var book = Book {}
pub var portrait: Portrait? = none
pub var tale: Tale? = none
pub var chosen_pot: Line? = none

var screen: HTMLCanvasElement? = none
var is_gpu_new = false
var commands: List<Command> = []

pub fn attach(canvas: HTMLCanvasElement) { @screen = canvas }

pub fn send(command: Command) { @commands.push(command) }

fn window_size() -> Vec2 {
  (width, height) = Window.size()
  vec2(F32(width), F32(height))
}

// Each visit has its own luck, unless the address has something like `?seed=7`.
fn choose_seed() -> Int { router.query("seed")?.to_int() else Random.below(1_000_000) }

// A browser may take its GPU away, as after a long sleep. Only the scene is lost with it.
task find_gpu {
  loop {
    @has_gpu = await gpu.start()
    if @has_gpu == true {
      @is_gpu_new = true
      await gpu.lost()
      @has_gpu = none
    }

    await sleep(2s)
  }
}

task play {
  run while @screen is some(canvas)

  var show = Show(choose_seed(), window_size())
  var scene: Scene? = none
  @book = Book.of(show.market)
  var last_frame = (await Window.next_frame()).to_int_clamped()
  loop {
    now = (await Window.next_frame()).to_int_clamped()
    elapsed = (now - last_frame).clamp(0, longest_frame)
    last_frame = now
    if @has_gpu != true { continue }
    if replace(edit @is_gpu_new, false) { scene = Scene(show.market) }

    for command in replace(edit @commands, []) { show.obey(command) }
    show.advance(elapsed, window_size())
    publish(show)

    // The words are laid out before the view is settled, so that a card can't grow over a coin even
    // for a frame. The page is only measured while there's something to keep in sight.
    await next_draw()
    if show.is_tracking { show.keep_in_sight(measure.overlay(@portrait?.member)) }
    @camera = show.camera
    if edit scene is some(picture) {
      graphics.resize_to_display(canvas)
      picture.catch_up(show)
      picture.draw(canvas, show)
    }
  }
}

fn publish(show: Show) {
  @pace = show.pace
  @bulletin = Bulletin.of(show.market)
  if @book.edition != edition_of(show.market) { @book = Book.of(show.market) }
  @chosen_pot = if show.focus is :pot(week) { @book.lines[week - 1] } else { none }
  @tale = if show.focus is :coin(coin) { Tale.of(coin, show.market.money) } else { none }
  @portrait = if show.focus is :woman(member) { Portrait.of(member, show.market) } else { none }
}
