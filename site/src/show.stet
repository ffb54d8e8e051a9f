// The market, together with how it's being watched.
import shading { Vec2 }
import ./camera { Camera }
import ./market/market { Market, is_untouched }
import ./market/plan
import ./market/stalls { Stall }
import ./market/swaps { Swap }
import ./rules/ledger { Coin }
import ./rules/rota { Member }
import ./sight { Area, Overlay }

// How close the camera goes to a followed coin, in pixels for each of the market's units.
const following_scale: F32 = 8

// A coin that keeps moving counts as reached after this many seconds, when the glide is all but
// over.
const longest_approach: F32 = 1.5

pub table Pace | label: Str | speed: Size {
  paused       | "Pause"    | 0
  stroll       | "1×"       | 1
  bustle       | "3×"       | 3
  race         | "10×"      | 10
}

// What the viewer can ask for. Points are in the window's pixels. A tap is a `touch` or a
// `touch_sign` as the pointer comes down, and then `finish_tap` as it lifts.
pub type Command =
  | set_pace(Pace)
  | drag(from: Vec2, to: Vec2)
  | pinch(from: Vec2, to: Vec2, growth: F32)
  | zoom_by(F32)
  | touch(Vec2)
  | touch_sign(Member)
  | finish_tap(is_repeat: Bool)
  | pick(Member)
  | choose_pot(week: Int)
  | let_go
  | ask_for_swap(Member)
  | take_back_swap(Swap)
  | follow_coin_of(Member)
  | follow_middle_coin

pub type Focus = nothing | woman(Member) | coin(Coin) | pot(week: Int)

// `haste` rises to 1 at the fastest pace, and `watched` is in real milliseconds. `dimming` rises to
// 1 while there's a focus, and `last_focus` outlasts it, so that its light can fade.
// `is_tracking` is whether the view is keeping a woman or a coin in sight.
pub type Show {
  pub readonly market: Market,
  pub readonly camera: Camera,
  pub readonly pace: Pace = :stroll,
  pub readonly haste: F32 = 0,
  pub readonly focus: Focus = :nothing,
  pub readonly last_focus: Focus = :nothing,
  pub readonly focus_seconds: F32 = 0,
  pub readonly dimming: F32 = 0,
  pub readonly is_tracking: Bool = false,
  touched: Focus = :nothing,
  last_tapped: Focus = :nothing,
  has_reached_coin: Bool = false,
  scale_before_following: F32 = 0,
  pub readonly watched: Int = 0,
}

// It opens with the women already on their way to the first meeting.
pub fn Show.new(seed: Int, window: Vec2) -> Show {
  var market = Market(seed)
  market.advance(20_000)
  Show { market, camera: Camera(window) }
}

pub fn Show.advance(edit self, milliseconds: Size, window: Vec2) {
  seconds = F32(milliseconds) / 1000
  @watched += milliseconds
  @market.advance(milliseconds * @pace.speed)
  @haste = fade(@haste, @pace == :race, seconds)
  @dimming = fade(@dimming, @focus != :nothing, seconds * 3)
  @focus_seconds += seconds
  @camera.resize(window)
  tracked = if @is_tracking and @focus is :coin(coin) { @market.money.place_of(coin) } else { none }
  @camera.glide(seconds, tracked)
}

// A picked woman or a followed coin is kept clear, even as its card grows, until the viewer takes
// over.
pub fn Show.keep_in_sight(edit self, overlay: Overlay) {
  if not @is_tracking { return }
  match @focus {
    :woman(member) => sight.head_for_stall(Stall.of_member(member).block(), overlay, edit @camera)
    :coin(coin) => @hold_coin(coin, overlay.covers)
    :nothing | :pot(_) => {}
  }
}

// The view glides to a coin, and from then on keeps its ring clear at every frame.
fn Show.hold_coin(edit self, coin: Coin, covers: [Area]) {
  place = @market.money.place_of(coin)
  spot = sight.head_for_coin(place, covers, edit @camera) else return
  if @focus_seconds >= longest_approach or sight.has_clear_way(place, spot, covers, @camera) {
    @has_reached_coin = true
  }

  if @has_reached_coin { sight.catch_up_with(place, spot, covers, edit @camera) }
}

fn fade(level: F32, is_on: Bool, by: F32) -> F32 {
  (level + (if is_on { by } else { -by })).clamp(0, 1)
}

pub fn Show.obey(edit self, command: Command) {
  match command {
    :set_pace(pace) => @pace = pace
    :drag(from, to) => {
      @camera.drag(from, to, 1)
      @is_tracking = false
    }
    :pinch(from, to, growth) => {
      @camera.drag(from, to, growth)
      @yield_to_zoom()
    }
    :zoom_by(factor) => {
      @camera.zoom_by(factor)
      @yield_to_zoom()
    }
    :touch(pixel) => @touched = @found_at(@camera.to_market(pixel))
    :touch_sign(member) => @touched = :woman(member)
    :finish_tap(is_repeat) => @finish_tap(is_repeat)
    :pick(member) => @pick(member)
    :choose_pot(week) => @choose_pot(week)
    :let_go => @focus_on(:nothing)
    :ask_for_swap(asker) => @market.ask_for_swap(asker)
    :take_back_swap(swap) => @market.take_back_swap(swap)
    :follow_coin_of(member) => if @market.farthest_coin(member) is some(coin) {
      @focus_on(:coin(coin))
    }
    :follow_middle_coin => if @nearest_coin(@camera.center, plan.size.length()) is some(coin) {
      @focus_on(:coin(coin))
    }
  }
}

// A zoom takes the view off a woman. It stays on a coin, which only a drag leaves behind.
fn Show.yield_to_zoom(edit self) {
  if @focus is :woman(_) { @is_tracking = false }
}

fn Show.found_at(self, place: Vec2) -> Focus {
  if @woman_at(place) is some(member) { return :woman(member) }
  reach = max(0.8, 8 / @camera.scale())
  if @nearest_coin(place, reach) is some(coin) { :coin(coin) } else { :nothing }
}

// This is page/presses.stet's rule, for the women and coins that the page can't tell apart. A tap
// acts on what was touched, even if that has moved since, and the second half of a double tap only
// counts if it touched the same thing as the first.
fn Show.finish_tap(edit self, is_repeat: Bool) {
  if is_repeat and @touched != @last_tapped { return }
  @last_tapped = @touched
  if @touched is :woman(member) { @pick(member) } else { @focus_on(@touched) }
}

// The woman whose color this focus lights up, which hides all other coins. One who has yet to have
// a pot has no color to light.
pub fn Focus.lit_color(self, market: Market) -> Member? {
  if self is :woman(member) and market.money.tontine.taken_out[member] > 0 { member } else { none }
}

// Only a coin that can be seen can be touched.
fn Show.nearest_coin(self, place: Vec2, reach: F32) -> Coin? {
  lit_color = @focus.lit_color(@market)
  var nearest: Coin? = none, least = reach
  for speck in @market.money.swarm.specks {
    if lit_color is some(member) and speck.dye != member { continue }
    if @focus is :pot(week) and speck.origin != week { continue }
    distance = (@market.money.place_of(speck.coin) - place).length()
    if distance < least { (nearest, least) = (Coin(speck.coin), distance) }
  }

  nearest
}

// A woman can be touched where she stands, or at her stall. From far away, a near miss counts.
fn Show.woman_at(self, place: Vec2) -> Member? {
  members = @market.money.tontine.rota.order
  nearest = try members.min_by(member => plan.gap(@market.place_of(member), place))
  if (@market.place_of(nearest) - place).length() < max(3, 18 / @camera.scale()) { return nearest }

  members.first_where(member => {
    offset = (place - Stall.of_member(member).block().stall_center()).abs()
    offset.x < plan.stall_width / 2 and offset.y < plan.mat_width / 2
  })
}

fn Show.pick(edit self, member: Member) {
  @focus_on(if @focus == :woman(member) { :nothing } else { :woman(member) })
}

// A pot can be chosen once it's taken. That lets go of a followed coin, and does nothing else to
// the market.
fn Show.choose_pot(edit self, week: Int) {
  claim if 1 <= week <= old @market.money.tontine.rota.takers.size {
    @focus == :pot(week) and @market.followed is none and is_untouched(old @market, @market)
  } else {
    identical(self, old self)
  }

  if 1 <= week <= @market.money.tontine.rota.takers.size { @focus_on(:pot(week)) }
}

fn Show.focus_on(edit self, focus: Focus) {
  @follow(if focus is :coin(coin) { coin } else { none })
  @camera.halt()
  (@focus, @is_tracking, @has_reached_coin) = (focus, focus is :woman(_) | :coin(_), false)
  if focus != :nothing { (@last_focus, @focus_seconds) = (focus, 0) }
}

// The camera closes in on a coin that's followed, and draws back again when it's let go.
fn Show.follow(edit self, coin: Coin?) {
  if coin is not none and @market.followed is none {
    @scale_before_following = @camera.scale()
    @camera.zoom_to_scale(max(@camera.scale(), following_scale))
  } else if coin is none and @market.followed is not none {
    @camera.zoom_to_scale(min(@camera.scale(), @scale_before_following))
  }

  @market.follow(coin)
}
