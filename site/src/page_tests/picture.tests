// What the GPU draws. Some of these run a twin of the page's market, to learn where to look.
import shading { Vec2, vec2 }
import test_tabs { BrowserTab, TestColor, css, wait }
import ../market/calendar { in_week }
import ../market/cloth { Stitch, stitch_at }
import ../market/market { Market }
import ../market/plan
import ../market/speck { Speck }
import ../market/stalls { Stall }
import ../rules/tontine { Dye, brass }
import ./screen { are_in_sight, card, pixel_of, signs, window_of }
import ./visitor { click_each, frame, look_after, open_market, play_to, race_to, touch }

with test_tabs

// The color at a place in the market, while the whole of it is in view.
fn color_of(tab: BrowserTab, place: Vec2) -> TestColor {
  (x, y) = pixel_of(place, window_of(tab))
  tab.color_at(css("canvas"), x, y)
}

// Any one coin may be glinting, away or under another, so this is the middle color of several.
fn usual_color(tab: BrowserTab, places: [Vec2], by: fn(TestColor) -> Int) -> TestColor {
  places.map(place => color_of(tab, place)).sorted_by(by)[places.size / 2]
}

// The usual color of three neighboring cells.
fn coins_at(tab: BrowserTab, x: F32, y: F32) -> TestColor {
  usual_color(tab, [vec2(x, y), vec2(x + 1, y), vec2(x, y - 1)], color => color.g)
}

fn is_red(color: TestColor) -> Bool { color.r > 140 and color.r * 2 > max(color.g, color.b) * 3 }

fn resting_on(stalls: [Stall], twin: Market) -> List<Speck> {
  twin.money.swarm.specks.filter(
    speck => stalls.any(stall => stall.purse() == speck.holder)
      and twin.money.has_landed(speck.coin)
  )
}

// The usual color of the last three coins of one dye to have come to rest on a mat.
fn latest_arrivals(tab: BrowserTab, twin: Market, stall: Stall, dye: Dye) -> TestColor {
  latest = resting_on([stall], twin)
    .filter(speck => speck.dye == dye)
    .sorted_by(speck => -Int(i32.wrap(speck.leaves_at)))
  usual_color(tab, latest[..3].map(speck => twin.money.place_of(speck.coin)), color => color.g)
}

// Where one pot's coins have come to rest on the mats outside the circle.
fn places_of_pot(week: Int, twin: Market) -> List<Vec2> {
  resting_on(Stall.all[12..], twin)
    .filter(speck => speck.origin == week)
    .map(speck => twin.money.place_of(speck.coin))
}

fn red_of_pot(tab: BrowserTab, week: Int, twin: Market) -> Int {
  places = places_of_pot(week, twin)
  usual_color(tab, List.filled_by(15, k => places[k * places.size / 15]), color => color.r).r
}

test "the first screen has earth, a river, stalls and coins" {
  set_time_limit(12m)
  tab = open_market("/?seed=1", is_drawn: true)
  expect tab.is_visible("Week 1 · Round 1 · Cool season")
  expect tab.texts(css(".turn-next b")) == ["Aminata"]
  expect tab.count(css(".signs span")) == 12 and tab.count(css(".pots li")) == 0

  earth = color_of(tab, vec2(184, -8))
  expect earth.r > earth.g > earth.b
  river = color_of(tab, vec2(3, 215))
  expect river.b > river.r
  green_awning = color_of(tab, vec2(148.7, 140))
  expect green_awning.g > green_awning.r

  // The millet seller's mat has square bands of brass, with a bare line between each two.
  (band, bare_line) = (color_of(tab, vec2(61.5, 41.5)), color_of(tab, vec2(62.5, 43.5)))
  expect band.r > 140 and band.r > band.b
  expect bare_line.r < 90

  // With this seed, the next coin in that band has been spent, and has left a gap.
  expect color_of(tab, vec2(62.5, 41.5)).r < 90
}

test "a porter's barrow stands where he's bargaining" {
  set_time_limit(12m)
  var twin = Market(1)
  twin.advance(in_week(1, 20s))
  porter = twin.crowd.first_where(
    walker => walker.purse % 5 == 0 and walker.walk.distance_covered(in_week(1, 20.75s)) == 0
  ) else panic("no porter is standing still")
  pose = twin.money.poses[porter.purse]

  // The barrow's front edge is painted blue, and it stands on red earth.
  color = color_of(open_market("/?seed=1", is_drawn: true), pose.at + pose.facing * 2.05)
  expect color.b > color.r
}

test "the women meet under the trees, and the pot turns red and lands at the machine dealer's" {
  set_time_limit(12m)
  tab = open_market("/?seed=1", is_drawn: true)
  tree = color_of(tab, vec2(216, 82))
  expect tree.g > tree.r
  expect coins_at(tab, 184, 99).r < 90
  expect coins_at(tab, 62.5, 181.5).g > 110

  look_after(tab, 11s)  // Week 1's pot is full.
  expect coins_at(tab, 184, 99).g > 110
  kadiatou = color_of(tab, vec2(168.8, 114.2))
  expect kadiatou.b > 120 and kadiatou.b > kadiatou.r

  look_after(tab, 2s)
  expect tab.texts(css(".headline")) == ["Aminata takes the pot, and all 3,000 coins turn red."]
  expect tab.texts(css(".turn-served b")) == ["Aminata"]
  expect tab.attribute(css(".pots button"), "aria-label") == "Week 1's pot was all brass"
  expect is_red(coins_at(tab, 184, 99))

  look_after(tab, 11s)  // She has spent it, and week 2 has just begun.
  expect coins_at(tab, 184, 99).r < 90
  expect is_red(coins_at(tab, 72.5, 171.5))
}

test "Aminata's sewing machine stands in her yard the morning after her pot" {
  set_time_limit(12m)
  tab = open_market("/?seed=1", is_drawn: true)
  expect color_of(tab, vec2(126.5, 54.4)).g < 90
  look_after(tab, 34s)  // It's the morning of week 2.
  expect color_of(tab, vec2(126.5, 54.4)).g > 105
}

test "by the eighth week the ground is dyed, the pots are mixed, and the rains have come" {
  set_time_limit(12m)
  tab = open_market("/?seed=1", is_drawn: true)
  dry_earth = color_of(tab, vec2(184, 70))
  rainy_day = in_week(8, 12.5s)
  play_to(tab, rainy_day)
  look_after(tab, 2s)
  expect tab.is_visible("Week 8 · Round 1 · The rains")
  expect tab.attribute(css(".pots li:last-child button"), "aria-label")
    == "Week 7's pot held 6 colors"
  expect color_of(tab, vec2(184, 70)).r * 10 < dry_earth.r * 9

  // The ground between the two heaps of stock is turquoise wherever Oumou's coins have led.
  var twin = Market(1)
  twin.advance(rainy_day)
  dyed = Stall.all[12..]
      .map(stall => stall.block().yard(1).mix(stall.block().yard(2), 0.5) + vec2(0, 2.8))
      .first_where(
        place => twin.cloth.stitches[stitch_at(place)] is Stitch { dye: 3, depth: 15..=20, .. }
      )
    else panic("no stall is turquoise")
  ground = color_of(tab, dyed)
  expect ground.g > ground.r + 15 and ground.b > ground.r + 15
}

test "touching Aminata lights up her coins, and darkens the others" {
  set_time_limit(12m)
  tab = open_market("/?seed=1")
  wait(22s)  // She has spent week 1's pot.
  opening = signs(tab)[0]
  expect touch(tab, (412.0, 210.0)) == ["Aminata Tailor"]
  look_after(tab, 2s - frame)
  expect tab.is_visible("She means to run a tailoring school under her own name.")
  expect tab.is_visible("She has put in 250 and taken 3,000. Her turn comes after 11 more pots.")
  expect tab.has_text(css(".focus"), "Her color is on 3,000 coins")

  // In this window her card would cover her sign, so the market has slid down.
  slide = F32(signs(tab)[0].y - opening.y) / 3
  expect is_red(coins_at(tab, 72.5, 171.5 + slide))
  expect coins_at(tab, 345.5, 174.5 + slide).g < 60

  tab.press("escape")
  look_after(tab, 1s)
  expect coins_at(tab, 345.5, 174.5 + slide).g > 110
}

test "a touched coin is ringed in the middle of the window, and its card says who has it" {
  set_time_limit(12m)
  tab = open_market("/?seed=1")
  tab.click("Pause")
  touch(tab, (490.0, 232.0))
  look_after(tab, 3s - frame)
  expect tab.texts(css(".focus p"))
    == ["It has no home yet, so it's making for the pot.", "the kola seller"]
  expect tab.count(css(".signs span")) == 44

  // The ring breathes, so it's somewhere from 14 to 18 pixels out. Brass has far less blue in it.
  expect [593.0, 594.0, 595.0, 596.0].any(x => tab.color_at(css("canvas"), x, 381.0).b > 235)
}

test "week 1's pot lights its coins and its four stalls, before and after a lost GPU" {
  set_time_limit(48m)
  tab = open_market("/?seed=7", 1280, 800)
  var twin = Market(7)
  twin.advance(in_week(15, 2s))
  play_to(tab, twin.now())
  tab.click("The book")
  tab.click("Page 1")
  click_each(tab, ["Light up week 1's pot"], waiting: 3s)
  expect tab.count(css(".book")) == 0
    and card(tab)[3..] == ["It still has 776 coins of its 3,000, and later pots have taken 2,224."]
  expect tab.texts(css(".signs span"))[12..]
    == ["the carpenter", "the weaver", "the machine dealer"]
  expect are_in_sight(tab, tab.bounding_boxes(css(".signs span")))

  for is_lost in [false, true] {
    if is_lost { tab.lose_gpu(missing_for: 1s) }
    look_after(tab, 4s)
    expect red_of_pot(tab, 1, twin) > 200 and red_of_pot(tab, 14, twin) < 90

    // The ground is bare in the middle of a yard.
    lit = Stall.all.filter(stall => [9.0, 11.0, 13.0].all(down => {
      color = color_of(tab, stall.block().stall_center() + vec2(0, F32(down)))
      max(color.r, max(color.g, color.b)) > 70
    }))

    expect lit == [:tailoring, :carpenter, :weaver, :machines]
  }

  coin = places_of_pot(1, twin).min_by(place => plan.gap(place, Stall.kola.block().mat_center()))
    else panic("none is at rest")
  expect touch(tab, pixel_of(coin, window_of(tab))) is [heading]
    and heading.ends_with("From Aminata's pot in week 1")
}

test "the wheel zooms in on the pot, and the picture comes back after the GPU is lost" {
  set_time_limit(12m)
  tab = open_market("/?seed=1", is_drawn: true)
  tab.click("Pause")
  expect tab.color_at(css("canvas"), 675.0, 330.0).g > 60
  for _ in 0..12 { tab.scroll_by(css("canvas"), 0.0, -400.0) }
  tab.lose_gpu(missing_for: 1s)
  look_after(tab, 4s)

  // The dark inside of the pot now covers where a tree was, and its rim is near the window's edge.
  expect tab.color_at(css("canvas"), 675.0, 330.0).g < 60
  expect tab.color_at(css("canvas"), 1020.0, 381.0).r > 120
}

test "a lost GPU gives back the coins as they now lie, and goes on following them" {
  set_time_limit(12m)
  tab = open_market("/?seed=1", is_drawn: true)
  tab.click("10×")
  race_to(tab, in_week(1, 30.5s))
  tab.click("Pause")
  tab.lose_gpu(missing_for: 1s)
  look_after(tab, 4s)
  expect coins_at(tab, 184, 99).g > 110

  click_each(tab, ["3×"], waiting: 5s)
  tab.click("Pause")
  look_after(tab, 500ms)
  var twin = Market(1)
  twin.advance(in_week(2, 1.5s))
  expect coins_at(tab, 184, 99).r < 90
  for stall in [Stall.machines, :carpenter, :weaver, :tailoring] {
    expect is_red(latest_arrivals(tab, twin, stall, 0))
  }

  for stall in [Stall.nursery, :bread, :indigo, :rice] {
    expect latest_arrivals(tab, twin, stall, brass).g > 110
  }
}
