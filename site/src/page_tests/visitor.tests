// What a visitor does to the page. screen.tests has what she sees there.
import random
import test_tabs { BrowserTab, css, open_blank_tab, wait }
import ../market/calendar { in_week }
import ../market/speck { Time }
import ./screen { expect_all_to_fit }

// The page is given only four frames a second, since each takes a while to run.
pub const frame = 250ms

// The market's clock as `open_market` returns.
pub const opening_time = in_week(1, 20.5s)

// The first frame at 10× whose headline tells of week 2's purchase, which is Fatoumata's awning.
pub const after_second_purchase = in_week(2, 39s)

// In pixels, from the window's top left corner.
pub type Point = (F64, F64)

// The two smallest that README.md allows, the shortest that has its card beside the title, and some
// that are drawn from a little above the first two.
pub fn small_windows(seed: Int) -> List<(Int, Int)> {
  var luck = random.new(seed)
  var windows: List<(Int, Int)> = [(667, 300), (320, 568), (1248, 300)]
  for _ in 0..3 {
    windows.push((667 + luck.below(300), 300 + luck.below(150)))
    windows.push((320 + luck.below(150), 568 + luck.below(150)))
  }

  windows
}

// In the usual window, each of the market's units is three pixels. Drawing in software is slow, so
// nothing is drawn until a test asks to look.
pub fn open_market(
  address: Str,
  width: Int = 1158,
  height: Int = 762,
  has_touch_screen: Bool = false,
  is_drawn: Bool = false,
) -> BrowserTab {
  tab = open_blank_tab()
  tab.add_gpu()
  if has_touch_screen { tab.add_touch_screen() }
  tab.resize(width, height)
  tab.set_frame_rate(4)
  tab.visit(address)
  tab.set_gpu_drawing(false)
  if is_drawn { look_after(tab, frame * 2) } else { wait(frame * 2) }
  tab
}

// Waits, and draws just the last frame.
pub fn look_after(tab: BrowserTab, time: Duration) {
  wait(time - frame)
  tab.set_gpu_drawing(true)
  wait(frame)
  tab.set_gpu_drawing(false)
}

// The market only hears of a click at its next frame.
pub fn click_each(tab: BrowserTab, labels: [Str], waiting: Duration = frame) {
  for label in labels {
    tab.click(label)
    wait(waiting)
  }
}

// The point is measured from the target's top left corner.
pub fn click_at(tab: BrowserTab, target: Str, point: Point) {
  tab.point_at(target, point.0, point.1)
  tab.pointer_down()
  tab.pointer_up()
}

// Clicks in the market, and returns the heading of the card that's then up, if one is.
pub fn touch(tab: BrowserTab, point: Point) -> ignorable List<Text> {
  click_at(tab, css("canvas"), point)
  wait(frame)
  tab.texts(css(".focus h2"))
}

// Presses Tab until the target has the focus, and returns false if it never does.
pub fn tab_to(tab: BrowserTab, target: Str) -> Bool {
  for _ in 0..60 {
    if tab.is_focused(target) { return true }
    tab.press("tab")
  }

  false
}

// Presses each button by the keyboard alone, and checks that what it brings up fits the window.
pub fn enter_each(tab: BrowserTab, labels: [Str]) {
  for label in labels {
    expect tab_to(tab, label)
    tab.press("enter")
    wait(frame)
    expect_all_to_fit(tab)
  }
}

// The pace is already 10×. This waits while the market's clock runs on to that time, which has to
// be a whole number of frames away.
pub fn race_to(tab: BrowserTab, time: Time, from: Time = opening_time) {
  span = Duration.from_ms((time - from) / 10)
  expect span.ms() % frame.ms() == 0
  wait(span)
  expect tab.has_text(css("hgroup"), "Week {calendar.week_at(time)} ·")
}

// Runs the market at 10×, and pauses it at that time.
pub fn play_to(tab: BrowserTab, time: Time, from: Time = opening_time) {
  tab.click("10×")
  race_to(tab, time, from: from)
  click_each(tab, ["Pause"])
}
