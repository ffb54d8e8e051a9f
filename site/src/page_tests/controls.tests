// Picking a woman or a coin, and moving the view, by the mouse and by the keyboard.
import test_tabs { BrowserTab, css, wait }
import ../market/calendar { in_week }
import ../market/stalls { Stall }
import ./screen { card, middle_of, names_in_first_order, stall_and_sign }
import ./visitor { Point, click_each, frame, open_market, race_to, tab_to, touch }

with test_tabs

fn right_click(tab: BrowserTab, point: Point) {
  tab.point_at(css("canvas"), point.0, point.1)
  tab.right_click(css("canvas"))
  wait(frame)
}

fn zoom_buttons_that_work(tab: BrowserTab) -> List<Text> {
  labels: List<Text> = ["Zoom in", "Zoom out", "Show all"]
  labels.filter(label => not tab.is_disabled(label))
}

test "touching the first letter of Fatoumata's sign picks her" {
  set_time_limit(12m)
  tab = open_market("/?seed=1")
  sign = tab.bounding_box(css(".signs span", text: "Fatoumata"))
  expect touch(tab, (sign.x + 7.0, sign.y + sign.height / 2.0)) == ["Fatoumata Mango seller"]
}

test "each woman's sign picks her from corner to corner, in a large window or a small one" {
  set_time_limit(12m)
  (width, height) = each((1158, 762), (600, 1000))
  tab = open_market("/?seed=1", width, height)
  tab.click("Pause")
  tab.press("0")
  wait(frame)
  for stall in Stall.all[..12] {
    for part in [0.1, 0.9] {
      sign = tab.bounding_box(css(".signs span", text: stall.keeper))
      headings = touch(tab, (sign.x + sign.width * part, sign.y + sign.height * part))
      expect headings is [heading] and heading.starts_with(stall.keeper)
      tab.press("escape")
    }
  }
}

test "a right click neither picks Salimata nor lets her go" {
  set_time_limit(12m)
  tab = open_market("/?seed=7", 1280, 800)
  click_each(tab, ["Pause"])
  stall = middle_of(stall_and_sign(tab, 10)[0])
  right_click(tab, stall)
  expect card(tab).is_empty()

  expect touch(tab, stall) == ["Salimata Spice trader"]
  for point in [stall, (640.0, 400.0), (20.0, 400.0)] {
    right_click(tab, point)
    expect card(tab).first() == "Salimata Spice trader"
  }
}

test "each zoom button works until the view has reached its limit" {
  set_time_limit(12m)
  tab = open_market("/?seed=7", 1280, 800)
  click_each(tab, ["Pause"])
  expect zoom_buttons_that_work(tab) == ["Zoom in"]

  click_each(tab, ["Zoom in"], waiting: 3s)
  expect zoom_buttons_that_work(tab) == ["Zoom in", "Zoom out", "Show all"]
  expect tab.count(css(".signs span")) == 44

  click_each(tab, ["Zoom in", "Zoom in"])
  expect zoom_buttons_that_work(tab) == ["Zoom in", "Zoom out", "Show all"]
  click_each(tab, ["Zoom in"])
  expect zoom_buttons_that_work(tab) == ["Zoom out", "Show all"]

  click_each(tab, ["Show all"], waiting: 3s)
  expect tab.texts(css(".signs span")) == names_in_first_order()
}

test "the keys zoom in, even after a button has been pressed" {
  set_time_limit(12m)
  tab = open_market("/?seed=1")
  tab.click("Pause")
  tab.press("+")
  tab.press("+")
  wait(500ms)
  expect tab.count(css(".signs span")) == 44
}

test "the keyboard can follow a brass coin, and the arrows choose which" {
  set_time_limit(12m)
  tab = open_market("/?seed=1")
  for _ in 0..12 { tab.press("+") }

  // From this close, twenty steps up and seven to the left lead to the kola seller's mat.
  for _ in 0..20 { tab.press("up") }
  for _ in 0..7 { tab.press("left") }
  expect tab.is_visible("a coin") and tab_to(tab, "a coin")
  tab.press("enter")
  wait(frame)
  expect tab.texts(css(".focus p"))
    == ["It has no home yet, so it's making for the pot.", "the kola seller"]
}

test "Tab stops at everything that has a tooltip" {
  set_time_limit(12m)
  tab = open_market("/?seed=1")
  tab.click("10×")
  race_to(tab, in_week(2, 36.5s))
  var tips = Set<Text>()
  for _ in 0..40 {
    tab.press("tab")
    focused = css("[data-tip]:focus")
    if tab.count(focused) == 1 and tab.attribute(focused, "data-tip") is some(tip) { tips.add(tip) }
  }

  expect tab.count(css(".pots li")) == 2
  expect tips.size == tab.count(css("[data-tip]:not(:disabled)"))
}
