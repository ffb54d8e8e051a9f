import test_tabs {
  BoundingBox, BrowserTab, TestColor, becomes_true, css, open_blank_tab, open_tab, wait,
}

with test_tabs

// For tests that don't look at the picture.
fn open_undrawn(address: Str, width: Int = 1158, height: Int = 762) -> BrowserTab {
  tab = open_blank_tab()
  tab.add_gpu()
  tab.resize(width, height)
  tab.set_frame_rate(4)
  tab.visit(address)
  tab.set_gpu_drawing(false)
  wait(500ms)
  tab
}

// Returns the heading of the card that the touch brings up, if it does.
fn touch(tab: BrowserTab, x: F64, y: F64) -> List<Text> {
  tab.point_at(css("canvas"), x, y)
  tab.pointer_down()
  tab.pointer_up()
  wait(250ms)
  tab.texts(css(".focus h2"))
}

test "a browser with no GPU is told what's missing" {
  tab = open_tab("/")
  expect tab.is_visible("This page needs WebGPU.")
}

test "a dialog explains the circle" {
  tab = open_tab("/")
  tab.click("About this market")
  expect tab.has_text(css("dialog"), "each puts 250 coins in a calabash")
  tab.click("Back to the market")
  expect tab.count(css("dialog")) == 0
}

fn tab_to(tab: BrowserTab, target: Str) -> Bool {
  for _ in 0..60 {
    if tab.is_focused(target) { return true }
    tab.press("tab")
  }

  false
}

test "a seed gives the same luck, whatever else is in the address" {
  set_time_limit(12m)
  var coins = List<List<Text>>()
  for address in [
    "/?seed=7", "/?seed=7&from=mail", "/?from=mail&seed=7", "/?seed=7#top", "/?seed=8",
  ] {
    tab = open_undrawn(address)
    tab.click("10×")
    wait(1s)
    coins.push(touch(tab, 579.0, 381.0))
    tab.close()
  }

  // Each is the coin in the middle of the first pot.
  expect coins.map(coin => coin == coins[0]) == [true, true, true, true, false]
}

fn is_inside(inner: BoundingBox, outer: BoundingBox) -> Bool {
  0.0 <= inner.x - outer.x <= outer.width - inner.width
    and 0.0 <= inner.y - outer.y <= outer.height - inner.height
}

fn is_about_at_its_title(tab: BrowserTab) -> Bool {
  about = tab.bounding_box(css(".about"))
  first_line = BoundingBox { ..tab.bounding_boxes(css(".about p"))[0], height: 20.0 }
  is_inside(about, tab.bounding_box(css("canvas")))
    and [tab.bounding_box(css(".about h2")), first_line].all(box => is_inside(box, about))
}

test "About this market opens at its title every time, and the keyboard scrolls and closes it" {
  set_time_limit(12m)
  (width, height) = each((780, 390), (667, 300))
  tab = open_tab("/")
  tab.resize(width, height)
  for key in ["escape", "enter"] {
    tab.press_in("About this market", "enter")
    expect is_about_at_its_title(tab)
    tab.press("end")
    expect becomes_true(
      2s,
      () => is_inside(tab.bounding_box("Back to the market"), tab.bounding_box(css(".about"))),
    )

    expect not is_about_at_its_title(tab)
    if key == "enter" { expect tab_to(tab, "Back to the market") }
    tab.press(key)
    expect tab.count(css("dialog")) == 0
  }
}
