// "About this market", which needs no GPU.
import test_tabs { BoundingBox, BrowserTab, becomes_true, css, open_tab }
import ./screen { is_inside, window_of }
import ./visitor { tab_to }

with test_tabs

fn is_about_at_its_title(tab: BrowserTab) -> Bool {
  about = tab.bounding_box(css(".about"))
  first_line = BoundingBox { ..tab.bounding_boxes(css(".about p"))[0], height: 20.0 }
  is_inside(about, window_of(tab))
    and [tab.bounding_box(css(".about h2")), first_line].all(box => is_inside(box, about))
}

test "a dialog explains the circle" {
  tab = open_tab("/")
  tab.click("About this market")
  expect tab.has_text(css("dialog"), "each puts 250 coins in a calabash")
  tab.click("Back to the market")
  expect tab.count(css("dialog")) == 0
}

test "About this market opens at its title every time, and the keyboard scrolls and closes it" {
  set_time_limit(12m)
  (width, height) = each((780, 390), (667, 300))
  tab = open_tab("/")
  tab.resize(width, height)
  for key in ["escape", "enter"] {
    tab.press_in("About this market", "enter")
    expect is_about_at_its_title(tab)
    tab.press("end")
    expect becomes_true(
      2s,
      () => is_inside(tab.bounding_box("Back to the market"), tab.bounding_box(css(".about"))),
    )

    expect not is_about_at_its_title(tab)
    if key == "enter" { expect tab_to(tab, "Back to the market") }
    tab.press(key)
    expect tab.count(css("dialog")) == 0
  }
}
