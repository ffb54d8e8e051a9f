import test_tabs { BrowserTab, TestColor, css, open_blank_tab, open_tab, wait }

with test_tabs

// In a window of this size, each of the market's units is three pixels.
fn open_market() -> BrowserTab {
  tab = open_blank_tab()
  tab.add_gpu()
  tab.resize(1158, 762)
  tab.set_frame_rate(4)
  tab.visit("/")
  wait(500ms)
  tab
}

// The color at a place in the market, while the whole of it is in view.
fn color_of(tab: BrowserTab, x: F64, y: F64) -> TestColor {
  tab.color_at(css("canvas"), 27.0 + x * 3.0, 84.0 + y * 3.0)
}

test "a browser with no GPU is told what's missing" {
  tab = open_tab("/")
  expect tab.is_visible("This page needs WebGPU.")
}

test "the first screen has earth, a river, stalls and coins" {
  set_time_limit(3m)
  tab = open_market()
  earth = color_of(tab, 184.0, -8.0)
  expect earth.r > earth.g > earth.b
  river = color_of(tab, 3.0, 215.0)
  expect river.b > river.r
  green_awning = color_of(tab, 148.7, 140.0)
  expect green_awning.g > green_awning.r

  // The millet seller's mat has square bands of brass, with a bare line between each two.
  (band, bare_line) = (color_of(tab, 62.5, 41.5), color_of(tab, 62.5, 43.5))
  expect band.r > 140 and band.r > band.b
  expect bare_line.r < 90
}
