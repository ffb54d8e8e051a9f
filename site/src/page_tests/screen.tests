// What a visitor sees on the page, and where it is.
import shading { Vec2 }
import test_tabs { BoundingBox, BrowserTab, css }
import ../market/stalls { Stall }
import ./visitor { Point }

pub fn card(tab: BrowserTab) -> List<Text> { tab.texts(css(".focus :is(h2, p)")) }

// The labels of the card's buttons that begin with these words.
pub fn offers(tab: BrowserTab, words: Str) -> List<Text> {
  tab.texts(css(".focus button")).filter(label => label.starts_with(words))
}

// The title of the book's open page.
pub fn leaf_title(tab: BrowserTab) -> List<Text> { tab.texts(css(".leaf h2")) }

pub fn names_in_first_order() -> List<Text> { Stall.all[..12].map(stall => "{stall.keeper}") }

pub fn window_of(tab: BrowserTab) -> BoundingBox { tab.bounding_box(css("canvas")) }

// The twelve women's, in the first order.
pub fn signs(tab: BrowserTab) -> List<BoundingBox> { tab.bounding_boxes(css(".signs span"))[..12] }

pub fn middle_of(box: BoundingBox) -> Point { (box.x + box.width / 2.0, box.y + box.height / 2.0) }

// How many pixels one of the market's units covers. Rokia's sign is 138 units from Assitan's.
pub fn unit_of(all_signs: [BoundingBox]) -> F64 {
  (middle_of(all_signs[9]).0 - middle_of(all_signs[7]).0) / 138.0
}

// A stall is 13 units by 27, and its sign hangs one unit from its top.
pub fn stall_and_sign(tab: BrowserTab, member: Int) -> List<BoundingBox> {
  all = signs(tab)
  ((x, y), unit) = (middle_of(all[member]), unit_of(all))
  stall = BoundingBox { x: x - 6.5 * unit, y: y - unit, width: 13.0 * unit, height: 27.0 * unit }
  [stall, all[member]]
}

// Where a place in the market is, while the whole of it is in view. That view is 386 units by 254,
// with (184, 99) in its middle.
pub fn pixel_of(place: Vec2, window: BoundingBox) -> Point {
  unit = min(window.width / 386.0, window.height / 254.0)
  (
    window.width / 2.0 + (F64(place.x) - 184.0) * unit,
    window.height / 2.0 + (F64(place.y) - 99.0) * unit,
  )
}

pub fn is_inside(inner: BoundingBox, outer: BoundingBox) -> Bool {
  0.0 <= inner.x - outer.x <= outer.width - inner.width
    and 0.0 <= inner.y - outer.y <= outer.height - inner.height
}

// This has its own list of covers, so that it would notice one that the page forgets to measure.
pub fn are_in_sight(tab: BrowserTab, boxes: [BoundingBox]) -> Bool {
  window = window_of(tab)
  covers = tab.bounding_boxes(css("hgroup, .focus, .headline, .pots li, button"))
  boxes.all(box => is_inside(box, window) and not covers.any(cover => cover.overlaps(box)))
}

pub fn shows_who_is_next(tab: BrowserTab) -> Bool {
  is_inside(tab.bounding_box(css(".turn-next")), tab.bounding_box(css(".turns")))
}

// Nothing in a card or the book spills out of it, or out of the window.
pub fn expect_all_to_fit(tab: BrowserTab) {
  expect not tab.overflows_horizontally(css("html, .focus, .focus *, .book, .leaf, .head, .coins"))
  window = window_of(tab)
  expect tab.bounding_boxes(css(".focus, .book, .book > header *, .book > footer *"))
    .all(box => is_inside(box, window))
}
