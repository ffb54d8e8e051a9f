// Measures the page as it's now drawn: where the women's signs are, and what lies over the market.
import page { Rect }
import shading { vec2 }
import ../market/stalls { Stall }
import ../rules/rota { Member, member_count }
import ../sight { Area, Overlay }

// All that lies over the market, and could hide a stall or a coin.
const cover_selectors = [
  "header > hgroup", ".focus", ".tools", ".zoom > *", ".book-button", ".headline", ".turns",
]

pub fn overlay(picked: Member?) -> Overlay {
  sign = if picked is some(member) { sign_of(member) } else { none }
  Overlay {
    covers: cover_selectors.filter_map(selector => page.rect(selector)).map(area_of),
    sign_size: sign.map(rect => area_of(rect).size),
  }
}

// Whose sign is at this point of the window. Signs leave the pointer to the canvas, so that a drag
// or a pinch can begin on one.
pub fn sign_at(x: F64, y: F64) -> Member? {
  for member in 0..member_count {
    sign = sign_of(member) else continue
    if 0.0 <= x - sign.x <= sign.width and 0.0 <= y - sign.y <= sign.height { return member }
  }

  none
}

fn sign_of(member: Member) -> Rect? { page.rect("#sign-{Stall.of_member(member).name}") }

fn area_of(rect: Rect) -> Area {
  size = vec2(F32(rect.width), F32(rect.height))
  Area { center: vec2(F32(rect.x), F32(rect.y)) + size / 2, size }
}
