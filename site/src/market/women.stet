// The twelve members of the circle.
import ../rules/rota { Member }
import ../rules/tontine { Dye, brass }
import ./stalls { Stall }

// `deep_color` is what her coins leave in the ground.
pub table Woman | color: u32 | deep_color: u32 | color_name: Str | trade: Str {
  aminata       | 0xff3b3b   | 0x7a1620        | "red"           | "Tailor"
  fatoumata     | 0xffdd1f   | 0x8f6210        | "yellow"        | "Mango seller"
  kadiatou      | 0x4468ff   | 0x1c2a7a        | "indigo"        | "Cloth dyer"
  oumou         | 0x14e0c0   | 0x085c5a        | "turquoise"     | "Dried fish trader"
  mariam        | 0xff6fa8   | 0x862c50        | "pink"          | "Shea butter maker"
  djeneba       | 0xff8519   | 0x8a3710        | "orange"        | "Cook"
  awa           | 0x38bdff   | 0x124f7d        | "sky blue"      | "Phone repairer"
  rokia         | 0xa8f02b   | 0x3f661a        | "lime"          | "Market gardener"
  bintou        | 0x9752ff   | 0x44207d        | "violet"        | "Potter"
  assitan       | 0xf032dc   | 0x6e1466        | "magenta"       | "Ginger and hibiscus drinks maker"
  salimata      | 0x1cc24f   | 0x0c4f2c        | "green"         | "Spice trader"
  nana          | 0xeef0ff   | 0x5a5c8f        | "white"         | "Mud cloth painter"
}

pub fn Woman.of(member: Member) -> Woman { Woman.all[member] }

pub fn name_of(member: Member) -> Str { Stall.of_member(member).keeper }

pub fn color_of(dye: Dye) -> u32 {
  if dye == brass { 0xc9a163 } else { Woman.of(dye).color }
}
