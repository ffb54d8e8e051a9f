// The twelve members of the circle.
import ../rules/rota { Member }
import ./stalls { Stall }

pub table Woman | color: u32 | color_name: Str | trade: Str {
  aminata       | 0xff3b3b   | "red"           | "Tailor"
  fatoumata     | 0xffdd1f   | "yellow"        | "Mango seller"
  kadiatou      | 0x4468ff   | "indigo"        | "Cloth dyer"
  oumou         | 0x14e0c0   | "turquoise"     | "Dried fish trader"
  mariam        | 0xff6fa8   | "pink"          | "Shea butter maker"
  djeneba       | 0xff8519   | "orange"        | "Cook"
  awa           | 0x38bdff   | "sky blue"      | "Phone repairer"
  rokia         | 0xa8f02b   | "lime"          | "Market gardener"
  bintou        | 0x9752ff   | "violet"        | "Potter"
  assitan       | 0xf032dc   | "magenta"       | "Ginger and hibiscus drinks maker"
  salimata      | 0x1cc24f   | "green"         | "Spice trader"
  nana          | 0xeef0ff   | "white"         | "Mud cloth painter"
}

pub fn Woman.of(member: Member) -> Woman { Woman.all[member] }

pub fn name_of(member: Member) -> Str { Stall.of_member(member).keeper }
