// The market's stalls. The first twelve are kept by the members of the circle, in order.
import ../rules/ledger { Purse }
import ../rules/rota { Member, member_count }
import ./plan { Block }

// How a stall's goods look from above.
pub type Goods = fruit | fish | cloth | grain | bowls | timber | metal

pub table Stall  | keeper: Str            | column: Int | row: Int | goods: Goods | goods_color: u32 {
  tailoring      | "Aminata"              | 2           | 1        | :cloth       | 0xd9483b
  mangoes        | "Fatoumata"            | 6           | 1        | :fruit       | 0xffa51f
  dyed_cloth     | "Kadiatou"             | 1           | 4        | :cloth       | 0x3d55c9
  dried_fish     | "Oumou"                | 5           | 5        | :fish        | 0xc9a571
  shea_butter    | "Mariam"               | 2           | 3        | :bowls       | 0xf5e9c0
  rice_and_sauce | "Djénéba"              | 5           | 2        | :bowls       | 0xd9702b
  phones         | "Awa"                  | 6           | 4        | :metal       | 0x4a6b8a
  greens         | "Rokia"                | 1           | 0        | :fruit       | 0x7cc24a
  pottery        | "Bintou"               | 7           | 3        | :bowls       | 0x6b2e1a
  cold_drinks    | "Assitan"              | 4           | 0        | :bowls       | 0xb31d4f
  spices         | "Salimata"             | 3           | 4        | :grain       | 0xd6491f
  mud_cloth      | "Nana"                 | 0           | 2        | :cloth       | 0x94602b
  nursery        | "the nurseryman"       | 0           | 0        | :fruit       | 0x3f9142
  onions         | "the onion seller"     | 2           | 0        | :fruit       | 0xb85c7a
  smith          | "the blacksmith"       | 3           | 0        | :metal       | 0x77808a
  carpenter      | "the carpenter"        | 5           | 0        | :timber      | 0xd9a866
  tea            | "the tea seller"       | 6           | 0        | :bowls       | 0x3f9c8f
  bread          | "the baker"            | 7           | 0        | :timber      | 0xe8b863
  baskets        | "the basket maker"     | 0           | 1        | :bowls       | 0xb58c47
  millet         | "the millet seller"    | 1           | 1        | :grain       | 0xe0c477
  kola           | "the kola seller"      | 3           | 1        | :fruit       | 0xc4565a
  tomatoes       | "the tomato seller"    | 4           | 1        | :fruit       | 0xe8392b
  sugar          | "the sugar seller"     | 5           | 1        | :grain       | 0xf2ead9
  melons         | "the melon seller"     | 7           | 1        | :fruit       | 0x5aa34a
  weaver         | "the weaver"           | 1           | 2        | :cloth       | 0x2f8f83
  beads          | "the bead seller"      | 2           | 2        | :grain       | 0x39a7c9
  groundnuts     | "the groundnut seller" | 6           | 2        | :grain       | 0xc9925a
  mason          | "the mason"            | 7           | 2        | :metal       | 0xb5653d
  books          | "the bookseller"       | 0           | 3        | :metal       | 0xe3d6b8
  canvas         | "the canvas maker"     | 1           | 3        | :cloth       | 0xc9b27a
  calabashes     | "the calabash carver"  | 5           | 3        | :bowls       | 0xe8c170
  electrician    | "the electrician"      | 6           | 3        | :metal       | 0x3a62a8
  henna          | "the henna painter"    | 0           | 4        | :grain       | 0x7d8a3a
  salt           | "the salt seller"      | 2           | 4        | :metal       | 0xece8e0
  charcoal       | "the charcoal seller"  | 4           | 4        | :grain       | 0x38343a
  oranges        | "the orange seller"    | 5           | 4        | :fruit       | 0xff8a1c
  tinsmith       | "the tinsmith"         | 7           | 4        | :bowls       | 0xaab4bd
  indigo         | "the indigo seller"    | 0           | 5        | :fruit       | 0x35449c
  machines       | "the machine dealer"   | 1           | 5        | :metal       | 0x4d7a70
  sandals        | "the sandal maker"     | 2           | 5        | :fish        | 0x9c4f2b
  mechanic       | "the mechanic"         | 3           | 5        | :metal       | 0x8f9499
  nets           | "the net mender"       | 4           | 5        | :cloth       | 0x58a3b8
  boats          | "the boatbuilder"      | 6           | 5        | :timber      | 0x8a5a36
  rice           | "the rice seller"      | 7           | 5        | :grain       | 0xf0e6cf
}

pub fn Stall.of_member(member: Member) -> Stall { Stall.all[member] }

pub fn Stall.member(self) -> Member? { Member.of(Int(self)) }

pub fn Stall.block(self) -> Block { Block { column: @column, row: @row } }

// The stalls' purses come after the pot and the members' bowls.
pub fn Stall.purse(self) -> Purse { 1 + member_count + Int(self) }

pub fn Stall.in_block(block: Block) -> Stall? {
  Stall.all.first_where(stall => stall.block() == block)
}

// About how many coins it has when trade is settled. A member keeps more by her, toward her share.
pub fn Stall.usual_takings(self) -> Size {
  if @member() is none { 550 } else { 680 }
}

pub fn Stall.neighbors(self) -> List<Stall> {
  Stall.all.filter(other => (other.column - @column).abs() + (other.row - @row).abs() == 1)
}
