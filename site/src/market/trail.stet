// Where a coin has been since it was last in the pot.
import shading { Vec2 }
import ../rules/ledger { Purse }

const longest_memory = 24

// Someone who held the coin, and where it was when it left them.
pub data Stop { holder: Purse, at: Vec2 }

// `hops` counts them all, but only the latest stops are remembered.
pub type Trail { pub readonly stops: List<Stop> = [], pub readonly hops: Int = 0 }
  claim @stops.size == min(@hops, longest_memory)

pub fn Trail.new() -> Trail { Trail {} }

pub fn Trail.add(edit self, stop: Stop) {
  if @stops.size == longest_memory { @stops.remove_range(0, 1) }
  @stops.push(stop)
  @hops += 1
}
