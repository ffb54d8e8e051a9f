// A coin could wander for a year before it came home by chance. So the one that's being followed
// has luck on its side, and is handed to people who are going its way.
import ../rules/ledger { Coin }
import ../rules/rota { Member, member_count }
import ../rules/tontine { bowl, pot, share }
import ./money { Money }
import ./plan
import ./stalls { Stall }

pub data Homing { coin: Coin, home: Stall }

// Home is the stall of the woman whose color it has. A brass coin has none yet, so it makes for the
// nearest member, who can take it to the pot.
pub fn Homing.of(coin: Coin, money: Money) -> Homing {
  if Member.of(money.tontine.dyes[coin]) is some(owner) {
    return Homing { coin, home: Stall.of_member(owner) }
  }

  place = money.poses[money.holder_of(coin)].at
  nearest = Stall.all[..member_count].min_by(stall => plan.gap(stall.block().mat_center(), place))
  Homing { coin, home: nearest else panic("the circle has members") }
}

pub fn Homing.remoteness(self, stall: Stall) -> Int {
  plan.gap(stall.block().center(), @home.block().center())
}

// Once the followed coin is home, she keeps it back. That can begin partway through a tick, so each
// payment has to ask afresh.
pub fn if_home(followed: Coin?, money: Money) -> Coin? {
  if followed is some(coin) and is_home(coin, money) { coin } else { none }
}

// If nobody has come by to carry the coin, the stall spends it next door.
pub fn Homing.pass_next_door(self, stall: Stall, edit money: Money) {
  claim stays_home(@coin, old money, money)

  if money.holder_of(@coin) != stall.purse() or not money.has_landed(@coin) { return }
  if is_home(@coin, money) { return }
  neighbor = stall.neighbors().min_by(other => @remoteness(other)) else return
  if @remoteness(neighbor) < @remoteness(stall) { money.hand_over(@coin, neighbor.purse()) }
}

// It's on her mat, or in the pot that she has just taken. A bowl with no more than a share in it is
// on its way to the pot.
pub fn is_home(coin: Coin, money: Money) -> Bool {
  owner = Member.of(money.tontine.dyes[coin]) else return false
  purses = money.tontine.ledger.purses
  purses[Stall.of_member(owner).purse()].has(coin)
    or (purses[bowl(owner)].size > share and purses[bowl(owner)].has(coin))
}

// If it was home, then it still is, with the same woman.
pub spec fn stays_home(coin: Coin, before: Money, after: Money) -> Bool {
  if is_home(coin, before) {
    is_home(coin, after) and after.tontine.dyes[coin] == before.tontine.dyes[coin]
  }
}

// A coin that's already in the pot, or in anyone's share, is past helping.
pub fn is_pledged(coin: Coin, money: Money) -> Bool {
  holder = money.holder_of(coin)
  holder == pot or (bowl(0) <= holder <= bowl(member_count - 1) and not is_home(coin, money))
}
