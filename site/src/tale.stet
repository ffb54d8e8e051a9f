// What the page says about the coin that's being followed.
import ./market/crowd
import ./market/homing { Homing }
import ./market/money { Money }
import ./market/stalls { Stall }
import ./market/women { name_of }
import ./rules/ledger { Coin, Purse }
import ./rules/rota { member_count }
import ./rules/tontine { Dye, bowl, brass, pot }

const names_listed = 5

pub data Tale { dye: Dye, title: Text, origin: Text, progress: Text, hands: Text }

pub fn Tale.of(coin: Coin, money: Money) -> Tale {
  dye = money.tontine.dyes[coin]
  Tale {
    dye,
    title: "Coin {(coin + 1).with_commas()}",
    origin: if dye == brass {
      "Plain brass"
    } else {
      "From {name_of(dye)}'s pot in week {money.tontine.origins[coin]}"
    },
    progress: progress(coin, money),
    hands: hands(coin, money),
  }
}

fn progress(coin: Coin, money: Money) -> Text {
  keeper = Homing.of(coin, money).home.keeper
  if money.holder_of(coin) == pot { return "It's in the pot, and is about to take a new color." }
  if money.tontine.dyes[coin] == brass { return "It has no home yet, so it's making for the pot." }
  if homing.is_pledged(coin, money) {
    return "It's in {holder_name(money.holder_of(coin))}'s share, so it's going back to the pot."
  }

  if not homing.is_home(coin, money) { return "It's on its way home to {keeper}." }
  "It's home with {keeper}, after {money.trails[coin].hops.with_noun("hop", "hops")}."
}

// The last few who have held it, ending with whoever has it now.
fn hands(coin: Coin, money: Money) -> Text {
  holders = money.trails[coin].stops.map(stop => stop.holder) + [money.holder_of(coin)]
  latest = holders[max(holders.size - names_listed, 0)..].map(holder_name).join(" → ")
  if holders.size > names_listed { "… → {latest}" } else { latest }
}

fn holder_name(purse: Purse) -> Text {
  if purse == pot { return "the pot" }
  for member in 0..member_count {
    if purse == bowl(member) { return name_of(member) }
  }

  if Stall.all.first_where(stall => stall.purse() == purse) is some(stall) {
    return if stall.member() is none { stall.keeper } else { "{stall.keeper}'s stall" }
  }

  if crowd.is_porter(purse) { "a porter" } else { "a shopper" }
}
