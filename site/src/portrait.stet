// What the page says about a woman who has been touched.
import ./market/ambitions
import ./market/market { Market }
import ./market/stalls { Stall }
import ./market/swaps { Offers }
import ./market/women { Woman }
import ./rules/rota { Member, member_count }
import ./rules/tontine { bowl }

pub data Portrait {
  member: Member,
  turn: Text,
  plan: Text,
  reach: Text?,
  has_coins: Bool,
  offers: Offers,
}

pub fn Portrait.of(member: Member, market: Market) -> Portrait {
  Portrait {
    member,
    turn: turn(member, market),
    plan: plan(member, market),
    reach: reach(member, market),
    has_coins: market.money.tontine.dyes.has(member),
    offers: market.swaps.offers_to(member, market.money),
  }
}

fn turn(member: Member, market: Market) -> Text {
  tontine = market.money.tontine
  wait = tontine.rota.pots_before(member)
  when = if wait == 0 {
    "The next pot is hers."
  } else {
    "Her turn comes after {wait.with_noun("more pot", "more pots")}."
  }

  "She has put in {tontine.paid_in[member].with_commas()} and taken {tontine.taken_out[member].with_commas()}. {when}"
}

// A step is behind her once she has paid for it, which is before it stands in her yard.
fn plan(member: Member, market: Market) -> Text {
  steps = ambitions.steps(Woman.of(member))
  step = steps.get(market.circle.pots_spent_by(member)) else return ambitions.got_there
  lead = if market.money.tontine.taken_out[member] == 0 { "When her pot comes" } else { "Next" }
  "{lead}, she {step.deed}."
}

fn reach(member: Member, market: Market) -> Text? {
  money = market.money
  if money.tontine.taken_out[member] == 0 { return none }

  var with_friends = 0
  for friend in 0..member_count {
    if friend == member { continue }
    with_friends += money.mix_of(Stall.of_member(friend).purse())[member]
      + money.mix_of(bowl(friend))[member]
  }

  coins = money.tontine.dyes.count(dye => dye == member)
  stalls = Stall.all.count(stall => money.mix_of(stall.purse())[member] > 0)
  "Her color is on {coins.with_commas()} coins, at {stalls} of the {Stall.all.size} stalls. Her friends hold {with_friends.with_commas()}."
}
