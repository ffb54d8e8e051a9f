// Puts what's happening in the market into words.
import ./market/calendar
import ./market/circle { Payment, Pot, Receipt }
import ./market/market { Market }
import ./market/swaps { SwapEntry }
import ./market/women { Woman, name_of }
import ./rules/rota { Member, Rota, member_count }
import ./rules/tontine { pot_size, share }

pub table Standing | label: Str {
  served           | "has had her pot"
  next             | "next pot"
  waiting          | "waiting"
}

pub data Turn { key member: Member, standing: Standing }

// All that the page always shows. `turns` are in this round's order, and `pots` are the latest few.
pub data Bulletin {
  dateline: Text = "",
  headline: Text = "",
  turns: List<Turn> = [],
  pots: List<Pot> = [],
}

pub fn Bulletin.of(market: Market) -> Bulletin {
  spec now = market.now()
  spec round = calendar.round_at(now)
  claim result.dateline
    == "Week {calendar.week_at(now)} · Round {round} · {calendar.season_at(now).title}"
  claim result.turns.map(turn => turn.member) == market.money.tontine.rota.order_in(round)
  claim every turn in result.turns {
    (turn.standing == :served) == (market.money.tontine.rota.takers.count_of(turn.member) >= round)
  }

  pots = market.circle.pots
  Bulletin {
    dateline: dateline(market),
    headline: headline(market),
    turns: turns(market.money.tontine.rota, calendar.round_at(market.now())),
    pots: pots[max(pots.size - member_count, 0)..],
  }
}

fn turns(rota: Rota, round: Int) -> List<Turn> {
  claim result.map(turn => turn.member) == rota.order_in(round)
  claim every turn in result {
    (turn.standing == :served) == (rota.takers.count_of(turn.member) >= round)
  }

  claim every turn in result {
    (turn.standing == :next) == (turn.member == rota.next() and round == rota.rounds_done + 1)
  }

  order = rota.order_in(round)
  pots_taken = rota.takers.size - (round - 1) * member_count
  List.filled_by(member_count, place => Turn {
    member: order[place],
    standing: if place < pots_taken {
      :served
    } else if place == pots_taken {
      :next
    } else {
      :waiting
    },
  })
}

fn dateline(market: Market) -> Text {
  (week, round) = (calendar.week_at(market.now()), calendar.round_at(market.now()))
  "Week {week} · Round {round} · {calendar.season_at(market.now()).title}"
}

fn headline(market: Market) -> Text {
  match market.news {
    :opening => "The market is open."
    :came_out_even(round) => evenness_told(round)
    :swapped(entry) => swap_told(entry)
    :gathering => "The twelve carry their shares to the shade. It's {name_of(market.money.tontine.rota.next())}'s week for the pot."
    :filling => "Each woman puts {share} coins in the calabash."
    :awarded(member) => "{name_of(member)} takes the pot, and all {pot_size.with_commas()} coins turn {Woman.of(member).color_name}."
    :spent(receipt) => {
      sellers = all_three(receipt, payment => payment.seller.keeper)
      "{name_of(receipt.buyer)} {receipt.deed}. Her coins go to {sellers}."
    }
  }
}

// Its line in the book.
pub fn purchase_told(receipt: Receipt) -> Text {
  "She {receipt.deed}, with {prices_told(receipt)}."
}

pub fn prices_told(receipt: Receipt) -> Text {
  all_three(receipt, payment => "{payment.price} to {payment.seller.keeper}")
}

fn all_three(receipt: Receipt, told: fn(Payment) -> Text) -> Text {
  parts = receipt.payments.map(told)
  "{parts[0]}, {parts[1]} and {parts[2]}"
}

pub fn mix_told(week: Int, mix: [Int]) -> Text {
  colors = mix[..member_count].count(coins => coins > 0)
  if colors == 0 {
    "Week {week}'s pot was all brass"
  } else {
    "Week {week}'s pot held {colors.with_noun("color", "colors")}"
  }
}

// The tontine proves that every round does.
pub fn evenness_told(round: Int) -> Text {
  put_in = share * member_count
  "Round {round} came out even: each woman put in {put_in.with_commas()} and took {pot_size.with_commas()}."
}

// Its headline, which is also its entry in the book. She gives each of her needs in turn.
pub fn swap_told(entry: SwapEntry) -> Text {
  match entry {
    :made(swap) => {
      hers = needs(Woman.of(swap.asker))
      "{hers[swap.asked_before % hers.size]}, so {name_of(swap.friend)} swaps turns with her."
    }
    :taken_back(swap) =>
      "{name_of(swap.asker)} has found another way, so {name_of(swap.friend)} has her turn back."
  }
}

fn needs(woman: Woman) -> [Str; 3] {
  match woman {
    :aminata => [
      "Aminata has forty wedding outfits to finish",
      "Aminata has a school's uniforms to sew before term",
      "Aminata's landlord wants the workshop's rent early",
    ]
    :fatoumata => [
      "Fatoumata's mangoes have ripened early",
      "Fatoumata has a truck from Sikasso to pay for",
      "Fatoumata's daughter has won a place at the lycée",
    ]
    :kadiatou => [
      "Kadiatou has a rush order from Dakar",
      "Kadiatou can have a bale of bazin at half price",
      "Kadiatou is hosting her niece's wedding",
    ]
    :oumou => [
      "Oumou's fish have come in, and won't keep",
      "Oumou has promised the fishermen an advance",
      "Oumou has to travel to her mother in Mopti",
    ]
    :mariam => [
      "Mariam's gatherers have brought twice the usual nuts",
      "Mariam has a buyer waiting for two hundred jars",
      "Mariam is paying her part of the village's new pump",
    ]
    :djeneba => [
      "Djénéba has a naming feast to cook for",
      "Djénéba has to lay in rice before the price goes up",
      "Djénéba has taken in her brother's children",
    ]
    :awa => [
      "Awa's savings went on her son's medicine",
      "Awa has a crate of spare parts waiting at customs",
      "Awa has a trade license to renew",
    ]
    :rokia => [
      "Rokia has to be ready before planting time",
      "Rokia has a fence to mend before the goats find it",
      "Rokia has her pickers' wages to pay",
    ]
    :bintou => [
      "Bintou has lost a month's jars in one firing",
      "Bintou has been offered a stand at the fair in Ségou",
      "Bintou has to bring in clay before the river rises",
    ]
    :assitan => [
      "Assitan has a week to take up a hotel's offer",
      "Assitan has a thousand bottles to pay for",
      "Assitan's father is having his eyes seen to",
    ]
    :salimata => [
      "Salimata has fees that fall due on Monday",
      "Salimata has a neighbor's hospital bill to settle",
      "Salimata's pepper has come in from Guinea",
    ]
    :nana => [
      "Nana's savings went on her sister's roof",
      "Nana has cotton to buy for a gallery's order",
      "Nana is bringing her old teacher from San",
    ]
  }
}
