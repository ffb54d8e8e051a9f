// The circle's book, which is a copy of what has happened so far. Its pages can be read and turned
// without going back to the market.
import ./market/ambitions
import ./market/calendar
import ./market/circle { Receipt, Swap }
import ./market/market { Market }
import ./market/women { Woman }
import ./rules/ledger { coin_count }
import ./rules/rota { Member, member_count }
import ./rules/tontine { no_pot, pot_size, share }
import ./story { evenness_told }

// `mix` is how many coins of each dye went in, and `coins` is how many it still has.
pub data TakenPot { mix: List<Int>, coins: Int, receipt: Receipt? }

// `member` took that week's pot, or is due to.
pub data Line { key week: Int, member: Member, pot: TakenPot? }

// A step toward her ambition. It's still to come if it has no week.
pub data Step { deed: Text, paid_in_week: Int? }

// It has twelve lines for each round. `paid_in` is what each woman has put in since the start.
pub data Book {
  edition: Int = 0,
  lines: List<Line> = [],
  swaps: List<Swap> = [],
  paid_in: Int = 0,
  brass: Int = coin_count,
}

// This goes up whenever there's something to write, so the book needn't be copied at each frame.
pub fn edition_of(market: Market) -> Int {
  calendar.round_at(market.now())
    + market.circle.swaps.size
    + market.circle.pots.size
    + market.money.tontine.rota.takers.size
    + market.circle.receipts.size
}

pub fn Book.of(market: Market) -> Book {
  (books, rounds) = (market.money.tontine, calendar.round_at(market.now()))
  (tally, members) = (books.tally(), books.rota.takers + books.rota.order[books.rota.turn..])
  Book {
    edition: edition_of(market),
    lines: List.filled_by(rounds * member_count, k => Line {
      week: k + 1,
      member: members[k],
      pot: if k < books.rota.takers.size {
        TakenPot {
          mix: market.circle.pots[k].mix,
          coins: tally[k + 1],
          receipt: market.circle.receipt_for(k + 1),
        }
      } else {
        none
      },
    }),
    swaps: market.circle.swaps,
    paid_in: books.paid_in[0],
    brass: tally[no_pot],
  }
}

pub fn Book.rounds(self) -> Size { @lines.size / member_count }

pub fn Book.lines_in(self, round: Int) -> List<Line> {
  @lines[(round - 1) * member_count..round * member_count]
}

pub fn Book.swaps_under(self, week: Int) -> List<Swap> { @swaps.filter(swap => swap.week == week) }

pub fn Book.pots_of(self, member: Member) -> List<Line> {
  @lines.filter(line => line.member == member and line.pot is not none)
}

pub fn Book.swaps_of(self, member: Member) -> List<Swap> {
  @swaps.filter(swap => swap.asker == member or swap.friend == member)
}

pub fn Book.steps_of(self, member: Member) -> List<Step> {
  spent = @pots_of(member).filter(line => line.pot?.receipt is not none)
  planned = ambitions.steps(Woman.of(member))
  List.filled_by(planned.size, k => Step {
    deed: planned[k].deed,
    paid_in_week: spent.get(k)?.week,
  })
}

pub fn Book.foot(self, round: Int) -> Text {
  served = @lines_in(round).count(line => line.pot is not none)
  if served == member_count { return evenness_told(round) }
  put_in = @paid_in - (round - 1) * member_count * share
  who = match served {
    0 => "none has had her pot"
    1 => "1 has had her pot"
    else => "{served} have had their pots"
  }

  "Each woman has put in {put_in.with_commas()} this round, and {who}."
}

pub fn Book.brass_told(self) -> Text {
  if @brass == 0 {
    "No coins are still brass."
  } else {
    "{@brass.with_noun("coin is", "coins are")} still brass."
  }
}

pub fn TakenPot.coins_told(self) -> Text {
  if @coins == 0 { "No coins left" } else { "{@coins.with_noun("coin")} left" }
}

pub fn TakenPot.fate_told(self) -> Text {
  (whole, lost) = (pot_size.with_commas(), pot_size - @coins)
  if @coins == 0 {
    return "It has no coins left, since later pots have taken all {whole}."
  }

  if lost == 0 {
    return "It still has all {whole} of its coins, and later pots have taken none."
  }

  "It still has {@coins.with_noun("coin")} of its {whole}, and later pots have taken {lost.with_commas()}."
}

pub fn prices_told(receipt: Receipt) -> Text {
  paid = receipt.payments.map(payment => "{payment.price} to {payment.seller.keeper}")
  "{paid[0]}, {paid[1]} and {paid[2]}"
}

pub fn purchase_told(receipt: Receipt) -> Text {
  "She {receipt.deed}, with {prices_told(receipt)}."
}
