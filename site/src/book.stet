// The circle's book, which is a copy of what has happened so far. Its pages can be read and turned
// without going back to the market.
import ./market/ambitions
import ./market/calendar
import ./market/circle { Receipt }
import ./market/market { Market }
import ./market/swaps { SwapEntry }
import ./market/women { Woman }
import ./rules/ledger { coin_count }
import ./rules/rota { Member, Rota, member_count }
import ./rules/tontine { Origin, Tontine, brass, no_pot, pot_size, share }
import ./story { evenness_told }

// `mix` is how many coins of each dye went in, and `coins` is how many it still has.
pub data TakenPot { mix: List<Int>, coins: Int, receipt: Receipt? }

// `member` took that week's pot, or is due to.
pub data Line { key week: Int, member: Member, pot: TakenPot? }

// A step toward her ambition. It's still to come if it has no week.
pub data Step { deed: Text, paid_in_week: Int? }

// It has twelve lines for each round. `paid_in` is what each woman has put in since the start.
pub data Book {
  edition: Int = 0,
  lines: List<Line> = [],
  swaps: List<SwapEntry> = [],
  paid_in: Int = 0,
  brass: Int = coin_count,
}

// This goes up whenever there's something to write, so the book needn't be copied at each frame.
pub fn edition_of(market: Market) -> Int {
  calendar.round_at(market.now())
    + market.swaps.entries.size
    + market.circle.pots.size
    + market.money.tontine.rota.takers.size
    + market.circle.receipts.size
}

pub fn Book.of(market: Market) -> Book {
  require market.money.tontine.rota.takers.size <= calendar.round_at(market.now()) * member_count
  spec truth = market.money.tontine
  claim result.lines.size == calendar.round_at(market.now()) * 12
  claim result.swaps == market.swaps.entries
  claim every member: Member { truth.paid_in[member] == result.paid_in }

  // A line has a pot if and only if that has been taken, and then says by whom and what's left.
  claim every k, line in result.lines {
    line.week == k + 1
      and if line.pot is some(pot) {
        truth.rota.takers.get(k) == line.member
          and pot.coins == truth.origins.count_of(line.week)
          and 0 <= pot.coins <= 3000
          and pot.receipt == market.circle.receipts.get(k)
      } else {
        k >= truth.rota.takers.size and line.member == truth.rota.order[k % 12]
      }
  }

  // No coin is left out or counted twice, and no woman is.
  claim result.brass + result.lines.sum(coins_of) == 30_000
  claim result.brass == truth.dyes.count_of(brass)
  claim every member: Member {
    coins_in_pots_of(member, result.lines) == truth.dyes.count_of(member)
  }

  claim every round in 1..=result.lines.size / 12 { names_each_once(result.lines, round) }

  (tontine, rounds) = (market.money.tontine, calendar.round_at(market.now()))
  (tally, members) =
    (tontine.tally(), tontine.rota.takers + tontine.rota.order[tontine.rota.turn..])
  lines = List.filled_by(rounds * member_count, k => Line {
    week: k + 1,
    member: members[k],
    pot: if k < tontine.rota.takers.size {
      TakenPot {
        mix: market.circle.pots[k].mix,
        coins: tally[k + 1],
        receipt: market.circle.receipt_for(k + 1),
      }
    } else {
      none
    },
  })

  proof counts_add_up(lines, tontine)
  proof rounds_are_whole(lines, tontine.rota)
  Book {
    edition: edition_of(market),
    lines,
    swaps: market.swaps.entries,
    paid_in: tontine.paid_in[0],
    brass: tally[no_pot],
  }
}

spec fn coins_of(line: Line) -> Int {
  if line.pot is some(pot) { pot.coins } else { 0 }
}

spec fn coins_in_pots_of(member: Member, lines: [Line]) -> Int {
  lines.sum(line => if line.member == member { coins_of(line) } else { 0 })
}

proof fn counts_add_up(lines: [Line], tontine: Tontine) {
  require lines.size >= tontine.rota.takers.size
  require every k, line in lines { coins_of(line) == tontine.origins.count_of(k + 1) }
  require every k, taker in tontine.rota.takers { lines[k].member == taker }
  claim tontine.origins.count_of(no_pot) + lines.sum(coins_of) == coin_count
  claim every member: Member {
    coins_in_pots_of(member, lines) == tontine.dyes.count_of(member)
  }

  prove every member: Member {
    coins_in_pots_of(member, lines) == tontine.dyes.count_of(member)
  } by {
    lines_count_their_coins(lines, tontine.origins, member)
  }
}

// The first so many lines count the coins of the first so many pots.
proof fn lines_count_their_coins(lines: [Line], origins: [Origin], member: Member) {
  require every k, line in lines { coins_of(line) == origins.count_of(k + 1) }
  claim origins.count_of(no_pot) + lines.sum(coins_of) == origins.count(week => week <= lines.size)
  claim coins_in_pots_of(member, lines)
    == origins.count(week => 1 <= week <= lines.size and lines[week - 1].member == member)

  if lines.size > 0 {
    lines_count_their_coins(lines[..lines.size - 1], origins, member)
  }
}

spec fn names_each_once(lines: [Line], round: Int) -> Bool {
  every member: Member {
    lines.map(line => line.member)[(round - 1) * 12..round * 12].count_of(member) == 1
  }
}

proof fn rounds_are_whole(lines: [Line], rota: Rota) {
  require lines.map(line => line.member).is_prefix_of(rota.takers + rota.order[rota.turn..])
  claim every round in 1..=lines.size / 12 { names_each_once(lines, round) }
}

pub fn Book.rounds(self) -> Size { @lines.size / member_count }

pub fn Book.lines_in(self, round: Int) -> List<Line> {
  @lines[(round - 1) * member_count..round * member_count]
}

pub fn Book.swaps_under(self, week: Int) -> List<SwapEntry> {
  @swaps.filter(entry => entry.swap().week == week)
}

pub fn Book.pots_of(self, member: Member) -> List<Line> {
  @lines.filter(line => line.member == member and line.pot is not none)
}

pub fn Book.swaps_of(self, member: Member) -> List<SwapEntry> {
  @swaps.filter(entry => entry.swap().involves(member))
}

pub fn Book.steps_of(self, member: Member) -> List<Step> {
  spent = @pots_of(member).filter(line => line.pot?.receipt is not none)
  planned = ambitions.steps(Woman.of(member))
  List.filled_by(planned.size, k => Step {
    deed: planned[k].deed,
    paid_in_week: spent.get(k)?.week,
  })
}

pub fn Book.foot(self, round: Int) -> Text {
  served = @lines_in(round).count(line => line.pot is not none)
  if served == member_count { return evenness_told(round) }
  put_in = @paid_in - (round - 1) * member_count * share
  who = match served {
    0 => "none has had her pot"
    1 => "1 has had her pot"
    else => "{served} have had their pots"
  }

  "Each woman has put in {put_in.with_commas()} this round, and {who}."
}

pub fn Book.brass_told(self) -> Text {
  if @brass == 0 {
    "No coins are still brass."
  } else {
    "{@brass.with_noun("coin is", "coins are")} still brass."
  }
}

pub fn TakenPot.coins_told(self) -> Text {
  if @coins == 0 { "No coins left" } else { "{@coins.with_noun("coin")} left" }
}

pub fn TakenPot.fate_told(self) -> Text {
  (whole, lost) = (pot_size.with_commas(), pot_size - @coins)
  if @coins == 0 {
    return "It has no coins left, since later pots have taken all {whole}."
  }

  if lost == 0 {
    return "It still has all {whole} of its coins, and later pots have taken none."
  }

  "It still has {@coins.with_noun("coin")} of its {whole}, and later pots have taken {lost.with_commas()}."
}
