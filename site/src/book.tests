import ./market/calendar { in_week, seconds_in_week }
import ./market/women { name_of }
import ./story { Bulletin, purchase_told, swap_told }

const first_names = "Aminata, Fatoumata, Kadiatou, Oumou, Mariam, Djénéba, Awa, Rokia, Bintou, Assitan, Salimata, Nana"

fn book_at(week: Int, time: Duration, edit market: Market) -> Book {
  market.advance(in_week(week, time) - market.now())
  Book.of(market)
}

fn names(lines: [Line]) -> Text { lines.map(line => name_of(line.member)).join(", ") }

fn taken(book: Book, week: Int) -> TakenPot {
  book.lines[week - 1].pot else panic("it's still due")
}

fn without_count(line: Line) -> Line {
  Line { ..line, pot: line.pot.map(pot => TakenPot { ..pot, coins: 0 }) }
}

test "the first line is written as the pot is taken, and finished as it's spent" {
  var market = Market(7)
  opening = book_at(1, 20s, edit market)
  expect opening.rounds() == 1 and names(opening.lines) == first_names
  expect opening.lines.map(line => line.week) == [1, 2, 3, 4, 5, 6, 7, 8, 9, 10, 11, 12]
  expect opening.lines.all(line => line.pot is none)
  expect opening.foot(1) == "Each woman has put in 0 this round, and none has had her pot."
  expect opening.brass_told() == "30,000 coins are still brass."

  full = book_at(1, 27s, edit market)
  expect full.foot(1) == "Each woman has put in 250 this round, and none has had her pot."
  expect (full.lines, full.brass) == (opening.lines, 30_000)

  hers = book_at(1, 32s, edit market)
  expect names(hers.lines) == first_names and hers.brass == 27_000
  expect taken(hers, 1) == TakenPot { mix: List.filled(12, 0) + [3000], coins: 3000, receipt: none }
  expect hers.foot(1) == "Each woman has put in 250 this round, and 1 has had her pot."

  expect taken(book_at(1, 37s, edit market), 1).receipt.map(purchase_told)
    == "She buys a sewing machine, with 950 to the machine dealer, 800 to the carpenter and 650 to the weaver."
}

test "swaps are written in order, under the pot that was next" {
  var market = Market(7)
  market.advance(20_000)
  for asker in [11, 0, 11] { market.ask_for_swap(asker) }
  swapped = Book.of(market)
  expect swapped.swaps_under(1).map(swap_told) == [
    "Nana's savings went on her sister's roof, so Aminata swaps turns with her.",
    "Aminata has forty wedding outfits to finish, so Nana swaps turns with her.",
    "Nana has cotton to buy for a gallery's order, so Aminata swaps turns with her.",
  ]
  expect names([swapped.lines[0], swapped.lines[11]]) == "Nana, Aminata"

  market.advance(12_000)
  market.ask_for_swap(6)
  later = Book.of(market)
  expect later.swaps_under(1) == swapped.swaps
  expect later.swaps_under(2).map(swap_told)
    == ["Awa's savings went on her son's medicine, so Fatoumata swaps turns with her."]
  expect names([later.lines[1], later.lines[6]]) == "Awa, Fatoumata"
  expect later.swaps_of(6) == later.swaps_under(2) and later.swaps_of(1) == later.swaps_under(2)
  expect later.swaps_of(0) == swapped.swaps and later.swaps_of(2).is_empty()
}

test "each of Aminata's three steps gets its week as she pays for it, and a fourth pot adds none" {
  set_time_limit(3m)
  var market = Market(7)
  expect book_at(1, 20s, edit market).pots_of(0).is_empty()
  expect book_at(15, 0s, edit market).steps_of(0) == [
    Step { deed: "buys a sewing machine", paid_in_week: 1 },
    Step { deed: "buys a machine for her first apprentice", paid_in_week: 14 },
    Step { deed: "opens her tailoring school", paid_in_week: none },
  ]
  expect book_at(25, 36s, edit market).steps_of(0)[2].paid_in_week is none

  arrived = book_at(25, 37s, edit market).steps_of(0)
  expect arrived.filter_map(step => step.paid_in_week) == [1, 14, 25]
  later = book_at(37, 37s, edit market)
  expect later.steps_of(0) == arrived and later.pots_of(0).map(line => line.week) == [1, 14, 25, 37]
}

test "once Aminata has got there she restocks, from the sellers of each of her steps in turn" {
  set_time_limit(3m)
  var market = Market(7)
  expect taken(book_at(37, 37s, edit market), 37).receipt.map(purchase_told)
    == "She restocks, and keeps up all that she has built, with 950 to the machine dealer, 800 to the carpenter and 650 to the weaver."
  expect Bulletin.of(market).headline
    == "Aminata restocks, and keeps up all that she has built. Her coins go to the machine dealer, the carpenter and the weaver."

  expect taken(book_at(49, 37s, edit market), 49).receipt.map(purchase_told)
    == "She restocks, and keeps up all that she has built, with 950 to the machine dealer, 800 to the bead seller and 650 to the mechanic."
  expect Bulletin.of(market).headline
    == "Aminata restocks, and keeps up all that she has built. Her coins go to the machine dealer, the bead seller and the mechanic."
}

test "the last brass coin lasts from week 100 until week 114's pot is taken" {
  set_time_limit(5m)
  var market = Market(7)
  for week in 100..=114 {
    expect book_at(week, 31.9s, edit market).brass_told() == "1 coin is still brass."
  }

  expect book_at(114, 32s, edit market).brass_told() == "No coins are still brass."
}

test "round 1 comes out even at its twelfth pot, and reads the same in week 100" {
  set_time_limit(5m)
  var market = Market(7)
  expect book_at(12, 31s, edit market).foot(1)
    == "Each woman has put in 3,000 this round, and 11 have had their pots."

  ended = book_at(12, 32s, edit market)
  expect names(ended.lines)
    == "Aminata, Fatoumata, Djénéba, Oumou, Mariam, Kadiatou, Awa, Nana, Bintou, Assitan, Salimata, Rokia"
  expect ended.swaps.map(entry => entry.swap().week) == [3, 8]
  expect ended.foot(1) == "Round 1 came out even: each woman put in 3,000 and took 3,000."

  begun = book_at(13, 0s, edit market)
  expect begun.rounds() == 2 and names(begun.lines_in(2)) == first_names
  expect begun.foot(2) == "Each woman has put in 0 this round, and none has had her pot."

  last = book_at(100, 37s, edit market)
  expect last.rounds() == 9 and last.foot(1) == ended.foot(1)
  expect last.lines_in(1).map(without_count) == begun.lines_in(1).map(without_count)
  expect last.swaps.filter(entry => entry.swap().week <= 12) == ended.swaps
  expect last.foot(9) == "Each woman has put in 1,000 this round, and 4 have had their pots."
  expect [1, 9, 100].map(week => taken(last, week).coins_told())
    == ["No coins left", "1 coin left", "3,000 coins left"]
  expect [1, 9, 100].map(week => taken(last, week).fate_told()) == [
    "It has no coins left, since later pots have taken all 3,000.",
    "It still has 1 coin of its 3,000, and later pots have taken 2,999.",
    "It still has all 3,000 of its coins, and later pots have taken none.",
  ]
  expect last.brass_told() == "1 coin is still brass."
}

// This keeps its own record, as a viewer could, from the headlines and by watching the calabash.
test "the book agrees with an onlooker at each second of two rounds, whoever swaps" {
  set_time_limit(5m)
  var market = Market(each(1, 7)), kept = Book {}, previous = ""
  var swaps = List<(Int, Text)>(), takers = List<Text>(), bought = List<Text>()
  var weeks = List.filled(30_000, 0)
  for second in 1..=25 * seconds_in_week {
    in_calabash = copy market.money.tontine.ledger.purses[0]
    market.advance(1000)
    if second % seconds_in_week is 3 | 29 | 34 and second % 3 == 0 {
      market.ask_for_swap(second / 7 % 12)
    }

    told = Bulletin.of(market).headline
    if told != previous {
      if told.ends_with("swaps turns with her.") { swaps.push((takers.size + 1, told)) }
      if told.cut_text(". Her coins go") is (deed, some(_)) { bought.push(deed) }
      if told.cut_text(" takes the pot") is (name, some(_)) {
        takers.push(name)
        for coin in in_calabash { weeks[coin] = takers.size }
      }
    }

    previous = told
    if kept.edition != edition_of(market) { kept = Book.of(market) }
    expect kept == Book.of(market) and kept.rounds() == second / (12 * seconds_in_week) + 1
    expect kept.swaps.map(entry => (entry.swap().week, swap_told(entry))) == swaps
    expect names(kept.lines.filter(line => line.pot is not none)) == takers.join(", ")
    expect kept.lines.filter_map(
      line => line.pot?.receipt.map(receipt => "{name_of(line.member)} {receipt.deed}")
    ) == bought
    if second % seconds_in_week is 31 | 32 {
      expect [kept.brass] + kept.lines.filter_map(line => line.pot?.coins)
        == List.filled_by(takers.size + 1, week => weeks.count(own => own == week))
    }

    // A coin's trail begins with the pot and her bowl, and a seller may have passed it on already.
    if second % seconds_in_week == 37 and taken(kept, takers.size).receipt is some(receipt) {
      payees = market.money.swarm.specks
        .filter(speck => speck.origin == takers.size)
        .map(speck => market.money.trails[speck.coin].stops.get(2)?.holder else speck.holder)
      for payment in receipt.payments {
        expect payees.count(payee => payee == payment.seller.purse()) == payment.price
      }
    }
  }
}

fn take_back_on_card_of(member: Member, edit market: Market) {
  offer = market.swaps.offers_to(member, market.money).swap_to_take_back
  market.take_back_swap(offer else panic("she has no offer"))
}

test "a swap that's taken back stays in the book, and its need stays used" {
  var market = Market(7)
  market.advance(20_000)
  market.ask_for_swap(11)
  edition = edition_of(market)
  take_back_on_card_of(each(0, 11), edit market)
  expect Bulletin.of(market).headline == "Nana has found another way, so Aminata has her turn back."
  expect edition_of(market) != edition and names(Book.of(market).lines) == first_names

  market.ask_for_swap(11)
  book = Book.of(market)
  expect names(book.lines[..1]) == "Nana"
  expect book.swaps_under(1).map(swap_told) == [
    "Nana's savings went on her sister's roof, so Aminata swaps turns with her.",
    "Nana has found another way, so Aminata has her turn back.",
    "Nana has cotton to buy for a gallery's order, so Aminata swaps turns with her.",
  ]
  expect book.swaps_of(0) == book.swaps_under(1) and book.swaps_of(11) == book.swaps_under(1)
  expect book.swaps_of(1).is_empty()
}

test "a swap can be taken back while the pot is full, and then the friend takes it" {
  var market = Market(7)
  market.advance(20_000)
  market.ask_for_swap(11)
  market.advance(each(7000, 11_999))
  purses = copy market.money.tontine.ledger.purses
  take_back_on_card_of(11, edit market)
  expect market.money.tontine.ledger.purses == purses and market.money.balance(0) == 3000
  expect market.money.tontine.paid_in == List.filled(12, 250)

  expect names(book_at(1, 32s, edit market).lines) == first_names
  expect Bulletin.of(market).headline == "Aminata takes the pot, and all 3,000 coins turn red."
  expect purses[0].all(coin => market.money.tontine.dyes[coin] == 0)
  expect taken(book_at(1, 37s, edit market), 1).receipt?.deed == "buys a sewing machine"
}

test "once the friends' own swap is taken back, nobody else swaps that week" {
  set_time_limit(2m)
  var market = Market(7)
  expect names(book_at(3, 11s, edit market).lines[2..3]) == "Djénéba"
  take_back_on_card_of(2, edit market)
  told = "Djénéba has found another way, so Kadiatou has her turn back."
  expect Bulletin.of(market).headline == told

  book = book_at(3, 43s, edit market)
  expect names(book.lines) == first_names and taken(book, 3).receipt?.buyer == 2
  expect book.swaps == book.swaps_under(3)
  expect book.swaps.map(swap_told)
    == ["Djénéba has a naming feast to cook for, so Kadiatou swaps turns with her.", told]
}

test "a swap that's taken back in time leaves the friends' own swap and the luck as they were" {
  set_time_limit(2m)
  var market = Market(7)
  market.advance(in_week(3))
  market.ask_for_swap(11)
  take_back_on_card_of(11, edit market)

  book = book_at(14, 32s, edit market)
  expect book.swaps_under(3).map(swap_told)[2..]
    == ["Djénéba has a naming feast to cook for, so Kadiatou swaps turns with her."]
  expect names(book.lines[2..3]) == "Djénéba"
  expect book.swaps_under(8).map(swap_told)
    == ["Nana has cotton to buy for a gallery's order, so Rokia swaps turns with her."]
  expect (taken(book, 1).coins, book.brass) == (776, 6591)
}

test "the friends don't swap by themselves while one of the week's swaps is left" {
  set_time_limit(2m)
  var market = Market(7)
  market.advance(in_week(3))
  for asker in [11, 6] { market.ask_for_swap(asker) }
  take_back_on_card_of(6, edit market)
  book = book_at(3, 32s, edit market)
  expect book.swaps.size == 3 and names(book.lines[2..3]) == "Nana"
}
