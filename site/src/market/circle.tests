import ../rules/ledger { purse_count }

// The rice seller has all the coins.
pub fn empty_mats() -> Money { Money(1, List.filled(purse_count, Size(0))) }

test "a member with an empty mat still brings a whole share" {
  var money = empty_mats()
  count_out_share(3, none, edit money)
  expect money.balance(bowl(3)) == 250
}

test "a friend who has the fullest mat doesn't pay toward a thin share" {
  var money = empty_mats()
  money.pay(Stall.rice.purse(), Stall.spices.purse(), 16_000, :nudge)
  count_out_share(0, none, edit money)
  expect money.balance(Stall.spices.purse()) == 16_000 and money.balance(bowl(0)) == 250
}

// Aminata has the first pot in her bowl, and the rice seller has all the other coins.
fn after_first_pot() -> Money {
  var money = empty_mats()
  for member in 0..member_count { count_out_share(member, none, edit money) }
  _ = money.fill_pot()
  money.award_pot()
  money
}

test "a friend leaves a followed coin on her mat, even if that makes her short" {
  others = each(0, 249, 250, 251)
  var money = after_first_pot()
  (coin, mat) = (money.tontine.ledger.purses[bowl(0)][0], Stall.dried_fish.purse())
  money.pay(Stall.rice.purse(), mat, others, :nudge)
  money.hand_over(coin, mat)
  count_out_share(3, coin, edit money)
  expect money.holder_of(coin) == mat and money.balance(bowl(3)) == 250
}

test "the stall that makes up a thin share doesn't do it with the followed coin" {
  member = each(0, 3)
  var money = after_first_pot()
  (coin, rice) = (money.tontine.ledger.purses[bowl(0)][0], Stall.rice.purse())
  money.pay(rice, 100, 27_000 - 250, :nudge)
  money.hand_over(coin, rice)
  money.pay(bowl(0), 100, 2999, :nudge)
  count_out_share(member, coin, edit money)
  expect money.tontine.ledger.purses[rice] == [coin] and money.balance(bowl(member)) == 250
}

test "she leaves her own followed coin on her mat, and sells stock if she's short without it" {
  (others, sold) = each((0, 250), (249, 1), (250, 0), (251, 0))
  var money = after_first_pot()
  (coin, mat) = (money.tontine.ledger.purses[bowl(0)][0], Stall.tailoring.purse())
  money.hand_over(coin, mat)
  money.pay(bowl(0), mat, others, :nudge)
  money.pay(bowl(0), 100, 2999 - others, :nudge)
  count_out_share(0, coin, edit money)
  expect money.holder_of(coin) == mat and money.balance(bowl(0)) == 250
  expect money.balance(Stall.rice.purse()) == 27_000 - sold
}

// The pot's taker gives it to the rice seller, who makes up everyone's next share.
pub fn take_a_pot(edit money: Money) {
  for member in 0..member_count { count_out_share(member, none, edit money) }
  taker = money.tontine.rota.next()
  _ = money.fill_pot()
  money.award_pot()
  money.pay(bowl(taker), Stall.rice.purse(), 3000, :nudge)
}
