import ../rules/ledger { purse_count }
import ../rules/rota { first_order }
import ./calendar { in_week }

// The rice seller has all the coins.
fn empty_mats() -> Money { Money(1, List.filled(purse_count, Size(0))) }

test "a member with an empty mat still brings a whole share" {
  var money = empty_mats()
  count_out_share(3, none, edit money)
  expect money.balance(bowl(3)) == 250
}

test "a friend who has the fullest mat doesn't pay toward a thin share" {
  var money = empty_mats()
  money.pay(Stall.rice.purse(), Stall.spices.purse(), 16_000, :nudge)
  count_out_share(0, none, edit money)
  expect money.balance(Stall.spices.purse()) == 16_000 and money.balance(bowl(0)) == 250
}

// Aminata has the first pot in her bowl, and the rice seller has all the other coins.
fn after_first_pot() -> Money {
  var money = empty_mats()
  for member in 0..member_count { count_out_share(member, none, edit money) }
  _ = money.fill_pot()
  money.award_pot()
  money
}

test "a friend leaves a followed coin on her mat, even if that makes her short" {
  others = each(0, 249, 250, 251)
  var money = after_first_pot()
  (coin, mat) = (money.tontine.ledger.purses[bowl(0)][0], Stall.dried_fish.purse())
  money.pay(Stall.rice.purse(), mat, others, :nudge)
  money.hand_over(coin, mat)
  count_out_share(3, coin, edit money)
  expect money.holder_of(coin) == mat and money.balance(bowl(3)) == 250
}

test "the stall that makes up a thin share doesn't do it with the followed coin" {
  member = each(0, 3)
  var money = after_first_pot()
  (coin, rice) = (money.tontine.ledger.purses[bowl(0)][0], Stall.rice.purse())
  money.pay(rice, 100, 27_000 - 250, :nudge)
  money.hand_over(coin, rice)
  money.pay(bowl(0), 100, 2999, :nudge)
  count_out_share(member, coin, edit money)
  expect money.tontine.ledger.purses[rice] == [coin] and money.balance(bowl(member)) == 250
}

test "she leaves her own followed coin on her mat, and sells stock if she's short without it" {
  (others, sold) = each((0, 250), (249, 1), (250, 0), (251, 0))
  var money = after_first_pot()
  (coin, mat) = (money.tontine.ledger.purses[bowl(0)][0], Stall.tailoring.purse())
  money.hand_over(coin, mat)
  money.pay(bowl(0), mat, others, :nudge)
  money.pay(bowl(0), 100, 2999 - others, :nudge)
  count_out_share(0, coin, edit money)
  expect money.holder_of(coin) == mat and money.balance(bowl(0)) == 250
  expect money.balance(Stall.rice.purse()) == 27_000 - sold
}

test "a need in the third week brings one turn forward, and puts one back" {
  var money = empty_mats(), circle = Circle(), rng = random.new(1)
  money.now = in_week(3, 11s)
  circle.step(edit money, none, edit rng)
  made = circle.fresh_swap(money) else panic("nobody swapped")
  expect made.friend == 0 and money.tontine.rota.next() == made.asker
  expect money.tontine.rota.place_of(0) == made.asker
}

// Returns each woman whose card offers to take back a swap, with the one who had asked for it.
fn offers(circle: Circle, money: Money) -> List<(Member, Member)> {
  first_order.filter_map(
    member => circle.swap_to_take_back(member, money.tontine.rota).map(swap => (member, swap.asker))
  )
}

fn take_back_on_card_of(member: Member, edit circle: Circle, edit money: Money) {
  swap = circle.swap_to_take_back(member, money.tontine.rota) else panic("she has no offer")
  circle.take_back_swap(swap, edit money)
}

// The pot's taker gives it to the rice seller, who makes up everyone's next share.
fn take_a_pot(edit money: Money) {
  for member in 0..member_count { count_out_share(member, none, edit money) }
  taker = money.tontine.rota.next()
  _ = money.fill_pot()
  money.award_pot()
  money.pay(bowl(taker), Stall.rice.purse(), 3000, :nudge)
}

test "a swap can't be taken back while a third woman has one of its weeks" {
  var money = empty_mats(), circle = Circle()
  for asker in [11, 6] { circle.ask_for_swap(asker, edit money) }
  expect offers(circle, money) == [(6, 6), (11, 6)]
  circle.take_back_swap(circle.swaps[0].swap(), edit money)
  expect money.tontine.rota.order == [6, 1, 2, 3, 4, 5, 11, 7, 8, 9, 10, 0]

  take_back_on_card_of(each(6, 11), edit circle, edit money)
  expect offers(circle, money) == [(0, 11), (11, 11)]
  take_back_on_card_of(each(0, 11), edit circle, edit money)
  expect offers(circle, money).is_empty() and money.tontine.rota.order == first_order
}

test "a swap can be taken back once later ones have left its two women where it did" {
  var money = empty_mats(), circle = Circle()
  for asker in [11, 6, 11] { circle.ask_for_swap(asker, edit money) }
  expect offers(circle, money) == [(0, 11), (6, 11), (11, 11)]
  take_back_on_card_of(0, edit circle, edit money)
  expect offers(circle, money).is_empty() and money.tontine.rota.order == first_order
}

test "a swap can't be taken back once its pot is taken, even by a third woman or a round later" {
  set_time_limit(2m)
  var money = empty_mats(), circle = Circle()
  for asker in [11, 6][..each(1, 2)] { circle.ask_for_swap(asker, edit money) }
  for _ in 0..13 {
    take_a_pot(edit money)
    order = copy money.tontine.rota.order
    for entry in copy circle.swaps { circle.take_back_swap(entry.swap(), edit money) }
    expect offers(circle, money).is_empty() and money.tontine.rota.order == order
  }
}

test "a second request to take back a swap does nothing, even if the two have swapped again" {
  var money = empty_mats(), circle = Circle()
  circle.ask_for_swap(11, edit money)
  first = circle.swaps[0].swap()
  for _ in 0..2 { circle.take_back_swap(first, edit money) }
  expect circle.swaps.size == 2 and money.tontine.rota.next() == 0

  circle.ask_for_swap(11, edit money)
  circle.take_back_swap(first, edit money)
  expect circle.swaps.size == 3 and money.tontine.rota.next() == 11
}

// With so few women to choose from, their swaps get well tangled.
type Few = Int where 0 <= it < 4
type Wish = ask(Few) | take_back(Few)
data Memory { pair: List<Member>, before: List<Member>, is_taken_back: Bool = false }

// The model remembers the whole order from before each swap. It puts the two back in their old
// places, and allows that if it moves them and leaves everyone with one place.
test "the offers and the order match a plain model" (wishes: List<Wish>) {
  set_time_limit(3m)
  var money = empty_mats(), circle = Circle()
  var order = copy first_order, memories = List<Memory>()
  for wish in [Wish.ask(1), :ask(2), :ask(1)] + wishes {
    match wish {
      :ask(her) => {
        circle.ask_for_swap(her, edit money)
        if her == order[0] { continue }
        memories.push(Memory { pair: [her, order[0]], before: order })
        order.swap(0, order.find(her) else panic("she has a place"))
      }
      :take_back(her) => {
        offer = circle.swap_to_take_back(her, money.tontine.rota)
        latest = memories.find_last_where(made => made.pair.has(her) and not made.is_taken_back)
        var put_back = copy order
        if latest is some(k) {
          for place, was in memories[k].before {
            if memories[k].pair.has(was) { put_back[place] = was }
          }
        }

        expect (offer is not none) == (put_back != order and put_back.sorted() == first_order)
        if offer is some(swap) and latest is some(k) {
          expect memories[k].pair == [swap.asker, swap.friend]
          circle.take_back_swap(swap, edit money)
          (order, memories[k].is_taken_back) = (put_back, true)
        }
      }
    }

    expect money.tontine.rota.order == order
  }
}
