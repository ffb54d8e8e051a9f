import ../rules/rota { first_order }
import ./calendar { in_week }
import ./circle { empty_mats, take_a_pot }

test "a need in the third week brings one turn forward, and puts one back" {
  var money = empty_mats(), record = SwapRecord(), rng = random.new(1)
  money.now = in_week(3, 11s)
  record.ask(record.woman_in_need(money, edit rng) else panic("nobody has a need"), edit money)
  made = record.fresh_swap(money) else panic("nobody swapped")
  expect made.friend == 0 and money.tontine.rota.next() == made.asker
  expect money.tontine.rota.place_of(0) == made.asker
}

// Returns each woman whose card offers to take back a swap, with the one who had asked for it.
fn offers(record: SwapRecord, money: Money) -> List<(Member, Member)> {
  first_order.filter_map(
    member => record.offers_to(member, money).swap_to_take_back.map(swap => (member, swap.asker))
  )
}

fn take_back_on_card_of(member: Member, edit record: SwapRecord, edit money: Money) {
  swap = record.offers_to(member, money).swap_to_take_back else panic("she has no offer")
  record.take_back(swap, edit money)
}

test "a swap can't be taken back while a third woman has one of its weeks" {
  var money = empty_mats(), record = SwapRecord()
  for asker in [11, 6] { record.ask(asker, edit money) }
  expect offers(record, money) == [(6, 6), (11, 6)]
  record.take_back(record.entries[0].swap(), edit money)
  expect money.tontine.rota.order == [6, 1, 2, 3, 4, 5, 11, 7, 8, 9, 10, 0]

  take_back_on_card_of(each(6, 11), edit record, edit money)
  expect offers(record, money) == [(0, 11), (11, 11)]
  take_back_on_card_of(each(0, 11), edit record, edit money)
  expect offers(record, money).is_empty() and money.tontine.rota.order == first_order
}

test "a swap can be taken back once later ones have left its two women where it did" {
  var money = empty_mats(), record = SwapRecord()
  for asker in [11, 6, 11] { record.ask(asker, edit money) }
  expect offers(record, money) == [(0, 11), (6, 11), (11, 11)]
  take_back_on_card_of(0, edit record, edit money)
  expect offers(record, money).is_empty() and money.tontine.rota.order == first_order
}

test "a swap can't be taken back once its pot is taken, even by a third woman or a round later" {
  set_time_limit(2m)
  var money = empty_mats(), record = SwapRecord()
  for asker in [11, 6][..each(1, 2)] { record.ask(asker, edit money) }
  for _ in 0..13 {
    take_a_pot(edit money)
    order = copy money.tontine.rota.order
    for entry in copy record.entries { record.take_back(entry.swap(), edit money) }
    expect offers(record, money).is_empty() and money.tontine.rota.order == order
  }
}

test "a second request to take back a swap does nothing, even if the two have swapped again" {
  var money = empty_mats(), record = SwapRecord()
  record.ask(11, edit money)
  first = record.entries[0].swap()
  for _ in 0..2 { record.take_back(first, edit money) }
  expect record.entries.size == 2 and money.tontine.rota.next() == 0

  record.ask(11, edit money)
  record.take_back(first, edit money)
  expect record.entries.size == 3 and money.tontine.rota.next() == 11
}

// With so few women to choose from, their swaps get well tangled.
type Few = Int where 0 <= it < 4
type Wish = ask(Few) | take_back(Few)
data Memory { pair: List<Member>, before: List<Member>, is_taken_back: Bool = false }

// The model remembers the whole order from before each swap. It puts the two back in their old
// places, and allows that if it moves them and leaves everyone with one place.
test "the offers and the order match a plain model" (wishes: List<Wish>) {
  set_time_limit(3m)
  var money = empty_mats(), record = SwapRecord()
  var order = copy first_order, memories = List<Memory>()
  for wish in [Wish.ask(1), :ask(2), :ask(1)] + wishes {
    match wish {
      :ask(her) => {
        record.ask(her, edit money)
        if her == order[0] { continue }
        memories.push(Memory { pair: [her, order[0]], before: order })
        order.swap(0, order.find(her) else panic("she has a place"))
      }
      :take_back(her) => {
        offer = record.offers_to(her, money).swap_to_take_back
        latest = memories.find_last_where(made => made.pair.has(her) and not made.is_taken_back)
        var put_back = copy order
        if latest is some(k) {
          for place, was in memories[k].before {
            if memories[k].pair.has(was) { put_back[place] = was }
          }
        }

        expect (offer is not none) == (put_back != order and put_back.sorted() == first_order)
        if offer is some(swap) and latest is some(k) {
          expect memories[k].pair == [swap.asker, swap.friend]
          record.take_back(swap, edit money)
          (order, memories[k].is_taken_back) = (put_back, true)
        }
      }
    }

    expect money.tontine.rota.order == order
  }
}
