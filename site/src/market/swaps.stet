// Swaps of turns: what a woman's card offers her, and the record of what has been swapped.
import random { Rng }
import ../rules/rota { Member, Rota, is_swap, only_two_weeks_change }
import ./calendar
import ./money { Money }

// `week` is that of the pot that was next, and `later_week` is the one that the asker gave for it.
// `asked_before` counts her earlier swaps, even those taken back, so no two swaps are equal.
pub data Swap { week: Int, later_week: Int, asker: Member, friend: Member, asked_before: Size }
  where asker != friend

pub fn Swap.involves(self, member: Member) -> Bool { member == @asker or member == @friend }

pub type SwapEntry = made(Swap) | taken_back(Swap)

pub fn SwapEntry.swap(self) -> Swap {
  match self {
    :made(swap) | :taken_back(swap) => swap
  }
}

pub data Offers { friend_to_ask: Member?, swap_to_take_back: Swap? }

// There's an entry for each swap that was made and each that was taken back, in order. `in_force`
// has the swaps that haven't been taken back.
pub type SwapRecord { pub readonly entries: List<SwapEntry> = [], in_force: List<Swap> = [] }
  // What has been written down is never changed or lost.
  claim every method { (old @entries).is_prefix_of(@entries) }
  claim @in_force == not_taken_back(made_in(@entries), @entries)
  // Only a swap that was made is taken back, and never twice.
  claim every swap: Swap {
    @entries.count_of(:taken_back(swap)) <= @entries.count_of(:made(swap)) <= 1
  }
  claim every entry in @entries {
    entry.swap().asked_before < times_asked(entry.swap().asker, @entries)
  }

spec fn made_in(entries: [SwapEntry]) -> [Swap] {
  entries.filter(entry => entry is :made(_)).map(entry => entry.swap())
}

spec fn not_taken_back(swaps: [Swap], entries: [SwapEntry]) -> [Swap] {
  swaps.filter(swap => not entries.has(:taken_back(swap)))
}

proof fn an_entry_ends_only_its_swap(swaps: [Swap], entries: [SwapEntry], entry: SwapEntry) {
  claim not_taken_back(swaps, entries + [entry])
    == not_taken_back(swaps, entries).filter(swap => entry != :taken_back(swap))

  if swaps.size > 0 {
    an_entry_ends_only_its_swap(swaps[..swaps.size - 1], entries, entry)
  }
}

fn times_asked(member: Member, entries: [SwapEntry]) -> Size {
  entries.count(entry => entry is :made(swap) and swap.asker == member)
}

pub fn SwapRecord.new() -> SwapRecord { SwapRecord {} }

// The latest swap since the last pot was taken, apart from any that were taken back.
pub fn SwapRecord.fresh_swap(self, money: Money) -> Swap? {
  swap = try @in_force.last()
  if swap.week > money.tontine.rota.takers.size { swap } else { none }
}

// Every fifth week, something comes up for one of those who are still waiting.
pub fn SwapRecord.woman_in_need(self, money: Money, edit rng: Rng) -> Member? {
  if calendar.week_at(money.now) % 5 != 3 or @fresh_swap(money) is not none { return none }
  rng.choice(money.tontine.rota.order[money.tontine.rota.turn + 1..])
}

// The next pot that each will take is the one that the swap gave her.
spec fn are_as_it_left_them(swap: Swap, rota: Rota) -> Bool {
  rota.is_waiting(swap.asker)
    and rota.is_waiting(swap.friend)
    and rota.takers.size + rota.pots_before(swap.asker) + 1 == swap.week
    and rota.takers.size + rota.pots_before(swap.friend) + 1 == swap.later_week
}

pub fn SwapRecord.offers_to(self, member: Member, money: Money) -> Offers {
  // A woman who's still waiting in this round may ask the friend who's next.
  spec has_pot_to_come = money.tontine.rota.takers.count_of(member) < calendar.round_at(money.now)
  claim result.friend_to_ask is none or result.friend_to_ask == money.tontine.rota.next()
  claim if result.friend_to_ask is not none { has_pot_to_come }
  claim if money.tontine.rota.is_waiting(member) and has_pot_to_come {
    (result.friend_to_ask is none) == (member == money.tontine.rota.next())
  }

  // She may take back her latest swap that hasn't been taken back. But once the two have left the
  // weeks that it gave them, going back would take a pot or a turn from someone else.
  spec hers = not_taken_back(made_in(@entries), @entries)
    .last_where(swap => swap.asker == member or swap.friend == member)
  claim result.swap_to_take_back
    == (if hers is some(swap) and are_as_it_left_them(swap, money.tontine.rota) {
      hers
    } else {
      none
    })

  rota = money.tontine.rota
  is_round_over = rota.rounds_done >= calendar.round_at(money.now)
  may_ask = not is_round_over and rota.is_waiting(member) and member != rota.next()
  latest = @in_force.last_where(made => made.involves(member))
  Offers {
    friend_to_ask: if may_ask { rota.next() } else { none },
    swap_to_take_back: if latest is some(swap) and swap.still_holds(rota) { swap } else { none },
  }
}

fn Swap.still_holds(self, rota: Rota) -> Bool {
  are_waiting = rota.is_waiting(@asker) and rota.is_waiting(@friend)
  are_waiting and (rota.week_of(@asker), rota.week_of(@friend)) == (@week, @later_week)
}

// The swap that her card offered has been made, if it offered one, and nobody else has moved.
pub spec fn answers_request(offers: Offers, before: Money, after: Money, asker: Member) -> Bool {
  identical(after.tontine.ledger, before.tontine.ledger)
    and if offers.friend_to_ask is some(friend) {
      is_swap(before.tontine.rota, after.tontine.rota, asker, friend)
    } else {
      identical(after.tontine.rota, before.tontine.rota)
    }
}

// She changes places with the friend who's next, and this returns the entry that says so. Nothing
// happens if she may not ask.
pub fn SwapRecord.ask(edit self, asker: Member, edit money: Money) -> ignorable SwapEntry? {
  spec offers = (old self).offers_to(asker, old money)
  claim answers_request(offers, old money, money, asker)

  // It's written down if and only if it's made, under the pot that's next.
  claim if offers.friend_to_ask is some(friend) {
    result is some(:made(swap))
      and @entries == old @entries + [:made(swap)]
      and (swap.week, swap.asker, swap.friend)
        == (money.tontine.rota.takers.size + 1, asker, friend)
  } else {
    result is none and @entries == old @entries
  }

  // It notes the weeks that the two had, and both of their cards then offer to take it back.
  claim if offers.friend_to_ask is some(friend) {
    result is some(:made(swap))
      and swap.week == (old money).tontine.rota.week_of(friend)
      and swap.later_week == (old money).tontine.rota.week_of(asker)
      and @offers_to(asker, money).swap_to_take_back == swap
      and @offers_to(friend, money).swap_to_take_back == swap
  }

  asked = Swap {
    week: money.tontine.rota.takers.size + 1,
    later_week: money.tontine.rota.week_of(asker),
    asker,
    friend: try @offers_to(asker, money).friend_to_ask,
    asked_before: times_asked(asker, @entries),
  }

  if not money.swap_turns(asker, asked.friend) { return none }
  proof only_two_weeks_change(old money.tontine.rota, money.tontine.rota, asker, asked.friend)
  prove not @entries.has(:made(asked)) and not @entries.has(:taken_back(asked))
  prove made_in(@entries + [:made(asked)]) == made_in(@entries) + [asked]
  prove not_taken_back(made_in(@entries) + [asked], @entries + [:made(asked)])
    == not_taken_back(made_in(@entries), @entries + [:made(asked)]) + [asked]
  proof an_entry_ends_only_its_swap(made_in(@entries), @entries, :made(asked))
  @in_force.push(asked)
  @entries.push(:made(asked))
  :made(asked)
}

pub spec fn is_offered(swap: Swap, record: SwapRecord, money: Money) -> Bool {
  any member: Member { record.offers_to(member, money).swap_to_take_back == swap }
}

// Each of the two has the week that she had before the swap, and every other woman has kept hers.
pub spec fn is_put_back(swap: Swap, before: Rota, after: Rota) -> Bool {
  after.takers == before.takers
    and after.week_of(swap.friend) == swap.week
    and after.week_of(swap.asker) == swap.later_week
    and every other: Member {
      other == swap.asker or other == swap.friend or after.week_of(other) == before.week_of(other)
    }
}

// The two go back to the weeks that they had, and this returns the entry that says so. Nothing
// happens unless one of their cards offers it.
pub fn SwapRecord.take_back(edit self, swap: Swap, edit money: Money) -> ignorable SwapEntry? {
  claim if is_offered(swap, old self, old money) {
    is_put_back(swap, old money.tontine.rota, money.tontine.rota)
      and @entries == old @entries + [:taken_back(swap)]
      and result == some(:taken_back(swap))
  } else {
    result is none and identical(self, old self) and identical(money, old money)
  }

  // No coin moves or changes, and nobody loses a pot that's to come or gets a second one.
  claim identical(money.tontine.ledger, old money.tontine.ledger)
  claim identical(money.swarm, old money.swarm)
  claim every member: Member {
    money.tontine.rota.is_waiting(member) == (old money).tontine.rota.is_waiting(member)
  }

  if @offers_to(swap.asker, money).swap_to_take_back != swap
      and @offers_to(swap.friend, money).swap_to_take_back != swap {
    return none
  }

  if not money.swap_turns(swap.asker, swap.friend) { panic("both are still waiting") }
  proof only_two_weeks_change(old money.tontine.rota, money.tontine.rota, swap.asker, swap.friend)
  prove @in_force.has(swap)
  prove made_in(@entries).has(swap) and not @entries.has(:taken_back(swap))
  prove @entries.has(:made(swap))
  prove made_in(@entries + [:taken_back(swap)]) == made_in(@entries)
  proof an_entry_ends_only_its_swap(made_in(@entries), @entries, :taken_back(swap))
  @in_force.retain(other => other != swap)
  @entries.push(:taken_back(swap))
  :taken_back(swap)
}
