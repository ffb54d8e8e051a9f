// Whose turn it is to take the pot.

pub const member_count = 12

pub type Member = Int where 0 <= it < member_count

// Every round begins in this order, so a member's number is her usual place.
pub const first_order: List<Member> = [0, 1, 2, 3, 4, 5, 6, 7, 8, 9, 10, 11]

// `order` is this round's, and its first `turn` members have had their pots. `takers` records who
// took each pot since the circle began.
pub type Rota {
  pub readonly order: List<Member>,
  pub readonly turn: Size = 0,
  pub readonly rounds_done: Size = 0,
  pub readonly takers: List<Member> = [],
} where order.size == member_count and turn < member_count
  claim every member: Member { @order.count_of(member) == 1 }
  // Each member has had one pot in every finished round, and one more if her turn has passed.
  claim every member: Member {
    @takers.count_of(member) == @rounds_done + @order[..@turn].count_of(member)
  }
  claim @takers.size == @rounds_done * member_count + @turn
  claim @takers[@rounds_done * member_count..] == @order[..@turn]
  claim every round in 1..=@rounds_done {
    every member: Member {
      @takers[(round - 1) * member_count..round * member_count].count_of(member) == 1
    }
  }

pub fn Rota.new() -> Rota {
  claim result.takers.is_empty() and result.order == first_order

  Rota { order: first_order }
}

pub fn Rota.next(self) -> Member {
  claim result == @order[@takers.size % member_count]
  claim @takers.count_of(result) == @rounds_done

  @order[@turn]
}

// Whether her pot is still to come in this round.
pub fn Rota.is_waiting(self, member: Member) -> Bool {
  claim result == (@takers.count_of(member) == @rounds_done)

  not @order[..@turn].has(member)
}

pub fn Rota.place_of(self, member: Member) -> Size {
  claim result < member_count and @order[result] == member

  @order.find(member) else panic("every member has a place")
}

// The week that's hers in this round. The circle's first pot is week 1's.
pub fn Rota.week_of(self, member: Member) -> Int {
  claim if @is_waiting(member) { result == @takers.size + @pots_before(member) + 1 }

  @rounds_done * member_count + @place_of(member) + 1
}

// The first round is round 1. One that's over keeps the order in which its pots were taken.
pub fn Rota.order_in(self, round: Int) -> List<Member> {
  require 1 <= round <= @rounds_done + 1
  claim result.size == member_count and if round > @rounds_done { result == @order }
  claim every member: Member { result.count_of(member) == 1 }
  claim every place, member in result {
    if @takers.get((round - 1) * 12 + place) is some(taker) { member == taker }
  }

  if round > @rounds_done { return @order }
  @takers[(round - 1) * member_count..round * member_count]
}

// How many pots go to others before her next one, if nobody swaps.
pub fn Rota.pots_before(self, member: Member) -> Int {
  claim 0 <= result <= 22 and (result == 0) == (member == @next())

  if @is_waiting(member) { @place_of(member) - @turn } else { member_count - @turn + member }
}

// Records that the next member has taken her pot. A round's swaps end with its last one.
pub fn Rota.advance(edit self) {
  claim @takers == old @takers + [old @next()]
  claim @order == (if @takers.size % member_count == 0 { first_order } else { old @order })

  // Each of the others has just one pot less to wait, even across the end of a round.
  claim every member: Member {
    member == old @next() or @pots_before(member) == (old self).pots_before(member) - 1
  }

  @takers.push(@next())
  if @turn + 1 < member_count {
    @turn += 1
  } else {
    @order = first_order
    @turn = 0
    @rounds_done += 1
  }
}

// The two have each other's places, and nothing else has changed.
pub spec fn is_swap(before: Rota, after: Rota, one: Member, other: Member) -> Bool {
  after.takers == before.takers
    and after.turn == before.turn
    and after.rounds_done == before.rounds_done
    and every place, was in before.order {
      after.order[place] == (if was == one { other } else if was == other { one } else { was })
    }
}

// A swap exchanges the two women's weeks, and leaves every other woman hers.
pub proof fn only_two_weeks_change(before: Rota, after: Rota, one: Member, other: Member) {
  require is_swap(before, after, one, other)
  claim after.week_of(one) == before.week_of(other) and after.week_of(other) == before.week_of(one)
  claim every member: Member {
    member == one or member == other or after.week_of(member) == before.week_of(member)
  }
}

// Two friends change places. It's refused if either has had her pot in this round, since she would
// then get a second one.
pub fn Rota.swap(edit self, asker: Member, friend: Member) -> Bool {
  claim result == (asker != friend and old @is_waiting(asker) and old @is_waiting(friend))
  claim if result { is_swap(old self, self, asker, friend) } else { identical(self, old self) }

  if asker == friend or not @is_waiting(asker) or not @is_waiting(friend) { return false }
  @order.swap(@place_of(asker), @place_of(friend))
  true
}

// However they swap, nobody gets a second pot while another is still waiting for her first, and a
// round leaves everyone with the same number.
pub proof fn nobody_is_left_behind(rota: Rota, one: Member, other: Member) {
  claim rota.takers.count_of(one) <= rota.takers.count_of(other) + 1
  claim if rota.takers.size % 12 == 0 { rota.takers.count_of(one) == rota.takers.size / 12 }
}
