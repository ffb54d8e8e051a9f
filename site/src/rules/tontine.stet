// The savings circle. Each week its members put the same share in a pot, and one of them takes it
// all. The rest of the program can only move coins through a Tontine, so it can't break these
// rules.
import ./ledger { Coin, Ledger, Purse, coin_count, differ_only_in }
import ./rota { Member, Rota, first_order, is_swap, member_count }

pub const share = 250
pub const pot_size = share * member_count
pub const pot = 0

// A coin has the color of the member who last took it in a pot, or else is plain brass.
pub type Dye = Int where 0 <= it <= member_count
pub const brass = member_count
pub const dye_count = member_count + 1

// A coin belongs to the last pot that it was taken in. Pots are known by their weeks, which begin
// at 1, and a brass coin belongs to none.
pub type Origin = Size
pub const no_pot = 0

// The purse in which a member brings her share to a meeting, and takes her pot away.
pub fn bowl(member: Member) -> Purse { 1 + member }

pub spec fn is_bowl(purse: Purse) -> Bool {
  any member: Member { purse == bowl(member) }
}

pub proof fn each_has_her_own_bowl(one: Member, other: Member) {
  claim bowl(one) != pot and (bowl(one) == bowl(other)) == (one == other)
}

pub type Tontine {
  pub readonly ledger: Ledger,
  pub readonly rota: Rota,
  pub readonly dyes: List<Dye>,
  pub readonly origins: List<Origin>,
  pub readonly paid_in: List<Int>,
  pub readonly taken_out: List<Int>,
  pub readonly is_pot_full: Bool = false,
}
  where dyes.size == coin_count
    and origins.size == coin_count
    and paid_in.size == member_count
    and taken_out.size == member_count
  claim @ledger.balance(pot) == (if @is_pot_full { pot_size } else { 0 })
  // Everyone has paid one share for each pot, and has had the whole of each pot that she took.
  claim every member: Member {
    @paid_in[member] == share * (@rota.takers.size + Int(@is_pot_full))
  }
  claim every member: Member {
    @taken_out[member] == pot_size * @rota.takers.count_of(member)
  }
  // A coin is brass, or else belongs to a pot that has been taken and has its taker's color.
  claim every coin: Coin {
    @origins[coin] <= @rota.takers.size and @dyes[coin] == dye_from(@origins[coin], @rota.takers)
  }
  claim every week in 1..=@rota.takers.size { @origins.count_of(week) <= pot_size }
  // These two also bind any method that's added later.
  claim every method except [swap_turns, award_pot] { @rota.order == old @rota.order }
  claim every method except [award_pot] {
    @dyes == old @dyes and @origins == old @origins and @rota.takers == old @rota.takers
  }

spec fn dye_from(origin: Origin, takers: [Member]) -> Int {
  if origin == no_pot { brass } else { takers[origin - 1] }
}

pub fn Tontine.new(first_holder: Purse) -> Tontine {
  require first_holder != pot
  claim result.ledger.balance(first_holder) == coin_count and result.rota.takers.is_empty()
  claim every dye in result.dyes { dye == brass }

  Tontine {
    ledger: Ledger(first_holder),
    rota: Rota(),
    dyes: List.filled(coin_count, brass),
    origins: List.filled(coin_count, no_pot),
    paid_in: List.filled(member_count, 0),
    taken_out: List.filled(member_count, 0),
  }
}

// An everyday payment, which can't touch the pot.
pub fn Tontine.trade(edit self, from: Purse, to: Purse, amount: Size) {
  require from != pot and to != pot and from != to and amount <= @ledger.balance(from)
  claim @ledger.balance(from) == old @ledger.balance(from) - amount
  claim @ledger.balance(to) == old @ledger.balance(to) + amount
  spec kept = old @ledger.balance(from) - amount
  claim @ledger.purses[from] == (old @ledger).purses[from][..kept]
  claim @ledger.purses[to] == (old @ledger).purses[to] + (old @ledger).purses[from][kept..]
  claim differ_only_in(old @ledger, @ledger, from, to)
  claim identical(self, Tontine { ..old self, ledger: @ledger })

  @ledger.pay(from, to, amount)
}

pub fn Tontine.stir(edit self, purse: Purse, first: Size, second: Size) {
  require first < @ledger.balance(purse) and second < @ledger.balance(purse)
  claim is_permutation(@ledger.purses[purse], (old @ledger).purses[purse])
  claim @ledger.purses[purse][second] == (old @ledger).purses[purse][first]
  claim differ_only_in(old @ledger, @ledger, purse, purse)
  claim identical(self, Tontine { ..old self, ledger: @ledger })

  @ledger.stir(purse, first, second)
}

pub fn Tontine.swap_turns(edit self, asker: Member, friend: Member) -> Bool {
  claim result == (asker != friend and old @rota.is_waiting(asker) and old @rota.is_waiting(friend))
  claim if result { is_swap(old @rota, @rota, asker, friend) } else { identical(self, old self) }
  claim identical(self, Tontine { ..old self, rota: @rota })

  @rota.swap(asker, friend)
}

// Each coin is either where it was or in the pot.
spec fn only_feeds_pot(before: Ledger, after: Ledger) -> Bool {
  every purse: Purse {
    every coin: Coin {
      if before.purses[purse].has(coin) {
        after.purses[purse].has(coin) or after.purses[pot].has(coin)
      }
    }
  }
}

// Takes one share from every bowl. If anyone is short, then nobody pays.
pub fn Tontine.fill_pot(edit self) -> Bool {
  spec all_can_pay = every member: Member { (old @ledger).balance(bowl(member)) >= share }
  claim result == (all_can_pay and not old @is_pot_full)
  claim @dyes == old @dyes and identical(@rota, old @rota)
  claim if result { @is_pot_full } else { identical(self, old self) }
  claim if result {
    every member: Member {
      @ledger.balance(bowl(member)) == (old @ledger).balance(bowl(member)) - share
    }
  }

  claim every purse: Purse {
    purse == pot or is_bowl(purse) or @ledger.purses[purse] == (old @ledger).purses[purse]
  }

  claim every member: Member {
    @ledger.purses[bowl(member)].is_prefix_of((old @ledger).purses[bowl(member)])
  }

  claim only_feeds_pot(old @ledger, @ledger)

  if @is_pot_full { return false }
  for member in 0..member_count {
    if @ledger.balance(bowl(member)) < share { return false }
  }

  for member in 0..member_count {
    invariant only_feeds_pot(old @ledger, @ledger)

    @ledger.pay(bowl(member), pot, share)
    @paid_in[member] += share
  }

  @is_pot_full = true
  true
}

// Gives the whole pot to the member whose turn it is. Those coins turn her color and become this
// week's, and no others do.
pub fn Tontine.award_pot(edit self) {
  require @is_pot_full
  spec taker = old @rota.next()
  spec coins = (old @ledger).purses[pot]
  claim @rota.takers == old @rota.takers + [taker]
  claim @rota.order
    == (if @rota.takers.size % member_count == 0 { first_order } else { old @rota.order })
  claim @ledger.purses[bowl(taker)] == (old @ledger).purses[bowl(taker)] + coins
  claim not @is_pot_full and differ_only_in(old @ledger, @ledger, pot, bowl(taker))
  claim every coin: Coin {
    @dyes[coin] == (if coins.has(coin) { taker } else { (old @dyes)[coin] })
  }

  claim every coin: Coin {
    @origins[coin] == (if coins.has(coin) { @rota.takers.size } else { (old @origins)[coin] })
  }

  (member, week) = (@rota.next(), @rota.takers.size + 1)
  for k, coin in @ledger.purses[pot] {
    invariant @origins.count_of(week) <= k

    (@dyes[coin], @origins[coin]) = (member, week)
  }

  @ledger.pay(pot, bowl(member), pot_size)
  @taken_out[member] += pot_size
  @rota.advance()
  @is_pot_full = false
}

// How many coins have each origin: first the brass ones, and then those of each pot in turn.
pub fn Tontine.tally(self) -> List<Int> {
  claim result.size == @rota.takers.size + 1 and result.sum() == coin_count
  claim every origin, coins in result { coins == @origins.count_of(origin) }

  var counts = List.filled(@rota.takers.size + 1, 0)
  for origin in @origins { counts[origin] += 1 }
  counts
}

// The circle costs nobody anything. When a round ends, each has had back just what she put in.
pub proof fn nobody_loses(tontine: Tontine, member: Member) {
  claim if tontine.rota.takers.size % 12 == 0 and not tontine.is_pot_full {
    tontine.taken_out[member] == tontine.paid_in[member]
  }
}
