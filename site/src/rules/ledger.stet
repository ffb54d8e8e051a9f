// Who holds each coin. Coins are told apart by their numbers, and other modules can only move them
// through the methods here.

pub const coin_count = 30_000
pub const purse_count = 217

pub type Coin = Int where 0 <= it < coin_count
pub type Purse = Int where 0 <= it < purse_count

// Each purse is a stack, and is spent from the top, which is the end of its list.
pub type Ledger { pub readonly purses: List<List<Coin>> } where purses.size == purse_count
  // Every coin is in exactly one place, so none can appear, vanish or be spent twice.
  claim every coin: Coin { @purses.sum(purse => purse.count_of(coin)) == 1 }
  claim @purses.sum(purse => purse.size) == coin_count

// A ledger in which one purse has all of the coins.
pub fn Ledger.new(first: Purse) -> Ledger {
  claim every purse: Purse {
    result.balance(purse) == (if purse == first { coin_count } else { 0 })
  }

  var coins = List<Coin>()
  for coin in 0..coin_count { coins.push(coin) }

  var purses = List.filled(purse_count, List<Coin>())
  purses[first] = coins
  Ledger { purses }
}

pub fn Ledger.balance(self, purse: Purse) -> Size { @purses[purse].size }

// Apart from these two, every purse has the same coins in the same order.
pub spec fn differ_only_in(before: Ledger, after: Ledger, one: Purse, other: Purse) -> Bool {
  every purse: Purse {
    purse == one or purse == other or after.purses[purse] == before.purses[purse]
  }
}

pub spec fn stays_put(coin: Coin, before: Ledger, after: Ledger) -> Bool {
  every purse: Purse {
    if before.purses[purse].has(coin) { after.purses[purse].has(coin) }
  }
}

// Moves coins from the top of one purse to the top of another.
pub fn Ledger.pay(edit self, from: Purse, to: Purse, amount: Size) {
  require from != to and amount <= @balance(from)
  spec kept = old @balance(from) - amount
  claim @purses[from] == (old @purses)[from][..kept]
  claim @purses[to] == (old @purses)[to] + (old @purses)[from][kept..]
  claim differ_only_in(old self, self, from, to)

  left = @balance(from) - amount
  handful: List<Coin> = @purses[from][left..]
  @purses[from].truncate(left)
  @purses[to].extend(handful)
}

// Has two coins in a purse change places, which changes the order in which they're spent.
pub fn Ledger.stir(edit self, purse: Purse, first: Size, second: Size) {
  require first < @balance(purse) and second < @balance(purse)
  claim is_permutation(@purses[purse], (old @purses)[purse])
  claim @purses[purse][second] == (old @purses)[purse][first]
  claim every other: Purse { other == purse or @purses[other] == (old @purses)[other] }

  @purses[purse].swap(first, second)
}

// No coin is lost, and no two purses have the same one.
pub proof fn has_one_holder(ledger: Ledger, coin: Coin) {
  claim any purse: Purse { ledger.purses[purse].has(coin) }
  claim every one: Purse {
    every other: Purse {
      one == other or not (ledger.purses[one].has(coin) and ledger.purses[other].has(coin))
    }
  }
}
