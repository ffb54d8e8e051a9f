// A speck for each coin. The GPU keeps a copy of these, and is only sent the ones that change, so
// other modules can't change one without that being noted here.
import ../rules/ledger { Coin, coin_count }
import ./speck { Speck, Time }

// `edition` counts the changes, and `changed_in` has the edition in which each speck last changed.
// The market's clock wouldn't do for that, since it stands still in a pause.
pub type Swarm {
  pub readonly specks: List<Speck>,
  pub readonly edition: Int = 0,
  changed_in: List<Int> = List.filled(coin_count, 0),
} where specks.size == coin_count and changed_in.size == coin_count
  claim every coin: Coin { @specks[coin].coin == coin }
  claim every method { is_later(old self, self) }

// Whatever differs between the two is marked as having changed since the first.
spec fn is_later(before: Swarm, after: Swarm) -> Bool {
  after.edition >= before.edition and every coin: Coin {
    after.changed_in[coin] > before.edition
      or (after.changed_in[coin] == before.changed_in[coin]
        and identical(after.specks[coin], before.specks[coin]))
  }
}

// Every speck starts out like this one, apart from its coin.
pub fn Swarm.new(model: Speck) -> Swarm {
  Swarm { specks: List.filled_by(coin_count, coin => Speck { ..model, coin: u16(coin) }) }
}

// Replaces the speck that has the same coin.
pub fn Swarm.put(edit self, speck: Speck) {
  require speck.coin < coin_count
  claim every coin: Coin {
    identical(@specks[coin], if coin == speck.coin { speck } else { (old @specks)[coin] })
  }

  @edition += 1
  @changed_in[speck.coin] = @edition
  @specks[speck.coin] = speck
}

pub fn Swarm.reschedule(edit self, coin: Coin, leaves_at: Time) {
  @put(Speck { ..@specks[coin], leaves_at: u32.wrap(leaves_at) })
}

// The specks that have changed since this edition, in the order of their coins.
pub fn Swarm.changed_since(self, edition: Int) -> List<Speck> {
  claim every coin: Coin {
    @changed_in[coin] <= edition or any speck in result { speck.coin == coin }
  }

  claim every speck in result {
    speck.coin < coin_count and identical(speck, @specks[speck.coin])
  }

  claim every k in 1..result.size { result[k - 1].coin < result[k].coin }

  var changed = List<Speck>()
  for coin, latest in @changed_in {
    if latest > edition { changed.push(@specks[coin]) }
  }

  changed
}

// However many calls lie between two frames, the second is told of each speck that they changed.
pub proof fn no_change_is_missed(first: Swarm, between: Swarm, second: Swarm, coin: Coin) {
  require is_later(first, between) and is_later(between, second)
  claim is_later(first, second)
  claim identical(second.specks[coin], first.specks[coin])
    or any speck in second.changed_since(first.edition) { identical(speck, second.specks[coin]) }
}
