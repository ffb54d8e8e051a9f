import ../market/market { Market }
import ../rules/ledger { Coin }

fn replaces_just(coins: [Coin]) -> Bool {
  var wanted = copy Market(1).money.swarm.specks
  var specks = gpu.Buffer.of(wanted)
  for coin in coins { wanted[coin].dye = 5 }
  update(edit specks, wanted.filter(speck => speck.dye == 5))
  specks.read() == wanted
}

test "an update replaces just its own specks: none, the first, the last, neighbors or all" {
  expect replaces_just([])
  expect replaces_just([0])
  expect replaces_just([29_999])
  expect replaces_just([255, 256, 258])
  expect replaces_just(List.filled_by(30_000, coin => Coin(coin)))
}
