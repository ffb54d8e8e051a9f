fn arriving(dye: Dye, count: Size) -> List<Piece> { List.filled(count, Piece { dye, spot: none }) }

test "no two coins get the same spot, however many arrive" (handfuls: List<(Dye, u8)>) {
  mat = Mat.woven(:eyes, 3)
  var pieces = List<Piece>()
  for (dye, count) in handfuls[..min(handfuls.size, 10)] {
    pieces.append(arriving(dye, count))
    spots = mat.arrange(pieces)
    expect Set.of(spots).size == pieces.size
    for k, spot in spots { pieces[k].spot = spot }
  }
}

test "each color gets a band as wide as its part of the purse" {
  mat = Mat.woven(each(Motif.all), 2)
  quarter = mat.cells.size / 4
  spots = mat.arrange(arriving(7, 300) + arriving(2, 100))
  expect spots[..300].all(spot => quarter <= spot < mat.cells.size)
  expect spots[300..].all(spot => spot <= quarter)
}

test "one more coin of the same color disturbs no other" {
  mat = Mat.woven(:star, 0)
  spots: List<Spot> = [40, 7, 300]
  pieces = spots.map(spot => Piece { dye: 5, spot }) + arriving(5, 1)
  expect mat.arrange(pieces) == [40, 7, 300, 0]
}
