import ./plan

test "every block has one stall, except for the four under the trees" {
  for column in 0..plan.columns {
    for row in 0..plan.rows {
      is_open = 3 <= column <= 4 and 2 <= row <= 3
      expect Stall.all.count(stall => stall.block() == Block { column, row }) == Int(not is_open)
    }
  }
}
