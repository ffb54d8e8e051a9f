// The market's clock this far into a week. `Custom` says what has happened by then: the pot is
// filled at 27 seconds, taken at 32 and spent at 37.
pub fn in_week(week: Int, time: Duration = 0s) -> Time { (week - 1) * week_length + time.ms() }

pub const seconds_in_week = week_length / 1000

// The other tests go by `week_length`, so this one holds it to what README.md says.
test "a week passes in 44 seconds" {
  expect (week_at(43_999), week_at(44_000)) == (1, 2)
  expect in_week(3, 1.5s) == 89_500
}
