// A week passes like one long day. The market trades while the sun is up, the circle meets as it
// goes down, and the pot is spent by lamplight.
import ../rules/rota { member_count }
import ./speck { Time }

pub const week_length = 44_000

// What the circle does each week, and how many milliseconds into it.
pub table Custom | starts_at: Int {
  begin_week     | 0
  unveil         | 6000
  ask_for_swap   | 11_000
  set_out        | 16_000
  fill_pot       | 27_000
  award_pot      | 32_000
  spend_pot      | 37_000
  go_home        | 40_000
}

pub fn Custom.due_at(now: Time) -> Custom? {
  Custom.all.first_where(custom => custom.starts_at == now % week_length)
}

// The first week is week 1.
pub fn week_at(now: Time) -> Int { now / week_length + 1 }

// A round lasts to the end of its twelfth week, though the rota turns over when that pot is taken.
pub fn round_at(now: Time) -> Int {
  claim if now >= 0 {
    (result - 1) * 12 * week_length <= now < result * 12 * week_length
  }

  week_at(now).ceil_div(member_count)
}

pub table Season | title: Str {
  cool           | "Cool season"
  harmattan      | "Harmattan"
  heat           | "Hot season"
  rains          | "The rains"
}

// A year is shorter than a round, so a woman's turns fall in different weather.
const year: [Season; _] = [
  :cool, :cool, :cool, :harmattan, :harmattan, :heat, :heat, :rains, :rains, :rains,
]

pub fn season_at(now: Time) -> Season { year[(week_at(now) - 1) % year.size] }
