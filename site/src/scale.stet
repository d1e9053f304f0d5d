// Where nights are on the board, in percent of its width.
import ./calendar { Night, date_of }
import ./league { League, max_nights }

// The board is a whole number of weeks wide, with a league night in the middle of each.
const margin = 3
const mat_nights = 6

pub data Extent { left: F64, width: F64 }

pub fn weeks(league: League) -> Int { (league.last_night - league.first_night + margin) / 7 + 1 }

fn percent(league: League, nights: Int) -> F64 { F64(nights) * 100.0 / F64(7 * weeks(league)) }

pub fn middle(league: League, night: Night) -> F64 {
  percent(league, night - league.first_night + margin) + percent(league, 1) / 2.0
}

// The part of a span that's within the season, if any is.
pub fn extent(league: League, from: Night, to: Night) -> Extent? {
  (first, last) = (max(from, league.first_night), min(to, league.last_night))
  if first > last { return none }
  Extent {
    left: percent(league, first - league.first_night + margin),
    width: percent(league, last - first + 1),
  }
}

// The night that's a fraction of the way across, or else the nearer end of the season.
pub fn night_at(league: League, fraction: F64) -> Night {
  offset = (fraction * F64(7 * weeks(league))).floor() - F64(margin)
  league.first_night + offset.to_int_clamped(0, league.last_night - league.first_night)
}

// No season is longer than this, so it's as far as anything can be carried across the board.
pub type Carry = Int where -max_nights <= it <= max_nights

// How many nights on a night's middle is, once it's carried this fraction of the way across.
pub fn nights_carried(league: League, fraction: F64) -> Carry {
  (fraction * F64(7 * weeks(league)) + 0.5).floor().to_int_clamped(-max_nights, max_nights)
}

// The first and last nights of each month that the season touches.
pub fn months(league: League) -> List<(Night, Night)> {
  all = date_of(league.first_night).year_month().through(date_of(league.last_night).year_month())
  all.map(month => (month.first_day().day_number(), month.last_day().day_number()))
}

// A mat is nearly a week wide, so one that would cover another goes in a row below it.
// The nights have to be in order, and the result has the row of each.
pub fn mat_rows(nights: [Night]) -> List<Size> {
  var rows = List<Size>(), last_in_row = List<Night>()
  for night in nights {
    row = last_in_row.find_where(last => night - last >= mat_nights) else last_in_row.size
    if row == last_in_row.size { last_in_row.push(night) } else { last_in_row[row] = night }
    rows.push(row)
  }

  rows
}
