// The closures that a draw starts with, which are those that it keeps and the Christmas break.
// redraws.tests has the tests.
import unicode
import ./calendar { date_of, night_of }
import ./fixtures { Closure }
import ./league { League, PubId }
import ./season { Season }

// The season's closures that reach into the league's dates, apart from those of pubs that have
// left. `were` has the place that each of the league's pubs had in the season, or none for a new
// row.
pub fn kept_from(season: Season, league: League, were: [PubId?]) -> List<Closure> {
  season.closures.filter(it => it.touches(league)).filter_map(closure => {
    venue = closure.venue else return closure
    Closure { ..closure, venue: try new_place(venue, season.league, league, were) }
  })
}

// A pub keeps its row whatever it's renamed. If that has gone, a new row with its name stands for
// it.
fn new_place(venue: PubId, before: League, league: League, were: [PubId?]) -> PubId? {
  if were.find(venue) is some(row) { return row }
  name = unicode.name_key(before.pubs[venue].name)
  for row, it in league.pubs {
    if were[row] is none and unicode.name_key(it.name) == name { return row }
  }

  none
}

pub fn christmas_break(year: Int) -> Closure {
  Closure {
    venue: none,
    from: night_of(year, 12, 21),
    to: night_of(year + 1, 1, 3),
    reason: "Christmas",
  }
}

// Adds the Christmas break, if the league's dates reach it and it isn't kept already. If it's the
// same season that's being drawn again, `redrawn` is its league as it was.
pub fn with_christmas(
  kept: [Closure],
  league: League,
  redrawn: read League? = none,
) -> List<Closure> {
  usual = christmas_break(date_of(league.first_night).year)
  if not usual.touches(league) or kept.any(it => is_same_break(it, usual)) { return kept }

  // This is the order that the page lists them in. A new season's break comes last, and the one
  // that a season gains by being drawn again comes first.
  before = redrawn else return kept + [usual]

  // A season that already reached the break, and hasn't got it, is taken to have had it removed on
  // purpose.
  if usual.touches(before) { kept } else { [usual] + kept }
}

// The secretary may have changed the break's name, or its dates.
fn is_same_break(kept: Closure, usual: Closure) -> Bool {
  has_its_dates = kept.from == usual.from and kept.to == usual.to
  overlaps = kept.from <= usual.to and usual.from <= kept.to
  kept.venue is none and (has_its_dates or (overlaps and kept.reason == usual.reason))
}
