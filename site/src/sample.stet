// The league that a first visit shows. Its teams are made up, and its dates follow today's.
import ./calendar { Night, date_of, night_of, on_or_after }
import ./draw_closures { christmas_break }
import ./fixtures { Closure }
import ./league { League, Pub, Team }
import ./season { Season }

const sample_pubs: List<(Text, List<Text>)> = [
  ("The Fleece", ["Fleece Tups", "Fleece Yows"]),
  ("The Black Bull", ["Bull Pegs", "His Nobs"]),
  ("Craven Heifer", ["Heifer A", "Heifer B"]),
  ("The Woolpack", ["Fifteen Twos"]),
  ("Miners Arms", ["Muggins"]),
  ("The Drovers", ["Double Run"]),
  ("White Rose", ["Nineteeners"]),
]

const fleece = 0
const woolpack = 3

// After January there's little left to plan, so this looks ahead to the next autumn.
pub fn winter_to_plan(today: Night) -> Int {
  date = date_of(today)
  if date.month == 1 { date.year - 1 } else { date.year }
}

pub fn sample_league(year: Int) -> League {
  var teams = List<Team>()
  for venue, (_, names) in sample_pubs {
    for name in names { teams.push(Team { name, venue }) }
  }

  first_night = on_or_after(night_of(year, 10, 15), :tuesday)
  League {
    name: "Upper Dales Cribbage League",
    pubs: sample_pubs.map(((name, _)) => Pub { name }),
    teams,
    first_night,
    last_night: on_or_after(first_night + 22 * 7, :thursday),
    spare_days: [:monday, :thursday],
  }
}

// Everything before today has been played, and two pubs are about to shut.
pub fn sample_season(today: Night) -> Season {
  year = winter_to_plan(today)
  var season = Season(sample_league(year), [christmas_break(year)])
  for id in season.overdue(today) { season.mark_played(id) }

  soon = on_or_after(max(today, night_of(year + 1, 1, 4)), :monday)

  // The roof takes two home matches in a row, which gives the board a long run to flag.
  next_at_home = season.matches_where(it => it.venue == woolpack and it.night > soon)[0]
  roof = season.fixtures[next_at_home].night
  season.set_closures([
    christmas_break(year),
    Closure { venue: fleece, from: soon + 4, to: soon + 19, reason: "Refit" },
    Closure { venue: woolpack, from: roof - 1, to: roof + 17, reason: "New roof" },
  ])
  season
}
