// The checks that a draft has to pass to become a league. Each fails with what to tell the
// secretary.
part of drafts

pub data Mistake { message: Text }

fn Draft.league(self) -> League {
  var pubs = List<Pub>(), teams = List<Team>()
  for venue, it in @filled_pubs() {
    pubs.push(Pub { name: unicode.trim(it.name), room: it.room })
    for team in 0..it.teams.size { teams.push(Team { name: it.team_name(team), venue }) }
  }

  name = unicode.trim(@name)
  insist(not name.is_empty(), "The league needs a name.")
  check_names(pubs.map(it => it.name), "pub")
  check_names(teams.map(it => it.name), "team")
  insist(2 <= teams.size <= max_teams, "A league has from 2 to {max_teams} teams.")
  (first_night, last_night) = @nights()
  League {
    name,
    pubs,
    teams,
    first_night,
    last_night,
    spare_days: @spare_days,
    long_run: @long_run,
  }
}

fn Draft.nights(self) -> (Night, Night) {
  (some(first), some(last)) = (@first, @last)
    else fail Mistake { message: "Give the first and last nights." }
  insist(2000 <= first.year < 3000, "Check the year of the first night.")
  insist(first < last, "The last night has to come after the first.")
  insist(time.days_between(first, last) < max_nights, "A season can't be longer than a year.")
  (first.day_number(), last.day_number())
}

fn check_names(names: [Text], kind: Str) {
  var seen = Set<Text>()
  for name in names {
    insist(not name.is_empty(), "Every {kind} needs a name.")
    insist(not seen.has(unicode.name_key(name)), "There are two {kind}s called {name}.")
    seen.add(unicode.name_key(name))
  }
}

// The rounds skip the weeks when every pub is closed, so closures can leave a season too short.
fn check_length(league: League, closures: [Closure]) {
  rounds = draw.round_count(league.teams.size)
  end = weekly_nights(closures, league.first_night, rounds)[rounds - 1]
  until = Night.of(end).map(night => long_date(night)) else "the pubs reopen"
  insist(end <= league.last_night, "{rounds} weekly rounds need the season to last until {until}.")
}

fn insist(holds: Bool, message: Str) {
  if not holds { fail Mistake { message } }
}
