import ./helpers { after, march, small_season, the }
import ./histories { History }
import ./league { League }

expect stretches([true, true, true, false, true, true], 2) == [(0, 3), (4, 6)]
expect stretches([true, true, false], 3).is_empty()
expect away_runs(small_season()).is_empty()

test "losing a home match joins the away matches on either side" {
  expect away_runs(after([:postpone(the("DB"))]))
    == [AwayRun { team: 3, matches: ["AD", "CD", "BD"].map(the) }]
}

test "runs go by the nights, and not by the rounds' numbers" {
  // The Bobbins now go AAAHHH, the Aces HHHAAA, the Cobblers HAAHHA and the Dyers AHHAAH.
  season = after([:move_round(4, march(4))])
  expect away_runs(season).map(run => run.team) == [1, 0]
  expect away_runs(season)[0].matches == ["CB", "DB", "AB"].map(the)
}

test "a run is flagged until its last match is played" {
  expect away_runs(after([:postpone(the("DB")), :mark_played(["AD", "CD"].map(the))])).size == 1
  expect away_runs(after([:postpone(the("DB")), :mark_played(["AD", "CD", "BD"].map(the))]))
    .is_empty()
}

// Goes through the winter a night at a time.
fn runs_of(season: Season, team: TeamId) -> List<List<MatchId>> {
  var found: List<List<MatchId>> = [[]]
  for night in season.league.first_night..=season.league.last_night {
    for id, it in season.fixtures {
      if it.night != night or it.state is :displaced | :postponed { continue }
      if it.home == team { found.push([]) }
      if it.away == team { found[found.size - 1].push(id) }
    }
  }

  found.filter(
    ids => ids.size >= season.league.long_run
      and not ids.all(id => season.fixtures[id].state == :played)
  )
}

test "the flags agree with a walk through the winter" (history: History, long_run: RunLength) {
  var season = history.last_season()
  season.amend(League { ..season.league, long_run })
  flagged = away_runs(season)
  for team in 0..season.league.teams.size {
    expect flagged.filter(run => run.team == team).map(run => run.matches) == runs_of(season, team)
  }
}
