// Long runs of away matches.
import ./fixtures { MatchId }
import ./league { RunLength, TeamId }
import ./season { Season }

pub data AwayRun { team: TeamId, matches: List<MatchId> }

// A team's matches in the order that they're played. Those in the tray have no place in it.
pub fn diary(season: Season, team: TeamId) -> List<MatchId> {
  claim every id in result { id < season.fixtures.size }
  claim every id, it in season.fixtures {
    is_due = (it.home == team or it.away == team) and it.state is :booked | :played
    result.count(listed => listed == id) == if is_due { 1 } else { 0 }
  }

  claim every at in 1..result.size {
    season.fixtures[result[at - 1]].night <= season.fixtures[result[at]].night
  }

  season.matches_where(fixture => fixture.has_team(team) and not fixture.is_in_tray())
}

// A run that has all been played isn't listed, since nothing can be done about it.
pub fn away_runs(season: Season) -> List<AwayRun> {
  var found = List<AwayRun>()
  for team in 0..season.league.teams.size {
    ids = diary(season, team)
    is_away = ids.map(id => season.fixtures[id].away == team)
    for (from, to) in stretches(is_away, season.league.long_run) {
      if ids[from..to].any(id => season.fixtures[id].state != :played) {
        found.push(AwayRun { team, matches: ids[from..to] })
      }
    }
  }

  found.sorted_by(run => season.fixtures[run.matches[0]].night)
}

spec fn is_stretch(is_away: [Bool], from: Int, to: Int) -> Bool {
  0 <= from < to <= is_away.size
    and (from == 0 or not is_away[from - 1])
    and (to == is_away.size or not is_away[to])
    and every at in from..to { is_away[at] }
}

// Finds where each unbroken stretch of at least `least` away matches starts and ends.
fn stretches(is_away: [Bool], least: RunLength) -> List<(Size, Size)> {
  claim every from: Size {
    every to: Size {
      result.has((from, to)) == (to - from >= least and is_stretch(is_away, from, to))
    }
  }

  var found = List<(Size, Size)>(), start: Size = 0
  for at, away in is_away {
    invariant start <= at and (start == 0 or not is_away[start - 1])
    invariant every within in start..at { is_away[within] }
    invariant every from: Size {
      every to: Size {
        found.has((from, to)) == (from + least <= to <= at and is_stretch(is_away, from, to))
      }
    }

    end = at + 1
    if not away {
      start = end
    } else if is_away.get(end) != true and end - start >= least {
      found.push((start, end))
    }
  }

  found
}
