// What a captain can rely on in any season. These follow from the claims on Season.
part of season

// Whatever the night, nobody turns up to find the tables taken or their opponents elsewhere. This
// uses none of the helpers that the rules share with the code.
pub proof fn no_wasted_journeys(season: Season, night: Night, venue: PubId, team: TeamId) {
  require venue < season.league.pubs.size

  spec is_awaited = any it in season.fixtures {
    it.night == night and it.state == :booked and it.venue == venue
  }

  claim not is_awaited
    or season.league.pubs[venue].room >= season.fixtures.count(
      it => it.night == night and it.state is :booked | :played and it.venue == venue
    )
  claim every one, first in season.fixtures {
    every other, second in season.fixtures {
      one == other or not (needs(first, team, night) and needs(second, team, night))
    }
  }
}

// Nobody is sent to a locked door, or kept at home for nothing. This too uses no shared helper.
pub proof fn booked_just_when_it_can_be(season: Season, id: MatchId) {
  require id < season.fixtures.size

  spec it = season.fixtures[id]
  spec is_shut = any closure in season.closures {
    (closure.venue else it.venue) == it.venue and closure.from <= it.night <= closure.to
  }

  spec is_team_busy = any other in season.fixtures {
    needs(other, it.home, it.night) or needs(other, it.away, it.night)
  }

  spec is_full = season.league.pubs[it.venue].room <= season.fixtures.count(
    other => other.night == it.night
      and other.state is :booked | :played
      and other.venue == it.venue
  )
  claim if it.state == :booked { not is_shut }
  claim if it.state == :displaced { is_shut or is_team_busy or is_full }
}

// Nobody is sent to a pub that the home team has left, or hasn't yet moved to. This shares no
// helper either, and so it says what venue_for means.
pub proof fn the_hosts_are_there(season: Season, id: MatchId, night: Night) {
  require id < season.fixtures.size

  spec it = season.fixtures[id]
  claim has_pub(season, it.home, night, season.venue_for(id, night))
  claim it.state == :played or has_pub(season, it.home, it.night, it.venue)
}

spec fn has_pub(season: Season, team: TeamId, night: Night, venue: PubId) -> Bool {
  current = season.moves.filter(it => it.team == team and it.from <= night <= (it.to else night))
  if current.is_empty() {
    venue == season.league.teams[team].venue
  } else {
    current.all(it => it.venue == venue)
  }
}

spec fn needs(it: Fixture, team: TeamId, night: Night) -> Bool {
  it.night == night and it.state is :booked | :played and (it.home == team or it.away == team)
}
