// The nights on which a match in the tray could be played.
import ./calendar { Night }
import ./fixtures { Fixture, MatchId, is_playing }
import ./season { Season }

// This is the promise about suggested nights, in words that share only venue_for with
// Season.obstacle.
spec fn is_safe(season: Season, id: MatchId, night: Int) -> Bool {
  it = season.fixtures[id]
  venue = season.venue_for(id, night)
  that_night =
    season.fixtures.filter(other => other.night == night and other.state is :booked | :played)
  that_night.count(other => other.venue == venue) < season.league.pubs[venue].room
    and that_night.all(other => other.home != it.home and other.away != it.home)
    and that_night.all(other => other.home != it.away and other.away != it.away)
    and season.closures.all(
      shut => night < shut.from
        or night > shut.to
        or (shut.venue is not none and shut.venue != venue)
    )
}

proof fn is_safe_just_when_clear(season: Season, id: MatchId, night: Night) {
  require id < season.fixtures.size
  claim is_safe(season, id, night) == (season.obstacle(id, night) is none)
}

// Lists every night from today on that would do, apart from the one that the match lost.
pub fn possible_nights(season: Season, id: MatchId, today: Night) -> List<Night> {
  require id < season.fixtures.size
  claim every night: Night {
    result.has(night)
      == (night >= today
        and night != season.fixtures[id].night
        and season.league.plays_on(night)
        and is_safe(season, id, night))
  }

  league = season.league
  var nights = List<Night>()
  for night in max(today, league.first_night)..=league.last_night {
    invariant every earlier: Night {
      nights.has(earlier)
        == (today <= earlier < night
          and earlier != season.fixtures[id].night
          and league.plays_on(earlier)
          and is_safe(season, id, earlier))
    }

    if night == season.fixtures[id].night or not league.plays_on(night) { continue }
    proof is_safe_just_when_clear(season, id, night)
    if season.obstacle(id, night) is none { nights.push(night) }
  }

  nights
}

// Whether either team would be out on two nights running.
pub fn is_back_to_back(others: [Fixture], fixture: Fixture, night: Int) -> Bool {
  [fixture.home, fixture.away].any(
    team => is_playing(others, team, night - 1) or is_playing(others, team, night + 1)
  )
}

// The possible nights, best first. Those that give both teams a rest come first, and then those
// nearest to the night that was lost. Of two that are as near, the later gives more notice.
pub fn suggestions(season: Season, id: MatchId, today: Night) -> List<Night> {
  require id < season.fixtures.size
  claim is_permutation(result, possible_nights(season, id, today))
  claim every night in result { is_safe(season, id, night) }

  fixture = season.fixtures[id]
  possible_nights(season, id, today).sorted_by(
    night => (
      is_back_to_back(season.fixtures, fixture, night),
      (night - fixture.night).abs(),
      -night,
    )
  )
}
