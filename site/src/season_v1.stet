// A season as it was first saved, when its matches didn't record that they'd been rearranged.
import json { Json }
import ./calendar { Night }
import ./fixtures { Closure, Fixture }
import ./league { League }
import ./rules

pub type SeasonV1 {
  pub readonly league: League,
  pub readonly round_nights: List<Night>,
  pub readonly fixtures: List<Fixture>,
  pub readonly closures: List<Closure>,
}
  claim rules.all_meet_home_and_away(@fixtures, @league.teams.size)
  claim every fixture in @fixtures { rules.belongs_to(fixture, @league, @round_nights.size) }
  claim every fixture in @fixtures { @league.teams.get(fixture.home)?.venue == fixture.venue }
  claim rules.no_team_plays_twice(@fixtures)
  claim rules.no_pub_is_overfilled(@fixtures, @league.pubs)
  claim rules.no_closed_pub_is_booked(@fixtures, @closures)
  claim every night in @round_nights { @league.has_night(night) }
  claim every closure in @closures { closure.is_for(@league) }

pub SeasonV1 is Json
