// A season's plan. Only this file can change one, so only its functions have to keep the rules.
import json { Json }
import ./calendar { Night }
import ./draw
import ./fixtures {
  Closure, Fixture, MatchId, Obstacle, Round, is_closed, is_playing, matches_at, weekly_nights,
}
import ./league { League }
import ./rules

pub type Refusal = outside_season

pub type Season {
  pub readonly league: League,
  pub readonly round_nights: List<Night>,
  pub readonly fixtures: List<Fixture>,
  pub readonly closures: List<Closure>,
}
  claim rules.all_meet_home_and_away(@fixtures, @league.teams.size)
  claim every fixture in @fixtures { rules.belongs_to(fixture, @league, @round_nights.size) }
  claim rules.no_team_plays_twice(@fixtures)
  claim rules.no_pub_is_overfilled(@fixtures, @league.pubs)
  claim rules.no_closed_pub_is_booked(@fixtures, @closures)
  claim every night in @round_nights { @league.has_night(night) }
  claim every closure in @closures { closure.is_for(@league) }

pub Season is Json

// Draws the rounds a week apart from the first night. Whatever doesn't fit starts in the tray.
pub fn Season.new(league: League, closures: [Closure]) -> Season {
  weeks = weekly_nights(closures, league.first_night, draw.round_count(league.teams.size))
  round_nights = in_season(weeks, league)
  var season = Season {
    league,
    round_nights,
    fixtures: draw.pairings(league, round_nights),
    closures: closures.filter(closure => closure.is_for(league)),
  }

  season.put_back()
  season
}

fn in_season(nights: [Int], league: League) -> List<Night> {
  if not nights.all(night => league.has_night(night)) { fail Refusal.outside_season }
  nights.map(night => Night(night))
}

// Says what stops a match that's in the tray from being played on this night.
pub fn Season.obstacle(self, id: MatchId, night: Night) -> Obstacle? {
  Fixture { home, away, venue, .. } = @fixtures[id]
  if is_closed(@closures, venue, night) { return :closed }
  if is_playing(@fixtures, home, night) { return :playing(home) }
  if is_playing(@fixtures, away, night) { return :playing(away) }
  if matches_at(@fixtures, venue, night) >= @league.pubs[venue].room { return :full }
  none
}

// Lists the matches that pass a test, in order of their nights.
pub fn Season.matches_where(self, passes: fn(Fixture) -> Bool) -> List<MatchId> {
  var found = List<MatchId>()
  for id, fixture in @fixtures {
    if passes(fixture) { found.push(id) }
  }

  found.sorted_by(id => @fixtures[id].night)
}

pub fn Season.tray(self) -> List<MatchId> { @matches_where(fixture => fixture.is_in_tray()) }

// This is the only way for a match to leave the tray.
fn Season.place(edit self, id: MatchId, night: Night) {
  proved require id < @fixtures.size and @fixtures[id].is_in_tray()
  proved require @league.has_night(night) and @obstacle(id, night) is none

  @fixtures[id] = Fixture { ..@fixtures[id], night, state: :booked }
}

// Returns each displaced match to its night, if nothing is in its way now.
fn Season.put_back(edit self) {
  for id in 0..@fixtures.size {
    night = @fixtures[id].night
    if @fixtures[id].state == :displaced and @obstacle(id, night) is none { @place(id, night) }
  }
}
