// What can be asked of a season, about its matches, its teams and its rounds.
part of season

// Lists the matches that pass a test, in order of their nights.
pub fn Season.matches_where(self, passes: fn(Fixture) -> Bool) -> List<MatchId> {
  var found = List<MatchId>()
  for id, fixture in @fixtures {
    if passes(fixture) { found.push(id) }
  }

  found.sorted_by(id => @fixtures[id].night)
}

pub fn Season.tray(self) -> List<MatchId> {
  claim every id, it in @fixtures { result.has(id) == (it.state is :displaced | :postponed) }

  @matches_where(fixture => fixture.is_in_tray())
}

// These should have been played by now, but haven't been ticked.
pub fn Season.overdue(self, today: Night) -> List<MatchId> {
  @matches_where(fixture => fixture.state == :booked and fixture.night < today)
}

pub fn Season.is_under_way(self) -> Bool { @fixtures.any(fixture => fixture.state == :played) }

// The pub that a match would be at, if it were to be played on this night.
pub fn Season.venue_for(self, id: MatchId, night: Int) -> PubId {
  venue_on(@league, @moves, @fixtures[id].home, night)
}

pub fn Season.obstacle(self, id: MatchId, night: Night) -> Obstacle? {
  there = Fixture { ..@fixtures[id], venue: @venue_for(id, night) }
  obstacle_to(there, night, @fixtures, @league.pubs, @closures)
}

// The same two teams' other match, in which this one's visitors are at home.
pub fn Season.other_match(self, id: MatchId) -> MatchId {
  require id < @fixtures.size
  claim never panics
  claim result != id and every at, it in @fixtures {
    change_rules.have_the_same_teams(it, @fixtures[id]) == (at == id or at == result)
  }

  Fixture { home, away, .. } = @fixtures[id]
  prove @fixtures.count(it => it.home == home and it.away == away) > 0
  proof rules.count_meetings(@fixtures, @league.teams.size, home, away)
  proof rules.count_meetings(@fixtures, @league.teams.size, away, home)
  @fixtures.find_where(it => it.home == away and it.away == home)
    else panic("two teams meet just once")
}

// This includes a played match whose round has since moved.
pub fn Season.has_own_night(self, fixture: Fixture) -> Bool {
  not fixture.is_in_tray()
    and (fixture.is_rearranged or fixture.night != @round_nights[fixture.round])
}

pub fn Season.moves_of(self, team: TeamId) -> List<Move> {
  @moves.filter(move => move.team == team).sorted_by(move => move.from)
}

pub fn Season.rounds_by_night(self) -> List<Round> {
  List.filled_by(@round_nights.size, round => Size(round)).sorted_by(round => @round_nights[round])
}

// The team that sits out of a round, if there's an odd number of them.
pub fn Season.bye_in(self, round: Round) -> TeamId? {
  for team in 0..@league.teams.size {
    if not @fixtures.any(it => it.round == round and it.has_team(team)) { return team }
  }

  none
}

// A round is over once it has begun and has nothing left that could move.
pub fn Season.is_over(self, round: Round) -> Bool {
  spec has_begun = any it in @fixtures { it.round == round and it.state == :played }
  spec are_all_settled = every it in @fixtures {
    it.round != round or it.state is :played | :postponed or it.is_rearranged
  }

  claim result == (has_begun and are_all_settled)

  @fixtures.any(it => it.round == round and it.state == :played)
    and not @fixtures.any(it => it.round == round and it.follows_round())
}
