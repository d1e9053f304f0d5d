// The changes that are made to one match, or to two teams' pair of matches.
part of season

// No round has moved, and the league, its closures and its moves are as they were.
spec fn only_matches_differ(before: Season, after: Season) -> Bool {
  after.league == before.league
    and after.round_nights == before.round_nights
    and after.closures == before.closures
    and after.moves == before.moves
}

// A match that's booked on its round's night rejoins the round. On any other, it's rearranged.
pub fn Season.book(edit self, id: MatchId, night: Night) {
  require id < @fixtures.size
  claim succeeds
    == old (@fixtures[id].is_in_tray()
      and @league.has_night(night)
      and @obstacle(id, night) is none)
  claim if succeeds { @fixtures[id].is_on(night) } else { identical(self, old self) }
  spec was = old @fixtures[id]
  claim fails
    or @fixtures[id] == Fixture {
      ..was,
      night,
      venue: @venue_for(id, night),
      state: :booked,
      is_rearranged: night != @round_nights[was.round],
    }

  claim every other, before in old @fixtures { other == id or @fixtures.get(other) == before }
  claim only_matches_differ(old self, self)

  if not @fixtures[id].is_in_tray() { fail Refusal.wrong_state }
  if not @league.has_night(night) { fail Refusal.outside_season }
  if @obstacle(id, night) is some(obstacle) { fail Refusal.blocked(id, night, obstacle) }
  is_rearranged = night != @round_nights[@fixtures[id].round]
  venue = @venue_for(id, night)
  @fixtures[id] = Fixture { ..@fixtures[id], night, venue, state: :booked, is_rearranged }
}

pub fn Season.postpone(edit self, id: MatchId) {
  require id < @fixtures.size
  spec was = old @fixtures[id]
  claim succeeds == (was.state == :booked)
  claim if succeeds {
    @fixtures[id] == Fixture { ..was, state: :postponed }
  } else {
    identical(self, old self)
  }

  claim every other, before in old @fixtures {
    other == id or change_rules.is_left_alone(before, @fixtures[other])
  }

  claim only_matches_differ(old self, self)

  if @fixtures[id].state != :booked { fail Refusal.wrong_state }
  @fixtures[id].state = :postponed
  put_back(edit @fixtures, @league, @closures)
}

pub fn Season.mark_played(edit self, id: MatchId) {
  require id < @fixtures.size
  spec was = old @fixtures[id]
  claim succeeds == (was.state == :booked)
  claim if succeeds {
    @fixtures[id] == Fixture { ..was, state: :played }
  } else {
    identical(self, old self)
  }

  claim every other, before in old @fixtures { other == id or @fixtures.get(other) == before }
  claim only_matches_differ(old self, self)

  if @fixtures[id].state != :booked { fail Refusal.wrong_state }
  @fixtures[id].state = :played
}

// Takes back a mistaken tick. The match goes to the pub that its home team now has for its night,
// and stays on the board unless that's shut or full.
pub fn Season.mark_unplayed(edit self, id: MatchId) {
  require id < @fixtures.size
  spec was = old @fixtures[id]
  claim succeeds == (was.state == :played)
  claim if succeeds {
    pub_now = @venue_for(id, was.night)
    is_shut = is_closed(@closures, pub_now, was.night)
    others = matches_at(old @fixtures, pub_now, was.night)
      - if pub_now == was.venue { 1 } else { 0 }
    @fixtures[id] == Fixture {
      ..was,
      venue: pub_now,
      state: if is_shut or others >= @league.pubs[pub_now].room { :displaced } else { :booked },
      is_rearranged: was.is_rearranged or was.night != @round_nights[was.round],
    }
  } else {
    identical(self, old self)
  }

  claim every other, before in old @fixtures {
    other == id or change_rules.is_left_alone(before, @fixtures[other])
  }

  claim only_matches_differ(old self, self)

  it = @fixtures[id]
  if it.state != :played { fail Refusal.wrong_state }
  venue = @venue_for(id, it.night)
  is_rearranged = it.is_rearranged or it.night != @round_nights[it.round]

  // It gives up its table first, so that it isn't counted against itself.
  @fixtures[id] = Fixture { ..it, venue, state: :displaced, is_rearranged }
  if has_free_table(venue, it.night, @fixtures, @league.pubs, @closures) {
    @fixtures[id].state = :booked
  }

  put_back(edit @fixtures, @league, @closures)
}

pub spec fn may_swap(season: Season, id: MatchId) -> Bool {
  every it in season.fixtures {
    it.state != :played or not change_rules.have_the_same_teams(it, season.fixtures[id])
  }
}

// Turns round both of two teams' matches, and takes each to the pub that its new hosts have.
pub fn Season.swap_homes(edit self, id: MatchId) {
  require id < @fixtures.size
  spec was = old @fixtures[id]
  claim succeeds == may_swap(old self, id)
  claim succeeds or identical(self, old self)
  claim fails or every at, before in old @fixtures {
    if change_rules.have_the_same_teams(before, was) {
      change_rules.is_swapped(old @fixtures, @fixtures, @league.pubs, @closures, at)
    } else {
      change_rules.is_left_alone(before, @fixtures[at])
    }
  }

  // Nobody has to find another night.
  claim @fixtures.size == old @fixtures.size
  claim every at, before in old @fixtures { @fixtures[at].night == before.night }
  claim only_matches_differ(old self, self)

  other = @other_match(id)
  if @fixtures[id].state == :played { fail Refusal.wrong_state }
  if @fixtures[other].state == :played { fail Refusal.other_match_played(other) }
  @fixtures[id] = @fixtures[id].turned_round()
  @fixtures[other] = @fixtures[other].turned_round()
  Fixture { home, away, .. } = @fixtures[id]
  spec second = @fixtures[other]
  spec first_pub = venue_on(@league, @moves, home, was.night)
  spec second_pub = venue_on(@league, @moves, away, second.night)
  prove matches_at(@fixtures, first_pub, was.night)
    == matches_at(old @fixtures, first_pub, was.night)
  rehouse(edit @fixtures, home, @league, @closures, @moves)

  // If the second match is on the board, the first isn't that night, so it hasn't taken its table.
  prove second.state != :booked or every at, before in old @fixtures {
    (before.is_on(second.night) and before.venue == second_pub)
      == (@fixtures[at].is_on(second.night) and @fixtures[at].venue == second_pub)
  }

  prove second.state != :booked
    or matches_at(@fixtures, second_pub, second.night)
      == matches_at(old @fixtures, second_pub, second.night)
  prove change_rules.is_swapped(old @fixtures, @fixtures, @league.pubs, @closures, id)
  prove @fixtures[other] == second or @fixtures[other] == Fixture { ..second, state: :booked }
  rehouse(edit @fixtures, away, @league, @closures, @moves)
  prove change_rules.is_swapped(old @fixtures, @fixtures, @league.pubs, @closures, id)
  prove change_rules.is_swapped(old @fixtures, @fixtures, @league.pubs, @closures, other)
  put_back(edit @fixtures, @league, @closures)

  // A pub that was full is still full, so neither has gone straight back to one.
  proof change_rules.a_newcomer_adds_to_the_count(old @fixtures, @fixtures, id)
  proof change_rules.a_newcomer_adds_to_the_count(old @fixtures, @fixtures, other)
}
