// The changes to the closures, the teams' moves, the rounds and the league, which matches follow.
part of season

pub fn Season.set_closures(edit self, closures: [Closure]) {
  claim @closures == closures.filter(closure => closure.is_for(@league))
  claim every id, before in old @fixtures {
    if before.state == :booked and is_closed(closures, before.venue, before.night) {
      @fixtures[id] == Fixture { ..before, state: :displaced }
    } else {
      change_rules.is_left_alone(before, @fixtures[id])
    }
  }

  claim @league == old @league and @round_nights == old @round_nights and @moves == old @moves

  for id in 0..@fixtures.size {
    Fixture { state, venue, night, .. } = @fixtures[id]
    if state == :booked and is_closed(closures, venue, night) { @fixtures[id].state = :displaced }
  }

  @closures = closures.filter(closure => closure.is_for(@league))
  put_back(edit @fixtures, @league, @closures)
}

// Whether a move may go at this place in the list.
pub spec fn may_move(season: Season, at: Size, team: TeamId, terms: Terms) -> Bool {
  league = season.league
  is_another_pub = match terms.host {
    :listed(venue) => venue != league.teams[team].venue
    :new(inn) => not unicode.name_key(inn.name).is_empty()
      and every it in league.pubs { unicode.name_key(it.name) != unicode.name_key(inn.name) }
  }

  is_another_pub
    and league.first_night <= terms.from <= league.last_night
    and not ends_before(terms.to, terms.from)
    and every index, other in season.moves {
      index == at
        or other.team != team
        or ends_before(other.to, terms.from)
        or ends_before(terms.to, other.from)
    }
}

spec fn ends_before(last: Night?, night: Night) -> Bool { last is some(it) and it < night }

// Puts a move at this place in the list, which is the end, or that of one of the same team's.
pub fn Season.set_move(edit self, at: Size, team: TeamId, terms: Terms) {
  require team < @league.teams.size and (at == @moves.size or @moves.get(at)?.team == team)
  require if terms.host is :listed(id) { id < @league.pubs.size } else { true }
  claim succeeds == may_move(old self, at, team, terms)
  spec asked = terms.move(team, old @league)
  claim if succeeds {
    @moves
      == if at == old @moves.size {
        old @moves + [asked]
      } else {
        (old @moves).with_item_at(at, asked)
      }
  } else {
    identical(self, old self)
  }

  claim fails
    or @league.pubs
      == if terms.host is :new(it) { old @league.pubs + [it] } else { old @league.pubs }
  claim @league == League { ..old @league, pubs: @league.pubs }
  claim every id in 0..@fixtures.size {
    change_rules.is_rehoused(old @fixtures, @fixtures, @league.pubs, @closures, id)
  }

  claim @round_nights == old @round_nights and @closures == old @closures

  Terms { host, from, to } = terms
  if not @league.has_night(from) { fail Refusal.starts_outside_season }
  if (to else from) < from { fail Refusal.ends_before_it_starts }
  move = terms.move(team, @league)
  if move.venue == @league.teams[team].venue { fail Refusal.own_pub(team) }
  for index, other in @moves {
    if index != at and other.overlaps(move) { fail Refusal.already_moved(other) }
  }

  if host is :new(inn) {
    check_new_name(inn.name, @league.pubs)
    @league.pubs.push(inn)
  }

  if at == @moves.size { @moves.push(move) } else { @moves[at] = move }
  rehouse(edit @fixtures, team, @league, @closures, @moves)
  put_back(edit @fixtures, @league, @closures)
}

fn check_new_name(name: Str, pubs: [Pub]) {
  wanted = unicode.name_key(name)
  if wanted.is_empty() { fail Refusal.unnamed_pub }
  if pubs.find_where(it => unicode.name_key(it.name) == wanted) is some(venue) {
    fail Refusal.name_taken(venue)
  }
}

pub fn Season.remove_move(edit self, at: Size) {
  require at < @moves.size
  claim @moves == (old @moves)[..at] + (old @moves)[at + 1..]
  claim every id in 0..@fixtures.size {
    change_rules.is_rehoused(old @fixtures, @fixtures, @league.pubs, @closures, id)
  }

  claim @league == old @league and @round_nights == old @round_nights and @closures == old @closures

  team = @moves.remove(at).team
  rehouse(edit @fixtures, team, @league, @closures, @moves)
  put_back(edit @fixtures, @league, @closures)
}

// Moves any number of rounds at once. A match that's already on one of the new nights keeps it.
pub fn Season.set_round_nights(edit self, wanted: [Int]) {
  require wanted.size == @round_nights.size
  claim succeeds == every round, night in wanted {
    @league.has_night(night)
      and (night == (old @round_nights)[round] or not (old self).is_over(round))
  }

  claim if succeeds { @round_nights == wanted } else { identical(self, old self) }
  claim fails or every id, before in old @fixtures {
    is_left = before.state is :played | :postponed or before.is_rearranged
    now = @fixtures[id]
    if is_left or wanted[before.round] == (old @round_nights)[before.round] {
      change_rules.is_left_alone(before, now)
    } else {
      now.night == wanted[before.round]
        and now.state is :booked | :displaced
        and now == Fixture { ..before, night: now.night, venue: now.venue, state: now.state }
    }
  }

  claim @league == old @league and @closures == old @closures and @moves == old @moves

  nights = in_season(wanted, @league)
  for round, night in nights {
    if night != @round_nights[round] and @is_over(round) { fail Refusal.round_played(round) }
  }

  for id in 0..@fixtures.size {
    fixture = @fixtures[id]
    night = nights[fixture.round]
    if fixture.follows_round() and night != fixture.night {
      venue = venue_on(@league, @moves, fixture.home, night)
      @fixtures[id] = Fixture { ..fixture, night, venue, state: :displaced }
    }
  }

  @round_nights = nights
  put_back(edit @fixtures, @league, @closures)
}

// Changes what can change without a new draw, which is anything but the teams and their own pubs.
pub fn Season.amend(edit self, league: League) {
  claim succeeds
    == old (league.has_same_homes(@league)
      and every it in @fixtures { league.has_night(it.night) }
      and every night in @round_nights { league.has_night(night) })
  claim if succeeds { @league == league } else { identical(self, old self) }
  claim every id, before in old @fixtures {
    change_rules.is_left_alone(before, @fixtures[id])
      or change_rules.is_crowded_out(old @fixtures, @fixtures, league.pubs, id)
  }

  claim @round_nights == old @round_nights and @closures == old @closures and @moves == old @moves
  spec board_fits = (every it in old @fixtures { it.is_in_tray() or league.has_night(it.night) })
    and (every night in old @round_nights { league.has_night(night) })
  claim if fails :outside_season { not board_fits }
  claim if fails :must_book_first(id) {
    board_fits and not league.has_night(@fixtures[id].night) and every it in @fixtures {
      league.has_night(it.night) or it.night <= @fixtures[id].night
    }
  }

  if not league.has_same_homes(@league) { fail Refusal.needs_new_draw }
  if not @round_nights.all(night => league.has_night(night)) { fail Refusal.outside_season }
  stranded = @matches_where(it => not league.has_night(it.night))
  prove every id, it in @fixtures { stranded.has(id) != league.has_night(it.night) }
  if not stranded.all(id => @fixtures[id].is_in_tray()) { fail Refusal.outside_season }
  if stranded.last() is some(id) { fail Refusal.must_book_first(id) }

  @league = league
  make_room(edit @fixtures, @league)
  put_back(edit @fixtures, @league, @closures)
}
