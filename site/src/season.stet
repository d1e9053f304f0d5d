// A season's plan. Only this file can change one, so only its functions have to keep the rules.
import json { Json }
import unicode
import ./calendar { Night }
import ./draw
import ./fixtures {
  Closure, Fixture, MatchId, Obstacle, Round, is_closed, matches_at, obstacle_to, weekly_nights,
}
import ./league { League, Pub, PubId, TeamId }
import ./moves { Move, Terms, venue_on }
import ./placing { make_room, put_back, rehouse }
import ./rules
import ./season_v1 { SeasonV1 }

pub type Refusal =
  | outside_season
  | must_book_first(MatchId)  // It's in the tray, and lost a night that's outside the new dates.
  | round_played(Round)
  | blocked(MatchId, Night, Obstacle)
  | other_match_played(MatchId)  // It can't be turned round, so nor can its teams' other match.
  | under_way                    // A new draw would lose matches that have been played.
  | needs_new_draw
  | starts_outside_season
  | ends_before_it_starts
  | own_pub(TeamId)
  | already_moved(Move)
  | unnamed_pub
  | name_taken(PubId)
  | wrong_state  // The match isn't as the change expects, as when a button is pressed twice.
  | out_of_date  // Another tab has saved since the change was worked out.

pub type Season {
  pub readonly league: League,
  pub readonly round_nights: List<Night>,
  pub readonly fixtures: List<Fixture>,
  pub readonly closures: List<Closure>,
  pub readonly moves: List<Move> = [],
}
  claim rules.all_meet_home_and_away(@fixtures, @league.teams.size)
  claim every fixture in @fixtures { rules.belongs_to(fixture, @league, @round_nights.size) }
  claim rules.no_team_plays_twice(@fixtures)
  claim rules.no_pub_is_overfilled(@fixtures, @league.pubs)
  claim rules.no_closed_pub_is_booked(@fixtures, @closures)
  claim every night in @round_nights { @league.has_night(night) }
  claim every closure in @closures { closure.is_for(@league) }
  claim rules.no_match_strays(@fixtures, @round_nights)
  claim rules.none_displaced_without_cause(@fixtures, @league.pubs, @closures)
  claim every move in @moves { move.is_for(@league) }
  claim rules.no_moves_overlap(@moves)
  claim rules.all_follow_their_hosts(@fixtures, @league, @moves)

// A backup is a Season by itself, so it's marked as saved, and records its version.
pub Season is Json {
  is_saved = true
  version = 2

  fn upgrade(take old: SeasonV1) -> Season {
    SeasonV1 { league, round_nights, closures, .. } = old
    var fixtures =
      old.fixtures.map(it => Fixture { ..it, is_rearranged: it.night != round_nights[it.round] })
    put_back(edit fixtures, league, closures)
    Season { league, round_nights, fixtures, closures, moves: [] }
  }
}

// Whatever the night, nobody turns up to find the tables taken or their opponents elsewhere. This
// uses none of the helpers that the rules share with the code.
pub proof fn no_wasted_journeys(season: Season, night: Night, venue: PubId, team: TeamId) {
  require venue < season.league.pubs.size

  spec is_awaited = any it in season.fixtures {
    it.night == night and it.state == :booked and it.venue == venue
  }

  claim not is_awaited
    or season.league.pubs[venue].room >= season.fixtures.count(
      it => it.night == night and it.state is :booked | :played and it.venue == venue
    )
  claim every one, first in season.fixtures {
    every other, second in season.fixtures {
      one == other or not (needs(first, team, night) and needs(second, team, night))
    }
  }
}

// Nobody is sent to a locked door, or kept at home for nothing. This too uses no shared helper.
pub proof fn booked_just_when_it_can_be(season: Season, id: MatchId) {
  require id < season.fixtures.size

  spec it = season.fixtures[id]
  spec is_shut = any closure in season.closures {
    (closure.venue else it.venue) == it.venue and closure.from <= it.night <= closure.to
  }

  spec is_team_busy = any other in season.fixtures {
    needs(other, it.home, it.night) or needs(other, it.away, it.night)
  }

  spec is_full = season.league.pubs[it.venue].room <= season.fixtures.count(
    other => other.night == it.night
      and other.state is :booked | :played
      and other.venue == it.venue
  )
  claim if it.state == :booked { not is_shut }
  claim if it.state == :displaced { is_shut or is_team_busy or is_full }
}

// Nobody is sent to a pub that the home team has left, or hasn't yet moved to. This shares no
// helper either, and so it says what venue_for means.
pub proof fn the_hosts_are_there(season: Season, id: MatchId, night: Night) {
  require id < season.fixtures.size

  spec it = season.fixtures[id]
  claim has_pub(season, it.home, night, season.venue_for(id, night))
  claim it.state == :played or has_pub(season, it.home, it.night, it.venue)
}

spec fn has_pub(season: Season, team: TeamId, night: Night, venue: PubId) -> Bool {
  current = season.moves.filter(it => it.team == team and it.from <= night <= (it.to else night))
  if current.is_empty() {
    venue == season.league.teams[team].venue
  } else {
    current.all(it => it.venue == venue)
  }
}

spec fn needs(it: Fixture, team: TeamId, night: Night) -> Bool {
  it.night == night and it.state is :booked | :played and (it.home == team or it.away == team)
}

// Draws the rounds a week apart from the first night. Whatever doesn't fit starts in the tray.
pub fn Season.new(league: League, closures: [Closure]) -> Season {
  claim fails or rules.no_rounds_share_a_night(result.round_nights)
  claim fails
    or every it in result.fixtures { it.state is :booked | :displaced and not it.is_rearranged }

  weeks = weekly_nights(closures, league.first_night, draw.round_count(league.teams.size))
  round_nights = in_season(weeks, league)
  kept = closures.filter(closure => closure.is_for(league))
  var fixtures = draw.pairings(league, round_nights)
  put_back(edit fixtures, league, kept)
  Season { league, round_nights, fixtures, closures: kept, moves: [] }
}

fn in_season(nights: [Int], league: League) -> List<Night> {
  if not nights.all(night => league.has_night(night)) { fail Refusal.outside_season }
  nights.map(night => Night(night))
}

// The pub that a match would be at, if it were to be played on this night.
pub fn Season.venue_for(self, id: MatchId, night: Int) -> PubId {
  venue_on(@league, @moves, @fixtures[id].home, night)
}

pub fn Season.moves_of(self, team: TeamId) -> List<Move> {
  @moves.filter(move => move.team == team).sorted_by(move => move.from)
}

pub fn Season.obstacle(self, id: MatchId, night: Night) -> Obstacle? {
  there = Fixture { ..@fixtures[id], venue: @venue_for(id, night) }
  obstacle_to(there, night, @fixtures, @league.pubs, @closures)
}

// Lists the matches that pass a test, in order of their nights.
pub fn Season.matches_where(self, passes: fn(Fixture) -> Bool) -> List<MatchId> {
  var found = List<MatchId>()
  for id, fixture in @fixtures {
    if passes(fixture) { found.push(id) }
  }

  found.sorted_by(id => @fixtures[id].night)
}

pub fn Season.tray(self) -> List<MatchId> {
  claim every id, it in @fixtures { result.has(id) == (it.state is :displaced | :postponed) }

  @matches_where(fixture => fixture.is_in_tray())
}

pub fn Season.is_under_way(self) -> Bool { @fixtures.any(fixture => fixture.state == :played) }

// These should have been played by now, but haven't been ticked.
pub fn Season.overdue(self, today: Night) -> List<MatchId> {
  @matches_where(fixture => fixture.state == :booked and fixture.night < today)
}

pub fn Season.rounds_by_night(self) -> List<Round> {
  List.filled_by(@round_nights.size, round => Size(round)).sorted_by(round => @round_nights[round])
}

// No round has moved, and the league, its closures and its moves are as they were.
spec fn only_matches_differ(before: Season, after: Season) -> Bool {
  after.league == before.league
    and after.round_nights == before.round_nights
    and after.closures == before.closures
    and after.moves == before.moves
}

// A match that's booked on its round's night rejoins the round. On any other, it's rearranged.
pub fn Season.book(edit self, id: MatchId, night: Night) {
  require id < @fixtures.size
  claim rules.played_matches_stay(old @fixtures, @fixtures)
  claim succeeds
    == old (@fixtures[id].is_in_tray()
      and @league.has_night(night)
      and @obstacle(id, night) is none)
  claim if succeeds { @fixtures[id].is_on(night) } else { identical(self, old self) }
  spec was = old @fixtures[id]
  claim fails
    or @fixtures[id] == Fixture {
      ..was,
      night,
      venue: @venue_for(id, night),
      state: :booked,
      is_rearranged: night != @round_nights[was.round],
    }

  claim every other, before in old @fixtures { other == id or @fixtures.get(other) == before }
  claim only_matches_differ(old self, self)

  if not @fixtures[id].is_in_tray() { fail Refusal.wrong_state }
  if not @league.has_night(night) { fail Refusal.outside_season }
  if @obstacle(id, night) is some(obstacle) { fail Refusal.blocked(id, night, obstacle) }
  is_rearranged = night != @round_nights[@fixtures[id].round]
  venue = @venue_for(id, night)
  @fixtures[id] = Fixture { ..@fixtures[id], night, venue, state: :booked, is_rearranged }
}

pub fn Season.postpone(edit self, id: MatchId) {
  require id < @fixtures.size
  spec was = old @fixtures[id]
  claim rules.played_matches_stay(old @fixtures, @fixtures)
  claim succeeds == (was.state == :booked)
  claim if succeeds {
    @fixtures[id] == Fixture { ..was, state: :postponed }
  } else {
    identical(self, old self)
  }

  claim every other, before in old @fixtures {
    other == id or rules.is_left_alone(before, @fixtures[other])
  }

  claim only_matches_differ(old self, self)

  if @fixtures[id].state != :booked { fail Refusal.wrong_state }
  @fixtures[id].state = :postponed
  put_back(edit @fixtures, @league, @closures)
}

pub fn Season.mark_played(edit self, id: MatchId) {
  require id < @fixtures.size
  spec was = old @fixtures[id]
  claim rules.played_matches_stay(old @fixtures, @fixtures)
  claim succeeds == (was.state == :booked)
  claim if succeeds {
    @fixtures[id] == Fixture { ..was, state: :played }
  } else {
    identical(self, old self)
  }

  claim every other, before in old @fixtures { other == id or @fixtures.get(other) == before }
  claim only_matches_differ(old self, self)

  if @fixtures[id].state != :booked { fail Refusal.wrong_state }
  @fixtures[id].state = :played
}

// Takes back a mistaken tick. The match goes to the pub that its home team now has for its night,
// and stays on the board unless that's shut or full.
pub fn Season.mark_unplayed(edit self, id: MatchId) {
  require id < @fixtures.size
  spec was = old @fixtures[id]
  claim succeeds == (was.state == :played)
  claim if succeeds {
    pub_now = @venue_for(id, was.night)
    is_shut = is_closed(@closures, pub_now, was.night)
    others = matches_at(old @fixtures, pub_now, was.night)
      - if pub_now == was.venue { 1 } else { 0 }
    @fixtures[id] == Fixture {
      ..was,
      venue: pub_now,
      state: if is_shut or others >= @league.pubs[pub_now].room { :displaced } else { :booked },
      is_rearranged: was.is_rearranged or was.night != @round_nights[was.round],
    }
  } else {
    identical(self, old self)
  }

  claim every other, before in old @fixtures {
    other == id or rules.is_left_alone(before, @fixtures[other])
  }

  claim only_matches_differ(old self, self)

  it = @fixtures[id]
  if it.state != :played { fail Refusal.wrong_state }
  venue = @venue_for(id, it.night)
  taken = matches_at(@fixtures, venue, it.night) - if venue == it.venue { 1 } else { 0 }
  is_shut_out = is_closed(@closures, venue, it.night) or taken >= @league.pubs[venue].room
  @fixtures[id] = Fixture {
    ..it,
    venue,
    state: if is_shut_out { :displaced } else { :booked },
    is_rearranged: it.is_rearranged or it.night != @round_nights[it.round],
  }

  put_back(edit @fixtures, @league, @closures)
}

pub fn Season.set_closures(edit self, closures: [Closure]) {
  claim rules.played_matches_stay(old @fixtures, @fixtures)
  claim @closures == closures.filter(closure => closure.is_for(@league))
  claim every id, before in old @fixtures {
    if before.state == :booked and is_closed(closures, before.venue, before.night) {
      @fixtures[id] == Fixture { ..before, state: :displaced }
    } else {
      rules.is_left_alone(before, @fixtures[id])
    }
  }

  claim @league == old @league and @round_nights == old @round_nights and @moves == old @moves

  for id in 0..@fixtures.size {
    Fixture { state, venue, night, .. } = @fixtures[id]
    if state == :booked and is_closed(closures, venue, night) { @fixtures[id].state = :displaced }
  }

  @closures = closures.filter(closure => closure.is_for(@league))
  put_back(edit @fixtures, @league, @closures)
}

// Whether a move may go at this place in the list.
pub spec fn may_move(season: Season, at: Size, team: TeamId, terms: Terms) -> Bool {
  league = season.league
  is_another_pub = match terms.host {
    :listed(venue) => venue != league.teams[team].venue
    :new(inn) => not unicode.name_key(inn.name).is_empty()
      and every it in league.pubs { unicode.name_key(it.name) != unicode.name_key(inn.name) }
  }

  is_another_pub
    and league.first_night <= terms.from <= league.last_night
    and not ends_before(terms.to, terms.from)
    and every index, other in season.moves {
      index == at
        or other.team != team
        or ends_before(other.to, terms.from)
        or ends_before(terms.to, other.from)
    }
}

spec fn ends_before(last: Night?, night: Night) -> Bool { last is some(it) and it < night }

// Puts a move at this place in the list, which is the end, or that of one of the same team's.
pub fn Season.set_move(edit self, at: Size, team: TeamId, terms: Terms) {
  require team < @league.teams.size and (at == @moves.size or @moves.get(at)?.team == team)
  require if terms.host is :listed(id) { id < @league.pubs.size } else { true }
  claim succeeds == may_move(old self, at, team, terms)
  spec asked = terms.move(team, old @league)
  claim if succeeds {
    @moves
      == if at == old @moves.size {
        old @moves + [asked]
      } else {
        (old @moves).with_item_at(at, asked)
      }
  } else {
    identical(self, old self)
  }

  claim fails
    or @league.pubs
      == if terms.host is :new(it) { old @league.pubs + [it] } else { old @league.pubs }
  claim @league == League { ..old @league, pubs: @league.pubs }
  claim every id in 0..@fixtures.size {
    rules.is_rehoused(old @fixtures, @fixtures, @league.pubs, @closures, id)
  }

  claim @round_nights == old @round_nights and @closures == old @closures

  Terms { host, from, to } = terms
  if not @league.has_night(from) { fail Refusal.starts_outside_season }
  if (to else from) < from { fail Refusal.ends_before_it_starts }
  move = terms.move(team, @league)
  if move.venue == @league.teams[team].venue { fail Refusal.own_pub(team) }
  for index, other in @moves {
    if index != at and other.overlaps(move) { fail Refusal.already_moved(other) }
  }

  if host is :new(inn) {
    check_new_name(inn.name, @league.pubs)
    @league.pubs.push(inn)
  }

  if at == @moves.size { @moves.push(move) } else { @moves[at] = move }
  rehouse(edit @fixtures, team, @league, @closures, @moves)
  put_back(edit @fixtures, @league, @closures)
}

fn check_new_name(name: Str, pubs: [Pub]) {
  wanted = unicode.name_key(name)
  if wanted.is_empty() { fail Refusal.unnamed_pub }
  if pubs.find_where(it => unicode.name_key(it.name) == wanted) is some(venue) {
    fail Refusal.name_taken(venue)
  }
}

pub fn Season.remove_move(edit self, at: Size) {
  require at < @moves.size
  claim @moves == (old @moves)[..at] + (old @moves)[at + 1..]
  claim every id in 0..@fixtures.size {
    rules.is_rehoused(old @fixtures, @fixtures, @league.pubs, @closures, id)
  }

  claim @league == old @league and @round_nights == old @round_nights and @closures == old @closures

  team = @moves.remove(at).team
  rehouse(edit @fixtures, team, @league, @closures, @moves)
  put_back(edit @fixtures, @league, @closures)
}

// The same two teams' other match, in which this one's visitors are at home.
pub fn Season.other_match(self, id: MatchId) -> MatchId {
  require id < @fixtures.size
  claim never panics
  claim result != id and every at, it in @fixtures {
    rules.have_the_same_teams(it, @fixtures[id]) == (at == id or at == result)
  }

  Fixture { home, away, .. } = @fixtures[id]
  prove @fixtures.count(it => it.home == home and it.away == away) > 0
  proof rules.count_meetings(@fixtures, @league.teams.size, home, away)
  proof rules.count_meetings(@fixtures, @league.teams.size, away, home)
  @fixtures.find_where(it => it.home == away and it.away == home)
    else panic("two teams meet just once")
}

pub spec fn may_swap(season: Season, id: MatchId) -> Bool {
  every it in season.fixtures {
    it.state != :played or not rules.have_the_same_teams(it, season.fixtures[id])
  }
}

// Turns round both of two teams' matches, and takes each to the pub that its new hosts have.
pub fn Season.swap_homes(edit self, id: MatchId) {
  require id < @fixtures.size
  spec was = old @fixtures[id]
  claim rules.played_matches_stay(old @fixtures, @fixtures)
  claim succeeds == may_swap(old self, id)
  claim succeeds or identical(self, old self)
  claim fails or every at, before in old @fixtures {
    if rules.have_the_same_teams(before, was) {
      rules.is_swapped(old @fixtures, @fixtures, @league.pubs, @closures, at)
    } else {
      rules.is_left_alone(before, @fixtures[at])
    }
  }

  // Nobody has to find another night.
  claim @fixtures.size == old @fixtures.size
  claim every at, before in old @fixtures { @fixtures[at].night == before.night }
  claim only_matches_differ(old self, self)

  other = @other_match(id)
  if @fixtures[id].state == :played { fail Refusal.wrong_state }
  if @fixtures[other].state == :played { fail Refusal.other_match_played(other) }
  @fixtures[id] = @fixtures[id].turned_round()
  @fixtures[other] = @fixtures[other].turned_round()
  Fixture { home, away, .. } = @fixtures[id]
  spec second = @fixtures[other]
  spec first_pub = venue_on(@league, @moves, home, was.night)
  spec second_pub = venue_on(@league, @moves, away, second.night)
  prove matches_at(@fixtures, first_pub, was.night)
    == matches_at(old @fixtures, first_pub, was.night)
  rehouse(edit @fixtures, home, @league, @closures, @moves)

  // If the second match is on the board, the first isn't that night, so it hasn't taken its table.
  prove second.state != :booked or every at, before in old @fixtures {
    (before.is_on(second.night) and before.venue == second_pub)
      == (@fixtures[at].is_on(second.night) and @fixtures[at].venue == second_pub)
  }

  prove second.state != :booked
    or matches_at(@fixtures, second_pub, second.night)
      == matches_at(old @fixtures, second_pub, second.night)
  prove rules.is_swapped(old @fixtures, @fixtures, @league.pubs, @closures, id)
  prove @fixtures[other] == second or @fixtures[other] == Fixture { ..second, state: :booked }
  rehouse(edit @fixtures, away, @league, @closures, @moves)
  prove rules.is_swapped(old @fixtures, @fixtures, @league.pubs, @closures, id)
  prove rules.is_swapped(old @fixtures, @fixtures, @league.pubs, @closures, other)
  put_back(edit @fixtures, @league, @closures)

  // A pub that was full is still full, so neither has gone straight back to one.
  proof rules.a_newcomer_adds_to_the_count(old @fixtures, @fixtures, id)
  proof rules.a_newcomer_adds_to_the_count(old @fixtures, @fixtures, other)
}

// This includes a played match whose round has since moved.
pub fn Season.has_own_night(self, fixture: Fixture) -> Bool {
  not fixture.is_in_tray()
    and (fixture.is_rearranged or fixture.night != @round_nights[fixture.round])
}

// The team that sits out of a round, if there's an odd number of them.
pub fn Season.bye_in(self, round: Round) -> TeamId? {
  for team in 0..@league.teams.size {
    if not @fixtures.any(it => it.round == round and it.has_team(team)) { return team }
  }

  none
}

// A round is over once it has begun and has nothing left that could move.
pub fn Season.is_over(self, round: Round) -> Bool {
  spec has_begun = any it in @fixtures { it.round == round and it.state == :played }
  spec are_all_settled = every it in @fixtures {
    it.round != round or it.state is :played | :postponed or it.is_rearranged
  }

  claim result == (has_begun and are_all_settled)

  @fixtures.any(it => it.round == round and it.state == :played)
    and not @fixtures.any(it => it.round == round and it.follows_round())
}

// Moves any number of rounds at once. A match that's already on one of the new nights keeps it.
pub fn Season.set_round_nights(edit self, wanted: [Int]) {
  require wanted.size == @round_nights.size
  claim rules.played_matches_stay(old @fixtures, @fixtures)
  claim succeeds == every round, night in wanted {
    @league.has_night(night)
      and (night == (old @round_nights)[round] or not (old self).is_over(round))
  }

  claim if succeeds { @round_nights == wanted } else { identical(self, old self) }
  claim fails or every id, before in old @fixtures {
    is_left = before.state is :played | :postponed or before.is_rearranged
    now = @fixtures[id]
    if is_left or wanted[before.round] == (old @round_nights)[before.round] {
      rules.is_left_alone(before, now)
    } else {
      now.night == wanted[before.round]
        and now.state is :booked | :displaced
        and now == Fixture { ..before, night: now.night, venue: now.venue, state: now.state }
    }
  }

  claim @league == old @league and @closures == old @closures and @moves == old @moves

  nights = in_season(wanted, @league)
  for round, night in nights {
    if night != @round_nights[round] and @is_over(round) { fail Refusal.round_played(round) }
  }

  for id in 0..@fixtures.size {
    fixture = @fixtures[id]
    night = nights[fixture.round]
    if fixture.follows_round() and night != fixture.night {
      venue = venue_on(@league, @moves, fixture.home, night)
      @fixtures[id] = Fixture { ..fixture, night, venue, state: :displaced }
    }
  }

  @round_nights = nights
  put_back(edit @fixtures, @league, @closures)
}

// Changes what can change without a new draw, which is anything but the teams and their own pubs.
pub fn Season.amend(edit self, league: League) {
  claim rules.played_matches_stay(old @fixtures, @fixtures)
  claim succeeds
    == old (league.has_same_homes(@league)
      and every it in @fixtures { league.has_night(it.night) }
      and every night in @round_nights { league.has_night(night) })
  claim if succeeds { @league == league } else { identical(self, old self) }
  claim every id, before in old @fixtures {
    rules.is_left_alone(before, @fixtures[id])
      or rules.is_crowded_out(old @fixtures, @fixtures, league.pubs, id)
  }

  claim @round_nights == old @round_nights and @closures == old @closures and @moves == old @moves
  spec board_fits = (every it in old @fixtures { it.is_in_tray() or league.has_night(it.night) })
    and (every night in old @round_nights { league.has_night(night) })
  claim if fails :outside_season { not board_fits }
  claim if fails :must_book_first(id) {
    board_fits and not league.has_night(@fixtures[id].night) and every it in @fixtures {
      league.has_night(it.night) or it.night <= @fixtures[id].night
    }
  }

  if not league.has_same_homes(@league) { fail Refusal.needs_new_draw }
  if not @round_nights.all(night => league.has_night(night)) { fail Refusal.outside_season }
  stranded = @matches_where(it => not league.has_night(it.night))
  prove every id, it in @fixtures { stranded.has(id) != league.has_night(it.night) }
  if not stranded.all(id => @fixtures[id].is_in_tray()) { fail Refusal.outside_season }
  if stranded.last() is some(id) { fail Refusal.must_book_first(id) }

  @league = league
  make_room(edit @fixtures, @league)
  put_back(edit @fixtures, @league, @closures)
}
