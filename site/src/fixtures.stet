// Matches, closures, and what can keep a match off a night.
import ./calendar { Night }
import ./league { League, Pub, PubId, TeamId }

// Matches and rounds are known by their places in the season's lists.
pub type MatchId = Size
pub type Round = Size

pub type State =
  | booked
  | played
  | displaced  // Something is in the way, and it goes back to its night once that has gone.
  | postponed  // The secretary called it off, and it waits until she books it again.

// A match in the tray keeps the night that it lost, but takes up no room there.
pub data Fixture {
  home: TeamId,
  away: TeamId,
  venue: PubId,
  round: Round,
  night: Night,
  state: State,
  // It has a night of its own, which it keeps even if its round comes to that night and goes again.
  is_rearranged: Bool = false,
}

// A closure with no venue shuts every pub. Both of its ends are included.
pub data Closure { venue: PubId?, from: Night, to: Night, reason: Text = "" } where from <= to

pub type Obstacle = closed | playing(TeamId) | full

pub fn Fixture.is_in_tray(self) -> Bool { @state is :displaced | :postponed }

pub fn Fixture.is_on(self, night: Int) -> Bool { @night == night and not @is_in_tray() }

// A match goes where its round does, until it's played, postponed or given a night of its own.
pub fn Fixture.follows_round(self) -> Bool { @state is :booked | :displaced and not @is_rearranged }

pub fn Fixture.has_team(self, team: TeamId) -> Bool { @home == team or @away == team }

pub fn Fixture.turned_round(self) -> Fixture { Fixture { ..self, home: @away, away: @home } }

pub fn Closure.shuts(self, venue: PubId, night: Int) -> Bool {
  (@venue is none or @venue == venue) and @from <= night <= @to
}

pub fn Closure.touches(self, league: League) -> Bool {
  @from <= league.last_night and league.first_night <= @to
}

pub fn Closure.is_for(self, league: League) -> Bool {
  if @venue is some(venue) { venue < league.pubs.size } else { true }
}

pub fn is_closed(closures: [Closure], venue: PubId, night: Int) -> Bool {
  closures.any(closure => closure.shuts(venue, night))
}

pub fn is_playing(fixtures: [Fixture], team: TeamId, night: Int) -> Bool {
  fixtures.any(fixture => fixture.is_on(night) and fixture.has_team(team))
}

pub fn matches_at(fixtures: [Fixture], venue: PubId, night: Int) -> Int {
  fixtures.count(fixture => fixture.is_on(night) and fixture.venue == venue)
}

fn is_full(fixtures: [Fixture], pubs: [Pub], venue: PubId, night: Int) -> Bool {
  require venue < pubs.size

  matches_at(fixtures, venue, night) >= pubs[venue].room
}

// Whether a pub is open on this night, and has room for one more match.
pub fn has_free_table(
  venue: PubId,
  night: Night,
  fixtures: [Fixture],
  pubs: [Pub],
  closures: [Closure],
) -> Bool {
  not is_closed(closures, venue, night) and not is_full(fixtures, pubs, venue, night)
}

// Says what stops a match that's in the tray from being played on this night. The page gives the
// first reason that's found, so their order matters.
pub fn obstacle_to(
  it: Fixture,
  night: Night,
  fixtures: [Fixture],
  pubs: [Pub],
  closures: [Closure],
) -> Obstacle? {
  if is_closed(closures, it.venue, night) { return :closed }
  if is_playing(fixtures, it.home, night) { return :playing(it.home) }
  if is_playing(fixtures, it.away, night) { return :playing(it.away) }
  if is_full(fixtures, pubs, it.venue, night) { return :full }
  none
}

// Starting at `night` and going a week at a time, returns the first that isn't in a closure of
// every pub, such as the Christmas break.
pub fn first_open_week(closures: [Closure], night: Int) -> Int {
  var week = night
  while closures.any(closure => closure.venue is none and closure.from <= week <= closure.to) {
    week += 7
  }

  week
}

pub fn weekly_nights(closures: [Closure], first: Night, count: Size) -> List<Int> {
  claim result.size == count
  claim every later in 0..count {
    every earlier in 0..later { result[earlier] + 7 <= result[later] }
  }

  var nights = List<Int>(), next: Int = first
  for _ in 0..count {
    night = first_open_week(closures, next)
    nights.push(night)
    next = night + 7
  }

  nights
}
