// What must be true of every season, which the Season type claims. What a change may do to one is
// in change_rules.stet.
import ./calendar { Night }
import ./fixtures { Closure, Fixture, is_closed, is_playing, matches_at }
import ./league { League, Pub }
import ./moves { Move, venue_on }

// Each team is at home to each other team exactly once, and never to itself.
pub fn all_meet_home_and_away(fixtures: [Fixture], teams: Size) -> Bool {
  every home in 0..teams {
    every away in 0..teams {
      fixtures.count(it => it.home == home and it.away == away) == if home == away { 0 } else { 1 }
    }
  }
}

pub proof fn count_meetings(fixtures: [Fixture], teams: Size, home: Size, away: Size) {
  require all_meet_home_and_away(fixtures, teams) and home < teams and away < teams
  claim fixtures.count(it => it.home == home and it.away == away)
    == if home == away { 0 } else { 1 }
}

// A match is between two of the league's teams, at one of its pubs, and within the season.
pub fn belongs_to(fixture: Fixture, league: League, rounds: Size) -> Bool {
  fixture.home < league.teams.size
    and fixture.away < league.teams.size
    and fixture.venue < league.pubs.size
    and fixture.round < rounds
    and league.has_night(fixture.night)
}

// A match that's still to play is at the pub that its home team has on its night.
pub fn all_follow_their_hosts(fixtures: [Fixture], league: League, moves: [Move]) -> Bool {
  fixtures.all(it => {
    it.home < league.teams.size
      and (it.state == :played or it.venue == venue_on(league, moves, it.home, it.night))
  })
}

pub fn no_moves_overlap(moves: [Move]) -> Bool {
  every later in 0..moves.size {
    every earlier in 0..later { not moves[earlier].overlaps(moves[later]) }
  }
}

pub fn clash(one: Fixture, other: Fixture) -> Bool {
  one.is_on(other.night)
    and other.is_on(one.night)
    and (one.home == other.home
      or one.home == other.away
      or one.away == other.home
      or one.away == other.away)
}

pub fn no_team_plays_twice(fixtures: [Fixture]) -> Bool {
  every later in 0..fixtures.size {
    every earlier in 0..later { not clash(fixtures[earlier], fixtures[later]) }
  }
}

// Only a match that's still to play is held to its pub's room, though played ones count against it.
pub fn no_pub_is_overfilled(fixtures: [Fixture], pubs: [Pub]) -> Bool {
  fixtures.all(it => {
    it.venue < pubs.size
      and (it.state != :booked or matches_at(fixtures, it.venue, it.night) <= pubs[it.venue].room)
  })
}

// A closure that's drawn afterward doesn't undo a match that was played.
pub fn no_closed_pub_is_booked(fixtures: [Fixture], closures: [Closure]) -> Bool {
  fixtures.all(it => it.state != :booked or not is_closed(closures, it.venue, it.night))
}

// A match is on its round's night, unless it has been played, postponed or rearranged.
pub fn no_match_strays(fixtures: [Fixture], round_nights: [Night]) -> Bool {
  fixtures.all(it => {
    it.state is :played | :postponed or it.is_rearranged or round_nights.get(it.round) == it.night
  })
}

// A match is only displaced while its pub is shut or full, or one of its teams is playing.
pub fn none_displaced_without_cause(fixtures: [Fixture], pubs: [Pub], closures: [Closure]) -> Bool {
  fixtures.all(it => {
    it.state != :displaced
      or is_closed(closures, it.venue, it.night)
      or is_playing(fixtures, it.home, it.night)
      or is_playing(fixtures, it.away, it.night)
      or (it.venue < pubs.size and matches_at(fixtures, it.venue, it.night) >= pubs[it.venue].room)
  })
}
