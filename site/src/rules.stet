// What must be true of every season. The Season type claims each of these.
import ./calendar { Night }
import ./fixtures { Closure, Fixture, is_closed, is_playing, matches_at }
import ./league { League, Pub }
import ./moves { Move, venue_on }

// Each team is at home to each other team exactly once, and never to itself.
pub fn all_meet_home_and_away(fixtures: [Fixture], teams: Size) -> Bool {
  every home in 0..teams {
    every away in 0..teams {
      fixtures.count(it => it.home == home and it.away == away) == if home == away { 0 } else { 1 }
    }
  }
}

pub proof fn count_meetings(fixtures: [Fixture], teams: Size, home: Size, away: Size) {
  require all_meet_home_and_away(fixtures, teams) and home < teams and away < teams
  claim fixtures.count(it => it.home == home and it.away == away)
    == if home == away { 0 } else { 1 }
}

// A match is between two of the league's teams, at one of its pubs, and within the season.
pub fn belongs_to(fixture: Fixture, league: League, rounds: Size) -> Bool {
  fixture.home < league.teams.size
    and fixture.away < league.teams.size
    and fixture.venue < league.pubs.size
    and fixture.round < rounds
    and league.has_night(fixture.night)
}

// A match that's still to play is at the pub that its home team has on its night.
pub fn all_follow_their_hosts(fixtures: [Fixture], league: League, moves: [Move]) -> Bool {
  fixtures.all(it => {
    it.home < league.teams.size
      and (it.state == :played or it.venue == venue_on(league, moves, it.home, it.night))
  })
}

pub fn no_moves_overlap(moves: [Move]) -> Bool {
  every later in 0..moves.size {
    every earlier in 0..later { not moves[earlier].overlaps(moves[later]) }
  }
}

pub fn clash(one: Fixture, other: Fixture) -> Bool {
  one.is_on(other.night)
    and other.is_on(one.night)
    and (one.home == other.home
      or one.home == other.away
      or one.away == other.home
      or one.away == other.away)
}

pub fn no_team_plays_twice(fixtures: [Fixture]) -> Bool {
  every later in 0..fixtures.size {
    every earlier in 0..later { not clash(fixtures[earlier], fixtures[later]) }
  }
}

// Only a match that's still to play is held to its pub's room, though played ones count against it.
pub fn no_pub_is_overfilled(fixtures: [Fixture], pubs: [Pub]) -> Bool {
  fixtures.all(it => {
    it.venue < pubs.size
      and (it.state != :booked or matches_at(fixtures, it.venue, it.night) <= pubs[it.venue].room)
  })
}

// A closure that's drawn afterward doesn't undo a match that was played.
pub fn no_closed_pub_is_booked(fixtures: [Fixture], closures: [Closure]) -> Bool {
  fixtures.all(it => it.state != :booked or not is_closed(closures, it.venue, it.night))
}

pub spec fn no_rounds_share_a_night(nights: [Int]) -> Bool {
  every later in 0..nights.size {
    every earlier in 0..later { nights[earlier] != nights[later] }
  }
}

// A match is on its round's night, unless it has been played, postponed or rearranged.
pub fn no_match_strays(fixtures: [Fixture], round_nights: [Night]) -> Bool {
  fixtures.all(it => {
    it.state is :played | :postponed or it.is_rearranged or round_nights.get(it.round) == it.night
  })
}

// A match is only displaced while its pub is shut or full, or one of its teams is playing.
pub fn none_displaced_without_cause(fixtures: [Fixture], pubs: [Pub], closures: [Closure]) -> Bool {
  fixtures.all(it => {
    it.state != :displaced
      or is_closed(closures, it.venue, it.night)
      or is_playing(fixtures, it.home, it.night)
      or is_playing(fixtures, it.away, it.night)
      or (it.venue < pubs.size and matches_at(fixtures, it.venue, it.night) >= pubs[it.venue].room)
  })
}

// All that may happen to a match that a change isn't about: if it was displaced, it may go back.
pub spec fn is_left_alone(before: Fixture, after: Fixture) -> Bool {
  after == before or (before.state == :displaced and after == Fixture { ..before, state: :booked })
}

// Whether `one` has the better right to a table that `other` wants too.
spec fn keeps_its_place(one: Fixture, other: Fixture) -> Bool {
  one.state == :played
    or (one.is_rearranged and not other.is_rearranged)
    or (one.is_rearranged == other.is_rearranged and one.home <= other.home)
}

// A booked match has been displaced, and its pub is full of matches that were there already and
// have a better right to stay.
pub spec fn is_crowded_out(before: [Fixture], after: [Fixture], pubs: [Pub], id: Size) -> Bool {
  was = before[id]
  was.state == :booked
    and after[id] == Fixture { ..was, state: :displaced }
    and matches_at(after, was.venue, was.night) >= pubs[was.venue].room
    and every other, it in after {
      not (it.is_on(was.night) and it.venue == was.venue)
        or (it == before[other] and keeps_its_place(it, was))
    }
}

// All that a change to the moves may do to a match. One that's booked and changes its pub is
// displaced just if that pub is closed, or was full already.
pub spec fn is_rehoused(
  before: [Fixture],
  after: [Fixture],
  pubs: [Pub],
  closures: [Closure],
  id: Size,
) -> Bool {
  (was, venue) = (before[id], after[id].venue)
  if was.state == :played { return after[id] == was }
  if was.state != :booked or venue == was.venue {
    return is_left_alone(Fixture { ..was, venue }, after[id])
  }

  is_shut_out = is_closed(closures, venue, was.night)
    or matches_at(before, venue, was.night) >= pubs[venue].room
  after[id] == Fixture { ..was, venue, state: if is_shut_out { :displaced } else { :booked } }
}

pub spec fn have_the_same_teams(one: Fixture, other: Fixture) -> Bool {
  (one.home == other.home and one.away == other.away)
    or (one.home == other.away and one.away == other.home)
}

// What a swap does to each of its two matches. One that's booked is displaced just if it changes
// its pub for one that's closed, or was full already.
pub spec fn is_swapped(
  before: [Fixture],
  after: [Fixture],
  pubs: [Pub],
  closures: [Closure],
  id: Size,
) -> Bool {
  (was, venue) = (before[id], after[id].venue)
  turned = Fixture { ..was, home: was.away, away: was.home, venue }
  if was.state != :booked or venue == was.venue { return is_left_alone(turned, after[id]) }

  is_shut_out = is_closed(closures, venue, was.night)
    or matches_at(before, venue, was.night) >= pubs[venue].room
  after[id] == Fixture { ..turned, state: if is_shut_out { :displaced } else { :booked } }
}

pub proof fn a_newcomer_adds_to_the_count(before: [Fixture], after: [Fixture], id: Size) {
  require id < before.size and after.size == before.size

  spec (venue, night) = (after[id].venue, after[id].night)
  spec has_arrived = after[id].state == :booked and before[id].venue != venue
  spec have_all_stayed = every at, it in before {
    not (it.is_on(night) and it.venue == venue) or after[at] == it
  }

  claim if has_arrived and have_all_stayed {
    matches_at(after, venue, night) > matches_at(before, venue, night)
  }
}

pub fn played_matches_stay(before: [Fixture], after: [Fixture]) -> Bool {
  every id in 0..before.size { before[id].state != :played or after.get(id) == before[id] }
}
