// The draw says which round each match is in. Each team is given a seat, and the seats meet as in
// the Berger tables, where two seats that are half the table apart are never at home together.
import ./calendar { Night }
import ./fixtures { Fixture }
import ./league { League, TeamId, max_teams }
import ./rules

pub type TeamCount = Int where 2 <= it <= max_teams

// With an odd number of teams, one sits out of each round.
fn rounds_in_half(teams: TeamCount) -> Size {
  if teams % 2 == 0 { teams - 1 } else { teams }
}

pub fn round_count(teams: TeamCount) -> Size { 2 * rounds_in_half(teams) }

// Returns the round of the first half in which two seats meet, and which of them is at home.
fn first_meeting(low: Size, high: Size, half: Size) -> (Size, Size) {
  // The last seat of an even table takes on whoever would otherwise sit out.
  is_last_seat = high == half
  total = if is_last_seat { 2 * low } else { low + high }
  is_low_home = if is_last_seat { total < half } else { total % 2 == 1 }
  (if total < half { total } else { total - half }, if is_low_home { low } else { high })
}

pub fn round_of(home: Size, away: Size, teams: TeamCount) -> Size {
  require home < teams and away < teams and home != away
  claim result < round_count(teams)

  half = rounds_in_half(teams)
  (round, host) = first_meeting(min(home, away), max(home, away), half)
  if host == home { return round }

  // The first round's returns come last. In plain order, a seat would be away three times running.
  half + (if round == 0 { half } else { round }) - 1
}

pub proof fn nobody_plays_twice_in_a_round(seat: Size, one: Size, other: Size, teams: TeamCount) {
  require seat < teams and one < teams and other < teams and seat != one and seat != other
  claim round_of(seat, one, teams) != round_of(other, seat, teams)
  claim one == other or round_of(seat, one, teams) != round_of(seat, other, teams)
  claim one == other or round_of(one, seat, teams) != round_of(other, seat, teams)
}

pub proof fn opposite_seats_take_turns(
  seat: Size,
  guest: Size,
  other_guest: Size,
  teams: TeamCount,
) {
  require seat < teams / 2 and guest < teams and other_guest < teams
  require guest != seat and other_guest != seat + teams / 2
  claim round_of(seat, guest, teams) != round_of(seat + teams / 2, other_guest, teams)
}

// Lists the teams two by two, starting with the pairs that share a pub.
fn sharers_first(league: League) -> List<TeamId> {
  var paired = List<TeamId>(), single = List<TeamId>()
  for venue in 0..league.pubs.size {
    sharers = league.teams_at(venue)
    even = sharers.size - sharers.size % 2
    paired.extend(sharers[..even])
    single.extend(sharers[even..])
  }

  paired + single
}

// Returns each team's seat. Teams that share a pub sit opposite each other.
pub fn seats(league: League) -> List<Size> {
  count = league.teams.size
  var seat_of: List<Size> = List.filled(count, count - 1)
  order = sharers_first(league)
  for pair in 0..count / 2 {
    seat_of[order[2 * pair]] = pair
    seat_of[order[2 * pair + 1]] = pair + count / 2
  }

  seat_of
}

spec fn has_pairs_before(all: [Fixture], home: Int, away: Int, teams: Size) -> Bool {
  every host in 0..teams {
    every guest in 0..teams {
      is_listed = host != guest and (host < home or (host == home and guest < away))
      all.count(it => it.home == host and it.away == guest) == if is_listed { 1 } else { 0 }
    }
  }
}

// Lists every match with its round's night. None is booked yet, since its pub may not have room.
pub fn pairings(league: League, round_nights: [Night]) -> List<Fixture> {
  require every night in round_nights { league.has_night(night) }
  claim rules.all_meet_home_and_away(result, league.teams.size)
  claim every it in result {
    it.state == :displaced
      and not it.is_rearranged
      and rules.belongs_to(it, league, round_nights.size)
  }

  teams = league.teams.size
  seat_of = seats(league)
  var all = List<Fixture>()
  for home in 0..teams {
    venue = league.teams[home].venue
    for away in 0..teams {
      invariant has_pairs_before(all, home, away, teams)

      if home == away { continue }
      round = round_of(seat_of[home], seat_of[away], teams)
      all.push(Fixture { home, away, venue, round, night: round_nights[round], state: :displaced })
    }
  }

  all
}
