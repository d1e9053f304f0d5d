import ./helpers { small_league }
import ./league { Pub, Team }

type Venue = Int where 0 <= it < 8

// A seat's season, with H for home, A for away and a dot for a round that it sits out.
fn pattern(seat: Size, teams: TeamCount) -> Text {
  var marks: List<Text> = List.filled(round_count(teams), ".")
  for other in 0..teams {
    if other == seat { continue }
    marks[round_of(seat, other, teams)] = "H"
    marks[round_of(other, seat, teams)] = "A"
  }

  marks.join("")
}

expect [round_count(2), round_count(9), round_count(10)] == [2, 18, 18]
expect seats(small_league()) == [0, 2, 1, 3]

test "nobody is drawn away three times running" {
  teams = each(2..=max_teams)
  for seat in 0..teams {
    expect not pattern(seat, teams).replace(".", "").contains("AAA")
  }
}

test "each pair meets once in each half" {
  teams = each(2..=max_teams)
  half = round_count(teams) / 2
  for seat in 0..teams {
    for other in 0..seat {
      expect (round_of(seat, other, teams) < half) != (round_of(other, seat, teams) < half)
    }
  }
}

test "a pub is never drawn more matches than half its teams" (venues: List<Venue>) {
  if not (2 <= venues.size <= max_teams) { return }
  league = League {
    ..small_league(),
    pubs: List.filled(8, Pub { name: "Inn" }),
    teams: venues.map(venue => Team { name: "Team", venue }),
  }

  seat_of = seats(league)
  expect seat_of.sorted() == List.filled_by(venues.size, seat => seat)

  for venue in 0..8 {
    patterns = league.teams_at(venue).map(team => pattern(seat_of[team], venues.size))
    for round in 0..round_count(venues.size) {
      expect patterns.count(marks => marks[round] == 'H') <= (patterns.size + 1) / 2
    }
  }
}
