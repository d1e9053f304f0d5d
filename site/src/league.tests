import ./calendar { night_of }
import ./helpers { february, march, small_league }

test "the league plays on its own night and its spare days, within the season" {
  league = small_league()
  expect league.plays_on(march(2)) and league.plays_on(march(4))
  expect not league.plays_on(march(3))
  expect league.plays_on(league.first_night) and league.plays_on(league.last_night)
  expect not league.plays_on(february(16)) and not league.plays_on(league.last_night + 7)
}

expect small_league().teams_at(0) == [0, 1]
expect small_league().years() == "2027"
expect League { ..small_league(), first_night: night_of(2026, 10, 6) }.years() == "2026–27"
