import random
import ./changes { Change, apply }
import ./helpers {
  aces, after, after_round_one, at_pub, bobbins, crown, drovers, fleece, fleece_shuts, id_of,
  in_tray, march, shut, small_league, small_season, the,
}
import ./histories { History }
import ./league { Team }
import ./sample { sample_league }

type SmallId = Int where 0 <= it < 12
type DaysLeft = Int where 0 <= it < 12

// The most that can be booked, found by trying every way.
fn most_bookable(season: Season, ids: [MatchId], today: Night) -> Int {
  id = ids.first() else return 0
  var most = most_bookable(season, ids[1..], today)
  for night in replays.possible_nights(season, id, today) {
    most = max(most, 1 + most_bookable(apply(season, :book([(id, night)])), ids[1..], today))
  }

  most
}

expect plan_tray(small_season(), march(1)).is_empty()

test "a match gives up its best night to one that has no other" {
  season = after([
    :postpone(the("AC")),
    :postpone(the("CD")),
    :add_closure(shut(crown, march(5), march(15))),
    :add_closure(shut(crown, march(17), march(31) + 8)),
  ])
  expect replays.suggestions(season, the("AC"), march(1))[0] == march(4)
  expect plan_tray(season, march(1)) == [(the("CD"), march(4)), (the("AC"), march(11))]
}

test "a match whose pub never reopens is left out" {
  season = after([:postpone(the("CD")), :add_closure(shut(fleece, march(1), march(31) + 8))])
  expect plan_tray(season, march(1)) == [(the("CD"), march(11))]
}

test "a pub's second table goes to only one more match" {
  var league = small_league()
  league.last_night += 28
  league.pubs[fleece].room = 2
  league.teams.extend([
    Team { name: "Ewes", venue: fleece },
    Team { name: "Fullers", venue: crown },
  ])

  var season = Season(league, [])
  for pair in ["AC", "BD", "EF"] { season.postpone(id_of(season, pair)) }
  season.book(id_of(season, "AC"), league.last_night)
  expect plan_tray(season, league.last_night).size == 1
}

test "three matches that find their new pub full get three different nights there" {
  season = after_round_one([
    fleece_shuts(),
    :add_move(aces, at_pub(drovers, march(1))),
    :add_move(bobbins, at_pub(drovers, march(1))),
  ])
  nights = [march(4), march(25), march(31) + 1]
  expect in_tray(season) == ["AC", "AB", "BC"]
  expect season.tray().map(id => replays.suggestions(season, id, march(1))[0]) == nights

  booked = apply(season, :book(plan_tray(season, march(1))))
  for at, id in season.tray() {
    expect booked.fixtures[id].is_on(nights[at]) and booked.fixtures[id].venue == drovers
  }
}

test "two matches want the same table just if they'd be at the same pub that night" {
  last = small_league().last_night
  to_crown: Change = :add_move(aces, at_pub(crown, last))
  expect plan_tray(after([:postpone(the("AC")), :postpone(the("BD")), to_crown]), last).size == 2
  expect plan_tray(after([:postpone(the("AB")), :postpone(the("CD")), to_crown]), last).size == 1
}

test "with two teams moved, the plan can be booked, and none books more" (
  ids: [SmallId; 5],
  days_left: DaysLeft,
  days_moved: [DaysLeft; 2],
) {
  last = small_league().last_night
  var season = small_season()
  for id in Set.of(ids) { season.postpone(id) }
  season = apply(season, :add_move(aces, at_pub(crown, last - days_moved[0])))
  season = apply(season, :add_move(bobbins, at_pub(drovers, march(1), to: last - days_moved[1])))

  plan = plan_tray(season, last - days_left)
  expect apply(season, :book(plan)) succeeds
  expect plan.size == most_bookable(season, season.tray(), last - days_left)
}

test "the plan can be booked, and none books more" (ids: [SmallId; 5], days_left: DaysLeft) {
  var season = small_season()
  for id in Set.of(ids) { season.postpone(id) }

  today = season.league.last_night - days_left
  plan = plan_tray(season, today)
  expect apply(season, :book(plan)).tray().size == season.tray().size - plan.size
  expect plan.size == most_bookable(season, season.tray(), today)
}

test "in any league, the plan can be booked, and leaves out no match that still has a night" (
  history: History,
  days_left: DaysLeft,
) {
  set_time_limit(120s)
  season = history.last_season()
  today = season.league.last_night - 7 * days_left
  booked = apply(season, :book(plan_tray(season, today)))
  for id in booked.tray() { expect replays.possible_nights(booked, id, today).is_empty() }
}

// The sample league, with some matches postponed and this many nights left after its last round.
fn with_nights_left(nights: Int, postponed: [MatchId]) -> (Season, Night) {
  var league = sample_league(2026)
  today = league.first_night + 18 * 7
  league.last_night = today + 7 * (nights - 1)
  league.spare_days = []
  var season = Season(league, [])
  for id in postponed { season.postpone(id) }
  (season, today)
}

test "twenty matches are fitted into the last four nights" {
  ids: List<MatchId> = [
    3, 7, 10, 17, 27, 28, 29, 34, 41, 46, 47, 60, 62, 67, 68, 69, 72, 77, 83, 85,
  ]
  (season, today) = with_nights_left(4, ids)
  expect plan_tray(season, today).size == 20
}

// Picks matches at random for each night, as long as they share no team or pub.
fn matches_that_fit(nights: Int, seed: Int) -> List<MatchId> {
  fixtures = with_nights_left(nights, []).0.fixtures
  var rng = random.new(seed), picked = List<MatchId>()
  var ids = List.filled_by(fixtures.size, id => Size(id))
  for _ in 0..nights {
    var teams = List<Size>(), venues = List<Size>()
    rng.shuffle(edit ids)
    for id in ids {
      Fixture { home, away, venue, .. } = fixtures[id]
      if picked.has(id) or teams.has(home) or teams.has(away) or venues.has(venue) { continue }
      picked.push(id)
      teams.extend([home, away])
      venues.push(venue)
    }
  }

  picked
}

test "a large, tight tray that's made to fit is all booked" {
  nights = each(4..=7)
  (season, today) = with_nights_left(nights, matches_that_fit(nights, each(0..10)))
  expect apply(season, :book(plan_tray(season, today))).tray() == []
}
