import ./changes { apply }
import ./helpers {
  after, crown, february, fleece, fleece_room, march, shut, small_season, the, told,
  two_played_at_once,
}

test "a round that's given a new night says which other rounds it disturbs" {
  expect told(small_season(), :move_round(1, march(4))) == "Round 2 on Thu 4 Mar"
  expect told(small_season(), :move_round(1, march(9)))
    == "Round 2 on Tue 9 Mar, swapped with round 3"
  expect told(small_season(), :delay_from(3))
    == "Round 4 on Tue 23 Mar, with 2 more put back after it"
}

test "a change counts the matches that enter the tray and those that leave it" {
  season = after([:add_closure(shut(fleece, march(2), march(2)))])
  expect told(season, :replace_closure(0, shut(fleece, march(8), march(17))))
    == "Fleece closed 8 Mar – 17 Mar · 2 matches to the tray · 1 match back on the board"
}

test "a closure that goes or shrinks says how many matches are back on a night before today" {
  season = after([:add_closure(shut(crown, february(22), february(24)))])
  back = "Closure removed · 1 match back on the board"
  passed = " · 1 match is on a night that has passed"
  expect told(season, :remove_closure(0)) == back + passed
  expect told(season, :remove_closure(0), today: february(24)) == back + passed
  expect told(season, :remove_closure(0), today: february(23)) == back
  expect told(season, :replace_closure(0, shut(crown, february(24), february(24))))
    .ends_with(passed)

  // AD and CB are on 23 February, but this change didn't put them there.
  again = apply(apply(season, :remove_closure(0)), :add_closure(shut(crown, march(8), march(10))))
  expect told(again, :remove_closure(0)) == back
}

test "a round that lands in the past says how many of its unplayed matches are booked there" {
  expect told(small_season(), :move_round(1, february(23)))
    == "Round 2 on Tue 23 Feb, swapped with round 1 · 2 matches are on a night that has passed"
  expect told(after([:mark_played([the("AD")])]), :move_round(0, february(25)))
    == "Round 1 on Thu 25 Feb · 1 match is on a night that has passed"
  expect told(small_season(), :delay_from(3), today: march(31))
    .ends_with(" · 4 matches are on a night that has passed")

  closed = after([:add_closure(shut(crown, february(25), february(25)))])
  expect told(closed, :move_round(0, february(25)))
    == "Round 1 on Thu 25 Feb · 1 match to the tray · 1 match is on a night that has passed"
}

test "a table that comes back says if its match has gone by" {
  season = after(two_played_at_once() + [fleece_room(1), :mark_unplayed(the("BC"))])
  expect told(season, fleece_room(2))
    == "League saved · 1 match back on the board · 1 match is on a night that has passed"
}

test "a new closure that frees a team for a past night says so" {
  season =
    after([:postpone(the("AC")), :book([(the("AC"), february(25))]), :move_round(3, february(25))])
  expect told(season, :add_closure(shut(fleece, february(25), february(25))))
    .ends_with(" · 1 match back on the board · 1 match is on a night that has passed")
}

test "a booking or an untick says nothing of a night that has passed" {
  season = after([:mark_played([the("AD")]), :postpone(the("AC"))])
  expect told(season, :book([(the("AC"), february(25))])) == "Aces v Cobblers on Thu 25 Feb"
  expect told(season, :mark_unplayed(the("AD"))) == "Aces v Dyers not played"
}

test "a match in the tray says why it's there" {
  season = after([
    :postpone(the("AC")),
    :postpone(the("DB")),
    :book([(the("AC"), march(11))]),
    :move_round(3, march(11)),
  ])
  expect why_in_tray(season, the("DB")) == "Postponed from Tue 2 Mar"
  expect why_in_tray(season, the("BD")) == "Fleece is full on Thu 11 Mar"
  expect why_in_tray(season, the("CA")) == "Cobblers already play on Thu 11 Mar"
}
