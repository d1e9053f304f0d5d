import ./changes { apply }
import ./helpers { after, fleece, march, shut, small_season, the }

fn told(before: Season, change: Change) -> Text { outcome(before, change, apply(before, change)) }

test "a move says which other rounds it disturbs" {
  expect told(small_season(), :move_round(1, march(4))) == "Round 2 on Thu 4 Mar"
  expect told(small_season(), :move_round(1, march(9)))
    == "Round 2 on Tue 9 Mar, swapped with round 3"
  expect told(small_season(), :delay_from(3))
    == "Round 4 on Tue 23 Mar, with 2 more put back after it"
}

test "a change counts the matches that enter the tray and those that leave it" {
  season = after([:add_closure(shut(fleece, march(2), march(2)))])
  expect told(season, :replace_closure(0, shut(fleece, march(8), march(17))))
    == "Fleece closed 8 Mar – 17 Mar · 2 matches to the tray · 1 match back on the board"
}

test "a match in the tray says why it's there" {
  season = after([
    :postpone(the("AC")),
    :postpone(the("DB")),
    :book([(the("AC"), march(11))]),
    :move_round(3, march(11)),
  ])
  expect why_in_tray(season, the("DB")) == "Postponed from Tue 2 Mar"
  expect why_in_tray(season, the("BD")) == "Fleece is full on Thu 11 Mar"
  expect why_in_tray(season, the("CA")) == "Cobblers already play on Thu 11 Mar"
}
