import test_tabs { css, in_row }
import ../changes { Change }
import ../helpers {
  aces, after_round_one, at_pub, bobbins, bobbins_visit_crown, crown, drovers, february, fleece,
  fleece_shuts, march, shut, the,
}
import ../visits { day_of, on_track, open_after, open_season, slips }

with test_tabs

const empty_tray = "Every match has a night"

test "a displaced match has its reason and its best nights, and a click books one" {
  tab = open_after([:add_closure(shut(fleece, march(15), march(19)))])
  expect tab.texts(css(".tally, .slip h3, .slip .why"))
    == ["1 match waiting", "Bobbins v Dyers", "Fleece is closed on Tue 16 Mar"]
  expect tab.texts(css(".slip button")) == [
    "Thu 11 Mar", "Thu 25 Mar", "Thu 4 Mar", "All 6 nights", "Swap home and away", "Move a team",
  ]

  tab.click("Thu 25 Mar")
  expect tab.has_text(css(".tray"), empty_tray)
  expect tab.name_of(on_track("Dyers", ".rearranged")) == "Thu 25 Mar: Bobbins v Dyers. Rearranged."
}

test "all of a match's nights are listed by date, and lit on the board" {
  tab = open_after([:add_closure(shut(fleece, march(15), march(19)))])
  tab.click("All 6 nights")
  expect tab.texts(css(".offer")).join(", ")
    == "Thu 4 Mar, Thu 11 Mar, Thu 25 Mar, Thu 1 Apr, Tue 6 Apr, Thu 8 Apr"
  expect tab.count(on_track("Bobbins", ".hole")) == 6 and tab.count(css(".hole")) == 6
  expect day_of(tab, "Play on Thu 11 Mar") == "11.0"

  tab.click("Play on Thu 11 Mar")
  expect day_of(tab, on_track("Bobbins", ".rearranged")) == "11.0" and tab.count(css(".hole")) == 0
}

test "a double click books one match, and its night is no longer offered to the next" {
  tab = open_after([:postpone(the("AC")), :postpone(the("BD"))])
  tab.double_click(in_row("Aces v Cobblers", "Thu 18 Mar"))
  expect day_of(tab, on_track("Aces", ".rearranged")) == "18.0"
  expect tab.texts(css(".offer")) == ["Thu 11 Mar", "Thu 25 Mar", "Thu 4 Mar"]
}

test "a night of her own is checked, and may be on any day" {
  tab = open_after([:postpone(the("AC"))])
  tab.click("All 7 nights")
  tab.type("Or any other night", "2027-03-09")
  tab.click("Book")
  expect tab.is_visible("Aces already play on Tue 9 Mar")
  tab.type("Or any other night", "2028-03-09")
  tab.click("Book")
  expect tab.is_visible("That would put a match outside the season")
  tab.type("Or any other night", "2027-02-28")
  tab.click("Book")
  expect tab.is_visible("Aces v Cobblers on Sun 28 Feb")
}

test "a night of her own is refused for a closed pub ahead of a team that's playing" {
  (closures, reason) = each(
    (List<Change>(), "Dyers already play on Tue 9 Mar"),
    ([:add_closure(shut(drovers, march(9), march(9)))], "Drovers is closed on Tue 9 Mar"),
  )
  tab = open_after([Change.postpone(the("DB"))] + closures)
  tab.click("All 7 nights")
  tab.type("Or any other night", "2027-03-09")
  tab.click("Book")
  expect tab.is_visible(reason)
  expect slips(tab) == ["Dyers v Bobbins", "Postponed from Tue 2 Mar"]
}

test "a postponed match can be put back" {
  tab = open_after([:postpone(the("AC"))])
  tab.click("Put back")
  expect tab.has_text(css(".tray"), empty_tray) and tab.count(css(".track .rearranged")) == 0
}

test "the search books what it can in one step, and owns up to the rest" {
  tab = open_after([
    :postpone(the("CB")),
    :postpone(the("CD")),
    :add_closure(shut(fleece, march(1), march(31) + 8)),
  ])
  tab.click("Find nights for all")
  expect tab.is_visible("2 matches booked") and tab.is_visible("No night was found for 5 matches")
  expect tab.count(css(".slip .danger")) == 5
  expect tab.texts(css(".replays li > *"))
    == ["Thu 4 Mar", "Cobblers v Bobbins", "Thu 11 Mar", "Cobblers v Dyers"]
  tab.click("Undo")
  expect tab.is_visible("7 matches waiting")
}

test "a night names its pub if that isn't the team's own" {
  tab = open_season(after_round_one([bobbins_visit_crown()]))
  expect tab.texts(css(".slip:last-child .offer"))
    == ["Thu 18 Mar", "Thu 11 Mar at Crown", "Thu 25 Mar"]
  tab.click(in_row("Bobbins v Dyers", "All 7 nights"))
  tab.click("Play on Thu 11 Mar at Crown")
  expect tab.is_visible("Bobbins v Dyers on Thu 11 Mar at Crown")
  expect tab.texts(css(".replays li > *")) == ["Thu 11 Mar", "Bobbins v Dyers at Crown"]
  expect tab.name_of(on_track("Dyers", ".rearranged"))
    == "Thu 11 Mar: Bobbins v Dyers at Crown. Rearranged."
}

test "the tray names the pub that's full, and the search books the matches there" {
  tab = open_season(after_round_one([
    fleece_shuts(),
    :add_move(aces, at_pub(drovers, march(1))),
    :add_move(bobbins, at_pub(drovers, march(1))),
  ]))
  expect tab.texts(css(".why")) == [2, 23, 30].map(day => "Drovers is full on Tue {day} Mar")
  tab.click("Find nights for all")
  expect tab.texts(css(".replays span"))
    == ["Aces v Cobblers at Drovers", "Aces v Bobbins at Drovers", "Bobbins v Cobblers at Drovers"]
}

test "a night of her own is judged by that night's pub" {
  tab = open_after([
    :postpone(the("AC")),
    :add_move(aces, at_pub(crown, march(2), to: march(2))),
    :add_move(aces, at_pub(drovers, march(5), to: march(5))),
    :add_closure(shut(drovers, march(5), march(5))),
  ])
  expect tab.is_visible("Put back at Crown")
  tab.click("All 7 nights")
  tab.type("Or any other night", "2027-03-05")
  tab.click("Book")
  expect tab.is_visible("Drovers is closed on Fri 5 Mar")
}

test "a move is offered if the pub has a closure of its own, for what's left of that" {
  tab = open_after([
    :add_closure(shut(crown, march(25), march(26))),
    :add_closure(shut(crown, february(25), march(10))),
    :add_closure(shut(none, march(23), march(23))),
  ])
  expect tab.texts(css(".slip h3")) == ["Cobblers v Dyers", "Aces v Bobbins", "Dyers v Cobblers"]
  expect tab.count(css(".slip button", text: "Move a team")) == 1
  tab.click(in_row("Cobblers v Dyers", "Move a team"))
  tab.type("Pub", "Drovers")
  tab.click("Save")
  expect tab.is_visible("Cobblers at Drovers 1 Mar – 10 Mar · 1 match back on the board")
}
