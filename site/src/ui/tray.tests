import test_tabs { css, in_row }
import ../helpers { fleece, march, shut, the }
import ../visits { day_of, on_track, open_after }

with test_tabs

const empty_tray = "Every match has a night"

test "a displaced match has its reason and its best nights, and a click books one" {
  tab = open_after([:add_closure(shut(fleece, march(15), march(19)))])
  expect tab.texts(css(".tally, .slip h3, .slip .why"))
    == ["1 match waiting", "Bobbins v Dyers", "Fleece is closed on Tue 16 Mar"]
  expect tab.texts(css(".slip button")) == ["Thu 11 Mar", "Thu 25 Mar", "Thu 4 Mar", "All 6 nights"]

  tab.click("Thu 25 Mar")
  expect tab.has_text(css(".tray"), empty_tray)
  expect tab.name_of(on_track("Dyers", ".rearranged")) == "Thu 25 Mar: Bobbins v Dyers. Rearranged."
}

test "all of a match's nights are listed by date, and lit on the board" {
  tab = open_after([:add_closure(shut(fleece, march(15), march(19)))])
  tab.click("All 6 nights")
  expect tab.texts(css(".offer")).join(", ")
    == "Thu 4 Mar, Thu 11 Mar, Thu 25 Mar, Thu 1 Apr, Tue 6 Apr, Thu 8 Apr"
  expect tab.count(on_track("Bobbins", ".hole")) == 6 and tab.count(css(".hole")) == 6
  expect day_of(tab, "Play on Thu 11 Mar") == "11.0"

  tab.click("Play on Thu 11 Mar")
  expect day_of(tab, on_track("Bobbins", ".rearranged")) == "11.0" and tab.count(css(".hole")) == 0
}

test "a double click books one match, and its night is no longer offered to the next" {
  tab = open_after([:postpone(the("AC")), :postpone(the("BD"))])
  tab.double_click(in_row("Aces v Cobblers", "Thu 18 Mar"))
  expect day_of(tab, on_track("Aces", ".rearranged")) == "18.0"
  expect tab.texts(css(".offer")) == ["Thu 11 Mar", "Thu 25 Mar", "Thu 4 Mar"]
}

test "a night of her own is checked, and may be on any day" {
  tab = open_after([:postpone(the("AC"))])
  tab.click("All 7 nights")
  tab.type("Or any other night", "2027-03-09")
  tab.click("Book")
  expect tab.is_visible("Aces already play on Tue 9 Mar")
  tab.type("Or any other night", "2028-03-09")
  tab.click("Book")
  expect tab.is_visible("That would put a match outside the season")
  tab.type("Or any other night", "2027-02-28")
  tab.click("Book")
  expect tab.is_visible("Aces v Cobblers on Sun 28 Feb")
}

test "a postponed match can be put back" {
  tab = open_after([:postpone(the("AC"))])
  tab.click("Put back")
  expect tab.has_text(css(".tray"), empty_tray) and tab.count(css(".track .rearranged")) == 0
}

test "the search books what it can in one step, and owns up to the rest" {
  tab = open_after([
    :postpone(the("CB")),
    :postpone(the("CD")),
    :add_closure(shut(fleece, march(1), march(31) + 8)),
  ])
  tab.click("Find nights for all")
  expect tab.is_visible("2 matches booked") and tab.is_visible("No night was found for 5 matches")
  expect tab.count(css(".slip .danger")) == 5
  expect tab.texts(css(".replays li > *"))
    == ["Thu 4 Mar", "Cobblers v Bobbins", "Thu 11 Mar", "Cobblers v Dyers"]
  tab.click("Undo")
  expect tab.is_visible("7 matches waiting")
}
