import test_tabs { css }
import ../helpers { march, the }
import ../visits { on_track, open_after, round_dates, slips }

with test_tabs

test "the page opens at the next round, and steps through them by date" {
  tab = open_after([:move_round(4, march(4))])
  expect tab.texts(css(".round header > :not(div)")) == ["Round 2", "Tuesday 2 March"]
  expect tab.texts(css(".round li :is(b, small)"))
    == ["Aces v Cobblers", "Fleece", "Dyers v Bobbins", "Drovers"]
  tab.click("Later round")
  expect tab.texts(css(".round h2")) == ["Round 5"]
  tab.click("Round 1, Tue 23 Feb")
  expect tab.is_disabled("Earlier round")
}

test "a click on a peg opens its round, where a replay has its own date" {
  tab = open_after([:postpone(the("CD")), :book([(the("CD"), march(25))])])
  tab.click(on_track("Dyers", ".rearranged"))
  expect tab.texts(css(".round li small")) == ["Fleece", "Crown, Thu 25 Mar"]
}

test "a match can only be ticked once its night has come" {
  tab = open_after([])
  expect tab.count(css(".round input")) == 0 and not tab.is_visible("All played")
  tab.click("Earlier round")
  tab.click("All played")
  expect tab.count(css(".track .played")) == 4 and not tab.is_visible("Put back a week")
  tab.click("Played: Aces v Dyers")
  expect tab.count(css(".track .played")) == 2 and tab.is_visible("Put back a week")
}

test "a ticked match stays on its night when its round is moved" {
  tab = open_after([])
  tab.click("Earlier round")
  tab.click("Played: Aces v Dyers")
  tab.click("Move to…")
  tab.type("New night", "2027-03-05")
  tab.click("Move")
  expect tab.is_visible("Friday 5 March")
  expect tab.texts(css(".round li small")) == ["Fleece, Tue 23 Feb", "Crown"]
}

test "a postponed match drops into the tray" {
  tab = open_after([])
  tab.click("Postpone Dyers v Bobbins")
  expect slips(tab) == ["Dyers v Bobbins", "Postponed from Tue 2 Mar"]
}

test "rounds are put back a week until the season runs out" {
  tab = open_after([])
  tab.click("Put back a week")
  tab.click("Put back a week")
  expect round_dates(tab) == "23 Feb, 9 Mar, 16 Mar, 23 Mar, 30 Mar, 6 Apr"
  expect tab.is_visible("That would put a match outside the season")
}

test "tonight's matches can be ticked, but aren't overdue" {
  tab = open_after([:move_round(0, march(1))])
  expect tab.texts(css(".round h2")) == ["Round 1"]
  expect tab.count(css(".round input")) == 2 and tab.count(css(".flags button")) == 0
}
