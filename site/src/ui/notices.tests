import test_tabs { css }
import ../visits { open_after }

with test_tabs

test "a long run away is flagged until a home match breaks it" {
  tab = open_after([])
  tab.click("Postpone Dyers v Bobbins")
  expect tab.texts(css(".flags b, .flags small")) == ["Dyers", "3 away in a row, 23 Feb – 16 Mar"]
  tab.click("Thu 4 Mar")
  expect tab.is_visible("No team faces 3 away matches in a row.")
}

test "matches that have gone by are flagged until they're ticked" {
  tab = open_after([])
  tab.click("2 matches gone by without a tick")
  tab.click("All played")
  expect tab.count(css(".flags button")) == 0
}
