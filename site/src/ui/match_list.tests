import test_tabs { css, wait }
import ../helpers { march, the }
import ../visits { open_after }

test "a search finds one pub's matches, by date" with test_tabs {
  tab = open_after([
    :mark_played([the("CB")]),
    :postpone(the("CA")),
    :postpone(the("CD")),
    :book([(the("CD"), march(25))]),
  ])
  tab.click("All matches")
  expect tab.count(css("tbody tr")) == 12
  tab.type(css("input[type=search]"), "crown")
  wait(1s)
  expect tab.texts(css("tbody tr > *")).chunks(6).map(cells => cells.join("|")) == [
    "Tue 23 Feb|Cobblers|Bobbins|Crown|Played|1",
    "Tue 16 Mar|Cobblers|Aces|Crown|In the tray|4",
    "Thu 25 Mar|Cobblers|Dyers|Crown|Rearranged|3",
  ]
}

test "a search for a night finds its matches" with test_tabs {
  tab = open_after([])
  tab.click("All matches")
  tab.type(css("input[type=search]"), "Tue 9 Mar")
  wait(1s)
  expect tab.texts(css("tbody tr > :nth-child(2)")) == ["Bobbins", "Cobblers"]
}

test "a search for any word in the table finds just the rows that show it" with test_tabs {
  tab = open_after([
    :mark_played([the("CB")]),
    :postpone(the("CA")),
    :postpone(the("CD")),
    :book([(the("CD"), march(25))]),
  ])
  tab.click("All matches")
  rows = tab.texts(css("tbody tr > *")).chunks(6).map(cells => cells.join(" ").lower_ascii())
  for word in Set.of(rows.join(" ").words().list()) {
    tab.type(css("input[type=search]"), word)
    wait(1s)
    found = tab.texts(css("tbody tr > *")).chunks(6).map(cells => cells.join(" ").lower_ascii())
    expect (word, found) == (word, rows.filter(row => row.contains(word)))
  }
}
