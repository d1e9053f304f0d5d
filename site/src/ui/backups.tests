import test_tabs { BrowserTab, css, open_tab }
import ../helpers { march }
import ../visits { open_after, round_dates }

with test_tabs

fn restore(tab: BrowserTab, contents: [u8]) {
  tab.click("League")
  tab.click("Open a backup…")
  tab.add_file("season.json", "application/json", contents)
  tab.type("Choose a file", "season.json")
}

test "a backup opens in another browser" {
  tab = open_after([:move_round(1, march(4))])
  tab.click("League")
  tab.click("Save a backup")
  expect tab.downloads()[0].name == "Dale League 2027.json"

  other = open_tab("/", browser: "laptop")
  restore(other, tab.downloads()[0].body)
  expect round_dates(other) == "23 Feb, 4 Mar, 9 Mar, 16 Mar, 23 Mar, 30 Mar"
}

test "a file that isn't a season changes nothing" {
  tab = open_after([])
  restore(tab, "fifteen two")
  expect tab.is_visible("That file isn't a season, or it breaks the league's rules.")
  tab.click("Cancel")
  expect tab.is_disabled("Undo")
}

test "the page says so if the saved season can't be read" {
  tab = open_after([])
  expect tab.count(css("main > .alert")) == 0
  tab.store(:unsent, "season", "fifteen four")
  tab.reload()
  expect tab.has_text(css("main > .alert"), "couldn't be read")
}
