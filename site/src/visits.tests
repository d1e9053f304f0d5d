// Ways for page tests to open the page, and to read it back.
import json
import test_tabs { BrowserTab, css, open_tab }
import ./changes { Change }
import ./helpers { after }
import ./season { Season }

// Saves a season as another tab would. A tab that the browser has frozen doesn't hear of it.
pub fn save_elsewhere(tab: BrowserTab, season: Season, is_heard: Bool = true) {
  tab.store(:unsent, "season", "\{\"season\":{json.encode(season)}}", is_heard: is_heard)
}

pub fn open_season(season: Season) -> BrowserTab {
  tab = open_tab("/")
  save_elsewhere(tab, season)
  tab.reload()
  tab
}

// Opens the small season, as it is after these changes.
pub fn open_after(changes: [Change]) -> BrowserTab { open_season(after(changes)) }

pub fn restore(tab: BrowserTab, contents: [u8]) {
  tab.click("League")
  tab.click("Open a backup…")
  tab.add_file("season.json", "application/json", contents)
  tab.type("Choose a file", "season.json")
}

pub fn round_dates(tab: BrowserTab) -> Text { tab.texts(css(".mat small")).join(", ") }

pub fn on_track(team: Str, selector: Str) -> Text { css(".track[aria-label={team}] {selector}") }

pub fn middle_of(tab: BrowserTab, target: Str) -> F64 {
  box = tab.bounding_box(target)
  box.x + box.width / 2.0
}

// The small season's board is seven weeks wide and starts on 20 February. This turns a place in
// the window into a day of March, where 2.0 is the middle of the 2nd.
pub fn day_at(tab: BrowserTab, x: F64) -> Text {
  board = tab.bounding_box(css("#nights"))
  ((x - board.x) / board.width * 49.0 - 8.5).to_fixed(1)
}

pub fn day_of(tab: BrowserTab, target: Str) -> Text { day_at(tab, middle_of(tab, target)) }
