// Ways for page tests to open the page, and to read it back.
import json
import test_tabs { BrowserTab, css, open_tab, wait }
import ./changes { Change }
import ./helpers { after }
import ./season { Season }

// Saves a season as another tab would. A tab that the browser has frozen doesn't hear of it.
pub fn save_elsewhere(tab: BrowserTab, season: Season, is_heard: Bool = true) {
  tab.store(:unsent, "season", "\{\"season\":{json.encode(season)}}", is_heard: is_heard)
}

pub fn open_season(season: Season) -> BrowserTab {
  tab = open_tab("/")
  save_elsewhere(tab, season)
  tab.reload()
  tab
}

// Opens the small season, as it is after these changes.
pub fn open_after(changes: [Change]) -> BrowserTab { open_season(after(changes)) }

// A test's clock stands still, so its toasts pile up over the corner of the window.
pub fn let_toasts_fade() { wait(5s) }

fn choose_from_menu(tab: BrowserTab, item: Str) {
  tab.click("League")
  tab.click(item)
}

pub fn edit_league(tab: BrowserTab) { choose_from_menu(tab, "Teams, pubs and dates…") }
pub fn start_next_season(tab: BrowserTab) { choose_from_menu(tab, "Start next season…") }
pub fn start_new_league(tab: BrowserTab) { choose_from_menu(tab, "Start a new league…") }

// Returns the file's contents.
pub fn save_backup(tab: BrowserTab) -> List<u8> {
  choose_from_menu(tab, "Save a backup")
  (tab.downloads().last() else panic("nothing was downloaded")).body
}

pub fn restore(tab: BrowserTab, contents: [u8]) {
  choose_from_menu(tab, "Open a backup…")
  tab.add_file("season.json", "application/json", contents)
  tab.type("Choose a file", "season.json")
}

// Saves a backup, and opens it in another browser.
pub fn hand_over(tab: BrowserTab) -> BrowserTab {
  backup = save_backup(tab)
  other = open_tab("/", browser: "laptop")
  restore(other, backup)
  other
}

pub fn round_dates(tab: BrowserTab) -> Text { tab.texts(css(".mat small")).join(", ") }

// Each match in the tray, and why it's there.
pub fn slips(tab: BrowserTab) -> List<Text> { tab.texts(css(".slip h3, .slip .why")) }

// Each closure's pub, and then its dates and reason.
pub fn listed_closures(tab: BrowserTab) -> List<Text> {
  tab.texts(css(".closures b, .closures small"))
}

pub fn on_track(team: Str, selector: Str) -> Text { css(".track[aria-label={team}] {selector}") }

pub fn middle_of(tab: BrowserTab, target: Str) -> F64 {
  box = tab.bounding_box(target)
  box.x + box.width / 2.0
}

// The small season's board is seven weeks wide and starts on 20 February. This turns a place in
// the window into a day of March, where 2.0 is the middle of the 2nd.
pub fn day_at(tab: BrowserTab, x: F64) -> Text {
  board = tab.bounding_box(css("#nights"))
  ((x - board.x) / board.width * 49.0 - 8.5).to_fixed(1)
}

pub fn day_of(tab: BrowserTab, target: Str) -> Text { day_at(tab, middle_of(tab, target)) }
