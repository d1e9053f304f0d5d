import test_tabs { BrowserTab, css, open_tab, wait }
import ../helpers { after, drovers, march, shut, small_season, the }
import ../visits { edit_league, open_after, restore, save_elsewhere, start_next_season }

with test_tabs

test "a tab that slept through another's ticks doesn't erase them" {
  tab = open_after([])
  save_elsewhere(tab, after([:mark_played([the("AD")])]), is_heard: false)
  tab.click("Postpone Dyers v Bobbins")
  expect tab.count(css(".track .played")) == 2 and tab.count(css(".slip")) == 0
  expect tab.has_text(css(".toasts"), "changed in another tab")

  tab.click("Postpone Dyers v Bobbins")
  tab.reload()
  expect tab.count(css(".track .played")) == 2 and tab.count(css(".slip")) == 1
}

test "a new draw keeps a closure that another tab added while it was asking" {
  tab = open_after([])
  edit_league(tab)
  tab.click("Remove team 1 at pub 2")
  tab.click("Save")

  other = open_tab("/")
  other.click("Close a pub")
  other.click("Save")
  tab.click("Draw again")
  expect tab.texts(css(".closures b")) == ["Fleece"]
  expect tab.has_text(css("dialog .alert"), "changed in another tab")

  tab.click("Save")
  tab.click("Draw again")
  expect tab.texts(css(".closures b")) == ["Fleece"] and tab.count(css(".track")) == 3
}

type Way =
  | postpone
  | swap
  | search
  | closure
  | move
  | amend
  | redraw
  | next_season
  | backup
  | undo
  | redo

// Does all but the last step of one way to save, and returns the button that finishes it.
fn begin(tab: BrowserTab, way: Way) -> Text {
  tab.click("Postpone Dyers v Bobbins")
  match way {
    :postpone => "Postpone Aces v Cobblers"
    :swap => "Swap home and away: Aces v Cobblers"
    :search => "Find nights for all"
    :closure => {
      tab.click("Close a pub")
      "Save"
    }
    :move => {
      tab.click("Move a team")
      "Save"
    }
    :amend | :redraw => {
      edit_league(tab)
      tab.type("League name", "Wolds")
      if way == :amend { return "Save" }
      tab.type("First night", "2027-02-16")
      tab.click("Save")
      "Draw again"
    }
    :next_season => {
      start_next_season(tab)
      tab.click("Draw the rounds")
      "Replace it"
    }
    :backup => {
      restore(tab, json.encode(small_season()))
      "Replace it"
    }
    :undo => "Undo"
    :redo => {
      tab.click("Undo")
      "Redo"
    }
  }
}

test "no way of saving erases what another tab has saved since it began" {
  set_time_limit(120s)
  tab = open_after([])
  button = begin(tab, Way.all[each(0..Way.all.size)])
  theirs = after([:postpone(the("DB")), :add_closure(shut(drovers, march(5), march(6)))])
  save_elsewhere(tab, theirs, is_heard: each(true, false))
  if tab.is_enabled(button) { tab.click(button) }
  tab.reload()
  expect tab.texts(css(".closures b")).has("Drovers")
}

test "changes that couldn't be saved aren't taken for another tab's" {
  tab = open_after([])
  tab.set_storage_full(true)
  tab.click("Postpone Dyers v Bobbins")
  tab.click("Postpone Aces v Cobblers")
  expect tab.count(css(".slip")) == 2

  tab.set_storage_full(false)
  tab.click("Find nights for all")
  tab.reload()
  expect tab.count(css(".replays li")) == 2
}

test "the sample can be changed after it has moved on with the date" {
  wait(24h * 308)  // This is Monday 3 January, the night before round 10.
  tab = open_tab("/")
  wait(48h)
  tab.click("Find nights for all")
  expect tab.is_enabled("Undo")
}
