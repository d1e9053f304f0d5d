import test_tabs { css, open_tab }
import ../helpers { after, the }
import ../visits { open_after, save_elsewhere }

with test_tabs

test "a tab that slept through another's ticks doesn't erase them" {
  tab = open_after([])
  save_elsewhere(tab, after([:mark_played([the("AD")])]), is_heard: false)
  tab.click("Postpone Dyers v Bobbins")
  expect tab.count(css(".track .played")) == 2 and tab.count(css(".slip")) == 0
  expect tab.has_text(css(".toasts"), "changed in another tab")

  tab.click("Postpone Dyers v Bobbins")
  tab.reload()
  expect tab.count(css(".track .played")) == 2 and tab.count(css(".slip")) == 1
}

test "a new draw keeps a closure that another tab added while it was asking" {
  tab = open_after([])
  tab.click("League")
  tab.click("Teams, pubs and dates…")
  tab.click("Remove team 1 at pub 2")
  tab.click("Save")

  other = open_tab("/")
  other.click("Close a pub")
  other.click("Save")
  tab.click("Draw again")
  expect tab.texts(css(".closures b")) == ["Fleece"]
  expect tab.has_text(css("dialog .alert"), "changed in another tab")

  tab.click("Save")
  tab.click("Draw again")
  expect tab.texts(css(".closures b")) == ["Fleece"] and tab.count(css(".track")) == 3
}
