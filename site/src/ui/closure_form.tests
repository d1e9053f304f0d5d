import test_tabs { BrowserTab, css }
import ../helpers { after, crown, fleece, march, shut, the }
import ../visits { listed_closures, open_after, open_season, save_elsewhere }

with test_tabs

fn save_nights(tab: BrowserTab, first: Str, last: Str) {
  tab.type("First night closed", first)
  tab.type("Last night closed", last)
  tab.click("Save")
}

test "a pub is closed by the form, and then every pub is" {
  tab = open_after([])
  tab.click("Close a pub")
  tab.type("Pub", "Crown")
  tab.type("Reason", " Flood ")
  save_nights(tab, "2027-03-09", "2027-03-15")
  expect listed_closures(tab) == ["Crown", "9 Mar – 15 Mar · Flood"]
  expect tab.texts(css(".slip h3")) == ["Cobblers v Dyers"]

  tab.click(css(".closures li button"))
  tab.type("Pub", "Every pub")
  tab.click("Save")
  expect tab.texts(css(".slip h3")) == ["Bobbins v Aces", "Cobblers v Dyers"]
}

test "a click on a span opens it, and removing it brings its matches back" {
  tab = open_after([
    :add_closure(shut(fleece, march(2), march(2))),
    :add_closure(shut(crown, march(8), march(17))),
  ])
  tab.click("Crown closed 8 Mar – 17 Mar")
  tab.click("Remove")
  expect tab.is_visible("Closure removed · 2 matches back on the board")
  expect tab.texts(css(".closures b")) == ["Fleece"]
}

test "nights that make no sense are refused, and a form that's left is forgotten" {
  tab = open_after([])
  tab.click("Close a pub")
  save_nights(tab, "2027-03-09", "2027-03-08")
  expect tab.is_visible("The last night can't be before the first.")
  save_nights(tab, "2026-03-09", "2026-03-10")
  expect tab.is_visible("Those nights are all outside the season.")
  tab.press("escape")
  expect tab.is_visible("Every pub is open all season.")
  tab.click("Close a pub")
  expect tab.value("First night closed") == "2027-03-01"
}

test "the form goes for good if another tab puts a different closure in its place" {
  both = after([
    :add_closure(shut(fleece, march(3), march(8))),
    :add_closure(shut(crown, march(8), march(17))),
  ])
  tab = open_season(both)
  tab.click(css(".closures li:first-child button"))
  expect tab.count(css("dialog")) == 1
  save_elsewhere(tab, after([:add_closure(both.closures[1])]))
  expect tab.count(css("dialog")) == 0
  save_elsewhere(tab, both)
  expect tab.count(css("dialog")) == 0
}

test "a closure that's refused as out of date can be saved again without retyping it" {
  tab = open_after([])
  tab.click("Close a pub")
  save_elsewhere(tab, after([:postpone(the("AC"))]), is_heard: false)
  save_nights(tab, "2027-03-09", "2027-03-15")
  expect tab.has_text(css("dialog .alert"), "changed in another tab")
  tab.click("Save")
  expect tab.texts(css(".slip h3")) == ["Aces v Cobblers", "Bobbins v Aces"]
}

test "a closure that runs into another year's dates says so" {
  tab = open_after([])
  tab.click("Close a pub")
  save_nights(tab, "2027-03-03", "2028-03-05")
  expect tab.texts(css(".closures small")) == ["3 Mar 2027 – 5 Mar 2028"]
}
