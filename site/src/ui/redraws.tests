// What a new draw, next season and a new league keep, as the page shows it. ../redraws.tests tries
// the same rules without the page.
import test_tabs { BrowserTab, css, open_tab }
import ../calendar { night_of }
import ../fixtures { Closure }
import ../helpers { after, bobbins_visit_crown, crown, drovers, march, shut }
import ../season { Season }
import ../visits {
  edit_league, let_toasts_fade, listed_closures, open_after, open_season, round_dates,
  save_elsewhere, slips, start_new_league, start_next_season,
}

with test_tabs

fn refitting() -> Season {
  after([
    :add_closure(Closure { ..shut(drovers, march(1), night_of(2028, 3, 10)), reason: "Refit" }),
    :add_closure(shut(crown, march(8), march(10))),
  ])
}

const refit: List<Text> = ["Drovers", "1 Mar 2027 – 10 Mar 2028 · Refit"]

// Adds a third pub, with the Eagles as its team, and draws the rounds again.
fn add_eagles(tab: BrowserTab, venue: Str) {
  tab.click("Add a pub")
  tab.type("Pub 3", venue)
  tab.type("Team 1 at pub 3", "Eagles")
  tab.click("Save")
  tab.click("Draw again")
}

fn replace_dyers(venue: Str) -> BrowserTab {
  tab = open_after([:add_closure(shut(drovers, march(1), march(31) + 8))])
  edit_league(tab)
  tab.click("Remove team 1 at pub 3")
  add_eagles(tab, venue)
  tab
}

fn sample_without_christmas() -> BrowserTab {
  tab = open_tab("/")
  tab.click("Every pub closed 21 Dec – 3 Jan")
  tab.click("Remove")
  let_toasts_fade()
  tab
}

fn draw_and_replace(tab: BrowserTab) {
  tab.click("Draw the rounds")
  tab.click("Replace it")
}

test "a new draw warns that it drops the swaps and the moves" {
  tab = open_after([bobbins_visit_crown()])
  expect tab.count(css(".slip")) == 2
  edit_league(tab)
  tab.type("First night", "2027-02-16")
  tab.click("Save")
  expect tab.screen().contains("swaps of home and away, and teams' moves to other pubs aren't.")
  tab.click("Draw again")
  expect tab.count(css(".slip")) == 0
}

test "a pub that's removed and added again in one save is still closed" {
  tab = replace_dyers("Drovers")
  expect listed_closures(tab) == ["Drovers", "1 Mar – 8 Apr"]
  expect slips(tab) == [
    "Eagles v Bobbins",
    "Drovers is closed on Tue 2 Mar",
    "Eagles v Cobblers",
    "Drovers is closed on Tue 23 Mar",
    "Eagles v Aces",
    "Drovers is closed on Tue 30 Mar",
  ]
}

test "another pub in a closed one's place is open" {
  tab = replace_dyers("Woolpack")
  expect tab.texts(css(".names span")) == ["Aces", "Bobbins", "Cobblers", "Eagles"]
  expect listed_closures(tab).is_empty() and slips(tab).is_empty()
}

test "a renamed pub keeps its closures, and so does one that's added again in capitals" {
  tab = open_after([
    :add_closure(shut(crown, march(22), march(24))),
    :add_closure(shut(drovers, march(8), march(10))),
  ])
  edit_league(tab)
  tab.click("Remove team 1 at pub 2")
  tab.type("Pub 2", "Woolpack")
  add_eagles(tab, "CROWN")
  expect listed_closures(tab) == ["CROWN", "22 Mar – 24 Mar", "Woolpack", "8 Mar – 10 Mar"]
  expect slips(tab) == [
    "Dyers v Eagles",
    "Woolpack is closed on Tue 9 Mar",
    "Eagles v Dyers",
    "CROWN is closed on Tue 23 Mar",
  ]
}

test "next season keeps a closure that runs into it, through Undo, Redo and a reload" {
  tab = open_season(refitting())
  start_next_season(tab)
  expect [tab.value("First night"), tab.value("Last night")] == ["2028-02-22", "2028-04-06"]
  draw_and_replace(tab)
  expect listed_closures(tab) == refit
  expect slips(tab) == ["Dyers v Bobbins", "Drovers is closed on Tue 29 Feb"]
  expect tab.texts(css(".offer")) == ["Thu 16 Mar", "Thu 23 Mar", "Thu 30 Mar"]

  tab.click("Undo")
  expect listed_closures(tab) == refit + ["Crown", "8 Mar – 10 Mar"]
  expect round_dates(tab).starts_with("23 Feb")
  tab.click("Redo")
  tab.reload()
  expect listed_closures(tab) == refit and round_dates(tab).starts_with("22 Feb")
}

test "a new league keeps no closure, though it has the same pubs and next season's dates" {
  tab = open_season(refitting())
  start_new_league(tab)
  tab.type("League name", "Dale League")
  for at, name in ["Fleece", "Crown", "Drovers"] { tab.type("Pub {at + 1}", name) }
  tab.click("Add a team at pub 1")
  tab.type("First night", "2028-02-22")
  tab.type("Last night", "2028-04-06")
  draw_and_replace(tab)
  expect listed_closures(tab).is_empty() and round_dates(tab).starts_with("22 Feb")
}

test "next season's rounds wait for a closure of every pub to end" {
  tab = open_after([:add_closure(shut(none, march(31) + 7, night_of(2028, 2, 25)))])
  start_next_season(tab)
  draw_and_replace(tab)
  expect round_dates(tab) == "29 Feb, 7 Mar, 14 Mar, 21 Mar, 28 Mar, 4 Apr"
  expect slips(tab).is_empty()
}

test "next season is refused if a closure of every pub leaves it too short" {
  tab = open_after([:add_closure(shut(none, march(31) + 7, night_of(2028, 3, 3)))])
  start_next_season(tab)
  tab.click("Draw the rounds")
  expect tab.texts(css("dialog .alert"))
    == ["6 weekly rounds need the season to last until Tuesday 11 April."]
  tab.click("Cancel")
  expect round_dates(tab).starts_with("23 Feb") and tab.is_disabled("Undo")
}

test "the sample's next season has a closure that runs into it, and its own Christmas" {
  tab = open_tab("/")
  tab.click("Close a pub")
  tab.type("Pub", "The Drovers")
  tab.type("First night closed", "2028-03-01")
  tab.type("Last night closed", "2028-12-31")
  tab.click("Save")
  start_next_season(tab)
  draw_and_replace(tab)
  expect listed_closures(tab)
    == ["The Drovers", "1 Mar – 31 Dec", "Every pub", "21 Dec – 3 Jan · Christmas"]
  expect tab.texts(css(".slip h3")).all(it => it.starts_with("Double Run v "))
  dates = ["17 Oct", "31 Oct", "14 Nov", "28 Nov", "12 Dec", "19 Dec"]
  expect tab.texts(css(".why")) == dates.map(date => "The Drovers is closed on Tue {date}")
}

test "next season closes the right pub, if another tab changes the pubs while its form is open" {
  tab = open_season(refitting())
  start_next_season(tab)
  other = open_tab("/")
  edit_league(other)
  other.click("Remove team 1 at pub 2")
  other.click("Save")
  other.click("Draw again")

  tab.type("Pub 1", "Golden Fleece")
  draw_and_replace(tab)
  expect listed_closures(tab) == refit and tab.count(css("dialog")) == 0
}

test "next season's form keeps what's typed, and a closure that another tab has just added" {
  tab = open_after([])
  start_next_season(tab)
  tab.type("League name", "Wolds")
  save_elsewhere(tab, refitting())
  draw_and_replace(tab)
  expect listed_closures(tab) == refit and tab.texts(css("h1")) == ["Wolds"]
}

test "a season that's stretched over Christmas and drawn again lists its new break first" {
  tab = open_after([:add_closure(shut(crown, march(15), march(17)))])
  edit_league(tab)
  tab.type("First night", "2027-03-02")
  tab.type("Last night", "2028-01-31")
  tab.click("Save")
  tab.click("Draw again")
  expect listed_closures(tab)
    == ["Every pub", "21 Dec – 3 Jan · Christmas", "Crown", "15 Mar – 17 Mar"]
  expect round_dates(tab) == "2 Mar, 9 Mar, 16 Mar, 23 Mar, 30 Mar, 6 Apr"
  expect slips(tab) == ["Cobblers v Dyers", "Crown is closed on Tue 16 Mar"]
}

test "a Christmas break that she has removed stays out of a new draw" {
  tab = sample_without_christmas()
  edit_league(tab)
  tab.type("First night", "2027-10-26")
  tab.click("Save")
  tab.click("Draw again")
  expect tab.texts(css(".closures b")) == ["The Fleece", "The Woolpack"]
  expect tab.texts(css(".mat small"))[8..10] == ["21 Dec", "28 Dec"]
}

test "next season has a Christmas break, though she removed this season's" {
  tab = sample_without_christmas()
  start_next_season(tab)
  draw_and_replace(tab)
  expect listed_closures(tab) == ["Every pub", "21 Dec – 3 Jan · Christmas"]
  expect tab.is_visible("Fixture calendar, 2028–29")
  expect tab.texts(css(".mat small"))[9..11] == ["19 Dec", "9 Jan"]
}
