import test_tabs { BrowserTab, css }
import ../helpers {
  aces, after, after_round_one, at_new_pub, at_pub, bobbins_visit_crown, crown, fleece_shuts, march,
  the,
}
import ../visits {
  edit_league, let_toasts_fade, open_after, open_season, save_elsewhere, start_next_season,
}

with test_tabs

// With no last night, the move is for good.
fn save_nights(tab: BrowserTab, first: Str, last: Str = "") {
  tab.type("First night", first)
  if tab.is_checked("For good") != last.is_empty() { tab.click("For good") }
  if not last.is_empty() { tab.type("Last night", last) }
  tab.click("Save")
}

fn begin_move(tab: BrowserTab, team: Str, venue: Str) {
  tab.click(css(".moves header button"))
  tab.type("Team", team)
  tab.type("Pub", venue)
}

fn listed(tab: BrowserTab) -> List<Text> { tab.texts(css(".moves b, .moves small")) }

fn pubs_on_card(tab: BrowserTab, team: Str) -> Text {
  tab.click("Fixture cards")
  pubs = tab.texts(css(".fixture-card[aria-label={team}] td:nth-child(4)")).join(" ")
  tab.click("Board")
  pubs
}

test "both of a shut pub's teams move to a new one for good" {
  tab = open_season(after_round_one([fleece_shuts()]))
  begin_move(tab, "Aces", "A new pub…")
  tab.type("New pub's name", " Woolpack ")
  save_nights(tab, "2027-03-01")
  expect tab.is_visible("Aces at Woolpack from 1 Mar, for good · 2 matches back on the board")
  begin_move(tab, "Bobbins", "Woolpack")
  save_nights(tab, "2027-03-01")

  if each(false, true) { tab.reload() }
  expect tab.count(css(".slip")) == 0 and tab.count(css(".lane[aria-label=Woolpack]")) == 1
  expect listed(tab)
    == ["Aces at Woolpack", "from 1 Mar, for good", "Bobbins at Woolpack", "from 1 Mar, for good"]
  expect pubs_on_card(tab, "Dyers") == "Fleece Drovers Crown Woolpack Drovers Drovers"

  let_toasts_fade()
  edit_league(tab)
  tab.type("Room at pub 4", "2 matches")
  tab.click("Save")
  expect tab.is_visible("League saved")

  start_next_season(tab)
  expect tab.count(css(".pub-row select")) == 3
  expect ["Pub 1", "Pub 2", "Pub 3", "Team 1 at pub 3", "Team 2 at pub 3"].map(it => tab.value(it))
    == ["Crown", "Drovers", "Woolpack", "Aces", "Bobbins"]
}

test "a move is cut short, given a new pub, and removed" {
  tab = open_season(after_round_one([bobbins_visit_crown(), :book([(the("BD"), march(11))])]))
  tab.click(css(".moves li button"))
  expect tab.is_disabled("Team") and tab.value("Last night") == "2027-03-16"
  save_nights(tab, "2027-03-09", last: "2027-03-10")
  expect listed(tab) == ["Bobbins at Crown", "9 Mar – 10 Mar"]
  expect tab.texts(css(".slip h3")) == ["Bobbins v Aces"]

  tab.click(css(".moves li button"))
  tab.type("Pub", "A new pub…")
  tab.type("New pub's name", "Star")
  tab.type("Room for", "3 matches")
  tab.click("Save")
  expect tab.is_visible("Bobbins at Star 9 Mar – 10 Mar · 1 match back on the board")

  let_toasts_fade()
  tab.click(css(".moves li button"))
  tab.click("Remove")
  expect tab.is_visible("Move removed") and tab.is_visible("Every team plays at its own pub.")
  edit_league(tab)
  expect tab.value("Pub 4") == "Star" and tab.value("Room at pub 4") == "3"
}

test "a move that's refused says why, adds no pub, and can be put right" {
  tab = open_season(after_round_one([bobbins_visit_crown()]))
  begin_move(tab, "Bobbins", "A new pub…")
  tab.type("New pub's name", "Star")
  save_nights(tab, "2027-03-16")
  expect tab.texts(css("dialog .alert"))
    == ["That shares a night with another move: Bobbins at Crown 9 Mar – 16 Mar."]
  tab.type("Pub", "Drovers")
  save_nights(tab, "2027-03-17")
  expect tab.is_visible("Bobbins at Drovers from 17 Mar, for good · 1 match to the tray")
  expect tab.texts(css(".why"))[2] == "Drovers is full on Tue 30 Mar"
  expect tab.texts(css(".names b")) == ["Rounds", "Every pub", "Fleece", "Crown", "Drovers"]
}

test "one Undo takes back a move and its new pub, and a match that's played there stays there" {
  tab = open_after([:mark_played([the("CB")])])
  begin_move(tab, "Aces", "A new pub…")
  tab.type("New pub's name", "Woolpack")
  save_nights(tab, "2027-02-23", last: "2027-02-23")
  expect tab.has_text(css(".board"), "Woolpack")
  tab.click("Undo")
  expect not tab.has_text(css(".board"), "Woolpack")
  expect pubs_on_card(tab, "Aces").starts_with("Fleece")

  tab.click("Redo")
  tab.click("1 match gone by without a tick")
  tab.click("Played: Aces v Dyers")
  tab.click(css(".moves li button"))
  tab.click("Remove")
  expect tab.texts(css(".round li small")) == ["Woolpack", "Crown"]
  if each(false, true) { tab.reload() }
  expect pubs_on_card(tab, "Aces") == "Woolpack Fleece Fleece Crown Fleece Drovers"
  expect pubs_on_card(tab, "Dyers").starts_with("Woolpack")
}

test "the form goes if another tab puts a different move in its place, or changes the pubs" {
  tab = open_after([bobbins_visit_crown()])
  tab.click(css(".moves li button"))
  expect tab.count(css("dialog")) == 1
  save_elsewhere(
    tab,
    each(
      after([:add_move(aces, at_pub(crown, march(1)))]),
      after([bobbins_visit_crown(), :add_move(aces, at_new_pub("Star", march(1)))]),
    ),
  )
  expect tab.count(css("dialog")) == 0
}

test "nights in the wrong order are refused, and Escape forgets them without asking" {
  tab = open_after([])
  tab.click("Move a team")
  save_nights(tab, "2027-03-10", last: "2027-03-09")
  expect tab.texts(css("dialog .alert")) == ["The last night can't be before the first."]
  tab.press("escape")
  expect tab.count(css("dialog")) == 0 and tab.browser_messages().is_empty()
  expect listed(tab).is_empty()

  tab.click("Move a team")
  expect ["Team", "Pub", "First night", "Last night"].map(it => tab.value(it))
    == ["{aces}", "{crown}", "2027-03-01", "2027-03-01"]
}
