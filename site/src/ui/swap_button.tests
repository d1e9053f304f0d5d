import json
import test_tabs { BrowserTab, css }
import ../changes { Change }
import ../helpers { after_round_one, at_new_pub, crown, dyers, march, shut, the }
import ../visits { hand_over, on_track, open_season, save_backup, slips }

with test_tabs

fn open_dale(changes: [Change]) -> BrowserTab { open_season(after_round_one(changes)) }

// The panel is "round" or "tray".
fn swap_in(panel: Str, pairing: Str) -> Text {
  css(".{panel} [aria-label='Swap home and away: {pairing}']")
}

fn listed(tab: BrowserTab, round: Str) -> List<Text> {
  tab.click(css(".mat[aria-label^='Round {round},']"))
  tab.texts(css(".round li :is(b, small, .badge)"))
}

// A team's lines for its matches against another.
fn on_card(tab: BrowserTab, team: Str, against: Str) -> List<Text> {
  tab.click("Fixture cards")
  lines = tab.texts(css(".fixture-card[aria-label={team}] td")).chunks(5).map(it => it.join("|"))
  tab.click("Board")
  lines.filter(line => line.contains(against))
}

fn move_round_to(tab: BrowserTab, date: Str) {
  tab.click("Move to…")
  tab.type("New night", date)
  tab.click("Move")
}

test "a swap in the tray gets round a closure, and lasts through Undo, Redo, a reload and a backup" {
  set_time_limit(120s)
  tab = open_dale([:add_closure(shut(crown, march(8), march(10)))])
  tab.click(swap_in("tray", "Cobblers v Dyers"))
  expect tab.is_visible(
    "Dyers v Cobblers on Tue 9 Mar, and Cobblers v Dyers on Tue 23 Mar · 1 match back on the board"
  )
  swapped: List<Text> = ["Tue 9 Mar|H|Cobblers|Drovers|", "Tue 23 Mar|A|Cobblers|Crown|"]
  expect slips(tab) == [] and on_card(tab, "Dyers", "Cobblers") == swapped
  expect tab.name_of(on_track("Dyers", ".home[aria-label*=Cobblers]"))
    == "Tue 9 Mar: Dyers v Cobblers. To play."

  tab.click("Undo")
  expect slips(tab) == ["Cobblers v Dyers", "Crown is closed on Tue 9 Mar"]
  expect on_card(tab, "Dyers", "Cobblers")
    == ["Tue 23 Mar|H|Cobblers|Drovers|", "To be fixed|A|Cobblers|Crown|"]

  tab.click("Redo")
  tab.reload()
  expect on_card(tab, "Dyers", "Cobblers") == swapped
  other = hand_over(tab)
  expect on_card(other, "Dyers", "Cobblers") == swapped
}

test "a swap that finds a pub full fills the tray, and another swap empties it" {
  tab = open_dale([])
  tab.click(swap_in("round", "Aces v Cobblers"))
  expect listed(tab, "2") == ["Cobblers v Aces", "Crown", "Dyers v Bobbins", "Drovers"]
  expect listed(tab, "4")
    == ["Bobbins v Dyers", "Fleece", "Aces v Cobblers", "Fleece", "In the tray"]
  expect slips(tab) == ["Aces v Cobblers", "Fleece is full on Tue 16 Mar"]
  expect tab.texts(css(".offer")) == ["Thu 18 Mar", "Thu 11 Mar", "Thu 25 Mar"]

  tab.click(swap_in("round", "Bobbins v Dyers"))
  expect listed(tab, "2") == ["Cobblers v Aces", "Crown", "Bobbins v Dyers", "Fleece"]
  expect listed(tab, "4") == ["Dyers v Bobbins", "Drovers", "Aces v Cobblers", "Fleece"]
  expect slips(tab) == []
}

test "teams that share a pub stay booked, their runs are flagged, and either match swaps back" {
  tab = open_dale([])
  tab.click("Later round")
  tab.click(swap_in("round", "Bobbins v Aces"))
  expect on_card(tab, "Aces", "Bobbins")
    == ["Tue 9 Mar|H|Bobbins|Fleece|", "Tue 23 Mar|A|Bobbins|Fleece|"]
  expect tab.texts(css(".flags li :is(b, small)"))
    == ["Bobbins", "3 away in a row, 23 Feb – 9 Mar", "Aces", "3 away in a row, 16 Mar – 30 Mar"]

  (round, pairing) = each(("3", "Aces v Bobbins"), ("5", "Bobbins v Aces"))
  expect listed(tab, round)[0] == pairing
  tab.click(swap_in("round", pairing))
  expect tab.is_visible("No team faces 3 away matches in a row.")
  expect save_backup(tab) == json.encode(after_round_one([])).bytes
}

test "a swap into a closed pub drops that match into the tray" {
  tab = open_dale([:add_closure(shut(crown, march(23), march(23)))])
  expect listed(tab, "3")[2] == "Cobblers v Dyers" and slips(tab) == []
  tab.click(swap_in("round", "Cobblers v Dyers"))
  expect listed(tab, "3")[2..] == ["Dyers v Cobblers", "Drovers"]
  expect slips(tab) == ["Cobblers v Dyers", "Crown is closed on Tue 23 Mar"]
  expect tab.texts(css(".offer"))[0] == "Thu 25 Mar"
}

test "a postponed match stays in the tray, and a rearranged one stays rearranged" {
  tab = open_dale([:postpone(the("CD")), :postpone(the("DC")), :book([(the("DC"), march(25))])])
  tab.click(swap_in("tray", "Cobblers v Dyers"))
  expect slips(tab) == ["Dyers v Cobblers", "Postponed from Tue 9 Mar"]
  expect tab.texts(css(".offer"))[0] == "Thu 11 Mar"
  expect tab.texts(css(".replays li > *")) == ["Thu 25 Mar", "Cobblers v Dyers"]

  expect listed(tab, "5")[2..] == ["Cobblers v Dyers", "Crown, Thu 25 Mar"]
  move_round_to(tab, "2027-04-06")
  expect listed(tab, "5") == ["Aces v Bobbins", "Fleece", "Cobblers v Dyers", "Crown, Thu 25 Mar"]
  expect on_card(tab, "Aces", "Bobbins")[1] == "Tue 6 Apr|H|Bobbins|Fleece|"
}

test "a swapped match is at the pub that its new hosts have moved to, until its round leaves" {
  tab = open_dale([:add_move(dyers, at_new_pub("Woolpack", march(8), to: march(10)))])
  tab.click("Later round")
  tab.click(swap_in("round", "Cobblers v Dyers"))
  expect on_card(tab, "Dyers", "Cobblers")[0] == "Tue 9 Mar|H|Cobblers|Woolpack|"
  move_round_to(tab, "2027-03-11")
  expect on_card(tab, "Dyers", "Cobblers")[0] == "Thu 11 Mar|H|Cobblers|Drovers|"
}

test "a played match has no swap, and its teams' other match says why it can't be swapped" {
  tab = open_dale([])
  tab.click("Earlier round")
  expect tab.count(css(".round li")) == 2 and tab.count(css(".round .link")) == 0
  before = listed(tab, "6")
  tab.click(swap_in("round", "Dyers v Aces"))
  expect tab.is_visible("Aces v Dyers has been played, so these teams can't swap home and away")
  expect listed(tab, "6") == before and tab.is_disabled("Undo")
}

test "a double click swaps once, and the button keeps the focus for a key to swap back" {
  tab = open_dale([])
  tab.double_click(swap_in("round", "Aces v Cobblers"))
  expect tab.texts(css(".round li b")) == ["Cobblers v Aces", "Dyers v Bobbins"]
  tab.press("enter")
  expect tab.texts(css(".round li b")) == ["Aces v Cobblers", "Dyers v Bobbins"]
}
