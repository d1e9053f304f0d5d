import test_tabs { BrowserTab, css, open_tab }
import ../helpers { fleece_room, march, small_season, the, two_played_at_once }
import ../visits {
  edit_league, on_track, open_after, round_dates, save_elsewhere, slips, start_next_season,
}

with test_tabs

fn set_fleece_room(tab: BrowserTab, room: Str) {
  edit_league(tab)
  tab.type("Room at pub 1", room)
  tab.click("Save")
}

test "a secretary sets up her own league in place of the sample" {
  tab = open_tab("/")
  tab.click("Set up your own")
  tab.type("Pub 1", "Star")
  tab.click("Add a team at pub 1")
  tab.type("Pub 2", "Plough")
  tab.type("Team 1 at pub 2", "Ploughmen")
  tab.click("Draw the rounds")
  expect tab.is_visible("The league needs a name.")

  tab.type("League name", "Wolds")
  tab.click("Draw the rounds")
  tab.reload()
  expect tab.texts(css(".names span")) == ["Star A", "Star B", "Ploughmen"]
  expect round_dates(tab) == "19 Oct, 26 Oct, 2 Nov, 9 Nov, 16 Nov, 23 Nov"
  expect tab.is_visible("Star A sit this round out.") and not tab.is_visible("Set up your own")
}

test "in mid-season, names and replay days can change but the teams can't" {
  tab = open_after([:mark_played([the("AD")]), :postpone(the("AC"))])
  edit_league(tab)
  expect tab.is_disabled("First night") and not tab.is_visible("Add a pub")
  tab.type("Team 1 at pub 1", "Anvils")
  tab.click("Thu")
  tab.click("Fri")
  tab.type("Flag runs of", "4 away or more")
  tab.click("Save")
  expect tab.texts(css(".slip h3, .offer"))
    == ["Anvils v Cobblers", "Fri 5 Mar", "Fri 12 Mar", "Fri 19 Mar"]
  expect tab.count(css(".track .played")) == 2
  expect tab.is_visible("No team faces 4 away matches in a row.")
}

test "dropping a team asks before it draws again" {
  tab = open_after([:move_round(1, march(4)), :postpone(the("DC"))])
  tab.click("All 7 nights")
  edit_league(tab)
  tab.click("Add a pub")
  tab.click("Remove team 1 at pub 2")
  tab.click("Save")
  tab.click("Go back")
  expect tab.count(css(".track")) == 4
  tab.click("Save")
  tab.click("Draw again")
  expect tab.texts(css(".names span")) == ["Aces", "Bobbins", "Dyers"]
  tab.click("Undo")
  expect tab.count(css(".track")) == 4 and round_dates(tab).contains(" 4 Mar")
}

test "next season keeps the teams, and replaces this one only if she agrees" {
  tab = open_after([:mark_played([the("AD")])])
  start_next_season(tab)
  tab.click("Draw the rounds")
  tab.click("Keep it")
  expect tab.count(css(".track .played")) == 2
  tab.click("Draw the rounds")
  tab.click("Replace it")
  expect round_dates(tab) == "22 Feb, 29 Feb, 7 Mar, 14 Mar, 21 Mar, 28 Mar"
  expect tab.count(css(".track .played")) == 0 and tab.texts(css(".round h2")) == ["Round 1"]
}

test "Escape asks before it throws away a half-filled form" {
  tab = open_after([])
  edit_league(tab)
  tab.type("League name", "Wolds")
  tab.press("escape")
  tab.click("Discard")
  edit_league(tab)
  expect tab.value("League name") == "Dale League"
}

test "a pub with too many teams gets a warning, until it has more room" {
  tab = open_after([])
  edit_league(tab)
  tab.click("Add a team at pub 1")
  expect tab.count(css(".pub-row .warning")) == 1
  tab.type("Room at pub 1", "2 matches")
  expect tab.count(css(".pub-row .warning")) == 0
}

test "replacing a pub's first team doesn't hand its matches to the second unasked" {
  tab = open_after([:postpone(the("AC")), :book([(the("AC"), march(4))])])
  edit_league(tab)
  tab.click("Remove team 1 at pub 1")
  tab.click("Add a team at pub 1")
  tab.type("Team 2 at pub 1", "Ewes")
  tab.click("Save")
  expect tab.texts(css(".replays li > *")) == ["Thu 4 Mar", "Aces v Cobblers"]
  tab.click("Draw again")
  expect tab.texts(css(".names span")) == ["Bobbins", "Ewes", "Cobblers", "Dyers"]
}

test "a half-typed new league outlasts a change to the old one in another tab" {
  tab = open_tab("/")
  tab.click("Set up your own")
  tab.type("Pub 1", "Star")
  save_elsewhere(tab, small_season())
  expect tab.value("Pub 1") == "Star"
}

test "the browser asks before a reload throws away a half-typed league, and not otherwise" {
  tab = open_tab("/")
  tab.click("Set up your own")
  tab.reload()
  expect tab.browser_messages().is_empty()

  tab.click("Set up your own")
  tab.type("Pub 1", "Star")
  tab.reload()
  expect tab.browser_messages() == ["Leave site?"]
}

test "a double click removes one team" {
  tab = open_tab("/")
  edit_league(tab)
  tab.double_click("Remove team 1 at pub 1")
  expect tab.value("Team 1 at pub 1") == "Fleece Yows"
}

test "on any row's button for removing, a double click does just what a click does" {
  set_time_limit(120s)
  tab = open_tab("/")
  for number, it in drafts.of(sample.sample_league(2027)).pubs {
    for team in 0..it.teams.size {
      button = "Remove team {team + 1} at pub {number + 1}"
      var left = List<Text>()
      for is_double in [false, true] {
        edit_league(tab)
        if is_double { tab.double_click(button) } else { tab.click(button) }
        left.push(
          "{tab.count(css(".pub-row select"))} pubs, {tab.count(css(".teams input"))} teams"
        )
        tab.click("Cancel")
      }

      expect left[1] == left[0]
    }
  }
}

test "the keyboard keeps its place when a row is removed" {
  tab = open_after([])
  edit_league(tab)
  for button in ["Remove team 1 at pub 1", "Remove team 1 at pub 2"] {
    tab.press_in(button, "enter")
    expect tab.is_focused(button)
  }
}

test "a pub can lose a table that it has used, and the tray stops offering it" {
  tab = open_after(
    two_played_at_once()
      + [:postpone(the("AC")), :book([(the("AC"), march(18))]), :postpone(the("BD"))]
  )
  expect tab.texts(css(".offer"))[0] == "Thu 18 Mar"
  set_fleece_room(tab, "1 match")
  expect tab.is_visible("League saved")

  if each(false, true) { tab.reload() }
  expect tab.name_of(on_track("Aces", ".played")) == "Thu 25 Feb: Aces v Dyers. Played."
  expect tab.name_of(on_track("Bobbins", ".played")) == "Thu 25 Feb: Bobbins v Cobblers. Played."
  expect tab.texts(css(".replays li > *")) == ["Thu 18 Mar", "Aces v Cobblers"]
  expect tab.texts(css(".offer")) == ["Thu 11 Mar", "Thu 25 Mar", "Thu 4 Mar"]
  tab.click("All 6 nights")
  expect tab.texts(css(".offer")).join(", ")
    == "Thu 4 Mar, Thu 11 Mar, Thu 25 Mar, Thu 1 Apr, Tue 6 Apr, Thu 8 Apr"
}

test "of two replays, the earlier home team keeps the last table, and Undo brings back both" {
  tab = open_after([
    fleece_room(2),
    :postpone(the("BD")),
    :postpone(the("AC")),
    :book([(the("BD"), march(11)), (the("AC"), march(11))]),
  ])
  set_fleece_room(tab, "1 match")
  expect tab.is_visible("League saved · 1 match to the tray")
  expect tab.texts(css(".replays li > *")) == ["Thu 11 Mar", "Aces v Cobblers"]
  expect slips(tab) == ["Bobbins v Dyers", "Fleece is full on Thu 11 Mar"]

  tab.click("Undo")
  expect tab.texts(css(".replays b")) == ["Thu 11 Mar", "Thu 11 Mar"]
  edit_league(tab)
  expect tab.value("Room at pub 1") == "2"
}

test "a match in the tray that stops the season ending sooner is named, until it's booked" {
  tab = open_after([
    :postpone(the("AC")),
    :book([(the("AC"), march(31) + 8)]),
    :postpone(the("AC")),
  ])
  edit_league(tab)
  tab.type("Last night", "2027-04-01")
  tab.click("Save")
  expect tab.texts(css("dialog .alert"))
    == ["Aces v Cobblers is in the tray from Thu 8 Apr, so book it first."]

  tab.click("Cancel")
  tab.click("All 7 nights")
  tab.click("Thu 4 Mar")
  edit_league(tab)
  tab.type("Last night", "2027-04-01")
  tab.click("Save")
  expect tab.is_visible("League saved")
}
