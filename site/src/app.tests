import test_tabs { BrowserTab, css, open_tab }
import ./changes { apply }
import ./helpers { aces, after, at_pub, crown, fleece, fleece_room, march, shut, small_league, the }
import ./league { League, Pub, Team, max_teams }
import ./season { Season }
import ./visits {
  edit_league, middle_of, open_after, open_season, round_dates, save_elsewhere, start_new_league,
  start_next_season,
}

with test_tabs

test "README.md's example runs as shown" {
  tab = open_tab("/")
  tab.click("Set up your own")
  tab.type("League name", "Dale League")
  tab.type("First night", "2030-10-01")
  tab.type("Last night", "2030-11-28")
  for at, name in ["Fleece", "Crown", "Drovers", "Woolpack"] { tab.type("Pub {at + 1}", name) }
  tab.click("Draw the rounds")
  expect round_dates(tab) == "1 Oct, 8 Oct, 15 Oct, 22 Oct, 29 Oct, 5 Nov"

  tab.click("Close a pub")
  tab.type("Pub", "Crown")
  tab.type("First night closed", "2030-10-07")
  tab.type("Last night closed", "2030-10-27")
  tab.click("Save")
  expect tab.texts(css(".slip h3")) == ["Crown v Fleece", "Crown v Woolpack"]

  tab.click("Find nights for all")
  expect tab.texts(css(".replays li > *"))
    == ["Thu 3 Oct", "Crown v Fleece", "Thu 31 Oct", "Crown v Woolpack"]

  tab.click("Fixture cards")
  tab.type("Team", "Crown")
  tab.click("Print this card")
  expect tab.texts(css(".fixture-card td")).chunks(5).map(cells => cells[..4].join("|")) == [
    "Tue 1 Oct|A|Drovers|Drovers",
    "Thu 3 Oct*|H|Fleece|Crown",
    "Tue 8 Oct|A|Woolpack|Woolpack",
    "Tue 29 Oct|A|Fleece|Fleece",
    "Thu 31 Oct*|H|Woolpack|Crown",
    "Tue 5 Nov|H|Drovers|Crown",
  ]
}

test "every screen fits a phone" {
  tab = open_tab("/")
  tab.resize(360, 740)
  for screen in ["Board", "All matches", "Fixture cards"] {
    tab.click(css("[role=tab]", text: screen))
    expect not tab.overflows_horizontally(css("html"))
  }

  tab.click("Set up your own")
  expect not tab.overflows_horizontally(css("dialog"))
}

test "on a phone, the board opens at the round that's chosen" {
  tab = open_tab("/")
  tab.click("Round 12, Tue 18 Jan")
  tab.click("Fixture cards")
  tab.resize(360, 740)
  tab.click("Board")
  expect 160.0 < middle_of(tab, "Round 12, Tue 18 Jan") < 340.0
}

fn largest_league() -> League {
  League {
    ..small_league(),
    pubs: List.filled_by(max_teams / 2, id => Pub { name: "Pub {id}" }),
    teams: List.filled_by(max_teams, id => Team { name: "Team {id}", venue: id / 2 }),
    last_night: small_league().first_night + 365,
  }
}

test "the largest league gets over a month of snow" {
  set_time_limit(120s)
  tab = open_season(Season(largest_league(), []))
  tab.click("Close a pub")
  tab.type("Pub", "Every pub")
  tab.type("Last night closed", "2027-03-31")
  tab.click("Save")
  expect tab.is_visible("50 matches waiting")
  tab.click("Find nights for all")
  expect tab.count(css(".replays li")) == 50
}

test "in the largest league, every team moves, four to a pub" {
  set_time_limit(120s)
  var season = Season(largest_league(), [])
  for team in 1..max_teams {
    season.set_move(season.moves.size, team, at_pub((team / 4 * 2 + 2) % 10, march(1)))
  }

  tab = open_season(season)
  tab.click("Move a team")
  tab.type("Pub", "Pub 2")
  tab.click("For good")
  tab.click("Save")
  expect tab.count(css(".stay")) == max_teams and tab.count(css(".slip")) > 150
  tab.click("Find nights for all")
  expect tab.count(css(".slip")) == 0
}

test "in the largest league, a whole round swaps home and away" {
  set_time_limit(120s)
  tab = open_season(Season(largest_league(), []))
  pairings = tab.texts(css(".round li b"))
  for pairing in pairings {
    tab.press_in(css(".round [aria-label='Swap home and away: {pairing}']"), "enter")
  }

  expect pairings.size == max_teams / 2
  expect tab.texts(css(".round li b"))
    == pairings.map(it => it.split_text(" v ").list().reversed().join(" v "))
}

test "nothing that's pressed at random makes the page panic" {
  set_time_limit(120s)
  tab = open_after([:postpone(the("AC")), :add_closure(shut(fleece, march(8), march(17)))])
  tab.run_random_steps(100)
}

type Form = new_league | next_season | amend | new_closure | old_closure | new_move

// Opens a form, and returns one of its fields.
fn open_form(tab: BrowserTab, form: Form) -> Text {
  match form {
    :new_league => start_new_league(tab)
    :next_season => start_next_season(tab)
    :amend => edit_league(tab)
    :new_closure => tab.click("Close a pub")
    :old_closure => tab.click("Fleece closed 3 Mar – 8 Mar")
    :new_move => tab.click("Move a team")
  }

  if form == :new_move {
    tab.type("Pub", "A new pub…")
    return "New pub's name"
  }

  if form is :new_closure | :old_closure { "Reason" } else { "League name" }
}

test "no form loses typing unasked, unless another tab changes the very thing that it edits" {
  set_time_limit(120s)
  form = Form.all[each(0..Form.all.size)]
  var season = after([:add_closure(shut(fleece, march(3), march(8)))])
  tab = open_season(season)
  field = open_form(tab, form)
  tab.type(field, "Half typed")

  season.postpone(the("AC"))
  season.set_closures(season.closures + [shut(none, march(20), march(21))])
  if form != :amend { season.amend(League { ..small_league(), name: "Wolds" }) }
  save_elsewhere(tab, season)
  expect tab.value(field) == "Half typed"

  tab.reload()
  expect tab.browser_messages() == ["Leave site?"]
}

test "renaming a team elsewhere closes just a move's form, and renaming a pub closes either" {
  tab = open_after([])
  form = each(Form.new_closure, Form.new_move)
  field = open_form(tab, form)
  tab.type(field, "Flood")

  var league = small_league()
  is_team_renamed = each(true, false)
  if is_team_renamed {
    league.teams[aces].name = "Anvils"
  } else {
    league.pubs[crown].name = "Star"
  }

  save_elsewhere(tab, after([:amend(league)]))
  if form == :new_closure and is_team_renamed {
    expect tab.value(field) == "Flood"
  } else {
    expect tab.count(css("dialog")) == 0
  }
}

test "a form stays gone if another tab changes the pubs and changes them back, even out of sight" {
  season = after([:add_closure(shut(fleece, march(3), march(8)))])
  tab = open_season(season)
  _ = open_form(tab, each(Form.new_closure, Form.old_closure, Form.new_move))
  expect tab.count(css("dialog")) == 1
  tab.hide()
  save_elsewhere(tab, apply(season, fleece_room(2)))
  save_elsewhere(tab, season)
  tab.show()
  expect tab.count(css("dialog")) == 0
}
