import test_tabs { css, open_tab }
import ./helpers { fleece, march, shut, small_league, the }
import ./league { League, Pub, Team, max_teams }
import ./season { Season }
import ./visits { middle_of, open_after, open_season }

with test_tabs

test "every screen fits a phone" {
  tab = open_tab("/")
  tab.resize(360, 740)
  for screen in ["Board", "All matches", "Fixture cards"] {
    tab.click(css("[role=tab]", text: screen))
    expect not tab.overflows_horizontally(css("html"))
  }

  tab.click("Set up your own")
  expect not tab.overflows_horizontally(css("dialog"))
}

test "on a phone, the board opens at the round that's chosen" {
  tab = open_tab("/")
  tab.click("Round 12, Tue 18 Jan")
  tab.click("Fixture cards")
  tab.resize(360, 740)
  tab.click("Board")
  expect 160.0 < middle_of(tab, "Round 12, Tue 18 Jan") < 340.0
}

test "the largest league gets over a month of snow" {
  set_time_limit(120s)
  league = League {
    ..small_league(),
    pubs: List.filled_by(max_teams / 2, id => Pub { name: "Pub {id}" }),
    teams: List.filled_by(max_teams, id => Team { name: "Team {id}", venue: id / 2 }),
    last_night: small_league().first_night + 365,
  }

  tab = open_season(Season(league, []))
  tab.click("Close a pub")
  tab.type("Pub", "Every pub")
  tab.type("Last night closed", "2027-03-31")
  tab.click("Save")
  expect tab.is_visible("50 matches waiting")
  tab.click("Find nights for all")
  expect tab.count(css(".replays li")) == 50
}

test "nothing that's pressed at random makes the page panic" {
  set_time_limit(120s)
  tab = open_after([:postpone(the("AC")), :add_closure(shut(fleece, march(8), march(17)))])
  tab.run_random_steps(100)
}
