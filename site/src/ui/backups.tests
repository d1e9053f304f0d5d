import test_tabs { css, open_tab }
import ../helpers {
  aces, after_round_one, at_new_pub, at_pub, bobbins, fleece_room, fleece_shuts, march, the,
  two_played_at_once,
}
import ../visits { hand_over, open_after, open_season, restore, round_dates }

with test_tabs

test "a backup opens in another browser" {
  tab = open_after([:move_round(1, march(4))])
  other = hand_over(tab)
  expect tab.downloads()[0].name == "Dale League 2027.json"
  expect round_dates(other) == "23 Feb, 4 Mar, 9 Mar, 16 Mar, 23 Mar, 30 Mar"
}

test "a replay on its round's night is still a replay after a reload, and in a backup" {
  tab = open_after([:postpone(the("AC")), :book([(the("AC"), march(4))])])
  tab.press_in("Round 2, Tue 2 Mar", "right")
  tab.reload()
  other = hand_over(tab)
  expect other.texts(css(".replays li > *")) == ["Thu 4 Mar", "Aces v Cobblers"]
  other.press_in("Round 2, Thu 4 Mar", "left")
  expect other.texts(css(".replays li > *")) == ["Thu 4 Mar", "Aces v Cobblers"]
}

test "a backup opens though a pub has lost a table that it used" {
  tab = open_after(
    two_played_at_once() + [
      :postpone(the("AC")),
      :book([(the("AC"), march(18))]),
      :postpone(the("BD")),
      fleece_room(1),
    ]
  )
  other = hand_over(tab)
  expect other.count(css(".track .home.played[aria-label^='Thu 25 Feb']")) == 2
  expect other.texts(css(".replays li > *")) == ["Thu 18 Mar", "Aces v Cobblers"]
  expect other.texts(css(".offer")) == ["Thu 11 Mar", "Thu 25 Mar", "Thu 4 Mar"]
}

test "a backup keeps the moves, and their new pub" {
  tab = open_season(after_round_one([
    fleece_shuts(),
    :add_move(aces, at_new_pub("Woolpack", march(1))),
    :add_move(bobbins, at_pub(3, march(1))),
  ]))
  other = hand_over(tab)
  expect other.texts(css(".slip, .moves b")) == ["Aces at Woolpack", "Bobbins at Woolpack"]
  other.click("Fixture cards")
  expect other.texts(css("[aria-label=Dyers] .side-away td:nth-child(4)"))
    == ["Fleece", "Crown", "Woolpack"]
}

// The first version wrote this. Round 1 is on 23 February, and its match is replayed on the 25th.
const first_version = """
  \{"league":\{"name":"Dale League","pubs":[\{"name":"Fleece","room":1}],
  "teams":[\{"name":"Aces","venue":0},\{"name":"Bobbins","venue":0}],
  "first_night":20872,"last_night":20916,"spare_days":["thursday"],"long_run":3},
  "round_nights":[20872,20879],
  "fixtures":[\{"home":0,"away":1,"venue":0,"round":0,"night":20874,"state":"booked"},
  \{"home":1,"away":0,"venue":0,"round":1,"night":20879,"state":"booked"}],"closures":[]}
  """

test "a season from the first version keeps its replays, in the browser or in a backup" {
  tab = open_tab("/")
  if each(true, false) {
    restore(tab, first_version)
  } else {
    tab.store(:unsent, "season", "\{\"season\":{first_version},\"is_sample\":false}")
    tab.reload()
  }

  tab.press_in("Round 1, Tue 23 Feb", "right")
  tab.press_in("Round 1, Thu 25 Feb", "left")
  tab.press_in("Round 2, Tue 2 Mar", "right")
  expect round_dates(tab) == "23 Feb, 4 Mar"
  expect tab.texts(css(".replays li > *")) == ["Thu 25 Feb", "Aces v Bobbins"]
}

test "a file that isn't a season changes nothing" {
  tab = open_after([])
  restore(tab, "fifteen two")
  expect tab.is_visible("That file isn't a season, or it breaks the league's rules.")
  tab.click("Cancel")
  expect tab.is_disabled("Undo")
}

test "the page says so if the saved season can't be read, and takes a backup in its place" {
  tab = open_after([])
  expect tab.count(css("main > .alert")) == 0
  tab.store(:unsent, "season", "fifteen four")
  tab.reload()
  expect tab.has_text(css("main > .alert"), "couldn't be read")
  restore(tab, first_version)
  expect tab.count(css("main > .alert")) == 0 and round_dates(tab) == "23 Feb, 2 Mar"
}
