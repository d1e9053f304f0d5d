import test_tabs { BrowserTab, css, open_tab, wait }
import ../fixtures { Closure }
import ../helpers {
  aces, after, at_new_pub, at_pub, bobbins, bobbins_visit_crown, crown, drovers, february, fleece,
  march, shut, small_league, the,
}
import ../league { League }
import ../visits { day_at, day_of, on_track, open_after, round_dates, save_elsewhere }

with test_tabs

test "a first visit shows the sample league" {
  tab = open_tab("/")
  expect tab.is_visible("Fixture calendar, 2027–28")
  expect tab.count(css(".mat")) == 18 and tab.count(css(".track .peg")) == 180
}

test "the board has a mat for each round, and two pegs for each match" {
  tab = open_after([:mark_played([the("AD")]), :postpone(the("DB"))])
  expect round_dates(tab) == "23 Feb, 2 Mar, 9 Mar, 16 Mar, 23 Mar, 30 Mar"
  expect tab.count(css(".track .peg")) == 24
  expect tab.name_of(on_track("Aces", ".home.played")) == "Tue 23 Feb: Aces v Dyers. Played."
  expect tab.count(on_track("Dyers", ".played:not(.home)")) == 1
  expect tab.name_of(on_track("Bobbins", ".lost")) == "Tue 2 Mar: Dyers v Bobbins. In the tray."
}

test "everything is drawn at its date" {
  tab = open_after([
    :postpone(the("DB")),
    :book([(the("DB"), march(25))]),
    :add_closure(shut(fleece, march(3), march(8))),
  ])
  expect day_of(tab, "Round 3, Tue 9 Mar") == "9.0"
  expect day_of(tab, on_track("Dyers", ".rearranged")) == "25.0"
  expect day_of(tab, css(".today")) == "1.0"

  span = tab.bounding_box(css(".span"))
  expect [day_at(tab, span.x), day_at(tab, span.x + span.width)] == ["2.5", "8.5"]

  // The Dyers are away from 23 February to 16 March.
  expect tab.count(css(".run")) == 1 and day_of(tab, on_track("Dyers", ".run")) == "5.5"
}

test "today moves on if the page is left open" {
  tab = open_after([])
  wait(24h)
  expect day_of(tab, css(".today")) == "2.0"
}

test "only a closure of every pub shades the other lanes" {
  tab = open_after([
    :add_closure(shut(fleece, march(3), march(8))),
    :add_closure(shut(none, march(10), march(12))),
  ])
  expect tab.count(css(".shade")) == 3
  expect day_of(tab, css(".lane[aria-label=Crown] .shade")) == "11.0"
}

// Its pegs don't slide, so they can be measured at once.
fn open_at_1280() -> BrowserTab {
  tab = open_tab("/")
  tab.resize(1280, 800)
  tab.set_reduced_motion(true)
  tab
}

test "in the sample, a Thursday replay's peg is clear of Tuesday's" {
  tab = open_at_1280()
  tab.click("Find nights for all")
  tuesday = tab.bounding_box(on_track("'Fifteen Twos'", "[aria-label^='Tue 11 Jan']"))
  thursday = tab.bounding_box(on_track("'Fifteen Twos'", "[aria-label^='Thu 13 Jan']"))
  expect not thursday.overlaps(tuesday)
}

test "in the sample, the new roof's label is clear of the peg below it" {
  tab = open_at_1280()
  tab.click("Find nights for all")
  peg = tab.bounding_box(on_track("'Fifteen Twos'", "[aria-label^='Tue 25 Jan']"))
  expect not tab.bounding_box(css(".span span", text: "New roof")).overlaps(peg)
}

test "however long the season, no peg is covered by a label, or by a peg that's two days away" {
  set_time_limit(120s)
  reason = "As wide as its closure. ".repeat(20)

  // The Aces have played, booked, rearranged and displaced matches that are two days apart.
  var season = after([
    :postpone(the("AC")),
    :postpone(the("AB")),
    :postpone(the("DA")),
    :book([(the("AC"), february(25)), (the("AB"), march(11)), (the("DA"), march(13))]),
    :mark_played([the("AD"), the("AC")]),
    :postpone(the("CA")),
    :book([(the("CA"), march(15))]),
    :add_closure(Closure { venue: crown, from: february(23), to: march(31), reason }),
    :add_closure(Closure { venue: fleece, from: march(12), to: march(31), reason }),
    :add_closure(Closure { venue: drovers, from: march(14), to: march(31), reason }),
    :add_closure(Closure { venue: none, from: march(20), to: march(31), reason }),
  ])
  tab = open_at_1280()
  for weeks in 7..=52 by 3 {
    season.amend(League { ..season.league, last_night: february(23) + 7 * weeks })
    save_elsewhere(tab, season)
    pegs = tab.bounding_boxes(css(".track .peg"))
    labels = tab.bounding_boxes(css(".span span"))
    expect pegs.size == 24 and labels.size == 4
    for at, peg in pegs {
      expect not pegs[..at].any(other => other.overlaps(peg))
      expect not labels.any(label => label.overlaps(peg))
    }
  }
}

test "a move is drawn at its dates, on its team's track in its own lane" {
  tab = open_after([bobbins_visit_crown(), :add_move(aces, at_new_pub("Woolpack", march(20)))])
  expect tab.texts(css(".lane[aria-label=Fleece] .stay")) == ["at Woolpack", "at Crown"]
  expect tab.name_of(on_track("Bobbins", ".stay")) == "Bobbins at Crown 9 Mar – 16 Mar"
  expect tab.bounding_boxes(css(".stay i"))
      .map(it => "{day_at(tab, it.x)} to {day_at(tab, it.x + it.width)}")
    == ["19.5 to 39.5", "8.5 to 16.5"]
  expect tab.bounding_boxes(css(".names span")).map(it => it.y)
    == tab.bounding_boxes(css(".track")).map(it => it.y)
}

test "however short a move, its pub is named on the board, clear of every peg and label" {
  set_time_limit(120s)
  reason = "As wide as its closure. ".repeat(20)
  tab = open_at_1280()
  for weeks in [7, 23, 52] {
    last_night = february(23) + 7 * weeks
    save_elsewhere(tab, after([
      :amend(League { ..small_league(), last_night }),
      :add_closure(Closure { venue: fleece, from: march(1), to: last_night, reason }),
      :add_closure(Closure { venue: crown, from: march(1), to: last_night, reason }),
      :add_move(aces, at_pub(crown, march(2), to: march(2))),
      :add_move(aces, at_pub(drovers, march(3), to: march(3))),
      :add_move(aces, at_new_pub("The Shoulder of Mutton", last_night)),
      :add_move(bobbins, at_pub(drovers, february(23))),
    ]))
    board = tab.bounding_box(css("#nights"))
    labels = tab.bounding_boxes(css(".stay span"))
    others = tab.bounding_boxes(css(".track .peg, .span span"))
    expect labels.size == 4 and others.size == 26
    for at, label in labels {
      expect label.width > 40.0 and label.x + label.width <= board.x + board.width
      expect not (others + labels[..at]).any(other => other.overlaps(label))
    }
  }
}
