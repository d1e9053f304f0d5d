import test_tabs { BrowserTab, css, open_tab, role }
import ../changes { apply }
import ../helpers { aces, at_new_pub, at_pub, crown, march, small_league, the }
import ../league { League, Pub, Team }
import ../season { Season }
import ../visits { edit_league, open_after, open_season }

with test_tabs

test "a card lists its team's matches by date, with those in the tray last" {
  tab = open_after([
    :mark_played([the("AD")]),
    :postpone(the("CD")),
    :postpone(the("DB")),
    :book([(the("DB"), march(25))]),
  ])
  tab.click("Fixture cards")
  expect tab.texts(css(".fixture-card h2")) == ["Aces", "Bobbins", "Cobblers", "Dyers"]
  tab.type("Team", "Dyers")
  expect tab.texts(css(".fixture-card header > *")) == ["Dale League · 2027", "Dyers", "Drovers"]
  expect tab.texts(css(".fixture-card td")).chunks(5).map(cells => cells.join("|")) == [
    "Tue 23 Feb|A|Aces|Fleece|✓",
    "Tue 16 Mar|A|Bobbins|Fleece|",
    "Tue 23 Mar|H|Cobblers|Drovers|",
    "Thu 25 Mar*|H|Bobbins|Drovers|",
    "Tue 30 Mar|H|Aces|Drovers|",
    "To be fixed|A|Cobblers|Crown|",
  ]
  expect tab.count(role(:cell)) == 30
}

test "only the cards go on paper" {
  tab = open_after([])
  tab.click("Fixture cards")
  tab.click("Print all 4 cards")
  tab.set_printing(true)
  expect tab.is_visible(css(".fixture-card[aria-label=Aces]"))
  expect not tab.is_visible("Print all 4 cards") and not tab.is_visible(role(:tab, "Fixture cards"))
}

test "a moved team's card states its moves, and a match at its opponents' pub is still at home" {
  tab = open_after([
    :add_move(aces, at_new_pub("Woolpack", march(20))),
    :add_move(aces, at_pub(crown, march(8), to: march(10))),
    :move_round(1, march(9)),
  ])
  tab.click("Fixture cards")
  expect tab.count(css(".fixture-card .moved")) == 2
  tab.type("Team", "Aces")
  expect tab.texts(css(".fixture-card header p"))[1..]
    == ["Fleece", "At Crown 8 Mar – 10 Mar", "At Woolpack from 20 Mar, for good"]
  expect tab.texts(css(".side-home td")).chunks(5).map(cells => cells.join("|")) == [
    "Tue 23 Feb|H|Dyers|Fleece|",
    "Tue 9 Mar|H|Cobblers|Crown|",
    "Tue 23 Mar|H|Bobbins|Woolpack|",
  ]

  tab.click("All matches")
  expect tab.count(css("td", text: "Woolpack")) == 1
}

const club = "Grassington Working Men's Club"

// The Aces and the Crown take these names.
fn open_cards(team: Str, venue: Str, width: Int) -> BrowserTab {
  var league = small_league()
  league.teams[aces].name = team
  league.pubs[crown].name = venue
  tab = open_after([:amend(league)])
  tab.resize(width, 900)
  tab.click("Fixture cards")
  tab
}

// Whether this text is on one line, wherever a card has it.
fn is_unbroken(tab: BrowserTab, name: Str) -> Bool {
  line = tab.bounding_boxes(css(".fixture-card td b"))[0].height
  tab.bounding_boxes(css(".fixture-card td span", text: name)).all(it => it.height < line * 1.5)
}

test "a pub with a long name splits no word on the sample's cards" {
  set_time_limit(120s)
  tab = open_tab("/")
  tab.resize(1280, 900)
  tab.click(css(".moves header button"))
  tab.type("Team", "Fifteen Twos")
  tab.type("Pub", "A new pub…")
  tab.type("New pub's name", club)
  tab.type("First night", "2028-01-17")
  tab.click("For good")
  tab.click("Save")
  tab.click("Fixture cards")

  // The longest word of a team's name is "Nineteeners", and of a pub's, "Grassington".
  expect is_unbroken(tab, "Nineteeners")
  widths = tab.bounding_boxes(css(".fixture-card td span", text: club)).map(it => it.width)
  alone = open_cards("Aces", "Grassington", 1280)
  word = alone.bounding_boxes(css(".fixture-card td span", text: "Grassington"))[0].width
  expect widths.all(width => width >= word - 0.1)
}

test "a long word stays whole if the names beside it can break between their words" {
  (team, venue, word) = each(
    ("Featherstonehaughs", "The Fox and Hounds at the Top of the Hill", "Featherstonehaughs"),
    ("The Old Boys of the Top of the Hill", "Featherstonehaughs", "Featherstonehaughs"),
  )
  tab = open_cards(team, venue, 1280)
  expect is_unbroken(tab, word) and not tab.overflows_horizontally(css(".fixture-card"))
}

test "a word that no card could hold is split, and the others aren't" {
  word = "Llanfairpwllgwyngyllgogerychwyrndrobwllllantysiliogogogoch"
  (team, venue, other) = each((word, "Woolpack", "Woolpack"), ("Muggins", word, "Cobblers"))
  tab = open_cards(team, venue, each(360, 1280))
  expect not is_unbroken(tab, word) and is_unbroken(tab, other)
  expect not tab.overflows_horizontally(css(".fixture-card, .fixture-card :is(table, td, h2)"))
}

// What's left of A4 inside the margins that cards.css gives it, in pixels.
const sheet_width = 718
const sheet_height = 1047

const long_names: List<Text> = [
  club,
  "The Shoulder of Mutton",
  "Skipton Conservative Club",
  "The Black Bull",
  "Craven Heifer",
  "The Foresters Arms",
  "Old Hall Inn",
  "The Fountaine Inn",
  "The Gamekeepers Inn",
  "Devonshire Arms",
]

// A year's season, with two teams at each pub that are named after it.
fn two_at_each(names: [Text]) -> Season {
  league = League {
    ..small_league(),
    pubs: names.map(name => Pub { name }),
    teams: List.filled_by(2 * names.size, id => Team {
      name: "{names[id / 2]} {if id % 2 == 0 { "A" } else { "B" }}",
      venue: id / 2,
    }),
    last_night: small_league().first_night + 364,
  }

  Season(league, [])
}

fn print(tab: BrowserTab) -> BrowserTab {
  tab.click("Fixture cards")
  tab.resize(sheet_width, sheet_height)
  tab.set_printing(true)
  tab
}

// Each card is on the paper, is no taller than a sheet, and has all of its lines inside it.
fn expect_whole_cards(tab: BrowserTab, teams: Int, lines: Int) {
  cards = tab.bounding_boxes(css(".fixture-card"))
  nights = tab.bounding_boxes(css(".fixture-card td:first-child"))
  expect cards.size == teams and nights.size == teams * lines
  for at, it in cards {
    expect it.height <= F64(sheet_height) and it.x + it.width <= F64(sheet_width) + 0.1
    last = nights[(at + 1) * lines - 1]
    expect last.y + last.height < it.y + it.height
  }

  expect not tab.overflows_horizontally(css("html, .fixture-card, .fixture-card td"))
}

test "each card of a league with long names is whole on a sheet, and splits no word" {
  set_time_limit(120s)
  names = long_names[..each(7, 10)]
  longest = names.map(name => Text(name.words().list().max_by(word => word.size) else ""))
  alone = print(open_season(two_at_each(longest)))
  widths = longest.map(word => alone.bounding_boxes(css("td span", text: word))[0].width)
  alone.set_printing(false)

  tab = print(open_season(two_at_each(names)))
  expect_whole_cards(tab, 2 * names.size, 4 * names.size - 2)
  for at, name in names {
    boxes = tab.bounding_boxes(css("td span", text: name))
      + tab.bounding_boxes(css("td span", text: "{name} A"))
    expect boxes.all(it => it.width >= widths[at] - 0.1)
  }
}

test "the sample's cards are printed two abreast" {
  tab = print(open_tab("/"))
  expect_whole_cards(tab, 10, 18)
  for pair in tab.bounding_boxes(css(".fixture-card")).chunks(2) {
    expect pair[0].y == pair[1].y and pair[0].height == pair[1].height
    expect pair[0].x + pair[0].width < pair[1].x
  }
}

test "a card that's printed by itself is half a sheet wide, and has its team's byes" {
  tab = open_after([])
  edit_league(tab)
  tab.click("Remove team 1 at pub 3")
  tab.click("Save")
  tab.click("Draw again")
  tab.click("Fixture cards")
  tab.type("Team", "Aces")
  expect_whole_cards(print(tab), 1, 6)
  expect 0.48 < tab.bounding_box(css(".fixture-card")).width / F64(sheet_width) < 0.5
  expect tab.texts(css(".fixture-card td")).chunks(5).map(cells => cells[..3].join("|")) == [
    "Tue 23 Feb|–|No match",
    "Tue 2 Mar|H|Bobbins",
    "Tue 9 Mar|A|Cobblers",
    "Tue 16 Mar|A|Bobbins",
    "Tue 23 Mar|H|Cobblers",
    "Tue 30 Mar|–|No match",
  ]
}

test "whatever the league's size, a card is whole, and is only wide if half a sheet can't hold it" {
  set_time_limit(120s)

  // These many cards are whole at half a sheet's width, by a pixel for four of the fourteen.
  (pubs, narrow) = each((1, 2), (5, 10), (6, 10), (7, 12), (8, 0))
  tab = print(open_season(two_at_each(long_names[..pubs])))
  expect_whole_cards(tab, 2 * pubs, 4 * pubs - 2)
  cards = tab.bounding_boxes(css(".fixture-card"))
  expect cards.count(it => it.width < F64(sheet_width) / 2.0) == narrow
  expect cards.count(it => it.x > 0.0) == narrow / 2
}

test "twenty teams with short names are printed two abreast" {
  set_time_limit(120s)
  tab = print(open_season(two_at_each(List.filled_by(10, at => "Inn {at}"))))
  expect_whole_cards(tab, 20, 38)
  expect tab.bounding_boxes(css(".fixture-card")).count(it => it.x > 0.0) == 10
}

test "the fullest cards within the README's limit are whole, in the sample's size of print" {
  set_time_limit(120s)
  sample = print(open_tab("/"))
  letter = sample.bounding_boxes(css("td span", text: "Muggins"))[0].height
  sample.set_printing(false)

  name = each(club, club.upper_ascii())
  var season = two_at_each(List.filled_by(10, at => "{name.first_bytes(29)}{at}"))
  season.amend(League { ..season.league, name: "{name} {name}" })
  for week in 0..8 {
    from = march(1) + 7 * week
    season = apply(season, :add_move(aces, at_pub(week + 1, from, to: from + 6)))
  }

  season.postpone(season.matches_where(it => it.has_team(aces) and it.state == :booked)[0])
  tab = print(open_season(season))
  expect_whole_cards(tab, 20, 38)
  expect tab.bounding_boxes(css("td span")).all(it => it.height >= letter)
}

test "a card that no sheet could hold runs on, and the next doesn't cover it" {
  set_time_limit(120s)
  tab = print(open_season(two_at_each(long_names[..4].map(name => "{name} ".repeat(20)))))
  cards = tab.bounding_boxes(css(".fixture-card"))
  ends = tab.bounding_boxes(css(".fixture-card footer"))
  expect cards[0].height > F64(sheet_height)
  for at in 2..cards.size { expect ends[at - 2].y < cards[at].y }
}
