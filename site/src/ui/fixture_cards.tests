import test_tabs { css, role }
import ../helpers { aces, at_new_pub, at_pub, crown, march, the }
import ../visits { open_after }

with test_tabs

test "a card lists its team's matches by date, with those in the tray last" {
  tab = open_after([
    :mark_played([the("AD")]),
    :postpone(the("CD")),
    :postpone(the("DB")),
    :book([(the("DB"), march(25))]),
  ])
  tab.click("Fixture cards")
  expect tab.texts(css(".fixture-card h2")) == ["Aces", "Bobbins", "Cobblers", "Dyers"]
  tab.type("Team", "Dyers")
  expect tab.texts(css(".fixture-card header > *")) == ["Dale League · 2027", "Dyers", "Drovers"]
  expect tab.texts(css(".fixture-card td")).chunks(5).map(cells => cells.join("|")) == [
    "Tue 23 Feb|A|Aces|Fleece|✓",
    "Tue 16 Mar|A|Bobbins|Fleece|",
    "Tue 23 Mar|H|Cobblers|Drovers|",
    "Thu 25 Mar*|H|Bobbins|Drovers|",
    "Tue 30 Mar|H|Aces|Drovers|",
    "To be fixed|A|Cobblers|Crown|",
  ]
}

test "only the cards go on paper" {
  tab = open_after([])
  tab.click("Fixture cards")
  tab.click("Print all 4 cards")
  tab.set_printing(true)
  expect tab.is_visible(css(".fixture-card[aria-label=Aces]"))
  expect not tab.is_visible("Print all 4 cards") and not tab.is_visible(role(:tab, "Fixture cards"))
}

test "a moved team's card states its moves, and a match at its opponents' pub is still at home" {
  tab = open_after([
    :add_move(aces, at_new_pub("Woolpack", march(20))),
    :add_move(aces, at_pub(crown, march(8), to: march(10))),
    :move_round(1, march(9)),
  ])
  tab.click("Fixture cards")
  expect tab.count(css(".fixture-card .moved")) == 2
  tab.type("Team", "Aces")
  expect tab.texts(css(".fixture-card header p"))[1..]
    == ["Fleece", "At Crown 8 Mar – 10 Mar", "At Woolpack from 20 Mar, for good"]
  expect tab.texts(css(".side-home td")).chunks(5).map(cells => cells.join("|")) == [
    "Tue 23 Feb|H|Dyers|Fleece|",
    "Tue 9 Mar|H|Cobblers|Crown|",
    "Tue 23 Mar|H|Bobbins|Woolpack|",
  ]

  tab.click("All matches")
  expect tab.count(css("td", text: "Woolpack")) == 1
}
