import ./changes { apply }
import ./helpers {
  aces, after, after_round_one, at_pub, bobbins_visit_crown, crown, fleece, march, shut,
  small_league, the,
}
import ./league { League }

const april_1 = march(31) + 1
const april_6 = march(31) + 6
const april_8 = march(31) + 8

test "a postponed match is offered the spare days from today on, nearest first" {
  season = after([:postpone(the("BD"))])
  expect possible_nights(season, the("BD"), march(4))
    == [march(4), march(11), march(18), march(25), april_1, april_6, april_8]
  expect suggestions(season, the("BD"), march(5))
    == [march(18), march(11), march(25), april_1, april_6, april_8]
  expect suggestions(season, the("BD"), april_8 + 1).is_empty()
}

test "no night is offered when the pub is shut or full, or when either team is playing" {
  season = after([
    :postpone(the("BD")),
    :postpone(the("AC")),
    :postpone(the("CD")),
    :postpone(the("CB")),
    :add_closure(shut(fleece, march(4), march(4))),
    :book([(the("AC"), march(11)), (the("CD"), march(18)), (the("CB"), march(25))]),
  ])
  expect possible_nights(season, the("BD"), march(1)) == [april_1, april_6, april_8]
}

test "a league night with no round on it is offered" {
  season = after([:postpone(the("BD")), :move_round(5, april_1)])
  expect possible_nights(season, the("BD"), march(26)).has(march(30))
}

test "a pub with room for two is offered for a second match" {
  var league = small_league()
  league.pubs[fleece].room = 2
  var season = Season(league, [])
  season.postpone(the("BD"))
  season.postpone(the("AC"))
  season.book(the("AC"), march(11))
  expect possible_nights(season, the("BD"), march(1)).has(march(11))
}

test "the night after another match is offered last" {
  var season = Season(
    League { ..small_league(), last_night: march(30), spare_days: [:wednesday, :friday] },
    [],
  )
  season.postpone(the("BD"))
  expect suggestions(season, the("BD"), march(10)) == [17, 19, 12, 26, 10, 24].map(march)
}

test "a move doesn't change the order of the nights" {
  season = after_round_one([bobbins_visit_crown()])
  expect suggestions(season, the("BD"), march(1))[..3] == [18, 11, 25].map(march)
}

test "a night is judged by the pub that the home team has then, and not the one that was lost" {
  season = after_round_one([
    :add_move(aces, at_pub(crown, march(8), to: march(10))),
    :move_round(1, march(9)),
    :add_closure(shut(fleece, march(9), march(9))),
    :add_closure(shut(crown, march(9), march(11))),
  ])
  expect suggestions(season, the("AC"), march(1))[0] == march(11)

  longer = apply(season, :replace_move(0, at_pub(crown, march(8), to: march(11))))
  expect not possible_nights(longer, the("AC"), march(1)).has(march(11))
}
