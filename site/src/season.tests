import ./helpers {
  after, bobbins_visit_crown, crown, february, in_tray, march, on_night, shut, small_league,
  small_season,
}
import ./histories { History }

test "the rounds are a week apart, and the Fleece's two teams take turns at home" {
  season = small_season()
  expect season.round_nights == [february(23), march(2), march(9), march(16), march(23), march(30)]
  expect season.round_nights.map(night => on_night(season, night).join(" "))
    == ["AD CB", "AC DB", "BA CD", "BD CA", "AB DC", "BC DA"]
  expect season.tray().is_empty()
}

test "the draw skips a week when every pub is shut, but not when one is" {
  season =
    Season(small_league(), [shut(none, march(2), march(8)), shut(crown, march(16), march(16))])
  expect season.round_nights[..3] == [february(23), march(9), march(16)]
  expect in_tray(season) == ["CD"]
}

test "a season has to be long enough for its rounds" {
  expect Season(League { ..small_league(), last_night: march(30) }, []).fixtures.size == 12
  expect Season(League { ..small_league(), last_night: march(29) }, []) fails Refusal.outside_season
}

test "three teams in a pub for one match overflow into the tray, unless it has room for two" {
  var league = small_league()
  league.teams[2].venue = 0
  expect Season(league, []).tray().size == 3
  league.pubs[0].room = 2
  expect Season(league, []).tray().is_empty()
}

test "a season reads back, unless it has been edited to break a rule" {
  text = json.encode(small_season())
  expect json.try_decode<Season>(text) == small_season()

  (sound, broken) = each(
    (`"home":0,"away":1`, `"home":0,"away":2`),
    (`"round":1,"night":20879`, `"round":1,"night":20872`),
    (`20879,`, `20872,`),
    (`"round":1,"night":20879`, `"round":1,"night":20881`),
    (`"state":"booked"`, `"state":"displaced"`),
    (`"venue":2,"round"`, `"venue":1,"round"`),
    (`"round":5`, `"round":6`),
    (`"closures":[]`, `"closures":[{"from":20872,"to":20872}]`),
    (`"closures":[]`, `"closures":[{"venue":9,"from":1,"to":1}]`),
  )
  expect json.try_decode<Season>(text.replace(sound, broken)) is none
}

test "moves read back, unless they've been edited to break a rule" {
  season = after([bobbins_visit_crown()])
  text = json.encode(season)
  expect json.try_decode<Season>(text) == season

  (sound, broken) = each(
    (`"to":20893`, `"to":20892`),
    (`"moves":[`, `"moves":[{"team":1,"venue":2,"from":20887,"to":20887},`),
    (`"moves":[`, `"moves":[{"team":1,"venue":0,"from":20916},`),
    (`"moves":[`, `"moves":[{"team":1,"venue":3,"from":20916},`),
    (`"moves":[`, `"moves":[{"team":4,"venue":1,"from":20916},`),
    (`"moves":[`, `"moves":[{"team":1,"venue":1,"from":20916,"to":20915},`),
  )
  expect json.try_decode<Season>(text.replace(sound, broken)) is none
}

// The page wrote this before a pub could lose a table. Both of the Fleece's are taken on 25
// February, by AD, which is still to play, and by BC, which is played.
const second_version = """
  \{"stet_version":2,"league":\{"name":"Dale League",
  "pubs":[\{"name":"Fleece","room":2},\{"name":"Crown","room":1},\{"name":"Drovers","room":1}],
  "teams":[\{"name":"Aces","venue":0},\{"name":"Bobbins","venue":0},
  \{"name":"Cobblers","venue":1},\{"name":"Dyers","venue":2}],
  "first_night":20872,"last_night":20916,"spare_days":["thursday"],"long_run":3},
  "round_nights":[20872,20879,20886,20893,20900,20907],"fixtures":[
  \{"home":0,"away":1,"venue":0,"round":4,"night":20900,"state":"booked","is_rearranged":false},
  \{"home":0,"away":2,"venue":0,"round":1,"night":20879,"state":"booked","is_rearranged":false},
  \{"home":0,"away":3,"venue":0,"round":0,"night":20874,"state":"booked","is_rearranged":true},
  \{"home":1,"away":0,"venue":0,"round":2,"night":20886,"state":"booked","is_rearranged":false},
  \{"home":1,"away":2,"venue":0,"round":5,"night":20874,"state":"played","is_rearranged":true},
  \{"home":1,"away":3,"venue":0,"round":3,"night":20893,"state":"booked","is_rearranged":false},
  \{"home":2,"away":0,"venue":1,"round":3,"night":20893,"state":"booked","is_rearranged":false},
  \{"home":2,"away":1,"venue":1,"round":0,"night":20872,"state":"booked","is_rearranged":false},
  \{"home":2,"away":3,"venue":1,"round":2,"night":20886,"state":"displaced","is_rearranged":false},
  \{"home":3,"away":0,"venue":2,"round":5,"night":20907,"state":"booked","is_rearranged":false},
  \{"home":3,"away":1,"venue":2,"round":1,"night":20879,"state":"postponed","is_rearranged":false},
  \{"home":3,"away":2,"venue":2,"round":4,"night":20900,"state":"booked","is_rearranged":false}],
  "closures":[\{"venue":1,"from":20885,"to":20887,"reason":""}]}
  """

test "a season from the second version opens, unless a match to play has no table" {
  season = json.decode<Season>(second_version)
  expect on_night(season, february(25)) == ["AD", "BC"] and in_tray(season) == ["DB", "CD"]
  expect json.try_decode<Season>(second_version.replace(`"room":2`, `"room":1`)) is none
}

test "whatever has been done to a season, it reads back" (history: History) {
  season = history.last_season()
  expect json.try_decode<Season>(json.encode(season)) == season
}
