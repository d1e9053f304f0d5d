// What the tests share. Their clock starts on Monday 1 March 2027.
import ./calendar { Night, day_and_month, night_of }
import ./changes { Change, apply }
import ./fixtures { Closure, MatchId }
import ./league { League, Pub, PubId, Room, Team }
import ./moves { Terms }
import ./season { Season }
import ./words

pub fn march(day: Int) -> Night { night_of(2027, 3, day) }
pub fn february(day: Int) -> Night { night_of(2027, 2, day) }

// Four teams, of which the first two share a pub. They play on Tuesdays, and replay on Thursdays.
pub fn small_league() -> League {
  League {
    name: "Dale League",
    pubs: [Pub { name: "Fleece" }, Pub { name: "Crown" }, Pub { name: "Drovers" }],
    teams: [
      Team { name: "Aces", venue: 0 },
      Team { name: "Bobbins", venue: 0 },
      Team { name: "Cobblers", venue: 1 },
      Team { name: "Dyers", venue: 2 },
    ],
    first_night: february(23),
    last_night: night_of(2027, 4, 8),
    spare_days: [:thursday],
  }
}

pub const fleece = 0
pub const crown = 1
pub const drovers = 2

pub const aces = 0
pub const bobbins = 1
pub const cobblers = 2
pub const dyers = 3

// Its rounds are on the six Tuesdays from 23 February, as season.tests lists.
pub fn small_season() -> Season {
  Season(small_league(), []) catch _ { panic("the small league's rounds don't fit") }
}

// A match is written as its teams' initials, with the home team first.
pub fn initials(season: Season, id: MatchId) -> Text {
  fixture = season.fixtures[id]
  [fixture.home, fixture.away]
    .map(team => Text(season.league.teams[team].name.first_bytes(1)))
    .join("")
}

pub fn id_of(season: Season, pair: Str) -> MatchId {
  season.matches_where(_ => true).first_where(id => initials(season, id) == pair)
    else panic("no such match")
}

pub fn on_night(season: Season, night: Night) -> List<Text> {
  season.matches_where(fixture => fixture.is_on(night)).map(id => initials(season, id))
}

pub fn in_tray(season: Season) -> List<Text> { season.tray().map(id => initials(season, id)) }

// As in "booked 9 Mar Drovers".
pub fn whereabouts(season: Season, pair: Str) -> Text {
  it = season.fixtures[id_of(season, pair)]
  "{it.state.name} {day_and_month(it.night)} {words.place(season, it.venue)}"
}

// The message that a change gets.
pub fn told(before: Season, change: Change, today: Night = march(1)) -> Text {
  words.outcome(before, change, apply(before, change), today)
}

pub fn shut(venue: PubId?, from: Night, to: Night) -> Closure { Closure { venue, from, to } }

pub fn at_pub(venue: PubId, from: Night, to: Night? = none) -> Terms {
  Terms { host: :listed(venue), from, to }
}

pub fn at_new_pub(name: Str, from: Night, to: Night? = none) -> Terms {
  Terms { host: :new(Pub { name }), from, to }
}

pub fn fleece_room(room: Room) -> Change {
  var league = small_league()
  league.pubs[fleece].room = room
  :amend(league)
}

pub fn after(changes: [Change]) -> Season {
  var season = small_season()
  for change in changes { season = apply(season, change) }
  season
}

pub fn the(pair: Str) -> MatchId { id_of(small_season(), pair) }

// The Fleece has two tables, and both were used on 25 February.
pub fn two_played_at_once() -> List<Change> {
  [
    fleece_room(2),
    :postpone(the("AD")),
    :postpone(the("BC")),
    :book([(the("AD"), february(25)), (the("BC"), february(25))]),
    :mark_played([the("AD"), the("BC")]),
  ]
}

pub fn after_round_one(changes: [Change]) -> Season {
  after([Change.mark_played([the("AD"), the("CB")])] + changes)
}

pub fn fleece_shuts() -> Change {
  :add_closure(shut(fleece, march(1), small_league().last_night))
}

pub fn bobbins_visit_crown() -> Change {
  :add_move(bobbins, at_pub(crown, march(9), to: march(16)))
}
