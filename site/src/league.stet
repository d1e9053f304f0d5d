// Who plays, where, and between which dates.
import json { Json }
import ./calendar { Night, Weekday, date_of, weekday_of }

// Twenty teams need 38 weekly rounds, which is already more than a winter.
pub const max_teams = 20
pub const max_nights = 366
pub const max_room = 4

// Teams and pubs are known by their places in the league's lists.
pub type TeamId = Size
pub type PubId = Size

// How many matches a pub can hold on one night.
pub type Room = Int where 1 <= it <= max_room
pub type RunLength = Int where 2 <= it <= 6

pub data Pub { name: Text, room: Room = 1 }
pub data Team { name: Text, venue: PubId }

pub data League {
  name: Text,
  pubs: List<Pub>,
  teams: List<Team>,
  first_night: Night,
  last_night: Night,
  // The days on which a match may be replayed, besides the league's own night of the week.
  spare_days: List<Weekday>,
  // This many away matches in a row are flagged.
  long_run: RunLength = 3,
}
  where 2 <= teams.size <= max_teams
    and teams.all(team => team.venue < pubs.size)
    and first_night <= last_night < first_night + max_nights

pub League is Json

pub fn League.has_night(self, night: Int) -> Bool { @first_night <= night <= @last_night }

pub fn League.weekday(self) -> Weekday { weekday_of(@first_night) }

// Whether the night is in the season, and on a day of the week that the league plays.
pub fn League.plays_on(self, night: Int) -> Bool {
  @has_night(night) and (weekday_of(night) == @weekday() or @spare_days.has(weekday_of(night)))
}

pub proof fn plays_weekly_and_on_spare_days(league: League, night: Night) {
  spec is_its_day =
    (night - league.first_night) % 7 == 0 or league.spare_days.has(weekday_of(night))
  claim league.plays_on(night) == (league.first_night <= night <= league.last_night and is_its_day)
}

pub fn League.teams_at(self, venue: PubId) -> List<TeamId> {
  var found = List<TeamId>()
  for id, team in @teams {
    if team.venue == venue { found.push(id) }
  }

  found
}

pub fn League.has_same_homes(self, other: League) -> Bool {
  @pubs.size == other.pubs.size
    and @teams.size == other.teams.size
    and every team in 0..@teams.size { @teams[team].venue == other.teams[team].venue }
}

// As in "2027–28".
pub fn League.years(self) -> Text {
  (first, last) = (date_of(@first_night).year, date_of(@last_night).year)
  if first == last { "{first}" } else { "{first}–{(last % 100).zero_pad(2)}" }
}
