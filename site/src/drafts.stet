// A league as it's being typed, and how that becomes a real one.
import time
import unicode
import ./calendar { Night, Weekday, date_of, long_date }
import ./changes { Change }
import ./draw
import ./fixtures { Closure, weekly_nights }
import ./league { League, Pub, PubId, Room, RunLength, Team, TeamId, max_nights, max_teams }
import ./sample { christmas_break, sample_league }
import ./season { Season }

// `was` is the team's or the pub's place in the league that the draft began from.
pub data TeamDraft { was: TeamId? = none, name: Text = "" }

pub data PubDraft {
  was: PubId? = none,
  name: Text = "",
  room: Room = 1,
  teams: List<TeamDraft> = [TeamDraft {}],
}

pub data Draft {
  name: Text,
  pubs: List<PubDraft>,
  first: time.Date?,
  last: time.Date?,
  spare_days: List<Weekday>,
  long_run: RunLength,
}

pub data Mistake { message: Text }

pub fn of(league: League) -> Draft {
  var pubs = List<PubDraft>()
  for id, Pub { name, room } in league.pubs {
    teams = league.teams_at(id).map(team => TeamDraft { was: team, name: league.teams[team].name })
    pubs.push(PubDraft { was: id, name, room, teams })
  }

  League { name, spare_days, long_run, .. } = league
  Draft {
    name,
    pubs,
    spare_days,
    long_run,
    first: date_of(league.first_night),
    last: date_of(league.last_night),
  }
}

pub fn blank(year: Int) -> Draft {
  Draft { ..of(sample_league(year)), name: "", pubs: List.filled(4, PubDraft {}) }
}

// The same league 52 weeks on, which keeps its night of the week. A team that moved for good is at
// its new pub, and a pub with no team is left out.
pub fn following(season: Season) -> Draft {
  var league = copy season.league
  for move in season.moves {
    // allow(slow-guard): a league has at most twenty teams.
    if move.to is none { league.teams[move.team].venue = move.venue }
  }

  var draft = of(league)
  draft.pubs.retain(it => not it.teams.is_empty())
  Draft { ..draft, first: draft.first?.plus_days(52 * 7), last: draft.last?.plus_days(52 * 7) }
}

// A team that's left blank is named after its pub, with a letter if the pub has several.
pub fn PubDraft.usual_name(self, team: Size) -> Text {
  name = unicode.trim(@name)
  if @teams.size == 1 or name.is_empty() { name } else { "{name} {Char(u8(65 + team % 26))}" }
}

fn PubDraft.team_name(self, team: Size) -> Text {
  typed = unicode.trim(@teams[team].name)
  if typed.is_empty() { @usual_name(team) } else { typed }
}

// Rows with nothing typed in them are left out, apart from that of a pub that came with a move,
// which has no teams to type.
fn Draft.filled_pubs(self) -> List<PubDraft> {
  @pubs.filter(
    it => it.teams.is_empty()
      or not (it.name.is_blank() and it.teams.all(team => team.name.is_blank()))
  )
}

fn insist(holds: Bool, message: Str) {
  if not holds { fail Mistake { message } }
}

fn check_names(names: [Text], kind: Str) {
  var seen = Set<Text>()
  for name in names {
    insist(not name.is_empty(), "Every {kind} needs a name.")
    insist(not seen.has(unicode.name_key(name)), "There are two {kind}s called {name}.")
    seen.add(unicode.name_key(name))
  }
}

fn Draft.nights(self) -> (Night, Night) {
  (some(first), some(last)) = (@first, @last)
    else fail Mistake { message: "Give the first and last nights." }
  insist(2000 <= first.year < 3000, "Check the year of the first night.")
  insist(first < last, "The last night has to come after the first.")
  insist(time.days_between(first, last) < max_nights, "A season can't be longer than a year.")
  (first.day_number(), last.day_number())
}

fn Draft.league(self) -> League {
  var pubs = List<Pub>(), teams = List<Team>()
  for venue, it in @filled_pubs() {
    pubs.push(Pub { name: unicode.trim(it.name), room: it.room })
    for team in 0..it.teams.size { teams.push(Team { name: it.team_name(team), venue }) }
  }

  name = unicode.trim(@name)
  insist(not name.is_empty(), "The league needs a name.")
  check_names(pubs.map(it => it.name), "pub")
  check_names(teams.map(it => it.name), "team")
  insist(2 <= teams.size <= max_teams, "A league has from 2 to {max_teams} teams.")
  (first_night, last_night) = @nights()
  League {
    name,
    pubs,
    teams,
    first_night,
    last_night,
    spare_days: @spare_days,
    long_run: @long_run,
  }
}

// The Christmas break, if the season reaches it and doesn't keep it already.
fn holidays(league: League, kept: [Closure]) -> List<Closure> {
  usual = christmas_break(date_of(league.first_night).year)
  if usual.touches(league) and not kept.any(it => is_same_break(it, usual)) { [usual] } else { [] }
}

// The secretary may have changed the break's name, or its dates.
fn is_same_break(kept: Closure, usual: Closure) -> Bool {
  has_its_dates = kept.from == usual.from and kept.to == usual.to
  overlaps = kept.from <= usual.to and usual.from <= kept.to
  kept.venue is none and (has_its_dates or (overlaps and kept.reason == usual.reason))
}

// A pub keeps its row whatever it's renamed. If that has gone, a new row with its name stands for
// it.
fn row_of(before: League, venue: PubId, pubs: [PubDraft]) -> PubId? {
  if pubs.find_where(it => it.was == venue) is some(row) { return row }
  name = unicode.name_key(before.pubs[venue].name)
  pubs.find_where(it => it.was is none and unicode.name_key(it.name) == name)
}

// The season's closures that reach into the league's dates, apart from those of pubs that have
// left.
fn kept_closures(season: Season, pubs: [PubDraft], league: League) -> List<Closure> {
  season.closures.filter(it => it.touches(league)).filter_map(closure => {
    venue = closure.venue else return closure
    Closure { ..closure, venue: try row_of(season.league, venue, pubs) }
  })
}

fn check_length(league: League, closures: [Closure]) {
  rounds = draw.round_count(league.teams.size)
  end = weekly_nights(closures, league.first_night, rounds)[rounds - 1]
  until = Night.of(end).map(night => long_date(night)) else "the pubs reopen"
  insist(end <= league.last_night, "{rounds} weekly rounds need the season to last until {until}.")
}

pub fn Draft.new_season(self) -> Season { first_draw(@league(), []) }

// The draft has to have begun from this season's list of pubs.
pub fn Draft.season_after(self, season: Season) -> Season {
  league = @league()
  first_draw(league, kept_closures(season, @filled_pubs(), league))
}

fn first_draw(league: League, kept: [Closure]) -> Season {
  closures = kept + holidays(league, kept)
  check_length(league, closures)
  Season(league, closures)
}

// Matches know their pubs and teams by place, so one that moved would get another's matches. A new
// team may take over the place, and the matches, of one that has left.
fn keep_their_places(pubs: [PubDraft]) -> Bool {
  teams = pubs.flat_map(it => it.teams)
  (every id, it in pubs { it.was == id })
    and (every id, it in teams { it.was is none or it.was == id })
}

// The rounds are drawn again only if the first night changes, or who plays where.
pub fn Draft.change(self, season: Season) -> Change {
  (before, league, pubs) = (season.league, @league(), @filled_pubs())
  has_same_places = league.has_same_homes(before) and keep_their_places(pubs)
  if has_same_places and league.first_night == before.first_night { return :amend(league) }

  kept = kept_closures(season, pubs, league)
  closures = holidays(league, kept).filter(closure => not closure.touches(before)) + kept
  check_length(league, closures)
  :redraw(league, closures)
}
