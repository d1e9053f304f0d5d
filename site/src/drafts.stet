// A league as it's being typed, and the season or the change that saving it makes.
import time
import unicode
import ./calendar { Night, Weekday, date_of, long_date }
import ./changes { Change }
import ./draw
import ./draw_closures
import ./fixtures { Closure, weekly_nights }
import ./league { League, Pub, PubId, Room, RunLength, Team, TeamId, max_nights, max_teams }
import ./sample { sample_league }
import ./season { Season }

part draft_checks

// `was` is the team's or the pub's place in the league that the draft began from.
pub data TeamDraft { was: TeamId? = none, name: Text = "" }

pub data PubDraft {
  was: PubId? = none,
  name: Text = "",
  room: Room = 1,
  teams: List<TeamDraft> = [TeamDraft {}],
}

pub data Draft {
  name: Text,
  pubs: List<PubDraft>,
  first: time.Date?,
  last: time.Date?,
  spare_days: List<Weekday>,
  long_run: RunLength,
}

pub fn of(league: League) -> Draft {
  var pubs = List<PubDraft>()
  for id, Pub { name, room } in league.pubs {
    teams = league.teams_at(id).map(team => TeamDraft { was: team, name: league.teams[team].name })
    pubs.push(PubDraft { was: id, name, room, teams })
  }

  League { name, spare_days, long_run, .. } = league
  Draft {
    name,
    pubs,
    spare_days,
    long_run,
    first: date_of(league.first_night),
    last: date_of(league.last_night),
  }
}

pub fn blank(year: Int) -> Draft {
  Draft { ..of(sample_league(year)), name: "", pubs: List.filled(4, PubDraft {}) }
}

// The same league 52 weeks on, which keeps its night of the week. A team that moved for good is at
// its new pub, and a pub with no team is left out.
pub fn following(season: Season) -> Draft {
  var league = copy season.league
  for move in season.moves {
    // allow(slow-guard): a league has at most twenty teams.
    if move.to is none { league.teams[move.team].venue = move.venue }
  }

  var draft = of(league)
  draft.pubs.retain(it => not it.teams.is_empty())
  Draft { ..draft, first: draft.first?.plus_days(52 * 7), last: draft.last?.plus_days(52 * 7) }
}

// A team that's left blank is named after its pub, with a letter if the pub has several.
pub fn PubDraft.usual_name(self, team: Size) -> Text {
  name = unicode.trim(@name)
  if @teams.size == 1 or name.is_empty() { name } else { "{name} {Char(u8(65 + team % 26))}" }
}

fn PubDraft.team_name(self, team: Size) -> Text {
  typed = unicode.trim(@teams[team].name)
  if typed.is_empty() { @usual_name(team) } else { typed }
}

// Rows with nothing typed in them are left out, apart from that of a pub that came with a move,
// which has no teams to type.
fn Draft.filled_pubs(self) -> List<PubDraft> {
  @pubs.filter(
    it => it.teams.is_empty()
      or not (it.name.is_blank() and it.teams.all(team => team.name.is_blank()))
  )
}

pub fn Draft.new_season(self) -> Season { first_draw(@league(), []) }

// The draft has to have begun from this season's list of pubs.
pub fn Draft.season_after(self, season: Season) -> Season {
  league = @league()
  first_draw(league, @kept_closures(season, league))
}

fn first_draw(league: League, kept: [Closure]) -> Season {
  closures = draw_closures.with_christmas(kept, league)
  check_length(league, closures)
  Season(league, closures)
}

// The rounds are drawn again only if the first night changes, or who plays where.
pub fn Draft.change(self, season: Season) -> Change {
  (before, league) = (season.league, @league())
  has_same_places = league.has_same_homes(before) and keep_their_places(@filled_pubs())
  if has_same_places and league.first_night == before.first_night { return :amend(league) }

  closures = draw_closures.with_christmas(@kept_closures(season, league), league, redrawn: before)
  check_length(league, closures)
  :redraw(league, closures)
}

// Matches know their pubs and teams by place, so one that moved would get another's matches. A new
// team may take over the place, and the matches, of one that has left.
fn keep_their_places(pubs: [PubDraft]) -> Bool {
  teams = pubs.flat_map(it => it.teams)
  (every id, it in pubs { it.was == id })
    and (every id, it in teams { it.was is none or it.was == id })
}

fn Draft.kept_closures(self, season: Season, league: League) -> List<Closure> {
  draw_closures.kept_from(season, league, @filled_pubs().map(it => it.was))
}
