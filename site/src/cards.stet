// What goes on a team's fixture card.
import ./calendar { Night }
import ./fixtures { MatchId, is_playing }
import ./league { TeamId }
import ./season { Season }

pub table Side | mark: Str {
  home         | "H"
  away         | "A"
  bye          | "–"
}

// A match in the tray has no night.
pub data Line {
  night: Night?,
  side: Side,
  against: Text,
  venue: Text = "",
  is_played: Bool = false,
  is_rearranged: Bool = false,
}

// The lines are in order of their nights, and those with none come last.
pub fn card(season: Season, team: TeamId) -> List<Line> {
  var lines = season.matches_where(it => it.has_team(team)).map(id => line(season, team, id))
  for round, night in season.round_nights {
    if season.bye_in(round) == team and not is_playing(season.fixtures, team, night) {
      lines.push(Line { night, side: :bye, against: "No match" })
    }
  }

  lines.sorted_by(it => (it.night is none, it.night else 0))
}

fn line(season: Season, team: TeamId, id: MatchId) -> Line {
  require id < season.fixtures.size
  spec it = season.fixtures[id]
  claim result.night == if it.state is :booked | :played { some(it.night) } else { none }
  spec venue = if it.state == :played { it.venue } else { season.venue_for(id, it.night) }
  claim result.venue == season.league.pubs[venue].name

  fixture = season.fixtures[id]
  is_home = fixture.home == team
  Line {
    night: if fixture.is_in_tray() { none } else { fixture.night },
    side: if is_home { :home } else { :away },
    against: season.league.teams[if is_home { fixture.away } else { fixture.home }].name,
    venue: season.league.pubs[fixture.venue].name,
    is_played: fixture.state == :played,
    is_rearranged: fixture.is_rearranged,
  }
}

// A printed line stays right until its own match or the league changes, whatever else is moved.
pub proof fn a_line_only_changes_with_its_match(
  before: Season,
  after: Season,
  team: TeamId,
  id: MatchId,
) {
  require id < before.fixtures.size and after.fixtures.get(id) == before.fixtures[id]
  require after.league == before.league
  claim line(after, team, id) == line(before, team, id)
}
