// Every match in one table, to search, sort and filter.
import fields
import time
import extra/data_table { DataTable }
import ../calendar { date_of, short_date }
import ../fixtures { MatchId }
import ../season { Season }
import ../words
import ./planner

pub data Entry {
  id: Int,
  night: time.Date,
  night_text: Text,
  round: Int,
  home: Text,
  away: Text,
  venue: Text,
  status: Text,
}

pub Entry is fields.Fields

fn entry_for(season: Season, id: MatchId) -> Entry {
  fixture = season.fixtures[id]
  Entry {
    id,
    night: date_of(fixture.night),
    night_text: short_date(fixture.night),
    round: fixture.round + 1,
    home: season.league.teams[fixture.home].name,
    away: season.league.teams[fixture.away].name,
    venue: words.place(season, fixture.venue),
    status: words.status(season, id),
  }
}

pub view MatchList() {
  live columns = [
    // This sorts by the date, and is searched as it's written.
    data_table.column("night", "Night", searchable: false, also_shows: ["night_text"]),
    data_table.column("home", "Home"),
    data_table.column("away", "Away"),
    data_table.column("venue", "Pub", filter: true),
    data_table.column("status", "Status", filter: true),
    data_table.column("round", "Round"),
  ]
  live entries = planner.season.matches_where(_ => true).map(id => entry_for(planner.season, id))
  live table = data_table.table(@entries, entry => "{entry.id}", @columns)

  <div class="match-list">
    <DataTable table={@table} label="Matches">
      view cell(entry, field) {
        if field == "night" { {entry.night_text} } else { {@table.cell_text(entry, field)} }
      }
    </DataTable>
  </div>
}
