// Each team's fixture card, to print and cut out.
import icons { Icon }
import ../calendar { day_and_month, short_date }
import ../cards { Line }
import ../league { TeamId }
import ../words
import ./planner

pub view FixtureCards() {
  var only: TeamId? = none

  <div class="row card-tools">
    <select aria-label="Team" value={edit @only}>
      <option value="">"Every team"</option>
      for id, team in planner.league.teams key id { <option value="{id}">{team.name}</option> }
    </select>
    <button class="primary" on.click={Window.print()}>
      <Icon name={icons.printer}/>
      if @only is none { "Print all {planner.league.teams.size} cards" } else { "Print this card" }
    </button>
  </div>
  <div class="fixture-cards">
    for team in 0..planner.league.teams.size {
      // On paper, a card's slot finds whether it needs half the sheet's width or all of it, as
      // styles/cards.css explains. On the screen it does nothing.
      if @only is none or @only == team { <div class="card-slot"><Card team={team}/></div> }
    }
  </div>
}

view Card(team: TeamId) {
  league = planner.league
  name = league.teams[team].name
  lines = cards.card(planner.season, team)

  <article class="fixture-card light" aria-label={name}>
    <header>
      <p>"{league.name} · {league.years()}"</p>
      <h2>{name}</h2>
      <p>{league.pubs[league.teams[team].venue].name}</p>
      for move in planner.season.moves_of(team) key move.from {
        <p class="moved">"At {league.pubs[move.venue].name} {words.move_dates(move)}"</p>
      }
    </header>
    <table>
      <thead>
        <tr>
          <th>"Night"</th>
          <th><span class="sr-only">"Home or away"</span></th>
          <th>"Against"</th>
          <th>"At"</th>
          <th>"Score"</th>
        </tr>
      </thead>
      <tbody>
        for index, line in lines key index { <CardLine line={line}/> }
      </tbody>
    </table>
    <footer>
      if lines.any(line => line.is_rearranged) { <span>"* Rearranged"</span> }
      if lines.any(line => line.is_played) { <span>"✓ Played"</span> }
      <span>"Correct on {day_and_month(planner.today)}"</span>
    </footer>
  </article>
}

view CardLine(line: Line) {
  <tr class="side-{line.side.name}" class.undated={line.night is none}>
    <td>
      if line.night is some(night) { {short_date(night)} } else { "To be fixed" }
      if line.is_rearranged { "*" }
    </td>
    <td><b>{line.side.mark}</b></td>
    <td><span>{line.against}</span></td>
    <td><span>{line.venue}</span></td>
    <td>
      if line.is_played { "✓" }
    </td>
  </tr>
}
