// What needs the secretary's eye, and the lists of closures and moves.
import icons { Icon }
import ../calendar { date_span }
import ../runs { AwayRun }
import ../words
import ./closure_form
import ./move_form
import ./planner
import ./selection

pub view Flags() {
  live away_runs = runs.away_runs(planner.season)
  live overdue = planner.season.overdue(planner.today)

  <section class="panel flags" aria-label="Flags">
    <header><h2>"Flags"</h2></header>
    if @away_runs.is_empty() {
      <p class="muted">"No team faces {planner.league.long_run} away matches in a row."</p>
    }
    <ul>
      for run in @away_runs key (run.team, run.matches[0]) { <RunFlag run={run}/> }
    </ul>
    if @overdue.first() is some(id) {
      <button class="link" on.click={selection.choose_round(planner.season.fixtures[id].round)}>
        "{words.matches(@overdue.size)} gone by without a tick"
      </button>
    }
  </section>
}

view RunFlag(run: AwayRun) {
  nights = run.matches.map(id => planner.season.fixtures[id].night)

  <li>
    <Icon name={icons.flag}/>
    <div>
      <b>{planner.league.teams[run.team].name}</b>
      <small>"{nights.size} away in a row, {date_span(nights[0], nights[nights.size - 1])}"</small>
    </div>
  </li>
}

pub view Closures() {
  <section class="panel closures" aria-label="Closures">
    <header>
      <h2>"Closures"</h2>
      <button class="small end" on.click={closure_form.open(none)}>
        <Icon name={icons.plus}/>"Close a pub"
      </button>
    </header>
    if planner.season.closures.is_empty() { <p class="muted">"Every pub is open all season."</p> }
    <ul>
      for index, closure in planner.season.closures key index {
        <li>
          <button class="plain" on.click={closure_form.open(index)}>
            <b>{words.place(planner.season, closure.venue)}</b>
            <small class="muted">
              {date_span(closure.from, closure.to)}
              if not closure.reason.is_empty() { " · {closure.reason}" }
            </small>
          </button>
        </li>
      }
    </ul>
  </section>
}

pub view Moves() {
  <section class="panel moves" aria-label="Moves">
    <header>
      <h2>"Moves"</h2>
      <button class="small end" on.click={move_form.open_new(0, planner.today, planner.today)}>
        <Icon name={icons.plus}/>"Move a team"
      </button>
    </header>
    if planner.season.moves.is_empty() { <p class="muted">"Every team plays at its own pub."</p> }
    <ul>
      for index, move in planner.season.moves key index {
        <li>
          <button class="plain" on.click={move_form.open_listed(index)}>
            <b>{words.team_at_pub(planner.season, move)}</b>
            <small class="muted">{words.move_dates(move)}</small>
          </button>
        </li>
      }
    </ul>
  </section>
}
