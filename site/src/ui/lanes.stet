// A pub's lane on the board, which has its closures, and its teams' tracks and moves.
import ../calendar { short_date }
import ../fixtures { Closure, Fixture, MatchId }
import ../gesture { Part }
import ../league { PubId, TeamId }
import ../moves { Move }
import ../replays
import ../runs { AwayRun }
import ../scale { Extent }
import ../season { Season }
import ../words
import ./closure_form
import ./dragging
import ./planner
import ./selection
import ./tray

// The lane with no venue is for closures of every pub.
pub view Lane(season: Season, venue: PubId?, away_runs: [AwayRun]) {
  live teams: List<TeamId> = if venue is some(id) { season.league.teams_at(id) } else { [] }

  <div class="lane" role="group" aria-label={words.place(season, venue)}>
    <div class="names">
      <b>{words.place(season, venue)}</b>
      <div>
        for team in @teams {
          <span style.--moves={stays(season, team).size}>{season.league.teams[team].name}</span>
        }
      </div>
    </div>
    <div
      class="nights drawable"
      on.pointerdown={dragging.grab(:lane(venue), event)}
      on.pointermove={dragging.follow(event)}
    >
      for index, closure in season.closures key index {
        if closure.venue == venue {
          <Span season={season} index={index} closure={closure}/>
        } else if closure.venue is none {
          extent = scale.extent(season.league, closure.from, closure.to) else continue
          <div
            class="shade hatched"
            style.left="{extent.left}%"
            style.width="{extent.width}%"
          ></div>
        }
      }
      for team in @teams {
        <Track season={season} team={team} away_runs={away_runs}/>
      }
    </div>
  </div>
}

view Span(season: Season, index: Size, closure: Closure) {
  extent = scale.extent(season.league, closure.from, closure.to) else return

  <button
    class="plain span hatched"
    style.left="{extent.left}%"
    style.width="{extent.width}%"
    aria-label={words.closure(season, closure)}
    on.click={if not dragging.ends_drag(event) { closure_form.open(index) }}
    on.pointerdown={dragging.grab(:closure(index, :body), event)}
    on.pointermove={dragging.follow(event)}
  >
    for part in [Part.start, Part.end] {
      <i
        class="edge edge-{part.name}"
        on.pointerdown={dragging.grab(:closure(index, part), event)}
        on.pointermove={}
      ></i>
    }
    <span>{closure.reason}</span>
  </button>
}

view Track(season: Season, team: TeamId, away_runs: [AwayRun]) {
  <div class="track" role="group" aria-label={season.league.teams[team].name}>
    for (move, extent) in stays(season, team) key move.from {
      <Stay season={season} move={move} extent={extent}/>
    }
    for run in away_runs key run.matches[0] {
      if run.team != team { continue }
      places = run.matches.map(id => scale.middle(season.league, season.fixtures[id].night))
      <div
        class="run flagged"
        style.left="{places[0]}%"
        style.right="{100.0 - places[places.size - 1]}%"
      ></div>
    }
    for id in season.matches_where(fixture => fixture.has_team(team)) {
      <Peg season={season} team={team} id={id}/>
    }
    if selection.open_match is some(id) and season.fixtures[id].home == team {
      <Holes season={season} id={id}/>
    }
  </div>
}

// A team's moves and their places on the board, apart from any that start after the season's end.
fn stays(season: Season, team: TeamId) -> List<(Move, Extent)> {
  season.moves_of(team).filter_map(move => {
    (move, try scale.extent(season.league, move.from, move.to else season.league.last_night))
  })
}

// A short move has no room for its pub's name, so each name gets a line below the pegs.
view Stay(season: Season, move: Move, extent: Extent) {
  <div
    class="stay"
    role="img"
    aria-label={words.move(season, move)}
    style.--left="{extent.left}%"
    style.--width="{extent.width}%"
  >
    <i class="elsewhere"></i>
    <span><b>"at {words.place(season, move.venue)}"</b></span>
  </div>
}

view Peg(season: Season, team: TeamId, id: MatchId) {
  fixture = season.fixtures[id]
  label =
    "{short_date(fixture.night)}: {words.pairing_and_pub(season, id)}. {words.status(season, id)}."

  <i
    class="peg"
    class.home={fixture.home == team}
    class.played={fixture.state == :played}
    class.lost={fixture.is_in_tray()}
    class.rearranged={fixture.state == :booked and fixture.is_rearranged}
    style.left="{scale.middle(season.league, fixture.night)}%"
    role="img"
    aria-label={label}
    data-tip={label}
    on.pointerdown={press_peg(fixture, season.league.teams[team].venue, event)}
    on.pointermove={}
  ></i>
}

// A peg that stands on a closure mustn't stop that from being dragged.
fn press_peg(fixture: Fixture, lane: PubId, event: PointerEvent) {
  selection.choose_round(fixture.round)
  under = planner.season.closures.find_last_where(
    it => it.venue == lane and it.shuts(lane, fixture.night)
  )
  if under is some(index) { dragging.grab(:closure(index, :body), event) }
}

// The nights that a match in the tray could have.
view Holes(season: Season, id: MatchId) {
  for night in replays.possible_nights(season, id, planner.today) {
    label = "Play on {words.offer(season, id, night)}"
    <button
      class="plain hole"
      style.left="{scale.middle(season.league, night)}%"
      aria-label={label}
      data-tip={label}
      on.pointerdown={event.stop_propagation()}
      on.click={tray.book(id, night)}
    ></button>
  }
}
