// The rounds, as a row of beer mats along the top of the board.
import ../calendar { day_and_month, short_date }
import ../fixtures { Round }
import ../gesture
import ../scale
import ../season { Season }
import ./dragging
import ./planner
import ./selection

pub view Mats(season: Season) {
  // The rows follow the saved season, so the board doesn't jump up and down during a drag.
  live order = planner.season.rounds_by_night()
  live rows = scale.mat_rows(planner.season.round_nights.sorted())

  <div class="lane mats" style.--rows={(@rows.max() else 0) + 1}>
    <div class="names"><b>"Rounds"</b></div>
    <div class="nights">
      for round in 0..season.round_nights.size {
        place = @order.find(round) else continue
        <Mat season={season} round={round} row={@rows[place]}/>
      }
    </div>
  </div>
}

view Mat(season: Season, round: Round, row: Size) {
  night = season.round_nights.get(round) else return

  <button
    class="plain mat"
    class.over={season.is_over(round)}
    style.left="{scale.middle(season.league, night)}%"
    style.--row={row}
    aria-label="Round {round + 1}, {short_date(night)}"
    aria-current={selection.round == round}
    on.click={selection.choose_round(round)}
    on.pointerdown={
      selection.choose_round(round)
      dragging.grab(:round(round), event)
    }
    on.pointermove={dragging.follow(event)}
    on.keydown.left.prevent={nudge(round, false)}
    on.keydown.right.prevent={nudge(round, true)}
  >
    <b>"{round + 1}"</b>
    <small>{day_and_month(night)}</small>
  </button>
}

fn nudge(round: Round, is_later: Bool) {
  night = gesture.next_free_night(planner.season, round, is_later) else return
  planner.attempt(:move_round(round, night))
}
