// The rounds, as a row of beer mats along the top of the board.
import ../calendar { day_and_month, short_date }
import ../fixtures { Round }
import ../scale
import ../season { Season }

pub view Mats(season: Season) {
  <div class="lane mats">
    <div class="names"><b>"Rounds"</b></div>
    <div class="nights">
      for round in 0..season.round_nights.size { <Mat season={season} round={round}/> }
    </div>
  </div>
}

view Mat(season: Season, round: Round) {
  night = season.round_nights.get(round) else return

  <button
    class="plain mat"
    class.over={season.is_over(round)}
    style.left="{scale.middle(season.league, night)}%"
    aria-label="Round {round + 1}, {short_date(night)}"
  >
    <b>"{round + 1}"</b>
    <small>{day_and_month(night)}</small>
  </button>
}
