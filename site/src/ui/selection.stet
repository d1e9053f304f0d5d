// What's being looked at. A choice lapses if the season no longer has what was chosen.
import ../fixtures { MatchId, Round }
import ./planner

var chosen_round = next_round()
var chosen_match: MatchId? = none

pub live round: Round = if @chosen_round < planner.season.round_nights.size {
  @chosen_round
} else {
  0
}

// The match in the tray whose nights are all shown, there and on the board.
pub live open_match: MatchId? = planner.season.tray().first_where(id => id == @chosen_match)

fn next_round() -> Round {
  order = planner.season.rounds_by_night()
  order.first_where(it => planner.season.round_nights[it] >= planner.today)
    else order[order.size - 1]
}

pub fn reset() {
  @chosen_round = next_round()
  @chosen_match = none
}

pub fn choose_round(chosen: Round) { @chosen_round = chosen }

pub fn toggle_match(id: MatchId) {
  @chosen_match = if @open_match == id { none } else { id }
}
