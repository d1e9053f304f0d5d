// What's being looked at. A choice lapses if the season no longer has what was chosen.
import ../fixtures { MatchId }
import ./planner

var chosen_match: MatchId? = none

// The match in the tray whose nights are all shown, there and on the board.
pub live open_match: MatchId? = planner.season.tray().first_where(id => id == @chosen_match)

pub fn toggle_match(id: MatchId) {
  @chosen_match = if @open_match == id { none } else { id }
}
