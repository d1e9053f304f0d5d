// The button that swaps a match's home and away, in a round's list and in the tray.
import ../fixtures { MatchId }
import ../words
import ./planner

// The second half of a double click would swap the teams back again.
pub view SwapButton(id: MatchId) {
  <button
    class="link small"
    aria-label="Swap home and away: {words.pairing(planner.season, id)}"
    on.click={if event.click_count < 2 { planner.attempt(:swap_homes(id)) }}
  >
    "Swap home and away"
  </button>
}
