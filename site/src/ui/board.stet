// The whole winter as a cribbage board, with a track for each team and a peg for each match.
import page
import ../calendar { month_name }
import ../runs
import ../scale
import ./dragging
import ./lanes { Lane }
import ./mats { Mats }
import ./planner
import ./selection

pub view Board() {
  live season = dragging.preview?.season else planner.season
  live league = planner.league
  live away_runs = runs.away_runs(@season)

  // Where the board has to scroll, it starts with the chosen round near its left edge.
  task show_chosen_round {
    await next_draw()
    (some(nights), some(beam)) = (page.rect("#nights"), page.rect(".beam")) else return
    Window.scroll("board", (beam.x - nights.x - 2.0 * beam.width).to_int_clamped(0, 10_000), 0)
  }

  <section class="board light" aria-label="Season board">
    <div id="board" class="scroller">
      <div
        class="lanes"
        style.--weeks={scale.weeks(@league)}
        on.pointerup={dragging.release(event)}
        on.pointercancel={dragging.cancel()}
      >
        <Months/>
        <Mats season={@season}/>
        <Lane season={@season} venue={none} away_runs={@away_runs}/>
        for venue in 0..@league.pubs.size {
          <Lane season={@season} venue={venue} away_runs={@away_runs}/>
        }
        <div id="nights" class="overlay">
          <div
            class="beam"
            style.left="{scale.middle(@league, @season.round_nights[selection.round])}%"
          ></div>
          if @league.has_night(planner.today) {
            <div class="today" style.left="{scale.middle(@league, planner.today)}%">
              <span>"Today"</span>
            </div>
          }
        </div>
      </div>
    </div>
    <footer>
      <Key/>
      <p class="wide-only">"Drag a round to move it. Drag along a pub's lane to close the pub."</p>
    </footer>
    if dragging.preview is some(preview) {
      <p class="caption" class.refused={preview.is_refused}>{preview.caption}</p>
    }
  </section>
}

view Months() {
  <div class="lane months">
    <div class="names"></div>
    <div class="nights">
      for (first, last) in scale.months(planner.league) key first {
        extent = scale.extent(planner.league, first, last) else continue
        <span class="month" style.left="{extent.left}%" style.width="{extent.width}%">
          if extent.width < 11.0 { {month_name(first).first_bytes(3)} } else { {month_name(first)} }
        </span>
      }
    </div>
  </div>
}

view Key() {
  <ul class="key" aria-label="Key">
    <li><i class="peg home"></i>"Home"</li>
    <li><i class="peg"></i>"Away"</li>
    <li><i class="peg home played"></i><i class="peg played"></i>"Played"</li>
    <li><i class="peg rearranged"></i>"Rearranged"</li>
    <li><i class="peg lost"></i>"In the tray"</li>
    <li><i class="swatch hatched"></i>"Closed"</li>
    <li><i class="swatch elsewhere"></i>"Moved"</li>
    <li><i class="swatch flagged"></i>"Long run away"</li>
  </ul>
}
