// The drag that's under way on the board. Nothing is saved until it's let go.
import page
import ../changes
import ../gesture { Gesture, Grip }
import ../season { Season }
import ../words
import ./planner

// A press that wanders less than this many pixels is only a click.
const slack = 4.0

// Where the pointer is, in the window's pixels and as a fraction of the way across the board. The
// board can scroll under the pointer, so neither follows from the other.
data Spot { x: F64, fraction: F64 }

data Drag { grip: Grip, pointer: Int, start: Spot, now: Spot, revision: Int }
pub data Preview { season: Season, caption: Text, is_refused: Bool = false }

var drag: Drag? = none
var has_moved = false

// A drag is dropped if the season changes under it, as by Undo or in another tab.
live moving: Gesture? = if @has_moved and @drag?.revision == planner.revision {
  @drag.map(it => it.grip.gesture(planner.league, it.start.fraction, it.now.fraction))
} else {
  none
}

pub live preview: Preview? = if @moving is some(it) { preview_of(it, planner.season) } else { none }

fn preview_of(it: Gesture, before: Season) -> Preview {
  change = it.change(before)
  after = changes.apply(before, change) catch refusal {
    return Preview { season: before, caption: words.refusal(before, refusal), is_refused: true }
  }

  Preview { season: after, caption: words.outcome(before, change, after, planner.today) }
}

fn spot_of(event: PointerEvent) -> Spot? {
  nights = try page.rect("#nights")
  Spot { x: event.client_x, fraction: (event.client_x - nights.x) / nights.width }
}

pub fn grab(grip: Grip, event: PointerEvent) {
  event.stop_propagation()
  if event.button != 0 { return }
  start = spot_of(event) else return
  @has_moved = false
  @drag = Drag { grip, pointer: event.id, start, now: start, revision: planner.revision }
}

pub fn follow(event: PointerEvent) {
  if edit @drag is some(held) and held.pointer == event.id {
    held.now = spot_of(event) else return
    if (held.now.x - held.start.x).abs() >= slack { @has_moved = true }
  }
}

pub fn release(event: PointerEvent) {
  if @drag?.pointer != event.id { return }
  if @moving is some(it) { planner.attempt(it.change(planner.season)) }
  cancel()
}

pub fn cancel() { @drag = none }

// The browser sends a click after a drag too. One that's made by a key has no count.
pub fn ends_drag(click: PointerEvent) -> Bool { @has_moved and click.click_count > 0 }
