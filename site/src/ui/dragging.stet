// The drag that's under way on the board. Nothing is saved until it's let go.
import page
import ../changes
import ../gesture { Gesture, Grip }
import ../scale
import ../season { Season }
import ../words
import ./planner

// A press that wanders less than this many pixels is only a click.
const slack = 4.0

data Drag { gesture: Gesture, pointer: Int, start_x: F64, start_fraction: F64, revision: Int }
pub data Preview { season: Season, caption: Text, is_refused: Bool = false }

var drag: Drag? = none
var has_moved = false

// A drag is dropped if the season changes under it, as by Undo or in another tab.
live moving: Gesture? = if @has_moved and @drag?.revision == planner.revision {
  @drag?.gesture
} else {
  none
}

pub live preview: Preview? = if @moving is some(it) { preview_of(it, planner.season) } else { none }

fn preview_of(it: Gesture, before: Season) -> Preview {
  change = it.change(before)
  after = changes.apply(before, change) catch refusal {
    return Preview { season: before, caption: words.refusal(before, refusal), is_refused: true }
  }

  Preview { season: after, caption: words.outcome(before, change, after, planner.today) }
}

// How far across the board the pointer is.
fn fraction_at(event: PointerEvent) -> F64? {
  nights = try page.rect("#nights")
  (event.client_x - nights.x) / nights.width
}

pub fn grab(grip: Grip, event: PointerEvent) {
  event.stop_propagation()
  if event.button != 0 { return }
  fraction = fraction_at(event) else return
  night = scale.night_at(planner.league, fraction)
  @has_moved = false
  @drag = Drag {
    gesture: Gesture { grip, from: night, to: night },
    pointer: event.id,
    start_x: event.client_x,
    start_fraction: fraction,
    revision: planner.revision,
  }
}

pub fn follow(event: PointerEvent) {
  if edit @drag is some(held) and held.pointer == event.id {
    fraction = fraction_at(event) else return
    held.gesture.to = if held.gesture.grip is :round(_) {
      held.gesture.from + scale.nights_carried(planner.league, fraction - held.start_fraction)
    } else {
      scale.night_at(planner.league, fraction)
    }

    if (event.client_x - held.start_x).abs() >= slack { @has_moved = true }
  }
}

pub fn release(event: PointerEvent) {
  if @drag?.pointer != event.id { return }
  if @moving is some(it) { planner.attempt(it.change(planner.season)) }
  cancel()
}

pub fn cancel() { @drag = none }

// The browser sends a click after a drag too. One that's made by a key has no count.
pub fn ends_drag(click: PointerEvent) -> Bool { @has_moved and click.click_count > 0 }
