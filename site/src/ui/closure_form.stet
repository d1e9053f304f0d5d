// The dialog for adding a closure without a pointer, or for changing one.
import time
import ../calendar { date_of }
import ../changes { Change }
import ../fixtures { Closure }
import ../league { League, PubId }
import ./forms { ChangeDialog, Editing, Request }
import ./planner

// With no venue, every pub is closed.
data Fields { venue: PubId?, first: time.Date?, last: time.Date?, reason: Text }

var editing: Editing<Fields>? = none

// A new closure has no index.
pub fn open(index: Size?) {
  Closure { venue, from, to, reason } = closure_at(index)
  start = Fields { venue, first: date_of(from), last: date_of(to), reason }
  @editing = Editing { index, start }
}

fn closure_at(index: Size?) -> Closure {
  if index is some(at) { return planner.season.closures[at] }
  night = planner.today.clamp(planner.league.first_night, planner.league.last_night)
  Closure { venue: 0, from: night, to: night }
}

// The season takes any closure, so it's the form that refuses nights that make no sense.
fn Fields.request(self, index: Size?, league: League) -> Request {
  from = @first?.day_number() else return :blank
  to = @last?.day_number() else return :blank
  if to < from {
    return :mistaken("The last night can't be before the first.")
  }

  closure = Closure { venue: @venue, from, to, reason: @reason.trim() }
  if not closure.touches(league) { return :mistaken("Those nights are all outside the season.") }
  :ready(if index is some(at) { :replace_closure(at, closure) } else { :add_closure(closure) })
}

pub view ClosureDialog() {
  if @editing is some(it) { <ClosureForm index={it.index} start={it.start}/> }
}

view ClosureForm(index: Size?, start: Fields) {
  var fields = start
  live listed: Closure? = if index is some(at) { planner.season.closures.get(at) } else { none }

  <ChangeDialog
    label="Closure"
    title={if index is none { "Close a pub" } else { "Change this closure" }}
    basis={(@listed, planner.league.pubs)}
    has_typing={@fields != start}
    request={@fields.request(index, planner.league)}
    removal={index.map(at => Change.remove_closure(at))}
    on.close={@editing = none}
  >
    <ClosureFields fields={edit @fields}/>
  </ChangeDialog>
}

view ClosureFields(edit fields: Fields) {
  <label>
    "Pub"
    <select value={edit @fields.venue}>
      for id, it in planner.league.pubs key id { <option value="{id}">{it.name}</option> }
      <option value="">"Every pub"</option>
    </select>
  </label>
  <div class="pair">
    <label>"First night closed" <input type="date" required value={edit @fields.first}/></label>
    <label>"Last night closed" <input type="date" required value={edit @fields.last}/></label>
  </div>
  <label>
    "Reason" <input placeholder="Refit, darts final, snow…" value={edit @fields.reason}/>
  </label>
}
