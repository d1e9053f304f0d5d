// The dialog for adding a closure without a pointer, or for changing one.
import time
import widgets/dialog
import ../calendar { date_of }
import ../changes { Change }
import ../fixtures { Closure }
import ../league { PubId }
import ./planner

// A new closure has no index. The dialog goes if the season changes, since indexes may have too.
data Editing { index: Size?, revision: Int }

var editing: Editing? = none

pub fn open(index: Size?) { @editing = Editing { index, revision: planner.revision } }

fn close() { @editing = none }

fn finish(change: Change) {
  close()
  planner.attempt(change)
}

fn closure_at(index: Size?) -> Closure {
  if index is some(at) { return planner.season.closures[at] }
  night = planner.today.clamp(planner.league.first_night, planner.league.last_night)
  Closure { venue: 0, from: night, to: night }
}

pub view ClosureDialog() {
  if @editing is some(it) and it.revision == planner.revision {
    <dialog.Dialog aria-label="Closure" on.close={close()}>
      <ClosureForm index={it.index} start={closure_at(it.index)}/>
    </dialog.Dialog>
  }
}

view ClosureForm(index: Size?, start: Closure) {
  var venue: PubId? = start.venue
  var first: time.Date? = date_of(start.from)
  var last: time.Date? = date_of(start.to)
  var reason = start.reason
  var problem = ""

  fn submit() {
    from = @first?.day_number() else return
    to = @last?.day_number() else return
    if to < from {
      @problem = "The last night can't be before the first."
    } else if not (Closure { venue: @venue, from, to }).touches(planner.league) {
      @problem = "Those nights are all outside the season."
    } else {
      closure = Closure { venue: @venue, from, to, reason: @reason.trim() }
      finish(if index is some(at) { :replace_closure(at, closure) } else { :add_closure(closure) })
    }
  }

  <form on.submit={submit()}>
    <h2>
      if index is none { "Close a pub" } else { "Change this closure" }
    </h2>
    <label>
      "Pub"
      <select value={edit @venue}>
        for id, it in planner.league.pubs key id { <option value="{id}">{it.name}</option> }
        <option value="">"Every pub"</option>
      </select>
    </label>
    <div class="pair">
      <label>"First night closed" <input type="date" required value={edit @first}/></label>
      <label>"Last night closed" <input type="date" required value={edit @last}/></label>
    </div>
    <label>"Reason" <input placeholder="Refit, darts final, snow…" value={edit @reason}/></label>
    if not @problem.is_empty() { <p class="alert danger" role="alert">{@problem}</p> }
    <footer>
      if index is some(at) {
        <button type="button" class="ghost danger apart" on.click={finish(:remove_closure(at))}>
          "Remove"
        </button>
      }
      <button type="button" on.click={close()}>"Cancel"</button>
      <button class="primary">"Save"</button>
    </footer>
  </form>
}
