// The dialog for adding a closure without a pointer, or for changing one.
import router
import time
import widgets/dialog
import ../calendar { date_of }
import ../changes { Change }
import ../fixtures { Closure }
import ../league { Pub, PubId }
import ../words
import ./planner

// A new closure has no index.
data Editing { index: Size?, start: Closure, pubs: List<Pub> }

var editing: Editing? = none

// The form knows its closure and the pubs by their places, so it goes if another tab changes those.
live is_stale = @editing is some(it)
  and (it.pubs != planner.league.pubs
    or (it.index is some(at) and planner.season.closures.get(at) != it.start))

task close_when_stale {
  run while @is_stale

  close()
}

pub fn open(index: Size?) {
  @editing = Editing { index, start: closure_at(index), pubs: planner.league.pubs }
}

fn close() { @editing = none }

fn closure_at(index: Size?) -> Closure {
  if index is some(at) { return planner.season.closures[at] }
  night = planner.today.clamp(planner.league.first_night, planner.league.last_night)
  Closure { venue: 0, from: night, to: night }
}

pub view ClosureDialog() {
  if @editing is some(it) and not @is_stale {
    <dialog.Dialog aria-label="Closure" on.close={close()}>
      <ClosureForm index={it.index} start={it.start}/>
    </dialog.Dialog>
  }
}

view ClosureForm(index: Size?, start: Closure) {
  var venue: PubId? = start.venue
  var first: time.Date? = date_of(start.from)
  var last: time.Date? = date_of(start.to)
  var reason = start.reason
  var problem = ""
  live is_untouched = @venue == start.venue
    and @first == date_of(start.from)
    and @last == date_of(start.to)
    and @reason == start.reason

  task guard_typing {
    run while not @is_untouched

    await router.ask_before_leaving("Discard what you've typed?")
  }

  fn finish(change: Change) {
    planner.apply(copy planner.season, change) catch refusal {
      @problem = "{words.refusal(planner.season, refusal)}."
      return
    }

    close()
  }

  fn submit() {
    from = @first?.day_number() else return
    to = @last?.day_number() else return
    if to < from {
      @problem = "The last night can't be before the first."
    } else if not (Closure { venue: @venue, from, to }).touches(planner.league) {
      @problem = "Those nights are all outside the season."
    } else {
      closure = Closure { venue: @venue, from, to, reason: @reason.trim() }
      finish(if index is some(at) { :replace_closure(at, closure) } else { :add_closure(closure) })
    }
  }

  <form on.submit={submit()}>
    <h2>
      if index is none { "Close a pub" } else { "Change this closure" }
    </h2>
    <label>
      "Pub"
      <select value={edit @venue}>
        for id, it in planner.league.pubs key id { <option value="{id}">{it.name}</option> }
        <option value="">"Every pub"</option>
      </select>
    </label>
    <div class="pair">
      <label>"First night closed" <input type="date" required value={edit @first}/></label>
      <label>"Last night closed" <input type="date" required value={edit @last}/></label>
    </div>
    <label>"Reason" <input placeholder="Refit, darts final, snow…" value={edit @reason}/></label>
    if not @problem.is_empty() { <p class="alert danger" role="alert">{@problem}</p> }
    <footer>
      if index is some(at) {
        <button type="button" class="ghost danger apart" on.click={finish(:remove_closure(at))}>
          "Remove"
        </button>
      }
      <button type="button" on.click={close()}>"Cancel"</button>
      <button class="primary">"Save"</button>
    </footer>
  </form>
}
