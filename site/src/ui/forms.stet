// What the dialogs' forms share.
import router
import widgets/dialog
import ../changes { Change }
import ../words
import ./planner

pub const discard_question = "Discard what you've typed?"

// A form that's open, and the fields that it began with. `index` is the place in the season's list
// of what's being changed, and is none for something new.
pub data Editing<Fields> { index: Size?, start: Fields }

// What a form's fields ask for. The browser points out a required field that's blank.
pub type Request = blank | mistaken(Text) | ready(Change)

// A dialog that makes one change to the season, and stays open to say why if that's refused.
// `basis` is whatever the form knows by its place in a list. If another tab changes that, the form
// could save to the wrong place, so it closes. `removal` is what Remove does, if there is one.
pub view ChangeDialog<Basis: Copy + Equal + Owned>(
  label: Str,
  title: Str,
  basis: Basis,
  has_typing: Bool,
  request: Request,
  removal: Change?,
  on.close,
  children: view(),
) {
  var first_basis = basis
  var problem = ""
  live is_stale = basis != @first_basis

  task close_when_stale {
    run while @is_stale

    on.close()
  }

  fn finish(change: Change) {
    planner.apply(copy planner.season, change) catch refusal {
      @problem = "{words.refusal(planner.season, refusal)}."
      return
    }

    on.close()
  }

  fn submit() {
    match request {
      :blank => {}
      :mistaken(message) => @problem = message
      :ready(change) => finish(change)
    }
  }

  if @is_stale { return }

  <TypingGuard has_typing={has_typing}/>
  <dialog.Dialog aria-label={label} on.close={on.close()}>
    <form on.submit={submit()}>
      <h2>{title}</h2>
      children()
      <Problem message={@problem}/>
      <footer>
        if removal is some(change) {
          <button type="button" class="ghost danger apart" on.click={finish(change)}>
            "Remove"
          </button>
        }
        <button type="button" on.click={on.close()}>"Cancel"</button>
        <button class="primary">"Save"</button>
      </footer>
    </form>
  </dialog.Dialog>
}

// Draws nothing, but has the browser ask before a reload would throw away what's been typed.
pub view TypingGuard(has_typing: Bool) {
  task guard_typing {
    run while has_typing

    await router.ask_before_leaving(discard_question)
  }
}

pub view Problem(message: Str) {
  if not message.is_empty() { <p class="alert danger" role="alert">{message}</p> }
}
