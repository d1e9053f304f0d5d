// The dialog for changing the league, or for starting a new season in place of this one.
import router
import widgets/dialog
import ../drafts { Draft, Mistake }
import ../sample
import ../season { Refusal }
import ../words
import ./league_fields { LeagueFields }
import ./planner
import ./selection

pub table Purpose | title: Str              | action_label: Str {
  amend           | "Teams, pubs and dates" | "Save"
  next_season     | "Next season"           | "Draw the rounds"
  new_league      | "A new league"          | "Draw the rounds"
}

var open_for: Purpose? = none

pub fn open(purpose: Purpose) { @open_for = purpose }

fn close() { @open_for = none }

fn first_draft(purpose: Purpose) -> Draft {
  match purpose {
    :amend => drafts.of(planner.league)
    :next_season => drafts.following(planner.season)
    :new_league => drafts.blank(sample.winter_to_plan(planner.today))
  }
}

// The form starts over if another tab changes the league that it's amending. Next season's knows
// the pubs by their places, to give them their closures, so it starts over if those change.
pub view LeagueDialog() {
  if @open_for is some(purpose) {
    amended = if purpose == :amend { some(planner.league) } else { none }
    pubs = if purpose == :next_season { some(planner.league.pubs) } else { none }
    <LeagueForm key={(amended, pubs)} purpose={purpose}/>
  }
}

view LeagueForm(purpose: Purpose) {
  var start = first_draft(purpose)
  var draft = @start
  var problem = ""
  live is_untouched = @draft == @start

  task guard_typing {
    run while not @is_untouched

    await router.ask_before_leaving("Discard what you've typed?")
  }

  action submit() {
    skip if running

    @problem = ""
    await save(@draft, purpose) catch e {
      @problem = match e {
        Mistake(mistake) => mistake.message
        Refusal(refusal) => "{words.refusal(planner.season, refusal)}."
      }
    }
  }

  action leave() {
    skip if running

    if @is_untouched
        or await dialog.confirm(
          "Discard what you've typed?",
          accept: "Discard",
          decline: "Go back",
        ) {
      close()
    }
  }

  <dialog.AlertDialog class="league" aria-label={purpose.title} on.close={leave()}>
    <form on.submit={submit()}>
      <h2>{purpose.title}</h2>
      <LeagueFields
        draft={edit @draft}
        is_locked={purpose == :amend and planner.season.is_under_way()}
      />
      <footer>
        if not @problem.is_empty() { <p class="alert danger" role="alert">{@problem}</p> }
        <button type="button" on.click={close()}>"Cancel"</button>
        <button class="primary">{purpose.action_label}</button>
      </footer>
    </form>
  </dialog.AlertDialog>
}

fn save(draft: Draft, purpose: Purpose) {
  if purpose == :amend {
    seen = copy planner.season
    change = draft.change(seen)
    if change is :redraw(_, _) and not await may_redraw() { return }
    planner.apply(seen, change)
  } else {
    next = if purpose == :next_season {
      draft.season_after(planner.season)
    } else {
      draft.new_season()
    }

    if not await planner.replace_season(next) { return }
    selection.reset()
  }

  close()
}

fn may_redraw() -> Bool {
  await dialog.confirm(
    "Draw the rounds again?",
    detail: "This change needs a new draw. Closures are kept, but moved rounds, replays, swaps of home and away, and teams' moves to other pubs aren't.",
    accept: "Draw again",
    decline: "Go back",
  )
}
