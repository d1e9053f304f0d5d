// The dialog for changing the league, or for starting a new season in place of this one.
import widgets/dialog
import ../drafts { Draft, Mistake }
import ../sample
import ../season { Refusal, Season }
import ../words
import ./forms { Problem, TypingGuard, discard_question }
import ./league_fields { LeagueFields }
import ./planner
import ./selection

pub table Purpose | title: Str              | action_label: Str {
  amend           | "Teams, pubs and dates" | "Save"
  next_season     | "Next season"           | "Draw the rounds"
  new_league      | "A new league"          | "Draw the rounds"
}

var open_for: Purpose? = none

pub fn open(purpose: Purpose) { @open_for = purpose }

fn close() { @open_for = none }

fn first_draft(purpose: Purpose) -> Draft {
  match purpose {
    :amend => drafts.of(planner.league)
    :next_season => drafts.following(planner.season)
    :new_league => drafts.blank(sample.winter_to_plan(planner.today))
  }
}

// A form starts over if another tab changes its key, which is what it relies on in this season.
// Next season's knows the pubs by their places, to give them their closures.
pub view LeagueDialog() {
  purpose = @open_for else return

  match purpose {
    :amend => <LeagueForm purpose={purpose} key={planner.league}/>
    :next_season => <LeagueForm purpose={purpose} key={planner.league.pubs}/>
    :new_league => <LeagueForm purpose={purpose}/>
  }
}

view LeagueForm(purpose: Purpose) {
  var start = first_draft(purpose)
  var draft = @start
  var problem = ""
  live has_typing = @draft != @start

  action submit() {
    skip if running

    @problem = ""
    await save(@draft, purpose) catch e {
      @problem = match e {
        Mistake(mistake) => mistake.message
        Refusal(refusal) => "{words.refusal(planner.season, refusal)}."
      }
    }
  }

  action leave() {
    skip if running

    if not @has_typing
        or await dialog.confirm(discard_question, accept: "Discard", decline: "Go back") {
      close()
    }
  }

  <TypingGuard has_typing={@has_typing}/>
  <dialog.AlertDialog class="league" aria-label={purpose.title} on.close={leave()}>
    <form on.submit={submit()}>
      <h2>{purpose.title}</h2>
      <LeagueFields
        draft={edit @draft}
        is_locked={purpose == :amend and planner.season.is_under_way()}
      />
      <footer>
        <Problem message={@problem}/>
        <button type="button" on.click={close()}>"Cancel"</button>
        <button class="primary">{purpose.action_label}</button>
      </footer>
    </form>
  </dialog.AlertDialog>
}

// The form stays open if she says no to a question.
fn save(draft: Draft, purpose: Purpose) {
  is_saved = match purpose {
    :amend => await amend(draft)
    :next_season => await begin(draft.season_after(planner.season))
    :new_league => await begin(draft.new_season())
  }

  if is_saved { close() }
}

fn amend(draft: Draft) -> Bool {
  seen = copy planner.season
  change = draft.change(seen)
  if change is :redraw(_, _) and not await may_redraw() { return false }
  planner.apply(seen, change)
  true
}

fn begin(next: Season) -> Bool {
  if not await planner.replace_season(next) { return false }
  selection.reset()
  true
}

fn may_redraw() -> Bool {
  await dialog.confirm(
    "Draw the rounds again?",
    detail: "This change needs a new draw. Closures are kept, but moved rounds, replays, swaps of home and away, and teams' moves to other pubs aren't.",
    accept: "Draw again",
    decline: "Go back",
  )
}
