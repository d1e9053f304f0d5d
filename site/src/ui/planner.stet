// The season that's being planned, which is kept in the browser.
import json { Json }
import locale
import storage
import time
import extra/undo
import widgets/dialog
import widgets/toasts
import ../calendar { Night }
import ../changes { Change }
import ../sample
import ../season { Season }
import ../words

pub data Saved { season: Season, is_sample: Bool = false }
pub Saved is Json { is_saved = true }

pub var today = local_today()
var history = undo.History<Saved>.new(max_steps: 200)

// This goes up at each change, so a drag or a form can tell that what it was about has gone.
pub var revision = 0

live saved =
  storage.slot("season", first_visit(@today), area: :unsent, on.outside_change: forget_history())

pub live season = @saved.value.season
pub live league = @season.league
pub live is_sample = @saved.value.is_sample
pub live is_unreadable = @saved.is_unreadable
pub live can_undo = @history.can_undo()
pub live can_redo = @history.can_redo()

// Makes a change and says what it did, or fails with a Refusal.
pub fn apply(change: Change) {
  after = changes.apply(@season, change)
  if after == @season { return }
  toasts.show(words.outcome(@season, change, after), duration: 4s)

  // A sample that has been renamed is someone's own league.
  save(Saved { season: after, is_sample: @is_sample and after.league.name == @league.name })
}

// Makes a change, or says why it can't be made.
pub fn attempt(change: Change) {
  apply(change) catch refusal { toasts.show(words.refusal(@season, refusal), kind: :warning) }
}

// Asks first, unless nothing has been saved yet. Returns false if the answer is no.
pub fn replace_season(next: Season) -> Bool {
  is_agreed = @saved.found is none
    or await dialog.confirm(
      "Replace {@league.name}, {@league.years()}?",
      detail: "This page holds one season. To keep this one, save a backup from the League menu first.",
      accept: "Replace it",
      decline: "Keep it",
      is_destructive: true,
    )
  if is_agreed { save(Saved { season: next }) }
  is_agreed
}

pub fn undo_change() {
  var value = copy @saved.value
  if @history.undo(edit value) { store(value) }
}

pub fn redo_change() {
  var value = copy @saved.value
  if @history.redo(edit value) { store(value) }
}

fn save(value: Saved) {
  @history.record(@saved.value)
  store(value)
}

fn store(value: Saved) {
  @saved.set(value)
  @revision += 1
}

// Undo mustn't erase what was done in another tab.
fn forget_history() {
  @history.clear()
  @revision += 1
}

fn local_today() -> Night {
  now = Clock.now()
  (locale.local_date(now) else time.date(now)).day_number()
}

fn first_visit(night: Night) -> Saved {
  example = sample.sample_season(night) catch _ { panic("the sample's rounds don't fit") }
  Saved { season: example, is_sample: true }
}

// The page may be left open overnight.
task follow_the_date {
  loop {
    await sleep(1m)
    @today = local_today()
  }
}
