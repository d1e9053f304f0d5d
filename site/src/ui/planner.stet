// The season that's being planned, which is kept in the browser.
import json { Json }
import locale
import storage
import time
import extra/undo
import widgets/dialog
import widgets/toasts
import ../calendar { Night }
import ../changes { Change }
import ../sample
import ../season { Refusal, Season }
import ../words

pub data Saved { season: Season, is_sample: Bool = false }
pub Saved is Json { is_saved = true }

pub var today = local_today()
var history = undo.History<Saved>.new(max_steps: 200)

// This goes up at each change, so a drag can tell that what it was about has gone.
pub var revision = 0

live saved =
  storage.slot("season", first_visit(@today), area: :unsent, on.outside_change: forget_history())

pub live season = @saved.value.season
pub live league = @season.league
pub live is_sample = @saved.value.is_sample
pub live is_unreadable = @saved.is_unreadable
pub live can_undo = @history.can_undo()
pub live can_redo = @history.can_redo()

// Makes a change that was worked out from `seen` and says what it did, or fails with a Refusal.
pub fn apply(seen: Season, change: Change) {
  after = changes.apply(seen, change)
  if after == seen { return }

  // A sample that has been renamed is someone's own league.
  is_renamed = after.league.name != seen.league.name
  save(seen, Saved { season: after, is_sample: @is_sample and not is_renamed })
  toasts.show(words.outcome(seen, change, after, @today), duration: 4s)
}

// Makes a change, or says why it can't be made.
pub fn attempt(change: Change) {
  apply(copy @season, change) catch refusal { warn(refusal) }
}

fn warn(refusal: Refusal) { toasts.show(words.refusal(@season, refusal), kind: :warning) }

// Asks first, unless nothing has been saved yet. Returns false if the season is kept.
pub fn replace_season(next: Season) -> Bool {
  seen = copy @season
  is_agreed = @saved.found is none
    or await dialog.confirm(
      "Replace {@league.name}, {@league.years()}?",
      detail: "This page holds one season. To keep this one, save a backup from the League menu first.",
      accept: "Replace it",
      decline: "Keep it",
      is_destructive: true,
    )
  if not is_agreed { return false }
  save(seen, Saved { season: next }) catch refusal {
    warn(refusal)
    return false
  }

  true
}

pub fn undo_change() {
  var value = copy @saved.value
  if @history.undo(edit value) {
    store(copy @season, value) catch refusal { warn(refusal) }
  }
}

pub fn redo_change() {
  var value = copy @saved.value
  if @history.redo(edit value) {
    store(copy @season, value) catch refusal { warn(refusal) }
  }
}

fn save(seen: Season, value: Saved) {
  previous = copy @saved.value
  store(seen, value)
  @history.record(previous)
}

// Replaces the saved season only if it's still the one that was seen. Another tab may have saved
// while this one was asking a question, or was frozen by the browser and didn't hear.
fn store(seen: Season, value: Saved) {
  @saved.change(newest => {
    if newest.season != seen { fail Refusal.out_of_date }
    newest = value
  }) catch refusal {
    @saved.read_again()
    fail refusal
  }

  @revision += 1
}

// Undo mustn't erase what was done in another tab.
fn forget_history() {
  @history.clear()
  @revision += 1
}

fn local_today() -> Night {
  now = Clock.now()
  (locale.local_date(now) else time.date(now)).day_number()
}

fn first_visit(night: Night) -> Saved {
  example = sample.sample_season(night) catch _ { panic("the sample's rounds don't fit") }
  Saved { season: example, is_sample: true }
}

// The page may be left open overnight.
task follow_the_date {
  loop {
    await sleep(1m)
    @today = local_today()
  }
}
