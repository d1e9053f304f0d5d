// The season that's being planned, which is kept in the browser.
import json { Json }
import locale
import storage
import time
import ../calendar { Night }
import ../sample
import ../season { Season }

pub data Saved { season: Season, is_sample: Bool = false }
pub Saved is Json

pub var today = local_today()

live saved = storage.slot("season", first_visit(@today), area: :unsent)

pub live season = @saved.value.season
pub live league = @season.league

fn local_today() -> Night {
  now = Clock.now()
  (locale.local_date(now) else time.date(now)).day_number()
}

fn first_visit(night: Night) -> Saved {
  example = sample.sample_season(night) catch _ { panic("the sample's rounds don't fit") }
  Saved { season: example, is_sample: true }
}

// The page may be left open overnight.
task follow_the_date {
  loop {
    await sleep(1m)
    @today = local_today()
  }
}
