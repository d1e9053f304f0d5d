// Nights, and how they're written. The league is English, so dates read the same on any device.
import json { Json }
import time

// A night is its date's number of days since 1970, so a week later is `night + 7`.
pub type Night = time.DayNumber

pub table Weekday | short: Str | title: Str {
  monday          | "Mon"      | "Monday"
  tuesday         | "Tue"      | "Tuesday"
  wednesday       | "Wed"      | "Wednesday"
  thursday        | "Thu"      | "Thursday"
  friday          | "Fri"      | "Friday"
  saturday        | "Sat"      | "Saturday"
  sunday          | "Sun"      | "Sunday"
}

pub Weekday is Json

// This is for dates that are written in the source, and panics if there's no such date.
pub fn night_of(year: Int, month: Int, day: Int) -> Night {
  (time.Date.of(year, month, day) else panic("there's no such date")).day_number()
}

pub fn date_of(night: Night) -> time.Date { time.Date.from_day_number(night) }

// Night 0 was a Thursday.
pub fn weekday_of(night: Int) -> Weekday { Weekday.all[(night.floor_mod(7) + 3) % 7] }

pub fn on_or_after(night: Night, weekday: Weekday) -> Night {
  night + (Int(weekday) - Int(weekday_of(night))).floor_mod(7)
}

pub fn month_name(night: Night) -> Text { time.month_names[date_of(night).month - 1] }

// As in "5 Jan".
pub fn day_and_month(night: Night) -> Text {
  "{date_of(night).day} {month_name(night).first_bytes(3)}"
}

// As in "Tue 5 Jan".
pub fn short_date(night: Night) -> Text { "{weekday_of(night).short} {day_and_month(night)}" }

// As in "Tuesday 5 January".
pub fn long_date(night: Night) -> Text {
  "{weekday_of(night).title} {date_of(night).day} {month_name(night)}"
}

// As in "21 Dec – 3 Jan". The years are given once the span is long enough to need them.
pub fn date_span(from: Night, to: Night) -> Text {
  if from == to { return short_date(from) }
  if to - from < 365 { return "{day_and_month(from)} – {day_and_month(to)}" }
  "{day_and_month(from)} {date_of(from).year} – {day_and_month(to)} {date_of(to).year}"
}
