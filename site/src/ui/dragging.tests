import test_tabs { BrowserTab, css, open_tab }
import ../calendar { Weekday }
import ../helpers { fleece, march, shut, small_league, the }
import ../league { League }
import ../visits { middle_of, open_after, round_dates }

with test_tabs

const as_drawn = "23 Feb, 2 Mar, 9 Mar, 16 Mar, 23 Mar, 30 Mar"
const mats = ".mats .nights"
const fleece_lane = ".lane[aria-label=Fleece] .nights"

fn across(tab: BrowserTab, day: Int) -> F64 {
  tab.bounding_box(css("#nights")).width * (F64(day) + 8.5) / 49.0
}

// Points at a day of March.
fn point(tab: BrowserTab, lane: Str, day: Int) { tab.point_at(css(lane), across(tab, day), 25.0) }

fn hold(tab: BrowserTab, lane: Str, from: Int, to: Int) {
  point(tab, lane, from)
  tab.pointer_down()
  point(tab, lane, to)
}

fn sweep(tab: BrowserTab, lane: Str, from: Int, to: Int) {
  hold(tab, lane, from, to)
  tab.pointer_up()
}

test "a drag shows what it would do, and is saved as one step when it's let go" {
  tab = open_after([:add_closure(shut(fleece, march(10), march(12)))])
  hold(tab, mats, 2, 4)
  point(tab, mats, 11)
  expect tab.texts(css(".caption")) == ["Round 2 on Thu 11 Mar · 1 match to the tray"]
  expect tab.count(css(".track .lost")) == 2 and tab.is_disabled("Undo")

  tab.pointer_up()
  tab.click("Undo")
  expect round_dates(tab) == as_drawn and tab.is_disabled("Undo")
  tab.click("Redo")
  tab.reload()
  expect round_dates(tab) == "23 Feb, 11 Mar, 9 Mar, 16 Mar, 23 Mar, 30 Mar"
}

test "rounds swap, but not with one that has been played" {
  tab = open_after([:mark_played([the("AD"), the("CB")])])
  sweep(tab, mats, 2, -5)
  expect round_dates(tab) == as_drawn
  expect tab.is_visible("Round 1 has been played, and stays where it is")
  sweep(tab, mats, 2, 16)
  expect round_dates(tab) == "23 Feb, 16 Mar, 9 Mar, 2 Mar, 23 Mar, 30 Mar"
}

test "a round that's dragged into the past says so, both before and after it's let go" {
  tab = open_after([])
  message = "Round 2 on Tue 23 Feb, swapped with round 1 · 2 matches are on a night that has passed"
  hold(tab, mats, 2, -5)
  expect tab.texts(css(".caption")) == [message]
  tab.pointer_up()
  expect tab.has_text(css(".toasts"), message)
  expect round_dates(tab) == "2 Mar, 23 Feb, 9 Mar, 16 Mar, 23 Mar, 30 Mar"
}

test "Escape drops a drag, and so does bringing it back" {
  tab = open_after([])
  hold(tab, mats, 2, 11)
  if each(true, false) { tab.press("escape") } else { point(tab, mats, 2) }
  tab.pointer_up()
  expect round_dates(tab) == as_drawn and tab.is_disabled("Undo")
}

test "a touch that's taken away changes nothing" {
  tab = open_after([])
  tab.finger_down(css(mats), across(tab, 2), 25.0)
  tab.finger_move(css(mats), across(tab, 11), 25.0)
  expect tab.is_visible(css(".caption"))
  tab.cancel_touch()
  expect round_dates(tab) == as_drawn and not tab.is_visible(css(".caption"))
}

test "a closure is drawn in either direction, slid along, and stretched" {
  tab = open_after([])
  sweep(tab, fleece_lane, 12, 5)
  expect tab.name_of(css(".span")) == "Fleece closed 5 Mar – 12 Mar"
  sweep(tab, fleece_lane, 7, 12)
  expect tab.name_of(css(".span")) == "Fleece closed 10 Mar – 17 Mar"
  expect tab.count(css("dialog")) == 0

  tab.hover(css(".edge-end"))
  tab.pointer_down()
  point(tab, fleece_lane, 24)
  tab.pointer_up()
  expect tab.name_of(css(".span")) == "Fleece closed 10 Mar – 24 Mar"
  expect tab.count(css(".track .lost.home")) == 2
}

test "a click on a lane closes nothing" {
  tab = open_after([])
  sweep(tab, fleece_lane, 5, 5)
  expect tab.is_disabled("Undo")
}

test "a closure that's undone while it's held stays gone" {
  tab = open_after([])
  sweep(tab, fleece_lane, 5, 12)
  hold(tab, fleece_lane, 7, 12)
  tab.press("ctrl+z")
  point(tab, fleece_lane, 14)
  tab.pointer_up()
  expect tab.count(css(".span")) == 0 and tab.is_enabled("Redo")
}

test "the arrow keys hop a round over the others" {
  tab = open_after([])
  tab.press_in("Round 2, Tue 2 Mar", "right")
  tab.press("right")
  expect round_dates(tab) == "23 Feb, 11 Mar, 9 Mar, 16 Mar, 23 Mar, 30 Mar"
  tab.press("left")
  expect tab.is_focused("Round 2, Thu 4 Mar")
}

test "Undo can't erase another tab's work" {
  tab = open_after([])
  tab.press_in("Round 2, Tue 2 Mar", "right")
  open_tab("/").press_in("Round 3, Tue 9 Mar", "right")
  expect round_dates(tab) == "23 Feb, 4 Mar, 11 Mar, 16 Mar, 23 Mar, 30 Mar"
  expect tab.is_disabled("Undo")
}

test "a closure can be slid by a peg that stands on it" {
  tab = open_after([:add_closure(shut(fleece, march(5), march(12)))])
  tab.hover(css(".track .lost.home"))
  tab.pointer_down()
  point(tab, fleece_lane, 16)
  tab.pointer_up()
  expect tab.name_of(css(".span")) == "Fleece closed 12 Mar – 19 Mar"
}

test "a round swaps with one that it's dropped on or next to, whatever day that is on" {
  (day, aim, date) =
    each((10, 10, "Wed 10"), (8, 8, "Mon 8"), (12, 12, "Fri 12"), (10, 11, "Wed 10"))
  tab = open_after([:move_round(2, march(day))])
  sweep(tab, mats, 23, aim)
  expect round_dates(tab) == "23 Feb, 2 Mar, 23 Mar, 16 Mar, {day} Mar, 30 Mar"
  expect tab.is_visible("Round 5 on {date} Mar, swapped with round 3")
}

test "a round that's aimed two nights from another lands there" {
  tab = open_after([])
  sweep(tab, mats, 23, 11)
  expect round_dates(tab) == "23 Feb, 2 Mar, 9 Mar, 16 Mar, 11 Mar, 30 Mar"
  expect tab.is_visible("Round 5 on Thu 11 Mar")
}

// Drags from a day of March to one end of the board, which is a few nights outside the season.
fn sweep_to_end(tab: BrowserTab, lane: Str, from: Int, is_right: Bool) {
  tab.resize(1280, 900)
  point(tab, lane, from)
  tab.pointer_down()
  tab.point_at(
    css(lane),
    if is_right { tab.bounding_box(css(lane)).width - 1.0 } else { 1.0 },
    25.0,
  )
  tab.pointer_up()
}

test "a round that's dragged to the board's end lands on the last night, or swaps with the first" {
  tab = open_after([])
  if each(true, false) {
    sweep_to_end(tab, mats, 30, true)
    expect tab.is_visible("Round 6 on Thu 8 Apr")
  } else {
    sweep_to_end(tab, mats, 2, false)
    expect round_dates(tab) == "2 Mar, 23 Feb, 9 Mar, 16 Mar, 23 Mar, 30 Mar"
  }
}

test "a closure that's drawn to the board's end stops at the last night" {
  tab = open_after([])
  sweep_to_end(tab, ".lane[aria-label=Crown] .nights", 29, true)
  expect tab.name_of(css(".span")) == "Crown closed 29 Mar – 8 Apr"
}

test "a round that's over catches a drop that's one night off, but not two" {
  tab = open_after([:mark_played([the("AD"), the("CB")])])
  tab.resize(1280, 900)
  sweep(tab, mats, 2, -4)
  expect round_dates(tab) == as_drawn
  expect tab.is_visible("Round 1 has been played, and stays where it is")
  sweep(tab, mats, 2, -3)
  expect round_dates(tab) == "23 Feb, 25 Feb, 9 Mar, 16 Mar, 23 Mar, 30 Mar"
  expect tab.is_visible("Round 2 on Thu 25 Feb · 2 matches are on a night that has passed")
}

type Hold = left | middle | right

// Presses a round's mat, and returns how far that is to the right of its middle.
fn pick_up(tab: BrowserTab, round: Int, spot: Hold) -> F64 {
  mat = css(".mat:nth-child({round})")
  width = tab.bounding_box(mat).width
  x = match spot {
    :left => 3.0
    :middle => width / 2.0
    :right => width - 3.0
  }

  tab.point_at(mat, x, 15.0)
  tab.pointer_down()
  x - width / 2.0
}

test "the sample's round 1 swaps with round 4, wherever its mat is held" {
  tab = open_tab("/")
  tab.resize(1280, 900)
  fourth = middle_of(tab, css(".mat:nth-child(4)")) - tab.bounding_box(css(mats)).x
  offset = pick_up(tab, 1, Hold.all[each(0..3)])
  tab.point_at(css(mats), fourth + offset, 25.0)
  tab.pointer_up()
  expect tab.has_text(css(".toasts"), "Round 1 on Tue 9 Nov, swapped with round 4")
}

test "a round is aimed at the night under its mat's middle, wherever it is and however it's held" {
  set_time_limit(120s)
  every_day = League { ..small_league(), spare_days: Weekday.all }
  tab = open_after([:amend(every_day), :move_round(5, every_day.last_night)])
  night_width = across(tab, 1) - across(tab, 0)

  // These are on the season's first night, in its middle, and on its last.
  round = each(1, 3, 6)
  for spot in Hold.all {
    offset = pick_up(tab, round, spot)
    for (day, date) in [(4, "Thu 4"), (19, "Fri 19"), (28, "Sun 28")] {
      for part in [-0.4, 0.0, 0.4] {
        tab.point_at(css(mats), across(tab, day) + part * night_width + offset, 25.0)
        expect tab.texts(css(".caption")) == ["Round {round} on {date} Mar"]
      }
    }

    tab.press("escape")
    tab.pointer_up()
  }
}
