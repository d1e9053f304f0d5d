import ./changes { apply }
import ./helpers { after, crown, february, march, shut, small_league, small_season }
import ./histories { History, Pick }
import ./season { Refusal }

// Round 2 is on 2 March. This drags it with a pointer that goes from one day of March to another.
fn dropped(from: Int, to: Int) -> Change {
  league = small_league()
  spots = [from, to].map(day => scale.middle(league, march(day)) / 100.0)
  Grip.round(1).gesture(league, spots[0], spots[1]).change(small_season())
}

expect dropped(2, 5) == :move_round(1, march(4))
expect dropped(2, 10) == :move_round(1, march(9))

// Only how far the pointer goes counts, and not where it starts.
expect dropped(4, 11) == :move_round(1, march(9))

expect next_free_night(after([:move_round(1, march(4))]), 1, true) == march(11)
expect next_free_night(small_season(), 1, false) == february(25)
expect next_free_night(small_season(), 0, false) is none

test "one end of a closure stops at the other" {
  season = after([:add_closure(shut(crown, march(5), march(8)))])
  start = Gesture.closure(0, :start, Sweep { from: march(5), to: march(20) })
  expect start.change(season) == :replace_closure(0, shut(crown, march(8), march(8)))
  end = Gesture.closure(0, :end, Sweep { from: march(8), to: march(1) })
  expect end.change(season) == :replace_closure(0, shut(crown, march(5), march(5)))
}

test "a closure that never ends can still be slid" {
  for_good = night_of(9999, 12, 31)
  season = after([:add_closure(shut(crown, march(5), for_good))])
  slid = Gesture.closure(0, :body, Sweep { from: march(9), to: march(12) })
  expect slid.change(season) == :replace_closure(0, shut(crown, march(8), for_good))
}

test "a drop that just misses Tuesday lands on it, though Monday can still be reached" {
  var league = small_season().league
  league.spare_days = [:monday]
  season = after([:amend(league), :move_round(2, march(12))])
  expect landing(season, march(2), 6) == march(9)
  expect landing(season, march(2), 5) == march(8)
}

test "a round that's dropped squarely on another swaps with it, unless either is over" (
  history: History,
  which: Pick,
  day: Pick,
) {
  // A history only moves rounds to Tuesdays and Thursdays, so this one goes to any day, if it can.
  last = history.last_season()
  other = which % last.round_nights.size
  season = apply(last, :move_round(other, last.league.first_night + day)) catch _ { last }
  nights = season.round_nights
  for round, from in nights {
    if round == other { continue }
    change = Gesture.round(round, nights[other] - from).change(season)
    if season.is_over(round) or season.is_over(other) {
      expect apply(season, change) fails Refusal.round_played(_)
    } else {
      var swapped = copy nights
      swapped.swap(round, other)
      expect apply(season, change).round_nights == swapped
    }
  }
}

test "of two rounds that are close to the aim, the nearer is taken, and then the earlier" {
  (third, fourth, taken) = each((9, 11, 9), (11, 9, 9), (9, 10, 10), (10, 11, 10))
  season =
    after([:move_round(3, march(18)), :move_round(2, march(third)), :move_round(3, march(fourth))])
  expect Gesture.round(4, march(10) - march(23)).change(season) == :move_round(4, march(taken))
}

test "a round that's brought back stays, and one that's moved a night isn't caught by its own" {
  season = after([:move_round(2, march(3)), :move_round(3, march(17))])
  expect Gesture.round(1, 0).change(season) == :move_round(1, march(2))
  expect Gesture.round(3, 1).change(season) == :move_round(3, march(18))
}
