import ./helpers { after, crown, february, march, shut, small_season }

fn dropped(from: Int, to: Int) -> Change {
  Gesture { grip: :round(1), from: march(from), to: march(to) }.change(small_season())
}

expect dropped(2, 5) == :move_round(1, march(4))
expect dropped(2, 10) == :move_round(1, march(9))

// The mat was held by its edge.
expect dropped(4, 11) == :move_round(1, march(9))

expect next_free_night(after([:move_round(1, march(4))]), 1, true) == march(11)
expect next_free_night(small_season(), 1, false) == february(25)
expect next_free_night(small_season(), 0, false) is none

test "one end of a closure stops at the other" {
  season = after([:add_closure(shut(crown, march(5), march(8)))])
  start = Gesture { grip: :closure(0, :start), from: march(5), to: march(20) }
  expect start.change(season) == :replace_closure(0, shut(crown, march(8), march(8)))
  end = Gesture { grip: :closure(0, :end), from: march(8), to: march(1) }
  expect end.change(season) == :replace_closure(0, shut(crown, march(5), march(5)))
}

test "a closure that never ends can still be slid" {
  for_good = night_of(9999, 12, 31)
  season = after([:add_closure(shut(crown, march(5), for_good))])
  slid = Gesture { grip: :closure(0, :body), from: march(9), to: march(12) }
  expect slid.change(season) == :replace_closure(0, shut(crown, march(8), for_good))
}

test "a drop that just misses Tuesday lands on it, though Monday can still be reached" {
  var league = small_season().league
  league.spare_days = [:monday]
  expect Gesture { grip: :round(1), from: march(2), to: march(8) }.landing(league, march(2))
    == march(9)
  expect Gesture { grip: :round(1), from: march(2), to: march(7) }.landing(league, march(2))
    == march(8)
}
