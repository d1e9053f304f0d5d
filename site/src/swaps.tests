import ./changes { apply }
import ./fixtures { Fixture }
import ./helpers {
  aces, after, after_round_one, at_new_pub, at_pub, crown, dyers, february, fleece, id_of, in_tray,
  march, shut, small_league, small_season, the, told, whereabouts,
}
import ./histories { History, pub_of }
import ./season { Refusal, Season }
import ./words

fn swap(season: Season, pair: Str) -> Season { apply(season, :swap_homes(id_of(season, pair))) }

test "a swap gets a match out of a closed pub, with no new night" {
  closed = after_round_one([:add_closure(shut(crown, march(8), march(10)))])
  season = swap(closed, "CD")
  expect whereabouts(season, "DC") == "booked 9 Mar Drovers"
  expect whereabouts(season, "CD") == "booked 23 Mar Crown"
  expect told(closed, :swap_homes(the("CD")))
    == "Dyers v Cobblers on Tue 9 Mar, and Cobblers v Dyers on Tue 23 Mar · 1 match back on the board"
}

test "a swapped match takes nobody's table, and goes back when another swap frees one" {
  one = swap(after_round_one([]), "AC")
  expect whereabouts(one, "CA") == "booked 2 Mar Crown"
  expect whereabouts(one, "BD") == "booked 16 Mar Fleece"
  expect whereabouts(one, "AC") == "displaced 16 Mar Fleece"
  expect told(after_round_one([]), :swap_homes(the("AC")))
    == "Cobblers v Aces on Tue 2 Mar, and Aces v Cobblers in the tray from Tue 16 Mar · 1 match to the tray"

  two = swap(one, "BD")
  expect ["BD", "DB", "AC"].map(pair => whereabouts(two, pair))
    == ["booked 2 Mar Fleece", "booked 16 Mar Drovers", "booked 16 Mar Fleece"]
}

test "a booked match stays booked at a free pub, though a replay is waiting for its night" {
  crowded = after_round_one([
    :postpone(the("BD")),
    :book([(the("BD"), march(11))]),
    :add_closure(shut(fleece, march(11), march(11))),
    :add_move(aces, at_pub(crown, march(11), to: march(11))),
    :move_round(4, march(11)),
    :remove_closure(0),
  ])
  expect in_tray(crowded) == ["BD"]
  expect whereabouts(swap(crowded, "AB"), "BA") == "booked 11 Mar Fleece"
  expect in_tray(swap(crowded, "AB")) == ["BD"]
}

test "a postponed match waits, and a rearranged one stays behind when its round moves" {
  before =
    after_round_one([:postpone(the("CD")), :postpone(the("DC")), :book([(the("DC"), march(25))])])
  expect told(before, :swap_homes(the("CD")))
    == "Dyers v Cobblers in the tray from Tue 9 Mar, and Cobblers v Dyers on Thu 25 Mar"
  season = apply(swap(before, "CD"), :move_round(4, march(31) + 6))
  expect ["DC", "CD", "AB"].map(pair => whereabouts(season, pair))
    == ["postponed 9 Mar Drovers", "booked 25 Mar Crown", "booked 6 Apr Fleece"]
}

test "a swapped match goes to the pub that its new hosts have that night" {
  moved = after_round_one([:add_move(dyers, at_new_pub("Woolpack", march(8), to: march(10)))])
  expect told(moved, :swap_homes(the("CD")))
    == "Dyers v Cobblers at Woolpack on Tue 9 Mar, and Cobblers v Dyers on Tue 23 Mar"
  season = apply(swap(moved, "CD"), :move_round(2, march(11)))
  expect whereabouts(season, "DC") == "booked 11 Mar Drovers"
}

test "a swap is refused once either of the teams' matches has been played" {
  season = after_round_one([])
  expect swap(season, "AD") fails Refusal.wrong_state
  expect swap(season, "DA") fails Refusal(why)
    and words.refusal(season, why)
      == "Aces v Dyers has been played, so these teams can't swap home and away"
  expect swap(apply(season, :mark_unplayed(the("AD"))), "DA") succeeds
}

test "a swap counts a match that it puts on a past night, but not one that was there already" {
  passed = " · 1 match back on the board · 1 match is on a night that has passed"
  expect told(
    after([:add_closure(shut(fleece, february(23), february(23)))]),
    :swap_homes(the("AD")),
  ).ends_with(passed)
  expect told(small_season(), :swap_homes(the("AD")))
    == "Dyers v Aces on Tue 23 Feb, and Aces v Dyers in the tray from Tue 30 Mar · 1 match to the tray"
}

test "a table goes back to the home team that's earlier in the list, as the matches now stand" {
  // This has the Aces and the Bobbins both waiting for the Fleece on 16 March.
  var season = swap(after([:add_closure(shut(fleece, march(16), march(16)))]), "CA")
  expect in_tray(season).sorted() == ["AC", "BD"]
  season = apply(season, :remove_closure(0))
  expect whereabouts(season, "AC") == "booked 16 Mar Fleece" and in_tray(season) == ["BD"]
}

expect after([:swap_homes(the("CD")), :redraw(small_league(), [])]) == small_season()

// This follows README.md's rules for a swap, and shares nothing with the code that moves matches.
fn swapped_by_hand(season: Season, teams: [Size]) -> List<Fixture> {
  var fixtures = season.fixtures
  for id, was in season.fixtures {
    if not (teams.has(was.home) and teams.has(was.away)) { continue }
    venue = pub_of(season, was.away, was.night)
    fixtures[id] = Fixture { ..was, home: was.away, away: was.home, venue }
    if was.state == :booked and venue != was.venue {
      if not has_table(season, season.fixtures, fixtures[id]) { fixtures[id].state = :displaced }
    }
  }

  waiting = season.matches_where(_ => true).filter(id => fixtures[id].state == :displaced)
  for is_replay in [true, false] {
    for id in waiting.sorted_by(id => fixtures[id].home * 100 + fixtures[id].away) {
      it = fixtures[id]
      is_busy = fixtures.any(
        other => other.is_on(it.night) and (other.has_team(it.home) or other.has_team(it.away))
      )
      if it.is_rearranged == is_replay and not is_busy and has_table(season, fixtures, it) {
        fixtures[id].state = :booked
      }
    }
  }

  fixtures
}

fn has_table(season: Season, fixtures: [Fixture], it: Fixture) -> Bool {
  taken = fixtures.count(other => other.venue == it.venue and other.is_on(it.night))
  taken < season.league.pubs[it.venue].room
    and not season.closures.any(closure => closure.shuts(it.venue, it.night))
}

test "in any league, each swap is as it would be by hand" (history: History) {
  season = history.last_season()
  for id, it in season.fixtures {
    is_settled = season.fixtures.any(
      other => other.state == :played and other.has_team(it.home) and other.has_team(it.away)
    )
    if is_settled {
      expect apply(season, :swap_homes(id)) fails Refusal(_)
    } else {
      expect apply(season, :swap_homes(id)).fixtures == swapped_by_hand(season, [it.home, it.away])
    }
  }
}
