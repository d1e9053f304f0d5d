import ./helpers {
  after, crown, february, fleece, fleece_room, in_tray, march, on_night, shut, small_league,
  small_season, the, two_played_at_once,
}
import ./histories { History, Step }
import ./season { Refusal }

test "a round takes its matches to its new night" {
  season = after([:move_round(1, march(4))])
  expect on_night(season, march(4)) == ["AC", "DB"]
  expect on_night(season, march(2)).is_empty()
}

test "a round that's dropped on another changes places with it" {
  season = after([:move_round(1, march(16))])
  expect on_night(season, march(2)) == ["BD", "CA"]
  expect on_night(season, march(16)) == ["AC", "DB"]
}

test "a played match stays behind when the rest of its round moves" {
  season = after([:mark_played([the("AD")]), :move_round(0, march(4))])
  expect on_night(season, february(23)) == ["AD"]
  expect on_night(season, march(4)) == ["CB"]
}

test "a round that's over can't be moved, or swapped with" {
  over = after([:mark_played([the("AD")]), :postpone(the("CB"))])
  expect apply(over, :move_round(0, march(4))) fails Refusal.round_played(0)
  expect apply(over, :move_round(3, february(23))) fails Refusal.round_played(0)
}

test "a round is over if only a replay is left, but not if a displaced match could move with it" {
  played = after([:mark_played([the("AD")])])
  shut_out = apply(played, :add_closure(shut(crown, february(23), february(23))))
  expect on_night(apply(shut_out, :move_round(0, march(4))), march(4)) == ["CB"]

  replayed = apply(shut_out, :book([(the("CB"), march(11))]))
  expect apply(replayed, :move_round(0, march(4))) fails Refusal.round_played(0)
}

expect after([:postpone(the("AD")), :postpone(the("CB")), :move_round(0, march(4))]) succeeds
expect after([:move_round(0, february(22))]) fails Refusal.outside_season

test "a delay bumps each round to the next open week, as far as the first spare one" {
  season = after([:move_round(3, march(18)), :delay_from(1)])
  expect season.round_nights == [february(23), march(9), march(16), march(18), march(23), march(30)]

  holiday = after([:add_closure(shut(none, march(9), march(9))), :delay_from(1)])
  expect holiday.round_nights[1] == march(16) and holiday.round_nights[5] == march(30) + 7
  expect apply(holiday, :delay_from(1)) fails Refusal.outside_season
}

test "a closure displaces its pub's matches, from its first night to its last" {
  expect in_tray(after([:add_closure(shut(fleece, march(2), march(16)))])) == ["AC", "BA", "BD"]
  expect in_tray(after([:add_closure(shut(fleece, march(3), march(15)))])) == ["BA"]
  expect in_tray(after([:add_closure(shut(none, march(9), march(9)))])) == ["BA", "CD"]
}

test "a displaced match goes back when its pub reopens, but a postponed one waits" {
  closed = after([:postpone(the("AC")), :add_closure(shut(fleece, march(2), march(16)))])
  expect in_tray(apply(closed, :replace_closure(0, shut(fleece, march(10), march(16)))))
    == ["AC", "BD"]
  expect in_tray(apply(closed, :remove_closure(0))) == ["AC"]
}

test "a displaced match rejoins its round when that's moved clear" {
  season = after([:add_closure(shut(crown, march(9), march(9))), :move_round(2, march(11))])
  expect on_night(season, march(11)) == ["BA", "CD"]
}

test "a closure leaves a played match alone, until its tick is taken back" {
  season = after([:mark_played([the("AD")]), :add_closure(shut(fleece, february(1), february(28)))])
  expect in_tray(season).is_empty()
  expect in_tray(apply(season, :mark_unplayed(the("AD")))) == ["AD"]
}

test "a replay keeps its night when its round moves, and when another round lands on it" {
  replayed = after([:postpone(the("AC")), :book([(the("AC"), march(11))])])
  expect on_night(apply(replayed, :move_round(1, march(4))), march(11)) == ["AC"]

  crowded = apply(replayed, :move_round(3, march(11)))
  expect on_night(crowded, march(11)) == ["AC"]
  expect in_tray(crowded) == ["BD", "CA"]
}

test "a replay stays behind when its own round visits its night" {
  replayed = after([:postpone(the("AC")), :book([(the("AC"), march(4))])])
  visited = apply(replayed, :move_round(1, march(4)))
  expect on_night(visited, march(4)) == ["AC", "DB"]
  expect on_night(apply(visited, :move_round(1, march(2))), march(4)) == ["AC"]
}

test "a match that's booked on its round's night goes with the round again" {
  season = after([
    :postpone(the("AC")),
    :book([(the("AC"), march(4))]),
    :postpone(the("AC")),
    :book([(the("AC"), march(2))]),
    :move_round(1, march(11)),
  ])
  expect on_night(season, march(11)) == ["AC", "DB"]
}

test "a match that's unticked after its round has left it keeps its night from then on" {
  season = after([
    :mark_played([the("AD")]),
    :move_round(0, march(4)),
    :mark_unplayed(the("AD")),
    :move_round(0, february(23)),
    :move_round(0, march(4)),
  ])
  expect on_night(season, february(23)) == ["AD"]
}

test "a replay keeps its night when its tick is taken back, though a round is waiting for it" {
  crowded =
    after([:postpone(the("DC")), :book([(the("DC"), february(25))]), :move_round(0, february(25))])
  unticked = apply(apply(crowded, :mark_played([the("DC")])), :mark_unplayed(the("DC")))
  expect on_night(unticked, february(25)) == ["DC"]
  expect unticked == crowded
}

test "a replay goes back ahead of a round that's waiting for its night" {
  crowded =
    after([:postpone(the("DC")), :book([(the("DC"), february(25))]), :move_round(0, february(25))])
  snowed = apply(crowded, :add_closure(shut(none, february(25), february(25))))
  expect on_night(apply(snowed, :remove_closure(0)), february(25)) == ["DC"]
}

test "a booking is refused with what's in its way" {
  (first, second) = (the("AC"), the("BD"))
  season =
    after([:postpone(first), :postpone(second), :add_closure(shut(fleece, march(4), march(4)))])
  expect apply(season, :book([(first, march(4))])) fails Refusal.blocked(_, _, :closed)
  expect apply(season, :book([(first, march(9))])) fails Refusal.blocked(_, _, :playing(0))
  expect apply(season, :book([(first, march(11)), (second, march(11))])) fails Refusal.blocked(
    _, _, :full,
  )
}

test "a played match can't be postponed or booked" {
  season = after([:mark_played([the("AD")])])
  expect apply(season, :postpone(the("AD"))) fails Refusal.wrong_state
  expect apply(season, :book([(the("AD"), march(4))])) fails Refusal.wrong_state
}

test "names and dates can be amended, unless that would strand a match" {
  var league = small_league()
  league.teams[0].name = "Anvils"
  league.last_night = march(30)
  expect after([:amend(league)]).fixtures == small_season().fixtures

  late = after([:postpone(the("AC")), :book([(the("AC"), march(31))])])
  expect apply(late, :amend(league)) fails Refusal.outside_season
  league.teams[0].venue = crown
  expect after([:amend(league)]) fails Refusal.needs_new_draw
}

fn ending_on(night: Night) -> Change { :amend(League { ..small_league(), last_night: night }) }

test "if only the tray stops the season ending sooner, the match that lost the latest is named" {
  (first, latest, second) = (the("AC"), the("BD"), the("DC"))
  one_booked = after([
    :postpone(first),
    :postpone(latest),
    :postpone(second),
    :book([(first, march(31) + 1), (second, march(31) + 6), (latest, march(31) + 8)]),
    :postpone(second),
    :postpone(latest),
  ])
  expect apply(one_booked, ending_on(march(31))) fails Refusal.outside_season

  all_waiting = apply(one_booked, :postpone(first))
  expect apply(all_waiting, ending_on(march(31))) fails Refusal.must_book_first(id) and id == latest
  expect apply(all_waiting, ending_on(march(31) + 8)) succeeds
}

test "a round is in the way of an earlier end, even if its matches are all in the tray" {
  season = after([:postpone(the("BC")), :postpone(the("DA"))])
  expect apply(season, ending_on(march(29))) fails Refusal.outside_season
}

test "a replay keeps the last table ahead of a round's match, which goes back when there's room" {
  roomy = after([
    fleece_room(2),
    :postpone(the("DB")),
    :postpone(the("BD")),
    :book([(the("BD"), march(2))]),
  ])
  cramped = apply(roomy, fleece_room(1))
  expect on_night(cramped, march(2)) == ["BD"] and in_tray(cramped) == ["AC", "DB"]
  expect apply(cramped, fleece_room(2)) == roomy
}

test "a played match keeps the last table, whoever is waiting to play there" {
  season = after([
    fleece_room(2),
    :postpone(the("AC")),
    :postpone(the("BD")),
    :book([(the("AC"), february(25)), (the("BD"), february(25))]),
    :mark_played([the("BD")]),
    fleece_room(1),
  ])
  expect on_night(season, february(25)) == ["BD"] and in_tray(season) == ["AC"]
}

test "an unticked match drops into the tray just if the pub's other matches fill it" {
  season = after(two_played_at_once() + [fleece_room(1), :mark_unplayed(the("BC"))])
  expect in_tray(season) == ["BC"] and season.fixtures[the("AD")].state == :played

  unticked = apply(season, :mark_unplayed(the("AD")))
  expect on_night(unticked, february(25)) == ["AD"] and in_tray(unticked) == ["BC"]
}

test "a second table at a pub brings back the matches that it had no room for" {
  var league = small_league()
  league.teams[2].venue = fleece
  crowded = Season(league, [])
  expect crowded.tray().size == 3
  league.pubs[fleece].room = 2
  expect apply(crowded, :amend(league)) == Season(league, [])
}

test "the rounds can be drawn again until a match is played" {
  expect after([:move_round(1, march(4)), :redraw(small_league(), [])]) == small_season()
  expect after([:mark_played([the("AD")]), :redraw(small_league(), [])]) fails Refusal.under_way
}

test "on any day of the week, no match is displaced without cause, and no rounds share a night" (
  steps: List<Step>,
) {
  var season = small_season()
  for step in steps {
    season = apply(season, step.change(season, reach: :spread)) catch _ { continue }
    expect Set.of(season.round_nights).size == 6
    for other, fixture in season.fixtures {
      expect fixture.state != :displaced or season.obstacle(other, fixture.night) is not none
    }
  }
}

// This shares nothing with the code that finds obstacles.
fn is_in_the_way(season: Season, id: MatchId) -> Bool {
  it = season.fixtures[id]
  teams = [it.home, it.away]
  others =
    season.fixtures.filter(other => other.night == it.night and other.state is :booked | :played)
  others.any(other => teams.has(other.home) or teams.has(other.away))
    or others.count(other => other.venue == it.venue) >= season.league.pubs[it.venue].room
    or season.closures.any(
      closure => (closure.venue else it.venue) == it.venue
        and closure.from <= it.night <= closure.to
    )
}

test "in any league, and as pubs gain and lose room, no match is displaced without cause" (
  history: History,
) {
  var season = history.first_season()
  for step in history.steps {
    season = apply(season, step.change(season)) catch _ { continue }
    for id in season.matches_where(it => it.state == :displaced) {
      expect is_in_the_way(season, id)
    }
  }
}

test "a tick that's taken straight back changes nothing" (history: History) {
  season = history.last_season()
  for id in season.matches_where(it => it.state == :booked) {
    expect apply(apply(season, :mark_played([id])), :mark_unplayed(id)) == season
  }
}

test "a delay moves only the rounds that are bumped, each to its next open week" (
  history: History,
) {
  before = history.last_season()
  for round in 0..before.round_nights.size {
    nights = delayed(before, round)
    for other, was in before.round_nights {
      if nights[other] == was { continue }
      expect other == round or nights.has(was)

      var next = was + 7
      while before.closures.any(it => it.venue is none and it.from <= next <= it.to) { next += 7 }
      expect nights[other] == next
    }
  }
}
