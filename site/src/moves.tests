import ./changes { apply }
import ./helpers {
  aces, after, after_round_one, at_new_pub, at_pub, bobbins, bobbins_visit_crown, cobblers, crown,
  drovers, february, fleece, fleece_shuts, in_tray, march, shut, small_league, small_season, the,
  told, whereabouts,
}
import ./fixtures { Fixture }
import ./histories { History, pub_of }
import ./season { Refusal }
import ./words

const woolpack = 3

test "a shut pub's teams move to a new one, and get their nights back" {
  one = after_round_one([fleece_shuts(), :add_move(aces, at_new_pub("Woolpack", march(1)))])
  expect in_tray(one) == ["BA", "BD", "BC"]
  expect whereabouts(one, "AC") == "booked 2 Mar Woolpack"
  expect whereabouts(one, "AB") == "booked 23 Mar Woolpack"
  expect in_tray(apply(one, :add_move(bobbins, at_pub(woolpack, march(1))))) == []
}

test "a pub's matches keep their tables when a team that's earlier in the list moves in" {
  season = after_round_one([bobbins_visit_crown()])
  expect in_tray(season) == ["BA", "BD"] and whereabouts(season, "BC") == "booked 30 Mar Fleece"
  expect told(after_round_one([]), bobbins_visit_crown())
    == "Bobbins at Crown 9 Mar – 16 Mar · 2 matches to the tray"
}

test "a replay keeps its night, and changes its pub, when a move is cut short" {
  booked = after_round_one([bobbins_visit_crown(), :book([(the("BD"), march(11))])])
  expect whereabouts(booked, "BD") == "booked 11 Mar Crown"
  shorter = apply(booked, :replace_move(0, at_pub(crown, march(9), to: march(10))))
  expect whereabouts(shorter, "BD") == "booked 11 Mar Fleece" and in_tray(shorter) == ["BA"]
  expect whereabouts(apply(shorter, :remove_move(0)), "BA") == "booked 9 Mar Fleece"
}

test "a move that makes no sense is refused, saying why" {
  season = after_round_one([bobbins_visit_crown()])
  overlap = "That shares a night with another move: Bobbins at Crown 9 Mar – 16 Mar"
  outside = "A move has to start within the season, 23 Feb – 8 Apr"
  (terms, reason) = each(
    (at_pub(drovers, march(16)), overlap),
    (at_pub(drovers, march(1)), overlap),
    (at_pub(drovers, march(1), to: march(9)), overlap),
    (at_pub(drovers, march(31) + 9), outside),
    (at_pub(drovers, february(22), to: march(1)), outside),
    (at_pub(drovers, march(18), to: march(17)), "The last night can't be before the first"),
    (at_pub(fleece, march(17)), "Fleece is already home to Bobbins, so choose another pub"),
    (at_new_pub("crown", march(17)), "There's already a pub called Crown"),
    (at_new_pub(" ", march(17)), "The new pub needs a name"),
  )
  expect apply(season, :add_move(bobbins, terms)) fails Refusal(why)
    and words.refusal(season, why) == reason
}

test "a second move can start on the day after the first ends" {
  season = after_round_one([bobbins_visit_crown(), :add_move(bobbins, at_pub(drovers, march(17)))])
  expect in_tray(season) == ["BA", "BD", "BC"]
}

test "a round that lands in a move takes that pub, and only its closures count" {
  moved = after_round_one([:add_move(aces, at_pub(crown, march(8), to: march(10)))])
  expect moved.fixtures == after_round_one([]).fixtures

  var season = apply(moved, :move_round(1, march(9)))
  season = apply(season, :add_closure(shut(fleece, march(9), march(9))))
  expect whereabouts(season, "AC") == "booked 9 Mar Crown"
  season = apply(season, :add_closure(shut(crown, march(9), march(11))))
  expect words.why_in_tray(season, the("AC")) == "Crown is closed on Tue 9 Mar"
  expect whereabouts(apply(season, :move_round(1, march(11))), "AC") == "booked 11 Mar Fleece"
}

test "a played match keeps its pub, until its tick is taken back" {
  moved = after_round_one([:add_move(aces, at_pub(crown, february(23), to: march(2)))])
  expect whereabouts(moved, "AD") == "played 23 Feb Fleece"
  expect whereabouts(moved, "AC") == "booked 2 Mar Crown"

  unticked = apply(moved, :mark_unplayed(the("AD")))
  expect words.why_in_tray(unticked, the("AD")) == "Crown is full on Tue 23 Feb"
  back = apply(unticked, :remove_move(0))
  expect back == after([:mark_played([the("CB")])])
  expect told(unticked, :remove_move(0))
    == "Move removed · 1 match back on the board · 1 match is on a night that has passed"
}

test "an unticked match that goes to another pub leaves its table to one that was waiting" {
  season = after([
    :mark_played([the("AD")]),
    :add_move(aces, at_pub(drovers, february(23), to: february(23))),
    :add_move(cobblers, at_pub(fleece, february(23), to: february(23))),
  ])
  expect in_tray(season) == ["CB"]
  unticked = apply(season, :mark_unplayed(the("AD")))
  expect whereabouts(unticked, "AD") == "booked 23 Feb Drovers"
  expect whereabouts(unticked, "CB") == "booked 23 Feb Fleece"
}

test "a booked match that changes its pub stays ahead of a replay that's waiting for its teams" {
  season = after([
    :postpone(the("DA")),
    :book([(the("DA"), march(4))]),
    :add_closure(shut(drovers, march(4), march(4))),
    :postpone(the("DB")),
    :move_round(1, march(4)),
    :remove_closure(0),
    :add_move(aces, at_pub(drovers, march(4), to: march(4))),
  ])
  expect whereabouts(season, "AC") == "booked 4 Mar Drovers"
  expect whereabouts(season, "DA") == "displaced 4 Mar Drovers"
}

test "the season can end before a move does, or before it starts" {
  season = after([
    :add_move(aces, at_pub(crown, march(31) + 5)),
    :add_move(bobbins, at_pub(crown, march(30), to: march(31) + 8)),
    :amend(League { ..small_league(), last_night: march(30) }),
    :add_move(aces, at_pub(drovers, march(3), to: march(4))),
  ])
  expect season.moves.size == 3 and apply(season, :remove_move(0)).moves.size == 2
}

expect after([bobbins_visit_crown(), :redraw(small_league(), [])]) == small_season()

test "in any league, a match follows its home team until it's played" (history: History) {
  var season = history.first_season()
  for step in history.steps {
    next = apply(season, step.change(season)) catch _ { continue }
    for id, it in next.fixtures {
      is_played = it.state == :played
      expect it.venue
        == if is_played { season.fixtures[id].venue } else { pub_of(next, it.home, it.night) }
    }

    season = next
  }
}

test "in any league, a move displaces just the matches whose new pub is closed or already full" (
  history: History,
) {
  var season = history.first_season()
  for step in history.steps {
    before = copy season
    season = apply(before, step.change(before)) catch _ { continue }
    if step.kind is not (:move_team | :change_move | :move_back) { continue }
    for id, was in before.fixtures {
      Fixture { night, venue, state, .. } = season.fixtures[id]
      taken = before.fixtures.count(it => it.venue == venue and it.is_on(night))
      is_shut_out =
        taken >= season.league.pubs[venue].room or season.closures.any(it => it.shuts(venue, night))
      expect night == was.night
      expect match was.state {
        :booked if venue != was.venue and is_shut_out => state == :displaced
        :displaced => state is :booked | :displaced
        else => state == was.state
      }
    }
  }
}
