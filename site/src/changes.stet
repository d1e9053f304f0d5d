// Everything that the secretary can do to a season. A change is a value, so the board can show
// what a drag would do before it's let go.
import ./calendar { Night }
import ./change_rules
import ./fixtures { Closure, Fixture, MatchId, Round, first_open_week, is_closed, matches_at }
import ./league { League, TeamId }
import ./moves { Terms }
import ./season { Refusal, Season, may_move, may_swap }

pub type Change =
  | move_round(Round, Night)
  | delay_from(Round)
  | add_closure(Closure)
  | replace_closure(index: Size, Closure)
  | remove_closure(index: Size)
  | add_move(TeamId, Terms)
  | replace_move(index: Size, Terms)
  | remove_move(index: Size)
  | book(List<(MatchId, Night)>)
  | postpone(MatchId)
  | swap_homes(MatchId)
  | mark_played(List<MatchId>)
  | mark_unplayed(MatchId)
  | amend(League)
  | redraw(League, List<Closure>)

spec fn is_about_moves(change: Change) -> Bool {
  change is :add_move(_, _) | :replace_move(_, _) | :remove_move(_)
}

// What a captain relies on, whichever change is made, short of a new draw.
spec fn springs_no_surprise(before: Season, change: Change, after: Season, id: MatchId) -> Bool {
  (was, now) = (before.fixtures[id], after.fixtures[id])
  is_rebooked = was.state is :displaced | :postponed
    and change is :book(bookings)
    and bookings.has((id, now.night))
  is_ticked = change is :mark_played(ids) and ids.has(id)
  is_carried = was.state is :booked | :displaced
    and not was.is_rearranged
    and after.round_nights[was.round] != before.round_nights[was.round]
  is_shut = is_closed(after.closures, now.venue, was.night)
  is_short_of_room = (change is :amend(_) or change == :mark_unplayed(id))
    and matches_at(before.fixtures, was.venue, was.night) > after.league.pubs[was.venue].room
  is_swapped =
    change is :swap_homes(chosen) and change_rules.have_the_same_teams(was, before.fixtures[chosen])
  (home, away) = if is_swapped { (was.away, was.home) } else { (was.home, was.away) }
  is_rehoused = now.venue != was.venue
    and (is_about_moves(change) or change == :mark_unplayed(id) or is_swapped)
  finds_it_full = is_rehoused
    and matches_at(before.fixtures, now.venue, was.night) >= after.league.pubs[now.venue].room
  has_lost_its_night = was.state is :booked | :played and now.state is :displaced | :postponed

  (now.home, now.away, now.round) == (home, away, was.round)
    and (now.venue == was.venue or is_rebooked or is_carried or is_rehoused)
    and (now.night == was.night or is_rebooked or is_carried)
    and (not has_lost_its_night
      or change == :postpone(id)
      or is_shut
      or is_short_of_room
      or finds_it_full
      or is_carried)
    and (not was.is_rearranged or now.is_rearranged or is_rebooked)
    and (was.state != :postponed
      or now == Fixture { ..was, home, away, venue: now.venue }
      or is_rebooked)
    and (now.state != :played or now == was or is_ticked)
}

// The secretary gets what she asked for. A round disturbs no other but the one that it swaps with.
spec fn is_carried_out(before: Season, change: Change, after: Season) -> Bool {
  closures = before.closures
  match change {
    :move_round(round, night) => after.round_nights[round] == night
      and every other, was in before.round_nights {
        now = after.round_nights[other]
        other == round or now == was or (was == night and now == before.round_nights[round])
      }
    :delay_from(round) => after.round_nights[round] >= before.round_nights[round] + 7
    :add_closure(it) => not it.is_for(before.league) or after.closures == closures + [it]
    :replace_closure(at, it) =>
      not it.is_for(before.league) or after.closures == closures.with_item_at(at, it)
    :remove_closure(at) => after.closures == closures[..at] + closures[at + 1..]
    :add_move(team, terms) => after.moves == before.moves + [terms.move(team, before.league)]
    :replace_move(at, terms) =>
      after.moves == before.moves.with_item_at(at, terms.move(before.moves[at].team, before.league))
    :remove_move(at) => after.moves == before.moves[..at] + before.moves[at + 1..]
    :book(bookings) => bookings.all(((id, night)) => after.fixtures[id].is_on(night))
    :postpone(id) => after.fixtures[id].state == :postponed
    :swap_homes(id) => after.fixtures[id].home == before.fixtures[id].away
    :mark_played(ids) => ids.all(id => after.fixtures[id].state == :played)
    :mark_unplayed(id) => after.fixtures[id].state is :booked | :displaced
    :amend(league) => after.league == league
    :redraw(league, kept) => after.league == league
      and after.closures == kept.filter(it => it.is_for(league))
      and after.moves.is_empty()
  }
}

// These are never refused.
spec fn is_always_allowed(season: Season, change: Change) -> Bool {
  match change {
    :move_round(round, night) => season.league.has_night(night)
      and every other, was in season.round_nights {
        (other != round and was != night) or not season.is_over(other)
      }
    :add_closure(_) | :replace_closure(_, _) | :remove_closure(_) | :remove_move(_) => true
    :add_move(team, terms) => may_move(season, season.moves.size, team, terms)
    :replace_move(at, terms) => may_move(season, at, season.moves[at].team, terms)
    :book([(id, night)]) => season.fixtures[id].state is :displaced | :postponed
      and season.league.has_night(night)
      and season.obstacle(id, night) is none
    :postpone(id) | :mark_played([id]) => season.fixtures[id].state == :booked
    :swap_homes(id) => may_swap(season, id)
    :mark_unplayed(id) => season.fixtures[id].state == :played
    :amend(league) => league.has_same_homes(season.league)
      and league.first_night <= season.league.first_night
      and league.last_night >= season.league.last_night
    else => false
  }
}

// Returns the season as it would be after the change, or fails with a Refusal.
pub fn apply(before: Season, change: Change) -> Season {
  claim if succeeds {
    every id, fixture in before.fixtures {
      fixture.state != :played or change == :mark_unplayed(id) or result.fixtures.get(id) == fixture
    }
  }

  claim fails
    or change is :redraw(_, _)
    or every id in 0..before.fixtures.size { springs_no_surprise(before, change, result, id) }
  claim fails
    or change is :move_round(_, _) | :delay_from(_) | :redraw(_, _)
    or result.round_nights == before.round_nights
  claim fails or match change {
    :amend(_) | :redraw(_, _) => true
    :add_move(_, Terms { host: :new(inn), .. })
      | :replace_move(_, Terms { host: :new(inn), .. }) => result.league.pubs
          == before.league.pubs + [inn]
        and result.league == League { ..before.league, pubs: result.league.pubs }
    else => result.league == before.league
  }

  claim fails or is_about_moves(change) or change is :redraw(_, _) or result.moves == before.moves
  claim fails
    or change is :add_closure(_) | :replace_closure(_, _) | :remove_closure(_) | :redraw(_, _)
    or result.closures == before.closures
  claim if is_always_allowed(before, change) { succeeds }
  claim fails or is_carried_out(before, change, result)
  claim if succeeds and change_rules.no_rounds_share_a_night(before.round_nights) {
    change_rules.no_rounds_share_a_night(result.round_nights)
  }

  var season = before
  closures = before.closures
  match change {
    :move_round(round, night) => season.set_round_nights(rescheduled(before, round, night))
    :delay_from(round) => season.set_round_nights(delayed(before, round))
    :add_closure(closure) => season.set_closures(closures + [closure])
    :replace_closure(at, closure) =>
      season.set_closures(closures[..at] + [closure] + closures[at + 1..])
    :remove_closure(at) => season.set_closures(closures[..at] + closures[at + 1..])
    :add_move(team, terms) => season.set_move(before.moves.size, team, terms)
    :replace_move(at, terms) => season.set_move(at, before.moves[at].team, terms)
    :remove_move(at) => season.remove_move(at)
    :book(bookings) => for at, (id, night) in bookings {
      invariant at > 0 or identical(season, before)

      season.book(id, night)
    }
    :postpone(id) => season.postpone(id)
    :swap_homes(id) => season.swap_homes(id)
    :mark_played(ids) => for at, id in ids {
      invariant at > 0 or identical(season, before)

      season.mark_played(id)
    }
    :mark_unplayed(id) => season.mark_unplayed(id)
    :amend(league) => season.amend(league)
    :redraw(_, _) if before.is_under_way() => fail Refusal.under_way
    :redraw(league, kept) => season = Season(league, kept)
  }

  season
}

// A round that's dropped on another's night changes places with it.
fn rescheduled(season: Season, round: Round, night: Night) -> List<Int> {
  var nights = season.round_nights.map(it => Int(it))
  if nights.find(night) is some(other) { nights.swap(round, other) } else { nights[round] = night }
  nights
}

// The round goes to the next week that's open, and any round that was there does the same in turn.
fn delayed(season: Season, round: Round) -> List<Int> {
  require round < season.round_nights.size
  claim result.size == season.round_nights.size
  claim result[round] >= season.round_nights[round] + 7
  claim every other, night in season.round_nights { result[other] >= night }
  spec were_apart = change_rules.no_rounds_share_a_night(season.round_nights)
  claim if were_apart { change_rules.no_rounds_share_a_night(result) }

  var nights = season.round_nights.map(it => Int(it)), moving = round
  loop {
    invariant not were_apart or every later in 0..nights.size {
      every earlier in 0..later {
        earlier == moving or later == moving or nights[earlier] != nights[later]
      }
    }

    night = first_open_week(season.closures, nights[moving] + 7)
    bumped = nights.find(night)
    nights[moving] = night
    moving = bumped else return nights
  }
}
