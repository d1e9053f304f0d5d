// Everything that the secretary can do to a season. A change is a value, so the board can show
// what a drag would do before it's let go.
import ./calendar { Night }
import ./fixtures { Closure, MatchId, Round, first_open_week }
import ./league { League }
import ./season { Refusal, Season }

pub type Change =
  | move_round(Round, Night)
  | delay_from(Round)
  | add_closure(Closure)
  | replace_closure(index: Size, Closure)
  | remove_closure(index: Size)
  | book(List<(MatchId, Night)>)
  | postpone(MatchId)
  | mark_played(List<MatchId>)
  | mark_unplayed(MatchId)
  | amend(League)
  | redraw(League, List<Closure>)

// Returns the season as it would be after the change, or fails with a Refusal.
pub fn apply(before: Season, change: Change) -> Season {
  claim if succeeds {
    every id, fixture in before.fixtures {
      fixture.state != :played or change == :mark_unplayed(id) or result.fixtures.get(id) == fixture
    }
  }

  var season = before
  closures = before.closures
  match change {
    :move_round(round, night) => season.set_round_nights(moved(before, round, night))
    :delay_from(round) => season.set_round_nights(delayed(before, round))
    :add_closure(closure) => season.set_closures(closures + [closure])
    :replace_closure(at, closure) =>
      season.set_closures(closures[..at] + [closure] + closures[at + 1..])
    :remove_closure(at) => season.set_closures(closures[..at] + closures[at + 1..])
    :book(bookings) => for (id, night) in bookings { season.book(id, night) }
    :postpone(id) => season.postpone(id)
    :mark_played(ids) => for id in ids { season.mark_played(id) }
    :mark_unplayed(id) => season.mark_unplayed(id)
    :amend(league) => season.amend(league)
    :redraw(_, _) if before.is_under_way() => fail Refusal.under_way
    :redraw(league, kept) => season = Season(league, kept)
  }

  season
}

// A round that's dropped on another's night changes places with it.
fn moved(season: Season, round: Round, night: Night) -> List<Int> {
  var nights = season.round_nights.map(it => Int(it))
  if nights.find(night) is some(other) { nights.swap(round, other) } else { nights[round] = night }
  nights
}

// The round goes to the next week that's open, and any round that was there does the same in turn.
fn delayed(season: Season, round: Round) -> List<Int> {
  var nights = season.round_nights.map(it => Int(it)), moving = round
  loop {
    night = first_open_week(season.closures, nights[moving] + 7)
    bumped = nights.find(night)
    nights[moving] = night
    moving = bumped else return nights
  }
}
