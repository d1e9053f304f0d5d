// What a change may do to a season. The functions that make the changes claim these.
import ./fixtures { Closure, Fixture, is_closed, matches_at }
import ./league { Pub }

pub spec fn played_matches_stay(before: [Fixture], after: [Fixture]) -> Bool {
  every id in 0..before.size { before[id].state != :played or after.get(id) == before[id] }
}

// A saved season isn't held to this, but a draw makes it true, and every change keeps it so.
pub spec fn no_rounds_share_a_night(nights: [Int]) -> Bool {
  every later in 0..nights.size {
    every earlier in 0..later { nights[earlier] != nights[later] }
  }
}

// All that may happen to a match that a change isn't about: if it was displaced, it may go back.
pub spec fn is_left_alone(before: Fixture, after: Fixture) -> Bool {
  after == before or (before.state == :displaced and after == Fixture { ..before, state: :booked })
}

// Whether `one` has the better right to a table that `other` wants too.
spec fn keeps_its_place(one: Fixture, other: Fixture) -> Bool {
  one.state == :played
    or (one.is_rearranged and not other.is_rearranged)
    or (one.is_rearranged == other.is_rearranged and one.home <= other.home)
}

// A booked match has been displaced, and its pub is full of matches that were there already and
// have a better right to stay.
pub spec fn is_crowded_out(before: [Fixture], after: [Fixture], pubs: [Pub], id: Size) -> Bool {
  was = before[id]
  was.state == :booked
    and after[id] == Fixture { ..was, state: :displaced }
    and matches_at(after, was.venue, was.night) >= pubs[was.venue].room
    and every other, it in after {
      not (it.is_on(was.night) and it.venue == was.venue)
        or (it == before[other] and keeps_its_place(it, was))
    }
}

// All that a change to the moves may do to a match. One that's booked and changes its pub is
// displaced just if that pub is closed, or was full already.
pub spec fn is_rehoused(
  before: [Fixture],
  after: [Fixture],
  pubs: [Pub],
  closures: [Closure],
  id: Size,
) -> Bool {
  (was, venue) = (before[id], after[id].venue)
  if was.state == :played { return after[id] == was }
  if was.state != :booked or venue == was.venue {
    return is_left_alone(Fixture { ..was, venue }, after[id])
  }

  is_shut_out = is_closed(closures, venue, was.night)
    or matches_at(before, venue, was.night) >= pubs[venue].room
  after[id] == Fixture { ..was, venue, state: if is_shut_out { :displaced } else { :booked } }
}

pub spec fn have_the_same_teams(one: Fixture, other: Fixture) -> Bool {
  (one.home == other.home and one.away == other.away)
    or (one.home == other.away and one.away == other.home)
}

// What a swap does to each of its two matches. One that's booked is displaced just if it changes
// its pub for one that's closed, or was full already.
pub spec fn is_swapped(
  before: [Fixture],
  after: [Fixture],
  pubs: [Pub],
  closures: [Closure],
  id: Size,
) -> Bool {
  (was, venue) = (before[id], after[id].venue)
  turned = Fixture { ..was, home: was.away, away: was.home, venue }
  if was.state != :booked or venue == was.venue { return is_left_alone(turned, after[id]) }

  is_shut_out = is_closed(closures, venue, was.night)
    or matches_at(before, venue, was.night) >= pubs[venue].room
  after[id] == Fixture { ..turned, state: if is_shut_out { :displaced } else { :booked } }
}

pub proof fn a_newcomer_adds_to_the_count(before: [Fixture], after: [Fixture], id: Size) {
  require id < before.size and after.size == before.size

  spec (venue, night) = (after[id].venue, after[id].night)
  spec has_arrived = after[id].state == :booked and before[id].venue != venue
  spec have_all_stayed = every at, it in before {
    not (it.is_on(night) and it.venue == venue) or after[at] == it
  }

  claim if has_arrived and have_all_stayed {
    matches_at(after, venue, night) > matches_at(before, venue, night)
  }
}
