// How displaced matches get back to their nights. This takes a season's parts, since a Season can't
// have a displaced match with nothing in its way, even for a moment between two calls.
import ./fixtures { Closure, Fixture, obstacle_to }
import ./league { League }
import ./rules

spec fn keeps_the_rules(fixtures: [Fixture], league: League, closures: [Closure]) -> Bool {
  rules.all_meet_home_and_away(fixtures, league.teams.size)
    and rules.no_team_plays_twice(fixtures)
    and rules.no_pub_is_overfilled(fixtures, league.pubs)
    and rules.no_closed_pub_is_booked(fixtures, closures)
}

// Returns each displaced match to its night, if nothing is in its way now. Replays go first,
// since a round that lands on a replay's night gives way to it.
pub fn put_back(edit fixtures: List<Fixture>, league: League, closures: [Closure]) {
  proved require keeps_the_rules(fixtures, league, closures)
  claim keeps_the_rules(fixtures, league, closures)
  claim rules.none_displaced_without_cause(fixtures, league.pubs, closures)
  claim never panics
  claim fixtures.size == old fixtures.size
  claim every id, before in old fixtures { rules.is_left_alone(before, fixtures[id]) }

  offer_nights(edit fixtures, league, closures, only_replays: true)
  offer_nights(edit fixtures, league, closures)
}

fn offer_nights(
  edit fixtures: List<Fixture>,
  league: League,
  closures: [Closure],
  only_replays: Bool = false,
) {
  for id in 0..fixtures.size {
    it = fixtures[id]
    if it.state != :displaced or (only_replays and not it.is_rearranged) { continue }
    if obstacle_to(it, it.night, fixtures, league.pubs, closures) is none {
      fixtures[id].state = :booked
    }
  }
}
