// How matches lose their tables, and get back to their nights. This takes a season's parts, since a
// Season can't break its rules, even for a moment between two calls.
import ./change_rules
import ./fixtures { Closure, Fixture, has_free_table, matches_at, obstacle_to }
import ./league { League, Pub, TeamId }
import ./moves { Move, venue_on }
import ./rules

spec fn keeps_the_rules(fixtures: [Fixture], league: League, closures: [Closure]) -> Bool {
  rules.all_meet_home_and_away(fixtures, league.teams.size)
    and rules.no_team_plays_twice(fixtures)
    and rules.no_pub_is_overfilled(fixtures, league.pubs)
    and rules.no_closed_pub_is_booked(fixtures, closures)
}

// Wherever a pub has more matches than room, displaces those that are last in line, until it hasn't
// or only played ones are left.
pub fn make_room(edit fixtures: List<Fixture>, league: League) {
  proved require every it in fixtures { it.venue < league.pubs.size }
  proved require rules.all_meet_home_and_away(fixtures, league.teams.size)
  claim rules.all_meet_home_and_away(fixtures, league.teams.size)
  claim rules.no_pub_is_overfilled(fixtures, league.pubs)
  claim fixtures.size == old fixtures.size
  claim every id, before in old fixtures {
    fixtures[id] == before or change_rules.is_crowded_out(old fixtures, fixtures, league.pubs, id)
  }

  ids = List.filled_by(fixtures.size, id => id)
  line = ids.sorted_by(id => (fixtures[id].is_rearranged, -fixtures[id].home))
  prove every id in 0..fixtures.size { line.has(id) }
  for at, id in line {
    invariant every done in 0..at {
      not is_overbooked(fixtures[line[done]], fixtures, league.pubs)
    }

    invariant every other, before in old fixtures {
      fixtures[other] == before
        or change_rules.is_crowded_out(old fixtures, fixtures, league.pubs, other)
    }

    if is_overbooked(fixtures[id], fixtures, league.pubs) { fixtures[id].state = :displaced }
  }
}

fn is_overbooked(it: Fixture, fixtures: [Fixture], pubs: [Pub]) -> Bool {
  it.state == :booked and matches_at(fixtures, it.venue, it.night) > pubs[it.venue].room
}

// Takes each home match that a team has still to play to the pub that the team has that night.
pub fn rehouse(
  edit fixtures: List<Fixture>,
  team: TeamId,
  league: League,
  closures: [Closure],
  moves: [Move],
) {
  proved require keeps_the_rules(fixtures, league, closures)
  proved require team < league.teams.size and every move in moves { move.is_for(league) }
  claim keeps_the_rules(fixtures, league, closures)
  claim fixtures.size == old fixtures.size
  claim every id, before in old fixtures {
    follows = before.home == team and before.state != :played
    fixtures[id].venue
      == if follows { venue_on(league, moves, team, before.night) } else { before.venue }
  }

  claim every id in 0..fixtures.size {
    change_rules.is_rehoused(old fixtures, fixtures, league.pubs, closures, id)
  }

  for id in 0..fixtures.size {
    invariant every later in id..fixtures.size { fixtures[later] == (old fixtures)[later] }
    invariant every done in 0..id {
      change_rules.is_rehoused(old fixtures, fixtures, league.pubs, closures, done)
    }

    it = fixtures[id]
    if it.home != team or it.state == :played { continue }
    venue = venue_on(league, moves, team, it.night)
    if venue == it.venue { continue }

    // The team has just one match on the board that night, so none that has moved is in the count.
    prove it.state != :booked or every other, was in old fixtures {
      (was.is_on(it.night) and was.venue == venue)
        == (fixtures[other].is_on(it.night) and fixtures[other].venue == venue)
    }

    prove it.state != :booked
      or matches_at(fixtures, venue, it.night) == matches_at(old fixtures, venue, it.night)
    is_shut_out = not has_free_table(venue, it.night, fixtures, league.pubs, closures)
    state = if it.state == :booked and is_shut_out { :displaced } else { it.state }
    fixtures[id] = Fixture { ..it, venue, state }
  }
}

// Returns each displaced match to its night, if nothing is in its way now. Replays go first,
// since a round that lands on a replay's night gives way to it. Of two that are alike, the one
// whose home team is earlier in the league's list goes first, or else the one whose visitors are.
pub fn put_back(edit fixtures: List<Fixture>, league: League, closures: [Closure]) {
  proved require keeps_the_rules(fixtures, league, closures)
  claim keeps_the_rules(fixtures, league, closures)
  claim rules.none_displaced_without_cause(fixtures, league.pubs, closures)
  claim never panics
  claim fixtures.size == old fixtures.size
  claim every id, before in old fixtures { change_rules.is_left_alone(before, fixtures[id]) }

  ids = List.filled_by(fixtures.size, id => id)
  line = ids.sorted_by(id => (not fixtures[id].is_rearranged, fixtures[id].home, fixtures[id].away))
  prove every id in 0..fixtures.size { line.has(id) }
  spec var tried = 0
  for id in line {
    invariant every done in 0..tried {
      offered = fixtures[line[done]]
      offered.state != :displaced
        or obstacle_to(offered, offered.night, fixtures, league.pubs, closures) is not none
    }

    spec tried += 1
    it = fixtures[id]
    if it.state != :displaced { continue }
    if obstacle_to(it, it.night, fixtures, league.pubs, closures) is none {
      fixtures[id].state = :booked
    }
  }
}
