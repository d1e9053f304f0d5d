import json
import ./changes { apply }
import ./helpers { fleece }
import ./histories { History, pub_of }
import ./league { Room }
import ./season { Season }

// Six of the eight teams share a pub, which starts with four tables, so its nights are crowded.
fn crowded_season(history: History, ticks: [Bool; 56]) -> Season {
  var season = History {
    teams: 8,
    venues: [fleece, fleece, 1, fleece, fleece, 2, fleece, fleece],
    rooms: [4, 1, 1],
    steps: history.steps,
  }.last_season()

  season = with_room(season, 4)
  for id in season.matches_where(it => it.state == :booked) {
    if ticks[id] { season.mark_played(id) }
  }

  season
}

fn with_room(season: Season, room: Room) -> Season {
  var league = season.league
  league.pubs[fleece].room = room
  apply(season, :amend(league))
}

// Counts the matches that have a better right to a table at this one's pub, on its night.
fn ahead_of(it: Fixture, season: Season) -> Int {
  rivals = season.fixtures.filter(other => other.venue == it.venue and other.night == it.night)
  rivals.count(other => match other.state {
    :played => true
    :booked if other.is_rearranged == it.is_rearranged => other.home < it.home
    :booked => other.is_rearranged
    :displaced | :postponed => false
  })
}

test "a pub can be given any room, and just the matches that are last in line lose their tables" (
  history: History,
  ticks: [Bool; 56],
  room: Room,
) {
  before = crowded_season(history, ticks)
  now = with_room(before, room)
  for id, was in before.fixtures {
    if was.state == :booked and ahead_of(was, before) >= now.league.pubs[was.venue].room {
      expect now.fixtures[id] == Fixture { ..was, state: :displaced }
    } else if was.state != :displaced {
      expect now.fixtures[id] == was
    }
  }

  expect json.try_decode<Season>(json.encode(now)) == now
}

test "once a pub has lost tables, no tick that's taken back leaves a match without one" (
  history: History,
  ticks: [Bool; 56],
  room: Room,
) {
  var season = with_room(crowded_season(history, ticks), room)
  for id in season.matches_where(it => it.state == :played and it.venue == fleece) {
    night = season.fixtures[id].night
    venue = pub_of(season, season.fixtures[id].home, night)
    others = season.matches_where(it => it.venue == venue and it.is_on(night)).count(it => it != id)
    is_free = others < season.league.pubs[venue].room
      and not season.closures.any(it => it.shuts(venue, night))
    season.mark_unplayed(id)
    expect season.fixtures[id].venue == venue
    expect season.fixtures[id].state == if is_free { :booked } else { :displaced }
  }
}

test "which matches go back doesn't depend on their places in the season's list" (
  history: History,
) {
  season = history.last_season()
  var forward = season.fixtures
  for edit it in forward {
    if it.state == :booked { it.state = :displaced }
  }

  var backward = forward.reversed()
  put_back(edit forward, season.league, season.closures)
  put_back(edit backward, season.league, season.closures)
  expect backward.reversed() == forward
}
