// A season's plan. Only this file and its parts can change one, so only they must keep the rules.
import json { Json }
import unicode
import ./calendar { Night }
import ./change_rules
import ./draw
import ./fixtures {
  Closure, Fixture, MatchId, Obstacle, Round, has_free_table, is_closed, matches_at, obstacle_to,
  weekly_nights,
}
import ./league { League, Pub, PubId, TeamId }
import ./moves { Move, Terms, venue_on }
import ./placing { make_room, put_back, rehouse }
import ./rules
import ./season_v1 { SeasonV1 }

part season/queries, season/match_changes, season/plan_changes, season/proofs

pub type Refusal =
  | outside_season
  | must_book_first(MatchId)  // It's in the tray, and lost a night that's outside the new dates.
  | round_played(Round)
  | blocked(MatchId, Night, Obstacle)
  | other_match_played(MatchId)  // It can't be turned round, so nor can its teams' other match.
  | under_way                    // A new draw would lose matches that have been played.
  | needs_new_draw
  | starts_outside_season
  | ends_before_it_starts
  | own_pub(TeamId)
  | already_moved(Move)
  | unnamed_pub
  | name_taken(PubId)
  | wrong_state  // The match isn't as the change expects, as when a button is pressed twice.
  | out_of_date  // Another tab has saved since the change was worked out.

pub type Season {
  pub readonly league: League,
  pub readonly round_nights: List<Night>,
  pub readonly fixtures: List<Fixture>,
  pub readonly closures: List<Closure>,
  pub readonly moves: List<Move> = [],
}
  claim rules.all_meet_home_and_away(@fixtures, @league.teams.size)
  claim every fixture in @fixtures { rules.belongs_to(fixture, @league, @round_nights.size) }
  claim rules.no_team_plays_twice(@fixtures)
  claim rules.no_pub_is_overfilled(@fixtures, @league.pubs)
  claim rules.no_closed_pub_is_booked(@fixtures, @closures)
  claim every night in @round_nights { @league.has_night(night) }
  claim every closure in @closures { closure.is_for(@league) }
  claim rules.no_match_strays(@fixtures, @round_nights)
  claim rules.none_displaced_without_cause(@fixtures, @league.pubs, @closures)
  claim every move in @moves { move.is_for(@league) }
  claim rules.no_moves_overlap(@moves)
  claim rules.all_follow_their_hosts(@fixtures, @league, @moves)
  // This holds for any change that's added later too.
  claim every pub method except [mark_unplayed] {
    change_rules.played_matches_stay(old @fixtures, @fixtures)
  }

// A backup is a Season by itself, so it's marked as saved, and records its version.
pub Season is Json {
  is_saved = true
  version = 2

  fn upgrade(take old: SeasonV1) -> Season {
    SeasonV1 { league, round_nights, closures, .. } = old
    var fixtures =
      old.fixtures.map(it => Fixture { ..it, is_rearranged: it.night != round_nights[it.round] })
    put_back(edit fixtures, league, closures)
    Season { league, round_nights, fixtures, closures, moves: [] }
  }
}

// Draws the rounds a week apart from the first night. Whatever doesn't fit starts in the tray.
pub fn Season.new(league: League, closures: [Closure]) -> Season {
  claim fails or change_rules.no_rounds_share_a_night(result.round_nights)
  claim fails
    or every it in result.fixtures { it.state is :booked | :displaced and not it.is_rearranged }

  weeks = weekly_nights(closures, league.first_night, draw.round_count(league.teams.size))
  round_nights = in_season(weeks, league)
  kept = closures.filter(closure => closure.is_for(league))
  var fixtures = draw.pairings(league, round_nights)
  put_back(edit fixtures, league, kept)
  Season { league, round_nights, fixtures, closures: kept, moves: [] }
}

fn in_season(nights: [Int], league: League) -> List<Night> {
  if not nights.all(night => league.has_night(night)) { fail Refusal.outside_season }
  nights.map(night => Night(night))
}
