// Generated leagues, and changes to make to them.
import ./calendar { Night }
import ./changes { Change, apply }
import ./helpers { after, at_new_pub, at_pub, shut, small_league, small_season }
import ./league { League, Pub, Room, Team }
import ./season { Season }

const pub_count = 3

pub type Venue = Int where 0 <= it < pub_count
pub type TeamCount = Int where 2 <= it <= 8
pub type Pick = Int where 0 <= it < 56

pub type Kind =
  | move_round
  | delay
  | close
  | reshape
  | reopen
  | book
  | postpone
  | play
  | unplay
  | set_room
  | move_team
  | change_move
  | move_back
  | swap

pub data Step { kind: Kind, which: Pick, when: Pick }

pub data History {
  teams: TeamCount,
  venues: [Venue; 8],
  rooms: [Room; pub_count],
  steps: [Step; 40],
}

pub fn History.first_season(self) -> Season {
  league = League {
    ..small_league(),
    pubs: List.filled_by(pub_count, id => Pub { name: "Pub {id}", room: @rooms[id] }),
    teams: List.filled_by(@teams, id => Team { name: "Team {id}", venue: @venues[id] }),
    last_night: small_league().first_night + 16 * 7,
  }

  Season(league, [])
}

// A change that's refused is passed over, as it is on the page.
pub fn History.last_season(self) -> Season {
  var season = @first_season()
  for step in @steps {
    season = apply(season, step.change(season)) catch _ { continue }
  }

  season
}

// Crowded changes keep to a few nights and to the earliest rounds and matches, so that they often
// get in each other's way. Spread ones reach every night, round and match of the small season.
pub table Reach | rounds: Size | matches: Size | closure_nights: Size {
  crowded       | 5            | 8             | 9
  spread        | 6            | 12            | 12
}

fn Step.night(self, league: League, reach: Reach) -> Night {
  league.first_night + match reach {
    // A Tuesday or a Thursday in the first four weeks.
    :crowded => @when % 4 * 7 + @when / 4 % 2 * 2
    :spread => @when % (league.last_night - league.first_night + 1)
  }
}

pub fn Step.change(self, season: Season, reach: Reach = :crowded) -> Change {
  night = @night(season.league, reach)
  pubs = season.league.pubs.size
  venue = @which % (pubs + 1)
  closure =
    shut(if venue == pubs { none } else { venue }, night, night + @which % reach.closure_nights)
  to: Night? = if @when >= 40 { none } else { night + @which % 15 }
  terms = if venue == pubs {
    at_new_pub("Pub {pubs}", night, to: to)
  } else {
    at_pub(venue, night, to: to)
  }

  moves = season.moves.size
  round = @which % min(season.round_nights.size, reach.rounds)
  closures = season.closures.size
  booked = @choose(season.matches_where(it => it.state == :booked), reach)
  match @kind {
    :move_round => :move_round(round, night)
    :delay => :delay_from(round)
    :reshape if closures > 0 => :replace_closure(@which % closures, closure)
    :reopen if closures > 0 => :remove_closure(@which % closures)
    :close | :reshape | :reopen => :add_closure(closure)
    :change_move if moves > 0 => :replace_move(@when % moves, terms)
    :move_back if moves > 0 => :remove_move(@when % moves)
    :move_team | :change_move | :move_back =>
      :add_move((@which / 4 + @when / 8) % season.league.teams.size, terms)
    :book => :book([(@choose(season.tray(), reach), night)])
    :postpone => :postpone(booked)
    :swap => :swap_homes(if @when % 2 == 0 { booked } else { @choose(season.tray(), reach) })
    :play => :mark_played([booked])
    :unplay => :mark_unplayed(@choose(season.matches_where(it => it.state == :played), reach))
    :set_room => {
      var league = season.league
      league.pubs[@which % pubs].room = 1 + @when % 3
      :amend(league)
    }
  }
}

// Picks one of the earliest few, or else match 0, for which the change should be refused.
fn Step.choose(self, ids: [Size], reach: Reach) -> Size {
  if ids.is_empty() { 0 } else { ids[@which % min(ids.size, reach.matches)] }
}

// The pub that a team has on a night, worked out with none of the code's helpers.
pub fn pub_of(season: Season, team: Size, night: Night) -> Size {
  var venue = season.league.teams[team].venue
  for move in season.moves {
    if move.team == team and move.from <= night <= (move.to else night) { venue = move.venue }
  }

  venue
}

test "spread steps can move any round, and book any match, on every night of the small season" {
  season = after(small_season().matches_where(_ => true).map(id => Change.postpone(id)))
  var reached = Set<Text>()
  for which in 0..56 {
    for when in 0..56 {
      for kind in [Kind.move_round, Kind.book] {
        match (Step { kind, which, when }).change(season, reach: :spread) {
          :move_round(round, night) => reached.add("round {round} on {night}")
          :book([(id, night)]) => reached.add("match {id} on {night}")
          else => panic("that step asks for neither")
        }
      }
    }
  }

  // It has 6 rounds, 12 matches and 45 nights.
  expect reached.size == (6 + 12) * 45
}
