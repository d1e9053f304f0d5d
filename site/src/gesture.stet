// What a drag across the board means.
import ./calendar { Night, night_of, weekday_of }
import ./changes { Change }
import ./fixtures { Closure, Round }
import ./league { League, PubId }
import ./scale { Carry }
import ./season { Season }

pub type Part = start | body | end
pub type Grip = round(Round) | lane(PubId?) | closure(index: Size, Part)

// The pointer went down on the night `from`, and is now on the night `to`.
pub data Sweep { from: Night, to: Night }

// A round goes by how many nights its mat has been carried, so it doesn't matter where the mat is
// held. That may aim it outside the season.
pub type Gesture =
  | round(Round, nights_carried: Carry)
  | lane(PubId?, Sweep)
  | closure(index: Size, Part, Sweep)

// `start` and `now` are where the pointer was pressed and is, as fractions of the board's width.
pub fn Grip.gesture(self, league: League, start: F64, now: F64) -> Gesture {
  sweep = Sweep { from: scale.night_at(league, start), to: scale.night_at(league, now) }
  match self {
    :round(round) => :round(round, scale.nights_carried(league, now - start))
    :lane(venue) => :lane(venue, sweep)
    :closure(index, part) => :closure(index, part, sweep)
  }
}

pub fn Gesture.change(self, season: Season) -> Change {
  match self {
    :round(round, carried) =>
      :move_round(round, landing(season, season.round_nights[round], carried))
    :lane(venue, Sweep { from, to }) =>
      :add_closure(Closure { venue, from: min(from, to), to: max(from, to) })
    :closure(index, part, sweep) =>
      :replace_closure(index, sweep.reshape(season.closures[index], part))
  }
}

// A round that has left its own night goes to that of the nearest round within one of its aim, or
// the earlier of two. Moving it there swaps them.
pub proof fn a_drop_finds_the_round_under_it(
  season: Season,
  round: Round,
  carried: Carry,
  night: Night,
) {
  require round < season.round_nights.size and carried != 0

  spec own = season.round_nights[round]
  spec aim = own + carried
  spec is_the_nearest = every rival in season.round_nights {
    rival == own
      or (night - aim).abs() < (rival - aim).abs()
      or ((night - aim).abs() == (rival - aim).abs() and night <= rival)
  }

  claim if season.round_nights.has(night)
      and night != own
      and aim - 1 <= night <= aim + 1
      and is_the_nearest {
    Gesture.round(round, carried).change(season) == :move_round(round, night)
  }
}

// A round lands on another round, or else on the nearest night that the league plays. A night is
// only a few pixels wide, so a round, and then the usual night of the week, catch a drop that's one
// off.
fn landing(season: Season, start: Night, carried: Carry) -> Night {
  if carried == 0 { return start }
  aim = start + carried
  in_reach = season.round_nights.filter(night => night != start and (night - aim).abs() <= 1)
  if in_reach.min_by(night => ((night - aim).abs(), night)) is some(night) { return night }

  league = season.league
  nights = match_nights(league)
  usual =
    nights.first_where(night => weekday_of(night) == league.weekday() and (night - aim).abs() <= 1)
  usual else nights.min_by(night => (night - aim).abs()) else start
}

fn Sweep.reshape(self, closure: Closure, part: Part) -> Closure {
  match part {
    :start => Closure { ..closure, from: min(@to, closure.to) }
    :end => Closure { ..closure, to: max(@to, closure.from) }
    :body => Closure { ..closure, from: @slide(closure.from), to: @slide(closure.to) }
  }
}

// A pub that has shut for good may have been given the last date that there is.
fn Sweep.slide(self, night: Night) -> Night {
  (night + @to - @from).clamp(night_of(0, 1, 1), night_of(9999, 12, 31))
}

fn match_nights(league: League) -> List<Night> {
  var nights = List<Night>()
  for night in league.first_night..=league.last_night {
    if league.plays_on(night) { nights.push(night) }
  }

  nights
}

// Where an arrow key takes a round. It hops over other rounds, and so disturbs none on its way.
pub fn next_free_night(season: Season, round: Round, is_later: Bool) -> Night? {
  start = season.round_nights[round]
  free = match_nights(season.league).filter(night => not season.round_nights.has(night))
  if is_later {
    free.first_where(night => night > start)
  } else {
    free.last_where(night => night < start)
  }
}
