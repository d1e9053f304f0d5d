// The sentences that the page says about a season.
import ./calendar { Night, date_span, day_and_month, short_date }
import ./changes { Change }
import ./fixtures { Closure, MatchId, Obstacle }
import ./league { League, PubId }
import ./moves { Move }
import ./season { Refusal, Season }

pub fn matches(count: Int) -> Text { count.with_noun("match", "matches") }

pub fn pairing(season: Season, id: MatchId) -> Text {
  fixture = season.fixtures[id]
  "{season.league.teams[fixture.home].name} v {season.league.teams[fixture.away].name}"
}

pub fn place(season: Season, venue: PubId?) -> Text {
  if venue is some(id) { season.league.pubs[id].name } else { "Every pub" }
}

// As in " at Crown", or nothing if that's the home team's own pub.
pub fn if_elsewhere(season: Season, id: MatchId, venue: PubId) -> Text {
  is_own = venue == season.league.teams[season.fixtures[id].home].venue
  if is_own { "" } else { " at {place(season, venue)}" }
}

pub fn pairing_and_pub(season: Season, id: MatchId) -> Text {
  pairing(season, id) + if_elsewhere(season, id, season.fixtures[id].venue)
}

// As in "Aces v Dyers on Tue 9 Mar", or "Aces v Dyers in the tray from Tue 9 Mar".
fn as_it_stands(season: Season, id: MatchId) -> Text {
  fixture = season.fixtures[id]
  whereabouts = if fixture.is_in_tray() { "in the tray from" } else { "on" }
  "{pairing_and_pub(season, id)} {whereabouts} {short_date(fixture.night)}"
}

// A night that a match in the tray could have.
pub fn offer(season: Season, id: MatchId, night: Night) -> Text {
  short_date(night) + if_elsewhere(season, id, season.venue_for(id, night))
}

pub fn closure(season: Season, it: Closure) -> Text {
  "{place(season, it.venue)} closed {date_span(it.from, it.to)}"
}

pub fn move_dates(it: Move) -> Text {
  if it.to is some(to) { date_span(it.from, to) } else { "from {day_and_month(it.from)}, for good" }
}

pub fn team_at_pub(season: Season, it: Move) -> Text {
  "{season.league.teams[it.team].name} at {place(season, it.venue)}"
}

pub fn move(season: Season, it: Move) -> Text { "{team_at_pub(season, it)} {move_dates(it)}" }

pub fn status(season: Season, id: MatchId) -> Text {
  fixture = season.fixtures[id]
  match fixture.state {
    :played => "Played"
    :booked => if fixture.is_rearranged { "Rearranged" } else { "To play" }
    :displaced | :postponed => "In the tray"
  }
}

fn obstacle(season: Season, id: MatchId, night: Night, it: Obstacle) -> Text {
  venue = place(season, season.venue_for(id, night))
  match it {
    :closed => "{venue} is closed on {short_date(night)}"
    :full => "{venue} is full on {short_date(night)}"
    :playing(team) => "{season.league.teams[team].name} already play on {short_date(night)}"
  }
}

pub fn why_in_tray(season: Season, id: MatchId) -> Text {
  night = season.fixtures[id].night
  if season.fixtures[id].state == :displaced and season.obstacle(id, night) is some(it) {
    obstacle(season, id, night, it)
  } else {
    "Postponed from {short_date(night)}"
  }
}

pub fn refusal(season: Season, it: Refusal) -> Text {
  match it {
    :outside_season => "That would put a match outside the season"
    :must_book_first(id) => {
      lost = short_date(season.fixtures[id].night)
      "{pairing(season, id)} is in the tray from {lost}, so book it first"
    }
    :round_played(round) => "Round {round + 1} has been played, and stays where it is"
    :blocked(id, night, why) => obstacle(season, id, night, why)
    :other_match_played(id) =>
      "{pairing(season, id)} has been played, so these teams can't swap home and away"
    :under_way => "Matches have been played, so the rounds can't be drawn again"
    :needs_new_draw => "That would need a new draw"
    :starts_outside_season => {
      League { first_night, last_night, .. } = season.league
      "A move has to start within the season, {date_span(first_night, last_night)}"
    }
    :ends_before_it_starts => "The last night can't be before the first"
    :own_pub(id) => {
      team = season.league.teams[id]
      "{place(season, team.venue)} is already home to {team.name}, so choose another pub"
    }
    :already_moved(other) => "That shares a night with another move: {move(season, other)}"
    :unnamed_pub => "The new pub needs a name"
    :name_taken(venue) => "There's already a pub called {place(season, venue)}"
    :wrong_state => "That match has changed since"
    :out_of_date => "The season has changed in another tab, so look it over and try again"
  }
}

// Says what a change did, what that did to the tray, and whether it booked any match in the past.
pub fn outcome(before: Season, change: Change, after: Season, today: Night) -> Text {
  (was_waiting, is_waiting) = (before.tray(), after.tray())
  entered = is_waiting.count(id => not was_waiting.has(id))
  left = was_waiting.count(id => not is_waiting.has(id))
  backdated = backdated_count(before, change, after, today)

  var parts: List<Text> = [deed(before, change, after)]
  if entered > 0 and change is not :postpone(_) { parts.push("{matches(entered)} to the tray") }
  if left > 0 and change is not :book(_) { parts.push("{matches(left)} back on the board") }
  if backdated > 0 {
    parts.push("{backdated.with_noun("match is", "matches are")} on a night that has passed")
  }

  parts.join(" · ")
}

// Counts the unplayed matches that a swap, or a change to a closure, a move, a room or a round, put
// on a past night.
fn backdated_count(before: Season, change: Change, after: Season, today: Night) -> Int {
  match change {
    :book(_) | :postpone(_) | :mark_played(_) | :mark_unplayed(_) | :redraw(_, _) => 0
    else =>
      after.overdue(today).count(id => not before.fixtures[id].is_on(after.fixtures[id].night))
  }
}

fn deed(before: Season, change: Change, after: Season) -> Text {
  match change {
    :move_round(round, night) => {
      other = before.round_nights.find(night) else round
      swap = if other == round { "" } else { ", swapped with round {other + 1}" }
      "Round {round + 1} on {short_date(night)}{swap}"
    }
    :delay_from(round) => {
      var delayed = 0
      for index, night in after.round_nights {
        if night != before.round_nights[index] { delayed += 1 }
      }

      more = if delayed > 1 { ", with {delayed - 1} more put back after it" } else { "" }
      "Round {round + 1} on {short_date(after.round_nights[round])}{more}"
    }
    :add_closure(it) | :replace_closure(_, it) => closure(before, it)
    :remove_closure(_) => "Closure removed"
    :add_move(_, _) => move(after, after.moves[before.moves.size])
    :replace_move(at, _) => move(after, after.moves[at])
    :remove_move(_) => "Move removed"
    :book([(id, night)]) => "{pairing(before, id)} on {offer(before, id, night)}"
    :book(bookings) => "{matches(bookings.size)} booked"
    :postpone(id) => "{pairing(before, id)} postponed"
    :swap_homes(id) => "{as_it_stands(after, id)}, and {as_it_stands(after, after.other_match(id))}"
    :mark_played(ids) => "{matches(ids.size)} played"
    :mark_unplayed(id) => "{pairing(before, id)} not played"
    :amend(_) => "League saved"
    :redraw(_, _) => "{after.round_nights.size} rounds drawn"
  }
}
