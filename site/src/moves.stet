// A team's moves to other pubs, and which pub that gives it on a night.
import ./calendar { Night }
import ./league { League, Pub, PubId, TeamId }

// Both ends are included, and a move with no last night is for good.
pub data Move { team: TeamId, venue: PubId, from: Night, to: Night? } where from <= (to else from)

pub type Host = listed(PubId) | new(Pub)

// A move as it's asked for, before it has been checked.
pub data Terms { host: Host, from: Night, to: Night? }

pub fn Move.covers(self, team: TeamId, night: Int) -> Bool {
  @team == team and @from <= night and if @to is some(last) { night <= last } else { true }
}

pub fn Move.overlaps(self, other: Move) -> Bool {
  @covers(other.team, other.from) or other.covers(@team, @from)
}

pub fn Move.is_for(self, league: League) -> Bool {
  @team < league.teams.size and @venue < league.pubs.size and @venue != league.teams[@team].venue
}

// A new pub goes at the end of the league's list.
pub fn Terms.move(self, team: TeamId, league: League) -> Move {
  venue = if @host is :listed(id) { id } else { league.pubs.size }
  Move { team, venue, from: @from, to: @to }
}

pub fn venue_on(league: League, moves: [Move], team: TeamId, night: Int) -> PubId {
  moves.first_where(move => move.covers(team, night))?.venue else league.teams[team].venue
}
