// Looks for nights for the whole tray at once, since one match's best night may be another's only
// one. It only proposes. The bookings still go through Season.book, which keeps the rules.
import random
import ./calendar { Night }
import ./fixtures { Fixture, MatchId, is_playing, matches_at }
import ./league { PubId }
import ./replays
import ./season { Season }

// Each half of the search stops after this much work, so that the page never hangs.
const max_work = 2_000_000

// One in this many trades that book fewer matches is kept, to get out of a dead end.
const setback_odds = 20

pub type Plan = List<(MatchId, Night)>

// `room` is how many more matches that night's pub can take, before any from the tray.
type Opening { night: Night, venue: PubId, room: Int }
type Waiting { id: MatchId, fixture: Fixture, openings: List<Opening> }

type Search { placed: List<Fixture> = [], plan: Plan = [], best: Plan = [], work: Int = 0 }

pub fn plan_tray(season: Season, today: Night) -> Plan {
  var queue = season.tray().map(id => waiting(season, id, today))
  queue.retain(it => not it.openings.is_empty())
  queue.sort_by(it => it.openings.size)

  var search = Search {}
  search.place_all(queue)
  if search.work >= max_work and search.best.size < queue.size { search.trade_nights(queue) }
  search.best.sorted_by(((_, night)) => night)
}

fn waiting(season: Season, id: MatchId, today: Night) -> Waiting {
  openings = replays.suggestions(season, id, today).map(night => {
    venue = season.venue_for(id, night)
    room = season.league.pubs[venue].room - matches_at(season.fixtures, venue, night)
    Opening { night, venue, room }
  })

  Waiting { id, fixture: season.fixtures[id], openings }
}

// Tries each night for the first match in the queue, and then tries leaving that match out.
fn Search.place_all(edit self, queue: [Waiting]) {
  next = queue.first() else {
    if @plan.size > @best.size { @best = @plan }
    return
  }

  for opening in @openings_left(next) {
    if not @could_improve(queue.size) { return }
    @place(next, opening)
    @place_all(queue[1..])
    @unplace(@plan.size - 1)
  }

  if @could_improve(queue.size - 1) { @place_all(queue[1..]) }
}

fn Search.could_improve(self, remaining: Size) -> Bool {
  @plan.size + remaining > @best.size and (@best.is_empty() or @work < max_work)
}

// For a tray that has too many ways to try them all. Again and again, a match that's left out takes
// one of its nights, and those that were in its way look for others.
fn Search.trade_nights(edit self, queue: [Waiting]) {
  var rng = random.new(0)  // The same tray always gets the same plan.
  @work = 0
  @fill(queue)
  while @best.size < queue.size and @work < max_work {
    (placed, plan) = (copy @placed, copy @plan)
    left_out = @left_out(queue)
    next = queue[left_out[rng.below(left_out.size)]]
    @barge_in(next, next.openings[rng.below(next.openings.size)])
    @fill(queue)
    if @plan.size > @best.size { @best = @plan }
    if @plan.size < plan.size and rng.below(setback_odds) > 0 { (@placed, @plan) = (placed, plan) }
  }
}

// Places a match, and unplaces those that have its pub or one of its teams that night.
fn Search.barge_in(edit self, next: Waiting, opening: Opening) {
  Fixture { home, away, .. } = next.fixture
  Opening { night, venue, .. } = opening
  for at in reverse 0..@placed.size {
    it = @placed[at]
    if it.night == night and (it.venue == venue or it.has_team(home) or it.has_team(away)) {
      @unplace(at)
    }
  }

  @place(next, opening)
}

// Gives each match that's left out its best night, if it has one left.
fn Search.fill(edit self, queue: [Waiting]) {
  for at in @left_out(queue) {
    if @openings_left(queue[at]).first() is some(opening) { @place(queue[at], opening) }
  }
}

// Returns places in the queue.
fn Search.left_out(self, queue: [Waiting]) -> List<Int> {
  planned = Set.of(@plan.map(((id, _)) => id))
  List.filled_by(queue.size, at => at).filter(at => not planned.has(queue[at].id))
}

fn Search.place(edit self, next: Waiting, opening: Opening) {
  Opening { night, venue, .. } = opening
  @placed.push(Fixture { ..next.fixture, night, venue, state: :booked })
  @plan.push((next.id, night))
}

fn Search.unplace(edit self, at: Int) {
  _ = @placed.remove(at)
  _ = @plan.remove(at)
}

// The match's nights that the plan so far has left free, best first.
fn Search.openings_left(edit self, next: Waiting) -> List<Opening> {
  @work += next.openings.size * (@placed.size + 1)
  Fixture { home, away, .. } = next.fixture
  var free = List<Opening>()
  for opening in next.openings {
    Opening { night, venue, room } = opening
    is_busy = is_playing(@placed, home, night) or is_playing(@placed, away, night)
    if not is_busy and matches_at(@placed, venue, night) < room { free.push(opening) }
  }

  free.sorted_by(it => replays.is_back_to_back(@placed, next.fixture, it.night))
}
