// Looks for nights for the whole tray at once, since one match's best night may be another's only
// one. It only proposes. The bookings still go through Season.book, which keeps the rules.
import ./calendar { Night }
import ./fixtures { Fixture, MatchId, is_playing, matches_at }
import ./replays
import ./season { Season }

// The search settles for its best so far after this much work, so that the page never hangs.
const max_work = 2_000_000

pub type Plan = List<(MatchId, Night)>

// `room` is how many more matches the pub can take that night, before any from the tray.
type Opening { night: Night, room: Int }
type Waiting { id: MatchId, fixture: Fixture, openings: List<Opening> }

type Search { placed: List<Fixture> = [], plan: Plan = [], best: Plan = [], work: Int = 0 }

pub fn plan_tray(season: Season, today: Night) -> Plan {
  var queue = season.tray().map(id => waiting(season, id, today))
  queue.retain(it => not it.openings.is_empty())
  queue.sort_by(it => it.openings.size)

  var search = Search {}
  search.place_all(queue)
  search.best.sorted_by(((_, night)) => night)
}

fn waiting(season: Season, id: MatchId, today: Night) -> Waiting {
  fixture = season.fixtures[id]
  room = season.league.pubs[fixture.venue].room
  openings = replays.suggestions(season, id, today)
    .map(night => Opening { night, room: room - matches_at(season.fixtures, fixture.venue, night) })
  Waiting { id, fixture, openings }
}

// Tries each night for the first match in the queue, and then tries leaving that match out.
fn Search.place_all(edit self, queue: [Waiting]) {
  next = queue.first() else {
    if @plan.size > @best.size { @best = @plan }
    return
  }

  @work += next.openings.size * (@placed.size + 1)
  for night in @nights_left(next) {
    if not @could_improve(queue.size) { return }
    @placed.push(Fixture { ..next.fixture, night, state: :booked })
    @plan.push((next.id, night))
    @place_all(queue[1..])
    @placed.truncate(@placed.size - 1)
    @plan.truncate(@plan.size - 1)
  }

  if @could_improve(queue.size - 1) { @place_all(queue[1..]) }
}

fn Search.could_improve(self, remaining: Size) -> Bool {
  @plan.size + remaining > @best.size and (@best.is_empty() or @work < max_work)
}

// The match's nights that the plan so far has left free, best first.
fn Search.nights_left(self, next: Waiting) -> List<Night> {
  Fixture { home, away, venue, .. } = next.fixture
  var nights = List<Night>()
  for Opening { night, room } in next.openings {
    is_busy = is_playing(@placed, home, night) or is_playing(@placed, away, night)
    if not is_busy and matches_at(@placed, venue, night) < room { nights.push(night) }
  }

  nights.sorted_by(night => replays.is_back_to_back(@placed, next.fixture, night))
}
