// The matches that have no night, each with the nights that it could have.
import icons { Icon }
import time
import widgets/toasts
import ../calendar { Night, short_date }
import ../fixtures { Fixture, MatchId }
import ../replays
import ../search
import ../words
import ./move_form
import ./planner
import ./selection
import ./swap_button { SwapButton }

const shortlist = 3

pub view Tray() {
  live waiting = planner.season.tray()

  <section class="panel tray dark" aria-label="Tray" tabindex="-1">
    <header>
      <h2>"The tray"</h2>
      if not @waiting.is_empty() {
        <span class="tally">"{words.matches(@waiting.size)} waiting"</span>
        <button class="small brass end" on.click={book_all()}>
          <Icon name={icons.calendar_search}/>"Find nights for all"
        </button>
      }
    </header>
    if @waiting.is_empty() {
      <p class="nothing">
        "Every match has a night. Any that's postponed or shut out of its pub drops in here."
      </p>
    }
    <ul>
      for id in @waiting { <Slip id={id}/> }
    </ul>
    <Replays/>
  </section>
}

// The captains have to be told about these.
view Replays() {
  season = planner.season
  ids = season.matches_where(it => it.state == :booked and it.is_rearranged)

  if ids.is_empty() { return }

  <h3>"Rearranged"</h3>
  <ul class="replays">
    for id in ids {
      <li>
        <b>{short_date(season.fixtures[id].night)}</b>
        <span>{words.pairing_and_pub(season, id)}</span>
      </li>
    }
  </ul>
}

fn book_all() {
  planner.attempt(:book(search.plan_tray(planner.season, planner.today)))
  left = planner.season.tray().size
  if left > 0 {
    toasts.show("No night was found for {words.matches(left)}", kind: :warning)
  }
}

pub fn book(id: MatchId, night: Night) { planner.attempt(:book([(id, night)])) }

view Slip(id: MatchId) {
  live best = replays.suggestions(planner.season, id, planner.today)
  live is_open = selection.open_match == id
  live shown: List<Night> = if @is_open {
    @best.sorted()
  } else {
    @best[..min(shortlist, @best.size)]
  }

  live name = words.pairing(planner.season, id)

  <li class="slip light" class.open={@is_open}>
    <h3>{@name}</h3>
    <p class="why">{words.why_in_tray(planner.season, id)}</p>
    if @best.is_empty() {
      <p class="danger">
        "No night is free. Try another replay day or a later last night, under League."
      </p>
    }
    <div class="offers">
      for night in @shown { <Offer id={id} night={night}/> }
      <PutBack id={id}/>
      <button class="link small" aria-expanded={@is_open} on.click={selection.toggle_match(id)}>
        if @is_open {
          "Fewer"
        } else if @best.size > shortlist {
          "All {@best.size} nights"
        } else {
          "Another night"
        }
      </button>
      <SwapButton id={id}/>
      <MoveOffer id={id}/>
    </div>
    if @is_open { <OwnNight id={id}/> }
  </li>
}

view Offer(id: MatchId, night: Night) {
  fixtures = planner.season.fixtures
  is_tight = replays.is_back_to_back(fixtures, fixtures[id], night)

  <button
    class="small offer"
    class.tight={is_tight}
    data-tip={if is_tight { "A team would be out two nights running" } else { none }}
    on.click={book(id, night)}
  >
    {words.offer(planner.season, id, night)}
  </button>
}

view PutBack(id: MatchId) {
  night = planner.season.fixtures[id].night

  if planner.season.obstacle(id, night) is none {
    venue = words.if_elsewhere(planner.season, id, planner.season.venue_for(id, night))
    <button class="link small" on.click={book(id, night)}>"Put back{venue}"</button>
  }
}

// Of the pub's own closures, this takes one that's in the match's way, or else one that isn't over.
view MoveOffer(id: MatchId) {
  Fixture { home, venue, night, .. } = planner.season.fixtures[id]
  own = planner.season.closures.filter(it => it.venue == venue)
  closure = own.min_by(it => (not it.shuts(venue, night), it.to < planner.today)) else return

  <button class="link small" on.click={move_form.open_new(home, closure.from, closure.to)}>
    "Move a team"
  </button>
}

// Captains sometimes agree a night that wouldn't be suggested, or have already played on one.
view OwnNight(id: MatchId) {
  var date: time.Date? = none

  <form class="inline" on.submit={if @date is some(day) { book(id, day.day_number()) }}>
    <label>"Or any other night" <input type="date" value={edit @date}/></label>
    <button disabled={@date is none}>"Book"</button>
  </form>
}
