// One round's matches, to tick off, postpone or swap.
import icons { Icon }
import time
import widgets/menus
import ../calendar { Night, date_of, long_date, short_date }
import ../fixtures { Fixture, MatchId, Round }
import ../words
import ./planner
import ./selection
import ./swap_button { SwapButton }

pub view RoundPanel() {
  live round = selection.round
  live night = planner.season.round_nights[@round]
  live ids = planner.season.matches_where(fixture => fixture.round == @round).sorted()
  live due = @ids.filter(id => is_due(planner.season.fixtures[id], planner.today))

  <section class="panel round" aria-label="Round" tabindex="-1">
    <header>
      <h2>"Round {@round + 1}"</h2>
      <span class="muted">{long_date(@night)}</span>
      <div class="end"><Step label="Earlier round" by={-1}/><Step label="Later round" by={1}/></div>
    </header>
    <ul>
      for id in @ids { <MatchRow id={id}/> }
    </ul>
    if planner.season.bye_in(@round) is some(team) {
      <p class="muted">"{planner.league.teams[team].name} sit this round out."</p>
    }
    if not planner.season.is_over(@round) {
      <div class="row">
        if not @due.is_empty() {
          <button class="small primary" on.click={planner.attempt(:mark_played(@due))}>
            "All played"
          </button>
        }
        <button
          class="small"
          data-tip="Rounds that are in the way go back too"
          on.click={planner.attempt(:delay_from(@round))}
        >
          "Put back a week"
        </button>
        <menus.Popover class="small" popup_label="Move the round">
          view label() { "Move to…" }
          <RoundNightForm round={@round} night={@night}/>
        </menus.Popover>
      </div>
    }
  </section>
}

fn is_due(fixture: Fixture, today: Night) -> Bool {
  fixture.state == :booked and fixture.night <= today
}

view Step(label: Str, by: Int) {
  live order = planner.season.rounds_by_night()
  live target: Round? = @order.get((@order.find(selection.round) else 0) + by)

  <button
    class="ghost icon small"
    aria-label={label}
    disabled={@target is none}
    on.click={if @target is some(round) { selection.choose_round(round) }}
  >
    <Icon name={if by < 0 { icons.chevron_left } else { icons.chevron_right }}/>
  </button>
}

view MatchRow(id: MatchId) {
  season = planner.season
  fixture = season.fixtures[id]
  name = words.pairing(season, id)

  <li>
    <div>
      <b>{name}</b>
      <small class="muted">
        {words.place(season, fixture.venue)}
        if season.has_own_night(fixture) { ", " <em>{short_date(fixture.night)}</em> }
      </small>
      if fixture.state != :played { <SwapButton id={id}/> }
    </div>
    if fixture.is_in_tray() { <span class="badge warning">"In the tray"</span> }
    if fixture.state == :booked {
      <button
        class="ghost small"
        aria-label="Postpone {name}"
        on.click={planner.attempt(:postpone(id))}
      >
        "Postpone"
      </button>
    }
    if fixture.state == :played or is_due(fixture, planner.today) {
      <label>
        <input
          type="checkbox"
          aria-label="Played: {name}"
          checked={fixture.state == :played}
          on.change={planner.attempt(if checked { :mark_played([id]) } else { :mark_unplayed(id) })}
        />
        "Played"
      </label>
    }
  </li>
}

view RoundNightForm(round: Round, night: Night) {
  var date: time.Date? = date_of(night)

  fn submit() {
    chosen = @date else return
    planner.attempt(:move_round(round, chosen.day_number()))
    menus.close_popover()
  }

  <form class="inline" on.submit={submit()}>
    <label>"New night" <input type="date" value={edit @date}/></label>
    <button class="primary" disabled={@date is none}>"Move"</button>
  </form>
}
